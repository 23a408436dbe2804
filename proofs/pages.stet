// How marking a page compares with the other calls. A claim can't make a call that edits a site, so
// these functions make them. Nothing runs them.

part of tinysets

fn page_is_like_each_in_turn(site: ReadMarks, reader: Reader, page: [Story]) -> ProofOnly<Bool>
    fails Problem {
  proved require site.has_reader(reader), page.all(story => site.has_story(story))
  claim succeeds and result

  var at_once = copy site, in_turn = copy site
  at_once.mark_page_read(reader, page)
  for _done, story in page {
    invariant every who: Reader {
      every it: Int {
        in_turn.has_unread(who, it)
          == (site.has_unread(who, it) and not (who == reader and is_on(page[.._done], it)))
      }
    }

    in_turn.mark_read(reader, story)
  }

  proof same_marks_give_same_bytes(at_once, in_turn)
  has_same_save = at_once.save() == in_turn.save()
  proof_only(at_once.is_like(in_turn) and has_same_save)
}

fn page_is_refused_as_for_filtering(site: ReadMarks, reader: Reader, page: [Story]) -> Bool {
  claim result

  var marked = copy site, filtered = copy site
  var marking_problem: Problem? = none, filtering_problem: Problem? = none
  marked.mark_page_read(reader, page) catch problem { marking_problem = problem }
  _ = filtered.filter_unread(reader, page) catch problem { filtering_problem = problem }
  marking_problem == filtering_problem
}
