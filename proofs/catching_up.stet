// How catching up compares with the other calls. As in pages.stet, nothing runs this.

part of tinysets

fn catching_up_is_like_each_in_turn(
  site: ReadMarks,
  reader: Reader,
  story: Story,
) -> ProofOnly<Bool> fails Problem {
  proved require Int(story) <= 4_294_967_295
  claim succeeds and result

  var at_once = copy site, in_turn = copy site
  at_once.catch_up(reader, story)
  while in_turn.readers.size < Int(reader) { _ = in_turn.add_reader() }

  while in_turn.catalog.newest < Int(story) {
    invariant in_turn.has_only_gained(site)

    _ = in_turn.publish()
  }

  proof same_marks_give_same_bytes(at_once, in_turn)
  has_same_save = at_once.save() == in_turn.save()
  proof_only(at_once.is_like(in_turn) and has_same_save)
}
