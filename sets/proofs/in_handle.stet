// The words and lemmas for claims about a set that's inside its handle.

part of in_handle

// The members are all different, and come before the vacant places.
pub spec fn is_tidy(members: Members) -> Bool {
  [a, b, c, d] = members
  (b == 0 or (a != 0 and b != a))
    and (c == 0 or (b != 0 and c != a and c != b))
    and (d == 0 or (c != 0 and d != a and d != b and d != c))
}

pub spec fn stories_of(members: Members) -> [u32] {
  claim if is_tidy(members) {
    is_set(result)
      and result.size == members.count(member => member != vacant)
      and every story: u32 {
        result.has(story) == (story != 0 and is_among(members, story))
      }
  }

  [a, b, c, d] = members
  members[..Int(a != 0) + Int(b != 0) + Int(c != 0) + Int(d != 0)]
}

pub spec fn inline_marks(set: Handle) -> Marks {
  require set.is_inline()

  Marks { cutoff: set.unpack().cutoff, stories: stories_of(set.unpack().members) }
}

proof fn count_inside_handle(members: Members, cutoff: u32) {
  require is_tidy(members)

  claim count_up_to(members, cutoff) == count_through(stories_of(members), cutoff)
}

proof fn retired_inside_handle(members: Members, catalog: Catalog) {
  require is_tidy(members), catalog.has_all(stories_of(members))

  claim every member in members { member <= catalog.newest }
  claim any_retired(members, catalog.flags) == not catalog.are_live(stories_of(members))
}
