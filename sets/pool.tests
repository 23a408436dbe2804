import random

fn Pool.sorted_members(self, set: Handle) -> List<u32> { @members(set).sorted() }

// Every bucket is either in a free table, or belongs to just one of the sets.
fn Pool.is_shared_out_among(self, sets: [Handle]) -> Bool {
  var places = sets.filter(set => not set.is_inline()).map(set => set.place())
  for class, positions in @wide.free {
    for position in positions { places.push(handle.Place { class, position }) }
  }

  var end = 0
  for place in places.sorted_by(it => it.position) {
    if place.position != end { return false }
    end += 1 + (1 << place.class)
  }

  end * 32 == @slab_bytes()
}

// The rule that README.md gives for what fits in a handle.
fn fits_in_handle(cutoff: u32, members: [u32]) -> Bool {
  var numbers = members.sorted().reversed()
  if cutoff != 0 { numbers.insert(0, cutoff) }
  match numbers.size {
    0 | 1 => true
    2 => numbers[1] < 1 << 28
    3 => numbers.all(number => number < 1 << 20)
    4 => cutoff == 0 and numbers[0] < 1 << 16 and numbers[3] < 45_056
    else => false
  }
}

test "a set moves up only when it's full, and comes back to its handle" {
  var pool = Pool.new(), set = Handle.empty(), moves = List<(Int, Int)>()
  for member in 1..=50 {
    before = table_capacity(set)
    pool.add(edit set, u32(member))
    pool.add(edit set, u32(member))
    if table_capacity(set) != before { moves.push((pool.size(set), table_capacity(set))) }
  }

  expect moves == [(5, 7), (8, 13), (14, 25), (26, 49), (50, 97)]

  moves.clear()
  for member in 1..=50 {
    before = table_capacity(set)
    pool.remove(edit set, u32(member))
    if table_capacity(set) != before { moves.push((pool.size(set), table_capacity(set))) }
  }

  expect moves == [(32, 49), (16, 25), (8, 13), (4, 0)]
  expect set == Handle.empty() and pool.is_shared_out_among([])
}

test "a large member can push a small set out of its handle, until it's removed" {
  var pool = Pool.new(), set = Handle.empty()
  for member in [1, 2, 0xffff_ffff] { pool.add(edit set, u32(member)) }
  expect table_capacity(set) == 7 and pool.sorted_members(set) == [1, 2, 0xffff_ffff]
  pool.remove(edit set, 1)
  expect set.is_inline() and pool.sorted_members(set) == [2, 0xffff_ffff]
}

test "a table that one set gives up is the next one's" {
  var pool = Pool.new()
  for _ in 0..20 {
    var set = Handle.empty()
    for member in 1..=30 { pool.add(edit set, u32(member)) }
    pool.reset(edit set, 30)
  }

  expect pool.slab_bytes() == (2 + 3 + 5 + 9) * 32
}

test "sets that share a pool agree with separate Sets" (seed: u64) {
  var rng = random.new(seed), pool = Pool.new()
  var sets = List.filled(3, Handle.empty()), models = List.filled(3, Set<u32>())
  var cutoffs = List.filled(3, u32(0))

  // Members of every width, since that decides how many fit in a handle.
  max_width = 6 + rng.below(27)
  candidates =
    List.filled_by(4 + rng.below(80), _ => { u32(1 + rng.below((2 << rng.below(max_width)) - 1)) })

  for _ in 0..300 {
    at = rng.below(3)
    member = candidates[rng.below(candidates.size)]
    match rng.below(40) {
      0 => {
        pool.mark_through(edit sets[at], member)
        models[at].retain(other => other > member)
        cutoffs[at] = max(cutoffs[at], member)
      }
      1 => if rng.chance(0.2) {
        cutoffs[at] = if rng.chance(0.5) { member } else { 0 }
        pool.reset(edit sets[at], cutoffs[at])
        models[at] = Set()
      }
      2..=9 => {
        pool.remove(edit sets[at], member)
        _ = models[at].swap_remove(member)
      }
      else => {
        pool.add(edit sets[at], member)
        models[at].add(member)
      }
    }

    expect pool.size(sets[at]) == models[at].size and pool.cutoff(sets[at]) == cutoffs[at]
    expect pool.has(sets[at], member) == models[at].has(member)
    expect sets[at].is_inline() == fits_in_handle(cutoffs[at], models[at].keys())
  }

  expect pool.is_shared_out_among(sets)
  for at, set in sets {
    expect pool.sorted_members(set) == models[at].keys().sorted()
  }
}
