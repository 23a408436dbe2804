import random

fn Pool.sorted_members(self, set: Handle) -> List<u32> { @members(set).sorted() }

// Every bucket is either in a free table, or belongs to just one of the sets.
fn Pool.is_shared_out_among(self, sets: [Handle]) -> Bool {
  var narrow = List<(Int, Int)>(), wide = List<(Int, Int)>()
  for set in sets {
    if set.is_narrow() {
      narrow.push((set.narrow().position, 1 << set.narrow().class))
    }

    if set.is_wide() {
      wide.push((set.wide().position, 1 + (1 << set.wide().class)))
    }
  }

  for class, positions in @narrow.free {
    for position in positions { narrow.push((Int(position), 1 << class)) }
  }

  for class, positions in @wide.free {
    for position in positions { wide.push((position, 1 + (1 << class))) }
  }

  covers(narrow, @narrow.bytes() / 16) and covers(wide, @wide.bytes() / 32)
}

// Whether some stretches, each a start and a length, cover a slab with no gap and no overlap.
fn covers(stretches: [(Int, Int)], buckets: Size) -> Bool {
  var end = 0
  for (start, length) in stretches.sorted() {
    if start != end { return false }
    end += length
  }

  end == buckets
}

// The rule that README.md gives for what fits in a handle.
pub fn fits_in_handle(cutoff: u32, members: [u32]) -> Bool {
  var numbers = members.sorted().reversed()
  if cutoff != 0 { numbers.insert(0, cutoff) }
  match numbers.size {
    0 | 1 => true
    2 => numbers[1] < 1 << 28
    3 => numbers.all(number => number < 1 << 20)
    4 => cutoff == 0 and numbers[0] < 1 << 16 and numbers[3] < 45_056
    else => false
  }
}

test "a set moves up only when it's full, and comes back to its handle" {
  var pool = Pool.new(), set = Handle.empty(), moves = List<(Int, Int)>()
  for member in 1..=57 {
    before = table_capacity(set)
    pool.add(edit set, u32(member))
    pool.add(edit set, u32(member))
    if table_capacity(set) != before { moves.push((pool.size(set), table_capacity(set))) }
  }

  expect moves == [(5, 7), (8, 14), (15, 28), (29, 56), (57, 112)]

  moves.clear()
  for member in 1..=57 {
    before = table_capacity(set)
    pool.remove(edit set, u32(member))
    if table_capacity(set) != before { moves.push((pool.size(set), table_capacity(set))) }
  }

  expect moves == [(32, 56), (16, 28), (8, 14), (4, 0)]
  expect set == Handle.empty() and pool.is_shared_out_among([])
}

test "a large member can push a small set out of its handle, until it's removed" {
  var pool = Pool.new(), set = Handle.empty()
  for member in [1, 2, 0xffff_ffff] { pool.add(edit set, u32(member)) }
  expect table_capacity(set) == 7 and pool.sorted_members(set) == [1, 2, 0xffff_ffff]
  pool.remove(edit set, 1)
  expect set.is_inline() and pool.sorted_members(set) == [2, 0xffff_ffff]
}

test "a set keeps its members and cutoff as it goes from narrow to wide and back" {
  var pool = Pool.new(), set = Handle.empty()
  pool.reset(edit set, 100_000)
  members = List.filled_by(224, at => u32(100_001 + at))
  for member in members { pool.add(edit set, member) }
  expect set.is_narrow()

  // It's too far from the others, and may be one too many as well.
  if each(false, true) { pool.remove(edit set, 100_001) }
  extra = u32(each(7, 200_000))
  pool.add(edit set, extra)
  expect set.is_wide() and pool.has(set, extra) and pool.cutoff(set) == 100_000
  expect table_capacity(set) == if pool.size(set) == 225 { 384 } else { 224 }

  pool.remove(edit set, extra)
  for member in members[..214] { pool.remove(edit set, member) }
  expect set.is_narrow() and pool.sorted_members(set) == members[214..]
  expect pool.cutoff(set) == 100_000 and pool.is_shared_out_among([set])
}

fn Pool.new_set(edit self, first: Int, last: Int) -> Handle {
  var set = Handle.empty()
  for member in first..=last { @add(edit set, u32(member)) }
  set
}

test "once the narrow slab is full, sets take wide tables until a narrow one is free" {
  var pool = Pool.new(narrow_limit: 3), sets = List<Handle>()
  for at in 0..5 { sets.push(pool.new_set(at + 1, at + 7)) }
  expect sets.map(set => set.is_narrow()) == [true, true, true, false, false]

  // This outgrows its table, which the next set takes.
  pool.add(edit sets[0], 100)
  pool.remove(edit sets[0], 100)
  sets.push(pool.new_set(6, 12))
  expect sets.map(set => set.is_narrow()) == [false, true, true, false, false, true]

  expect pool.narrow.bytes() == 3 * 16 and pool.is_shared_out_among(sets)
  for at, set in sets {
    expect pool.sorted_members(set) == List.filled_by(7, k => u32(at + 1 + k))
  }
}

test "a set that shrinks doesn't take a wide table because the narrow slab is full" {
  var pool = Pool.new(narrow_limit: 4), sets: List<Handle> = [pool.new_set(1, 14)]
  for _ in 0..3 { sets.push(pool.new_set(1, 5)) }
  expect sets.map(set => set.is_narrow()) == [true, true, true, false]

  pool.mark_through(edit sets[0], 9)
  expect sets[0].is_narrow() and pool.sorted_members(sets[0]) == [10, 11, 12, 13, 14]
  expect pool.is_shared_out_among(sets)
}

test "a set that shrinks doesn't take a wide table because it's past the last base" {
  var pool = Pool.new()
  var set = pool.new_set(1 << 26, (1 << 26) + 4)
  expect set.is_narrow()
  pool.remove(edit set, 1 << 26)
  expect set.is_narrow() and pool.size(set) == 4
}

test "a table that one set gives up is the next one's" {
  var pool = Pool.new()
  (stride, bytes) = each((1, 16 * 16), (100_000, (2 + 3 + 5 + 9) * 32))
  for _ in 0..20 {
    var set = Handle.empty()
    for member in 1..=30 { pool.add(edit set, u32(member * stride)) }
    pool.reset(edit set, 30)
  }

  expect pool.slab_bytes() == bytes
}

test "sets that share a pool agree with separate Sets" (seed: u64) {
  var rng = random.new(seed), pool = Pool.new(narrow_limit: each(narrow_positions, 12))
  var sets = List.filled(3, Handle.empty()), models = List.filled(3, Set<u32>())
  var cutoffs = List.filled(3, u32(0))

  // Members of every width, since that decides how many fit in a handle.
  max_width = 6 + rng.below(27)
  floor = if max_width < 20 and rng.chance(0.5) { rng.below(1 << 27) } else { 0 }
  candidates = List.filled_by(4 + rng.below(80), _ => {
    u32(floor + 1 + rng.below((2 << rng.below(max_width)) - 1))
  })

  for _ in 0..300 {
    at = rng.below(3)
    member = candidates[rng.below(candidates.size)]
    match rng.below(40) {
      0 => {
        pool.mark_through(edit sets[at], member)
        models[at].retain(other => other > member)
        cutoffs[at] = max(cutoffs[at], member)
      }
      1 => if rng.chance(0.2) {
        cutoffs[at] = if rng.chance(0.5) { member } else { 0 }
        pool.reset(edit sets[at], cutoffs[at])
        models[at] = Set()
      }
      2..=9 => {
        pool.remove(edit sets[at], member)
        _ = models[at].swap_remove(member)
      }
      else => {
        pool.add(edit sets[at], member)
        models[at].add(member)
      }
    }

    expect pool.size(sets[at]) == models[at].size and pool.cutoff(sets[at]) == cutoffs[at]
    expect pool.has(sets[at], member) == models[at].has(member)
    expect sets[at].is_inline() == fits_in_handle(cutoffs[at], models[at].keys())
  }

  expect pool.is_shared_out_among(sets)
  for at, set in sets {
    expect pool.sorted_members(set) == models[at].keys().sorted()
  }
}
