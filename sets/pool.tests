import random

fn Pool.sorted_members(self, set: Handle) -> List<u32> {
  @view(set, buckets => buckets.flat_map(bucket => bucket.filter(it => it != vacant))).sorted()
}

fn Pool.has(self, set: Handle, member: u32) -> Bool {
  @view(set, buckets => table.has(buckets, member))
}

// Every table is either free and vacant, or belongs to just one of the sets.
fn Pool.is_shared_out_among(self, sets: [Handle]) -> Bool {
  places = sets.filter(set => not set.is_inline()).map(set => set.place())
  for class, slab in @slabs {
    owned = places.filter(place => place.class == class).map(place => place.number)
    if (owned + slab.free).sorted() != List.filled_by(slab.buckets.size >> class, n => n) {
      return false
    }

    for number in slab.free {
      if slab.table_at(Place { class, number, size: 0 }).any(it => it != empty_bucket) {
        return false
      }
    }
  }

  true
}

test "a set moves up only when it's full, and comes back to its handle" {
  var pool = Pool.new(), set = Handle.empty(), moves = List<(Int, Int)>()
  for member in 1..=50 {
    before = table_capacity(set)
    pool.add(edit set, u32(member))
    pool.add(edit set, u32(member))
    if table_capacity(set) != before { moves.push((set.size(), table_capacity(set))) }
  }

  expect moves == [(7, 7), (8, 13), (14, 25), (26, 49), (50, 97)]

  moves.clear()
  for member in 1..=50 {
    before = table_capacity(set)
    pool.remove(edit set, u32(member))
    if table_capacity(set) != before { moves.push((set.size(), table_capacity(set))) }
  }

  expect moves == [(32, 49), (16, 25), (8, 13), (6, 0)]
  expect set == Handle.empty() and pool.is_shared_out_among([])
}

test "a large member can push a small set out of its handle, until it's removed" {
  var pool = Pool.new(), set = Handle.empty()
  pool.add(edit set, 1)
  pool.add(edit set, 0xffff_ffff)
  expect table_capacity(set) == 7 and pool.sorted_members(set) == [1, 0xffff_ffff]
  pool.remove(edit set, 1)
  expect set.is_inline() and pool.sorted_members(set) == [0xffff_ffff]
}

test "a table that one set gives up is the next one's" {
  var pool = Pool.new()
  for _ in 0..20 {
    var set = Handle.empty()
    for member in 1..=30 { pool.add(edit set, u32(member)) }
    pool.remove_where(edit set, _ => true)
  }

  expect pool.slabs.sum(slab => slab.buckets.size) == 1 + 2 + 4 + 8
}

test "sets that share a pool agree with separate Sets" (seed: u64) {
  var rng = random.new(seed), pool = Pool.new()
  var sets = List.filled(3, Handle.empty()), models = List.filled(3, Set<u32>())

  // Members of every width, since that decides how many fit in a handle.
  max_width = 6 + rng.below(27)
  candidates =
    List.filled_by(4 + rng.below(80), _ => { u32(1 + rng.below((2 << rng.below(max_width)) - 1)) })

  for _ in 0..300 {
    at = rng.below(3)
    member = candidates[rng.below(candidates.size)]
    match rng.below(40) {
      0 => {
        pool.remove_where(edit sets[at], other => other <= member)
        models[at].retain(other => other > member)
      }
      1 => if rng.chance(0.2) {
        pool.clear(edit sets[at])
        models[at] = Set()
      }
      2..=9 => {
        pool.remove(edit sets[at], member)
        _ = models[at].swap_remove(member)
      }
      else => {
        pool.add(edit sets[at], member)
        models[at].add(member)
      }
    }

    size = models[at].size
    expect sets[at].size() == size and pool.has(sets[at], member) == models[at].has(member)
    expect sets[at].is_inline()
      == (size <= 6 and models[at].all(other => i128(other) < i128(1) << (60 / size)))
  }

  expect pool.is_shared_out_among(sets)
  for at, set in sets {
    expect pool.sorted_members(set) == models[at].keys().sorted()
  }
}
