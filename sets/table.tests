import random

const empty_bucket: Bucket<u32> = [0; bucket_slots]

fn sorted_members(table: [Bucket<u32>]) -> List<u32> { members(table, 0).sorted() }

// The first few numbers whose home is this bucket.
fn colliding(table: [Bucket<u32>], home: Size, count: Size) -> List<u32> {
  var found = List<u32>(), candidate: u32 = 0
  while found.size < count {
    candidate += 1
    if home_bucket(table, candidate) == home { found.push(candidate) }
  }

  found
}

test "members that overflow the last bucket are still found after any one is removed" {
  var table = List.filled(4, empty_bucket)
  var added = colliding(table, 3, 19) + colliding(table, 0, 3) + colliding(table, 1, 3)
  for member in added { expect add(edit table, member) }

  gone = added.remove(each(0..25))
  expect remove(edit table, gone) and not has(table, gone) and not remove(edit table, gone)
  expect added.all(member => has(table, member))
  expect sorted_members(table) == added.sorted()
}

test "a table agrees with a Set, even when its members collide" (seed: u64) {
  var rng = random.new(seed)
  class = rng.below(4)
  var table = List.filled(1 << class, empty_bucket), model = Set<u32>()
  var candidates = List<u32>()
  for _ in 0..3 {
    candidates.append(colliding(table, rng.below(table.size), 4 * table.size + 4))
  }

  for _ in 0..200 {
    member = candidates[rng.below(candidates.size)]
    match rng.below(40) {
      0 => {
        size_before = model.size
        model.retain(other => other % 3 != member % 3)
        flags = List.filled_by(1 + (candidates.max() else 0), other => u8(other % 3 == member % 3))
        expect remove_flagged(edit table, flags) == size_before - model.size
      }
      1..=9 => {
        expect remove(edit table, member) == model.has(member)
        _ = model.swap_remove(member)
      }
      else => if model.size < capacity(class) {
        expect add(edit table, member) == not model.has(member)
        model.add(member)
      }
    }

    expect has(table, member) == model.has(member)
  }

  expect candidates.all(member => has(table, member) == model.has(member))
  expect sorted_members(table) == model.keys().sorted()
}

test "a set gets the smallest table that it fits" {
  class = each(0..30)
  expect class_for(capacity(class)) == class and class_for(capacity(class) + 1) == class + 1
  expect class_for(0) == 0
}
