import random
import ./bucket { empty_bucket }

fn sorted_members(table: [Bucket]) -> List<u32> {
  table.flat_map(bucket => bucket.filter(member => member != vacant)).sorted()
}

// The first few numbers whose home is this bucket.
fn colliding(table: [Bucket], home: Size, count: Size) -> List<u32> {
  var members = List<u32>(), candidate: u32 = 0
  while members.size < count {
    candidate += 1
    if home_bucket(table, candidate) == home { members.push(candidate) }
  }

  members
}

test "members that overflow the last bucket are still found after any one is removed" {
  var table = List.filled(4, empty_bucket)
  var members = colliding(table, 3, 19) + colliding(table, 0, 3) + colliding(table, 1, 3)
  for member in members { expect add(edit table, member) }

  gone = members.remove(each(0..25))
  expect remove(edit table, gone) and not has(table, gone) and not remove(edit table, gone)
  expect members.all(member => has(table, member))
  expect sorted_members(table) == members.sorted()
}

test "a table agrees with a Set, even when its members collide" (seed: u64) {
  var rng = random.new(seed)
  var table = List.filled(1 << rng.below(4), empty_bucket), model = Set<u32>()
  var candidates = List<u32>()
  for _ in 0..3 {
    candidates.append(colliding(table, rng.below(table.size), 4 * table.size + 4))
  }

  for _ in 0..200 {
    member = candidates[rng.below(candidates.size)]
    match rng.below(40) {
      0 => {
        size_before = model.size
        model.retain(other => other % 3 != member % 3)
        expect remove_where(edit table, other => other % 3 == member % 3)
          == size_before - model.size
      }
      1..=9 => {
        expect remove(edit table, member) == model.has(member)
        _ = model.swap_remove(member)
      }
      else => if model.size < capacity(table.size) {
        expect add(edit table, member) == not model.has(member)
        model.add(member)
      }
    }

    expect has(table, member) == model.has(member)
    expect count_up_to(table, member) == model.count(other => other <= member)
  }

  expect candidates.all(member => has(table, member) == model.has(member))
  expect sorted_members(table) == model.keys().sorted()
}

test "vacant slots are never counted" {
  table: [Bucket] = [[1, 0xffff_ffff, 0, 0, 0, 0, 0, 0]]
  expect count_up_to(table, 0) == 0 and count_up_to(table, 0xffff_fffe) == 1
  expect count_up_to(table, 0xffff_ffff) == 2
}

test "a window's mask has just its members, in a small table or a large one" {
  var table = List.filled(each(1, 64, 128), empty_bucket)
  for member in [1, 99, 100, 102, 163, 164, 0xffff_ffff] { _ = add(edit table, u32(member)) }
  expect mask_from(table, 100) == 0b101 | (u64(1) << 63)
  expect mask_from(table, 1) == 1 and mask_from(table, 200) == 0
  expect mask_from(table, 0xffff_ffc0) == u64(1) << 63
}
