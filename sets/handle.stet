// The eight bytes that stand for a reader's marks. They hold either the cutoff and the set of
// exceptions, or the place of a table that has those.
//
//   bits 63..60   the rest
//   0 to 10       four members of 16 bits. The last one takes in these bits, so it's below 45,056.
//   11            three members of 20 bits
//   12            a cutoff and two members, of 20 bits each
//   13            a member of 32 bits and one of 28
//   14            a cutoff of 32 bits and a member of 28
//   15, then 0    a wide table's class in 7 bits, and its position in 52
//   15, then 1    a narrow table's class in 3 bits, its base in 12, its cutoff in 16, and its first
//                 slot plus its size in 28
//
// A member that isn't there is 0, and comes after those that are. A narrow table starts at a
// multiple of its own length and is never full, so its size fits in the low bits of its first slot.

import ./bucket { vacant }

pub const max_inline = 4

// A table of class c has 2^c buckets. The largest has room for every u32.
pub const max_class = 30

pub const max_narrow_class = 5

// A narrow table's base is one of this many multiples of the step, and it starts at one of this
// many buckets.
pub const base_step = 1 << 14
pub const narrow_bases = 1 << 12
pub const narrow_positions = 1 << 25

const tag_shift = 60
const three_tag: u64 = 11
const two_tag: u64 = 13
const table_tag: u64 = 15
const narrow_bit: u64 = 1 << 59
const position_bits = 52

pub type Class = Int where 0 <= it <= max_class
pub type NarrowClass = Int where 0 <= it <= max_narrow_class
pub type Members = [u32; max_inline]

pub type Handle { bits: u64 }
  claim has_valid_class(@bits)

// A table's class is one that exists.
spec fn has_valid_class(bits: u64) -> Bool {
  match bits >> 59 {
    0b11110 => (bits >> position_bits) & 31 <= max_class
    0b11111 => (bits >> 56) & 7 <= max_narrow_class
    else => true
  }
}

// The marks that are inside a handle.
pub data Inline { cutoff: u32, members: Members }

// Says where in its slab a wide table starts, and how long it is.
pub data Wide { class: Class, position: Size }

// The bucket after a wide table and its header.
pub spec fn Wide.end(self) -> Int { @position + 1 + (1 << @class) }

pub spec fn Wide.is_apart_from(self, other: Wide) -> Bool {
  @end() <= other.position or other.end() <= @position
}

// The same for a narrow table, with all that it would need a header for. The cutoff is counted from
// the base as the members are, and is 0 if there's none.
pub data Narrow { class: NarrowClass, position: Size, size: Size, base: u32, cutoff_slot: u16 }

pub inline fn Narrow.cutoff(self) -> u32 {
  if @cutoff_slot == 0 { 0 } else { @base + @cutoff_slot }
}

// The bucket after a narrow table.
pub spec fn Narrow.end(self) -> Int { @position + (1 << @class) }

pub spec fn Narrow.is_apart_from(self, other: Narrow) -> Bool {
  @end() <= other.position or other.end() <= @position
}

pub spec fn is_aligned(position: Int, class: Int) -> Bool {
  0 <= class <= max_narrow_class and position & ((1 << class) - 1) == 0
}

pub spec fn is_base(number: Int) -> Bool {
  number % base_step == 0 and 0 <= number < narrow_bases * base_step
}

// Whether a handle has room for each field.
pub spec fn Narrow.fits(self) -> Bool {
  @position < narrow_positions
    and is_aligned(@position, @class)
    and @size < 8 << @class
    and is_base(@base)
}

pub fn Handle.empty() -> Handle { Handle { bits: 0 } }

// Whether it has the first of the forms above, as most handles do.
pub inline fn Handle.is_short(self) -> Bool { @bits < three_tag << tag_shift }

pub inline fn Handle.is_inline(self) -> Bool { @bits < table_tag << tag_shift }

pub inline fn Handle.is_narrow(self) -> Bool { @bits >= (table_tag << tag_shift) | narrow_bit }

pub inline fn Handle.is_wide(self) -> Bool { not @is_inline() and not @is_narrow() }

// Returns none if the marks don't fit. They have their best chance with the largest member first
// and the smallest last.
pub inline fn Handle.pack(marks: Inline) -> Handle? {
  claim (result is not none) == marks.fits()
  claim if result is some(handle) { handle.is_inline() and handle.unpack() == marks }

  [a, b, c, d] = marks.members
  has_cutoff = marks.cutoff != 0
  if not has_cutoff and (a | b | c | d) < 1 << 16 and d < u32(three_tag << 12) {
    return Handle.of_four(marks.members)
  }

  [first, second, third, rest] = if has_cutoff { [marks.cutoff, a, b, c | d] } else { [a, b, c, d] }
  if rest != vacant { return none }

  if (first | second | third) < 1 << 20 { return Handle.of_three(has_cutoff, first, second, third) }

  if third != vacant or second >= 1 << 28 { return none }
  Handle.of_two(has_cutoff, first, second)
}

// Whether one of the forms above has room for the members, in the order that they're in.
pub spec fn Inline.fits(self) -> Bool {
  [a, b, c, d] = @members
  if @cutoff == 0 {
    (a < 1 << 16 and b < 1 << 16 and c < 1 << 16 and d < 45_056)
      or (a < 1 << 20 and b < 1 << 20 and c < 1 << 20 and d == 0)
      or (b < 1 << 28 and c == 0 and d == 0)
  } else {
    (@cutoff < 1 << 20 and a < 1 << 20 and b < 1 << 20 and c == 0 and d == 0)
      or (a < 1 << 28 and b == 0 and c == 0 and d == 0)
  }
}

inline fn Handle.of_four(members: Members) -> Handle {
  proved require members[0] < 1 << 16,
    members[1] < 1 << 16,
    members[2] < 1 << 16,
    members[3] < 45_056
  claim result.is_short()
  claim result.field(0, 16) == members[0], result.field(16, 16) == members[1]
  claim result.field(32, 16) == members[2], result.field(48, 16) == members[3]

  [a, b, c, d] = members
  Handle { bits: u64(a) | (u64(b) << 16) | (u64(c) << 32) | (u64(d) << 48) }
}

inline fn Handle.of_three(has_cutoff: Bool, first: u32, second: u32, third: u32) -> Handle {
  proved require first < 1 << 20, second < 1 << 20, third < 1 << 20
  claim result.bits >> tag_shift == three_tag + u64(has_cutoff)
  claim result.field(40, 20) == first, result.field(20, 20) == second, result.field(0, 20) == third

  fields = (u64(first) << 40) | (u64(second) << 20) | u64(third)
  Handle.tagged(three_tag + u64(has_cutoff), fields)
}

inline fn Handle.of_two(has_cutoff: Bool, first: u32, second: u32) -> Handle {
  proved require second < 1 << 28
  claim result.bits >> tag_shift == two_tag + u64(has_cutoff)
  claim result.field(28, 32) == first, result.field(0, 28) == second

  Handle.tagged(two_tag + u64(has_cutoff), (u64(first) << 28) | u64(second))
}

pub inline fn Handle.unpack(self) -> Inline {
  require @is_inline()

  claim result.fits()

  if @is_short() { return Inline { cutoff: 0, members: @short_members() } }

  tag = @bits >> tag_shift
  [first, second, third] = if tag < two_tag {
    [@field(40, 20), @field(20, 20), @field(0, 20)]
  } else {
    [@field(28, 32), @field(0, 28), vacant]
  }

  if tag % 2 == 0 {
    Inline { cutoff: first, members: [second, third, vacant, vacant] }
  } else {
    Inline { cutoff: 0, members: [first, second, third, vacant] }
  }
}

pub inline fn Handle.short_members(self) -> Members {
  [@field(0, 16), @field(16, 16), @field(32, 16), @field(48, 16)]
}

pub inline fn Handle.short_size(self) -> Size { (@bits.bit_width() + 15) / 16 }

// Puts a member in front of the others, if the handle is short and can stay so.
pub inline fn Handle.short_with(self, member: u32) -> Handle? {
  claim if result is some(longer) {
    [a, b, c, d] = @short_members()
    @is_short()
      and d == vacant
      and longer.is_short()
      and longer.short_members() == [member, a, b, c]
  }

  if @bits >= three_tag << (tag_shift - 16) or member >= 1 << 16 { return none }
  Handle { bits: (@bits << 16) | u64(member) }
}

pub inline fn Handle.of_wide(set: Wide) -> Handle {
  require set.position < 1 << position_bits

  Handle.tagged(table_tag, (u64(set.class) << position_bits) | u64(set.position))
}

pub inline fn Handle.wide(self) -> Wide {
  require @is_wide()

  Wide { class: Int(@field(position_bits, 5)), position: Int(@bits % (1 << position_bits)) }
}

pub inline fn Handle.of_narrow(set: Narrow) -> Handle {
  proved require set.fits()

  fields = (u64(set.class) << 56)
    | (u64(set.base / base_step) << 44)
    | (u64(set.cutoff_slot) << 28)
    | u64(set.position * 8 + set.size)

  Handle.tagged(table_tag, narrow_bit | fields)
}

pub inline fn Handle.narrow(self) -> Narrow {
  require @is_narrow()

  class = Int(@field(56, 3))
  size = @field(0, class + 3)
  Narrow {
    class,
    position: (@field(0, 28) ^ size) / 8,
    size,
    base: @field(44, 12) * base_step,
    cutoff_slot: u16(@field(28, 16)),
  }
}

// Returns a narrow table's handle after its size has changed.
pub inline fn Handle.resized_by(self, change: Int) -> Handle {
  proved require @is_narrow(), 0 <= @narrow().size + change < 8 << @narrow().class
  claim result.is_narrow()
  claim result.narrow() == Narrow { ..@narrow(), size: @narrow().size + change }

  proof size_does_not_carry(@bits, @narrow().class, change)
  Handle { bits: @bits +% u64.wrap(change) }
}

inline fn Handle.tagged(tag: u64, fields: u64) -> Handle {
  proved require has_valid_class((tag <<% tag_shift) | fields)

  Handle { bits: (tag << tag_shift) | fields }
}

inline fn Handle.field(self, shift: Int, width: Int) -> u32 {
  u32((@bits >> shift) & ((u64(1) << width) - 1))
}

pub inline fn Inline.size(self) -> Size { @members.count(member => member != vacant) }

// A handle gives back the wide table that it was given, so it can't be mistaken for another's.
pub proof fn wide_comes_back(set: Wide) {
  require set.position < 1 << position_bits

  claim Handle.of_wide(set).is_wide() and Handle.of_wide(set).wide() == set
}

// The same for a narrow table, with its size, base and cutoff.
pub proof fn narrow_comes_back(set: Narrow) {
  require set.fits()

  claim Handle.of_narrow(set).is_narrow() and Handle.of_narrow(set).narrow() == set

  prove set.position < narrow_positions, set.position & ((1 << set.class) - 1) == 0
  prove set.size < 8 << set.class, set.base / base_step < narrow_bases
  prove Handle.of_narrow(set).narrow().class == set.class
  prove Handle.of_narrow(set).narrow().size == set.size by bits
  prove Handle.of_narrow(set).narrow().position == set.position by bits
}

// A size that stays within its bits leaves the other fields alone.
proof fn size_does_not_carry(bits: u64, class: NarrowClass, change: Int) {
  spec size_mask = (u64(1) << (class + 3)) - 1

  require -256 < change < 256, 0 <= Int(bits & size_mask) + change < 8 << class

  spec after = bits +% u64.wrap(change)
  claim after >> 28 == bits >> 28,
    after >> 44 == bits >> 44,
    after >> 56 == bits >> 56,
    after >> 59 == bits >> 59
  claim after & size_mask == Int(bits & size_mask) + change
  claim (after & 0xfff_ffff) ^ (after & size_mask) == (bits & 0xfff_ffff) ^ (bits & size_mask)
}
