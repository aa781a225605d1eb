// Sets of a record's parameters. Each step has one, so a set of a few has to be small however many
// the record has, and a set of thousands has to be quick to compare, and be shared where it can.

// The parameters from 64 * index on, with a bit for each.
data Block { index: Size, bits: u64 }

pub type Subset { shared: Frozen<List<Block>>? }

pub spec fn Subset.has(self, p: Int) -> Bool { are_set(@blocks(), p) }

spec fn are_set(blocks: [Block], p: Int) -> Bool {
  any block in blocks { has_bit(block.bits, p - 64 * block.index) }
}

pub fn Subset.empty() -> Subset { Subset { shared: none } }

pub fn Subset.of(p: Size) -> Subset {
  of_blocks([Block { index: p / 64, bits: u64(1) << (p % 64) }])
}

fn of_blocks(take blocks: List<Block>) -> Subset {
  Subset { shared: if blocks.is_empty() { none } else { Frozen.of(blocks) } }
}

pub fn Subset.is_empty(self) -> Bool { @shared is none }

fn Subset.blocks(self) -> [Block] {
  if @shared is some(blocks) { blocks.value } else { [] }
}

pub fn Subset.count(self) -> Int { @blocks().sum(block => block.bits.count_ones()) }

// Returns the parameters that aren't in the other set, in ascending order.
pub fn Subset.list_beyond(self, other: Subset) -> List<Size> {
  var members = List<Size>()
  for block in @blocks() {
    bits = block.bits & ~other.bits_at(block.index)
    for bit in 0..bits.bit_width() {
      if (bits >> bit) & 1 == 1 { members.push(64 * block.index + bit) }
    }
  }

  members
}

pub fn Subset.union(self, other: Subset) -> Subset {
  if other.is_in_or(self, _ => false) { return self }
  if @is_in_or(other, _ => false) { return other }

  left = @blocks()
  right = other.blocks()
  var both = List<Block>(), i = 0, j = 0
  both.reserve(max(left.size, right.size))
  while i < left.size or j < right.size {
    if j == right.size or i < left.size and left[i].index < right[j].index {
      both.push(left[i])
      i += 1
    } else if i == left.size or right[j].index < left[i].index {
      both.push(right[j])
      j += 1
    } else {
      both.push(Block { ..left[i], bits: left[i].bits | right[j].bits })
      i += 1
      j += 1
    }
  }

  of_blocks(both)
}

// Returns true if each parameter is in the other set, or else passes the test.
pub fn Subset.is_in_or(self, other: Subset, passes: fn(Size) -> Bool) -> Bool {
  @blocks().all(block => block.kept(other, passes) == block.bits)
}

// Returns the parameters that are in the other set, or else pass the test.
pub fn Subset.keep_in_or(self, other: Subset, passes: fn(Size) -> Bool) -> Subset {
  if @is_in_or(other, passes) { return self }

  var kept = List<Block>()
  for block in @blocks() {
    bits = block.kept(other, passes)
    if bits != 0 { kept.push(Block { ..block, bits }) }
  }

  of_blocks(kept)
}

fn Block.kept(self, other: Subset, passes: fn(Size) -> Bool) -> u64 {
  var kept = @bits & other.bits_at(@index), untested = @bits & ~kept
  while untested != 0 {
    bit = untested.trailing_zeros()
    if passes(64 * @index + bit) { kept |= u64(1) << bit }
    untested &= untested - 1
  }

  kept
}

fn Subset.bits_at(self, index: Size) -> u64 {
  blocks = @blocks()
  at = blocks.partition_point(block => block.index < index)
  if at < blocks.size and blocks[at].index == index { blocks[at].bits } else { 0 }
}
