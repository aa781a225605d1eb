// Sets of a record's parameters. Each step has one, so a set of a few has to be small however many
// the record has, and a set of thousands has to be quick to compare, and be shared where it can.

// The parameters from 64 * index on, with a bit for each.
data Block { index: Size, bits: u64 }

pub type Subset { shared: Frozen<List<Block>>? }
  claim if @shared is some(blocks) { are_in_order(blocks.value) }

// A parameter's position is a Size, and the claims below only speak of those. So no other number
// counts as being in a set, whatever its blocks hold.
pub spec fn Subset.has(self, p: Int) -> Bool { 0 <= p <= Size.largest() and are_set(@blocks(), p) }

spec fn are_set(blocks: [Block], p: Int) -> Bool {
  opaque
  any block in blocks { block.has(p) }
}

spec fn Block.has(self, p: Int) -> Bool { has_bit(@bits, p - 64 * @index) }

spec fn are_in_order(blocks: [Block]) -> Bool {
  every i in 0..blocks.size {
    every j in 0..i { blocks[j].index < blocks[i].index }
  }
}

pub fn Subset.empty() -> Subset {
  claim every p: Size { not result.has(p) }

  Subset { shared: none }
}

pub fn Subset.of(p: Size) -> Subset {
  claim every q: Size { result.has(q) == (q == p) }

  of_blocks([Block { index: p / 64, bits: u64(1) << (p % 64) }])
}

fn of_blocks(take blocks: List<Block>) -> Subset {
  proved require are_in_order(blocks)
  claim result.blocks() == old blocks

  Subset { shared: if blocks.is_empty() { none } else { Frozen.of(blocks) } }
}

pub fn Subset.is_empty(self) -> Bool { @shared is none }

fn Subset.blocks(self) -> [Block] {
  if @shared is some(blocks) { blocks.value } else { [] }
}

pub fn Subset.count(self) -> Int { @blocks().sum(block => block.bits.count_ones()) }

// Returns the parameters that aren't in the other set, in ascending order.
pub fn Subset.list_beyond(self, other: Subset) -> List<Size> {
  claim every p: Size { result.has(p) == (@has(p) and not other.has(p)) }

  var members = List<Size>()
  for block in @blocks() {
    bits = block.bits & ~other.bits_at(block.index)
    spec before = members
    for bit in 0..bits.bit_width() {
      invariant every p: Size {
        members.has(p)
          == (before.has(p) or p - 64 * block.index < bit and has_bit(bits, p - 64 * block.index))
      }

      if (bits >> bit) & 1 == 1 { members.push(64 * block.index + bit) }
    }

    prove every p: Size {
      has_bit(bits, p - 64 * block.index) == (block.has(p) and not other.has(p))
    }

    // Without this step, the proof needs a long search.
    prove every p: Size {
      members.has(p) == (before.has(p) or block.has(p) and not other.has(p))
    }
  }

  members
}

pub fn Subset.union(self, other: Subset) -> Subset {
  claim every p: Size { result.has(p) == (@has(p) or other.has(p)) }

  if other.is_in(self) { return self }
  if @is_in(other) { return other }

  left = @blocks()
  right = other.blocks()
  var both = List<Block>(), i = 0, j = 0
  both.reserve(max(left.size, right.size))
  while i < left.size or j < right.size {
    invariant 0 <= i <= left.size and 0 <= j <= right.size and are_in_order(both)
    invariant every block in both {
      (i == left.size or block.index < left[i].index)
        and (j == right.size or block.index < right[j].index)
    }

    invariant every p: Size {
      are_set(both, p) == (are_set(left[..i], p) or are_set(right[..j], p))
    }

    if j == right.size or i < left.size and left[i].index < right[j].index {
      both.push(left[i])
      i += 1
    } else if i == left.size or right[j].index < left[i].index {
      both.push(right[j])
      j += 1
    } else {
      both.push(Block { ..left[i], bits: left[i].bits | right[j].bits })
      i += 1
      j += 1
    }
  }

  of_blocks(both)
}

// Returns true if each parameter is in the other set.
pub fn Subset.is_in(self, other: Subset) -> Bool {
  claim every p: Size {
    if result and @has(p) { other.has(p) }
  }

  // No parameter passes this test, so the other set decides for each. A loop of its own would be
  // vectorized, which is slower for the few blocks that most sets have.
  @is_in_or(other, _ => false)
}

// Returns true if each parameter is in the other set, or else passes the test. The other set is
// compared a block at a time, which is far quicker than a test of each parameter.
pub fn Subset.is_in_or(self, other: Subset, passes: fn(Int) -> Bool) -> Bool {
  claim every p: Size {
    if result and @has(p) { other.has(p) or passes(p) }
  }

  @blocks().all(block => block.kept(other, passes) == block.bits)
}

// Returns the parameters that pass the test.
pub fn Subset.filter(self, passes: fn(Int) -> Bool) -> Subset {
  claim every p: Size { result.has(p) == (@has(p) and passes(p)) }

  // No parameter is in the empty set, so the test decides for each.
  @keep_in_or(Subset.empty(), passes)
}

// Returns the parameters that are in the other set, or else pass the test.
pub fn Subset.keep_in_or(self, other: Subset, passes: fn(Int) -> Bool) -> Subset {
  claim every p: Size { result.has(p) == (@has(p) and (other.has(p) or passes(p))) }

  if @is_in_or(other, passes) { return self }

  var kept = List<Block>()
  for at, block in @blocks() {
    invariant every done in kept { at == @blocks().size or done.index < @blocks()[at].index }
    invariant every p: Size {
      are_set(kept, p) == (are_set(@blocks()[..at], p) and (other.has(p) or passes(p)))
    }

    bits = block.kept(other, passes)
    if bits != 0 { kept.push(Block { ..block, bits }) }
  }

  of_blocks(kept)
}

fn Block.kept(self, other: Subset, passes: fn(Int) -> Bool) -> u64 {
  claim every p: Size {
    has_bit(result, p - 64 * @index) == (@has(p) and (other.has(p) or passes(p)))
  }

  var kept = @bits & other.bits_at(@index), untested = @bits & ~kept
  while untested != 0 {
    invariant every p: Size {
      k = p - 64 * @index
      if has_bit(untested, k) {
        @has(p) and not other.has(p) and not has_bit(kept, k)
      } else {
        has_bit(kept, k) == (@has(p) and (other.has(p) or passes(p)))
      }
    }

    bit = untested.trailing_zeros()
    if passes(64 * @index + bit) { kept |= u64(1) << bit }
    untested &= untested - 1
  }

  kept
}

fn Subset.bits_at(self, index: Size) -> u64 {
  claim every p: Size {
    if p / 64 == index { has_bit(result, p - 64 * index) == @has(p) }
  }

  blocks = @blocks()
  at = blocks.partition_point(block => block.index < index)
  if at < blocks.size and blocks[at].index == index { blocks[at].bits } else { 0 }
}
