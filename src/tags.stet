// The number at the start of an enum, which says which variant it holds.
import ./amounts { Alignment }

// Each is aligned to its size.
pub table Tag | size: Alignment {
  u8          | 1
  u16         | 2
  u32         | 4
  u64         | 8
}

// How many different numbers fit in the tag's bytes.
pub spec fn Tag.number_count(self) -> Int { 1 << (8 * Int(@size)) }

// Whether the tag can give each of this many variants its own number.
pub fn Tag.can_number(self, count: Size) -> Bool {
  claim result == (count <= @number_count())

  match self {
    :u8 => count <= 256
    :u16 => count <= 65_536
    :u32 => count <= 4_294_967_296
    :u64 => true
  }
}

pub fn smallest_for(count: Size) -> Tag {
  claim count <= result.number_count()
  claim every tag: Tag {
    if count <= tag.number_count() { result.size <= tag.size }
  }

  Tag.all.first_where(tag => tag.can_number(count)) else panic("a u64 can number any list")
}
