// The lines of the last record's calculation, without its heading or their indentation.
fn formulas(text: Str) -> List<Text> {
  listed = list_formulas(text)
  last = listed.split_text("\n\n").last() else panic("there's no record")
  last.lines()[1..].map(line => "{line.trim()}")
}

test "a record without parameters is all constants" {
  expect formulas(`record R { a: u8, b: u64, c: u16 }`) == [
    "align = 8  // constant",
    ".a = 0  // constant",
    ".b = 8  // constant",
    ".c = 16  // constant",
    "size = 24  // constant",
  ]
}

test "fields of one type need no rounding" {
  expect formulas(`record R<T> { a: T, b: T, c: T }`) == [
    "align = align(T)",
    ".a = 0  // constant",
    ".b = size(T)",
    ".c = size(T) + size(T)",
    "size = .c + size(T)",
  ]
}

test "an empty type takes no room, but is still aligned" {
  expect formulas(`type Gap: size 0, align 16 record R<T> { a: Gap, b: T, c: Gap, d: Gap }`) == [
    "align = max(align(T), 16)",
    ".a = 0  // constant",
    ".b = 0  // constant",
    ".c = round(size(T), 16)",
    ".d = .c",
    "size = .c",
  ]
}

test "a long formula is split over lines" {
  expect formulas(`record R<A, B, C, D, E> { a: A, b: B, c: C, d: D, e: E }`)[..2]
    == ["t1 = max(max(max(align(A), align(B)), align(C)), align(D))", "align = max(t1, align(E))"]
}
