// The lines of the last record's calculation, without its heading or their indentation.
fn formulas(text: Str) -> List<Text> {
  listed = list_formulas(text)
  last = listed.split_text("\n\n").last() else panic("there's no record")
  last.lines()[1..].map(line => "{line.trim()}")
}

test "a record without parameters is all constants" {
  expect formulas(`record R { a: u8, b: u64, c: u16 }`) == [
    "align = 8  // constant",
    ".a = 0  // constant",
    ".b = 8  // constant",
    ".c = 16  // constant",
    "size = 24  // constant",
  ]
}

test "fields of one type need no rounding" {
  expect formulas(`record R<T> { a: T, b: T, c: T }`) == [
    "align = align(T)",
    ".a = 0  // constant",
    ".b = size(T)",
    ".c = size(T) + size(T)",
    "size = .c + size(T)",
  ]
}

test "an empty type takes no room, but is still aligned" {
  expect formulas(`type Gap: size 0, align 16 record R<T> { a: Gap, b: T, c: Gap, d: Gap }`) == [
    "align = max(align(T), 16)",
    ".a = 0  // constant",
    ".b = 0  // constant",
    ".c = round(size(T), 16)",
    ".d = .c",
    "size = .c",
  ]
}

test "a long formula is split over lines" {
  expect formulas(`record R<A, B, C, D, E> { a: A, b: B, c: C, d: D, e: E }`)[..2]
    == ["t1 = max(max(max(align(A), align(B)), align(C)), align(D))", "align = max(t1, align(E))"]
}

const pair = `record Pair<A, B> { first: A, second: B }`

test "a nested record is simplified by what's known of its arguments" {
  expect formulas("{pair} record R<T> \{ a: Pair<T, T>, b: T }")
    == ["align = align(T)", ".a = 0  // constant", ".b = size(T) + size(T)", "size = .b + size(T)"]
  expect formulas("{pair} record R<T> \{ a: Pair<u8, Pair<u32, u8>>, b: T }")[2]
    == ".b = round(12, align(T))"
}

test "a nested record that's used twice is worked out once" {
  expect formulas("{pair} record R<T, U> \{ a: Pair<T, U>, b: Pair<T, U> }") == [
    "align = max(align(T), align(U))",
    ".a = 0  // constant",
    ".b = round(round(size(T), align(U)) + size(U), align)",
    "size = .b + .b",
  ]
}

test "an argument that a record ignores costs no steps" {
  expect formulas("{pair} record Tag<T> \{} record R<T, U> \{ a: Tag<Pair<T, U>>, b: u8 }") == [
    "align = 1  // constant",
    ".a = 0  // constant",
    ".b = 0  // constant",
    "size = 1  // constant",
  ]
}

test "an argument has to meet its parameter's bounds" {
  expect list_formulas(
    "{pair}\ntype Odd: size 3, align 2\nrecord R \{ a: Pair<u8, Odd> }"
  ) fails :bad_declaration(
    "line 3, column 15: Pair needs size(B) % align(B) == 0, which isn't known of this argument"
  )
}
