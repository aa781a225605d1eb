// Examples of the formulas and refusals that the commands give, grouped by subject. main.tests has
// examples of the whole program's output, and the random_*.tests files compare it with a model.

// The lines of the last record's calculation, without its heading or their indentation.
fn formulas(text: Str) -> List<Text> {
  listed = list_formulas(text)
  last = listed.split_text("\n\n").last() else panic("there's no record")
  last.lines()[1..].map(line => "{line.trim()}")
}

// The last record's size.
fn size_formula(text: Str) -> Text {
  (formulas(text).last() else panic("there's no size")).trim_prefix("size = ")
}

const pair = `record Pair<A, B> { first: A, second: B }`

const bytes = "where align(T) == 1, align(U) == 1"

// ---- Records and arrays ----

test "a record without parameters is all constants" {
  expect formulas(`record R { a: u8, b: u64, c: u16 }`) == [
    "align = 8  // constant",
    ".a = 0  // constant",
    ".b = 8  // constant",
    ".c = 16  // constant",
    "size = 24  // constant",
  ]
}

test "each built-in type has its size, and is aligned to it" {
  (names, size) = each(
    ("bool u8 i8", 1),
    ("u16 i16", 2),
    ("u32 i32 f32", 4),
    ("u64 i64 f64 ptr", 8),
    ("u128 i128", 16),
  )
  for name in names.words() {
    expect formulas("record R \{ a: {name}, b: [u8; 0] }") == [
      "align = {size}  // constant",
      ".a = 0  // constant",
      ".b = {size}  // constant",
      "size = {size}  // constant",
    ]
  }
}

test "an empty type takes no room, but is still aligned" {
  expect formulas(`type Gap: size 0, align 16 record R<T> { a: Gap, b: T, c: Gap, d: Gap }`) == [
    "align = max(align(T), 16)",
    ".a = 0  // constant",
    ".b = 0  // constant",
    ".c = round(size(T), 16)",
    ".d = .c",
    "size = .c",
  ]
}

test "an array's size is found by doubling" {
  expect formulas(`record R<T> { a: [T; 5], b: T }`) == [
    "align = align(T)",
    ".a = 0  // constant",
    "t1 = size(T) + size(T)",
    ".b = t1 + t1 + size(T)",
    "size = .b + size(T)",
  ]
}

test "an array of nothing is empty, and keeps its element's alignment" {
  expect formulas(`record R<T> { a: [T; 0] }`)
    == ["align = align(T)", ".a = 0  // constant", "size = 0  // constant"]
}

test "an array pads each of its elements" {
  expect formulas(`type Odd: size 3, align 2 record R { a: [Odd; 3], b: u8 }`)[2]
    == ".b = 12  // constant"
}

test "a record that's written in place has a calculation of its own" {
  text = `record R<T> where unpadded(T) { head: u64, rest: { item: T, flag: u8 }, tail: u8 }`
  expect list_layout(text, "R.rest", ["3:2"]).lines()[1..]
    == ["  align = 2", "  .item = 0", "  .flag = 3", "  size = 4"]
  expect list_layout(text, "R", ["3:2"]).lines()[1..]
    == ["  align = 8", "  .head = 0", "  .rest = 8", "  .tail = 12", "  size = 16"]
}

test "a parameter hides a type of the same name" {
  expect formulas(`record R<u8> { a: u8 }`).last() == "size = size(u8)"
}

// ---- How formulas are written ----

test "a long formula is split over lines" {
  expect formulas(`record R<A, B, C, D, E> { a: A, b: B, c: C, d: D, e: E }`)[..2]
    == ["t1 = max(max(max(align(A), align(B)), align(C)), align(D))", "align = max(t1, align(E))"]
}

test "a sum is printed so that reading it from the left repeats no step" {
  expect formulas(`record S<T> where unpadded(T) { a: T, b: [T; 7] }`)[3..]
    == ["t1 = .b + .b + .b", "size = t1 + t1 + .b + .b"]
}

test "of two sums that are added, the second gets a name" {
  text = `
    record Bytes<T, U> where align(T) == 1, align(U) == 1 { a: [T; 2], b: [U; 2] }
    record R<T, U> where align(T) == 1, align(U) == 1 { a: Bytes<T, U> }
    `
  expect formulas(text)[2..] == ["t1 = size(U) + size(U)", "size = size(T) + size(T) + t1"]
}

test "a listing repeats the bounds that it depends on" {
  heading = "record R<A, B> where align(A) >= 2, align(A) <= 8, size(B) % 4 == 0, unpadded(B)"
  expect list_formulas("{heading} \{}").lines()[0] == heading
}

// ---- Steps that are left out of records ----

test "fields of one type need no rounding" {
  expect formulas(`record R<T> { a: T, b: T, c: T }`) == [
    "align = align(T)",
    ".a = 0  // constant",
    ".b = size(T)",
    ".c = size(T) + size(T)",
    "size = .c + size(T)",
  ]
}

test "a maximum keeps only the parts that can be the largest" {
  expect formulas(`record R<T> { a: T, b: u16, c: u32, d: u64, e: u128 }`)[0]
    == "align = max(align(T), 16)"
  expect formulas(`record R<T, U> where align(T) <= 8 { a: T, b: U, c: u64 }`)[0]
    == "align = max(align(U), 8)"
  expect formulas(`record R<T, U> where align(U) >= 4 { a: T, b: u32, c: U }`)[0]
    == "align = max(align(T), align(U))"
  expect formulas(
    `record R<A, B, C> { a: { a: [A; 0], b: [B; 0] }, b: { b: [B; 0], c: [C; 0] } }`
  )[0] == "align = max(max(align(A), align(B)), align(C))"
}

test "padding that's always the same is added, and constants are gathered" {
  expect formulas(`record R<T> where align(T) == 4 { a: T, b: u8, c: u16, d: u8 }`)[2..] == [
    ".b = size(T)",
    ".c = size(T) + 2",
    ".d = size(T) + 4",
    "size = size(T) + 8",
  ]
}

test "a power of two is rounded by a maximum, which the alignment may share" {
  expect formulas(`record R<T> { tag: u8, item: T }`)[2..]
    == [".item = align(T)", "size = align(T) + size(T)"]
  expect formulas(`record R<T> { count: u64, item: T }`)[2] == ".item = align"
  expect formulas(`record R<T> where align(T) >= 4 { a: [u8; 3], item: T }`)[2]
    == ".item = align(T)"
  expect formulas(`record R<T> { a: [u8; 3], item: T }`)[2] == ".item = round(3, align(T))"
}

test "only the term of a sum that isn't aligned is rounded" {
  expect formulas(`record R<T> { a: T, flag: u8, b: T }`)[3..]
    == [".b = align(T) + size(T)", "size = .b + size(T)"]
  expect formulas(`record R<T> { a: T, n: u32 }`)[2..]
    == [".n = round(size(T), 4)", "size = .n + align"]
}

test "two roundings in a row become one" {
  expect formulas("{pair} record R<A, B, C> \{ a: Pair<A, B>, b: C }")[2..3]
    == [".b = round(size(A) + size(B), align)"]
}

test "a rounding or a maximum is dropped if a later rounding makes up for it" {
  expect formulas(`record R<T> { a: { a: T, b: u16, c: [u8; 10] }, b: u64 }`)[2]
    == ".b = round(size(T) + 12, align)"
  expect formulas(`record R<T> { a: { a: u64, b: T }, b: u128 }`)[2]
    == ".b = round(size(T) + 8, align)"
  expect formulas(`record R<T> where unpadded(T) { a: u64, b: [T; 1] }`)[3]
    == "size = round(align + size(T), align)"
}

test "a rounding stays if it's an offset, or what's added next isn't aligned" {
  expect formulas(`record R<T> { a: T, b: u16, c: u64 }`)[2..4]
    == [".b = round(size(T), 2)", ".c = round(.b + 2, 8)"]
  expect formulas(`record R<T, U> { a: { a: T, b: u32, c: U } }`)[2]
    == "size = round(round(size(T), 4) + 4 + size(U), align)"
}

test "twice a size is even" {
  expect formulas(`record R<T> { a: T, b: T, c: u16 }`)[3] == ".c = size(T) + size(T)"
  expect formulas(`record R<T> { a: [T; 4], b: u32 }`)[3] == ".b = t1 + t1"
  expect formulas(`record R<T> { a: [T; 4], b: u64 }`)[3] == ".b = round(t1 + t1, 8)"
}

test "a run of fields of one type is known to be a multiple of its length" {
  expect formulas(`record R<T> { x: T, y: T, z: T, w: T, n: u32 }`)[5] == ".n = .w + size(T)"
  expect formulas(`record R<T> { x: T, y: T, z: T, n: u16 }`)[4] == ".n = round(.z + size(T), 2)"
  expect formulas(`record R<T> { n: u16, x: T, y: T }`)[4] == "size = .y + size(T)"
}

test "copies of one size are counted, wherever they are in a sum" {
  expect formulas(`record R<T> { n: u16, a: [T; 3], b: T }`).last() == "size = .b + size(T)"
  expect formulas(`record R<T> { a: [T; 6], b: T, c: T, n: u64 }`)[5] == ".n = .c + size(T)"
  words = `record Words<T> where size(T) % 4 == 0 {}`
  expect list_formulas("{pair} {words} record R<T> \{ a: Words<Pair<[T; 2], [T; 6]>> }") succeeds
}

test "copies are still counted after more different sizes than a tally holds" {
  names = List.filled_by(each(30..=34), at => "E{at}")
  bounds = names.map(name => "align({name}) == 1, size({name}) % 4 == 0").join(", ")
  fields = names.map(name => "{name}: {name}").join(", ")
  heading = "record R<T, {names.join(", ")}> where align(T) == 1, {bounds}"
  expect not list_formulas("{heading} \{ {fields}, a: T, b: T, c: T, d: T, n: u32 }")
    .contains("round")
}

test "a nested record is simplified by what's known of its arguments" {
  expect formulas("{pair} record R<T> \{ a: Pair<T, T>, b: T }")
    == ["align = align(T)", ".a = 0  // constant", ".b = size(T) + size(T)", "size = .b + size(T)"]
  expect formulas("{pair} record R<T> \{ a: Pair<u8, Pair<u32, u8>>, b: T }")[2]
    == ".b = round(12, align(T))"
}

test "a nested record that's used twice is worked out once" {
  expect formulas("{pair} record R<T, U> \{ a: Pair<T, U>, b: Pair<T, U> }") == [
    "align = max(align(T), align(U))",
    ".a = 0  // constant",
    ".b = round(size(T) + size(U), align)",
    "size = .b + .b",
  ]
}

test "an argument that a record ignores costs no steps" {
  expect formulas("{pair} record Tag<T> \{} record R<T, U> \{ a: Tag<Pair<T, U>>, b: u8 }") == [
    "align = 1  // constant",
    ".a = 0  // constant",
    ".b = 0  // constant",
    "size = 1  // constant",
  ]
}

// ---- Unions and enums ----

test "a union's fields are all at 0, and its size is the largest, rounded up" {
  text = `union Slot<T> { value: T, next: ptr }`
  expect list_formulas(text).lines() == [
    "union Slot<T>",
    "  align = max(align(T), 8)",
    "  .value = 0  // constant",
    "  .next = 0  // constant",
    "  size = round(max(size(T), 8), align)",
  ]
  expect list_layout(text, "Slot", ["12:4"])
    == "union Slot<T>\n  align = 8\n  .value = 0\n  .next = 0\n  size = 16\n"
  expect formulas(`union Nothing {}`) == ["align = 1  // constant", "size = 0  // constant"]
}

test "variants share their work" {
  expect formulas(`enum R<T, U> { A(T, U), B { t: T, u: U } }`) == [
    "align = max(align(T), align(U))",
    ".A.0 = align(T)",
    ".A.1 = round(align(T) + size(T), align(U))",
    ".B.t = align(T)",
    ".B.u = .A.1",
    "size = round(.A.1 + size(U), align)",
  ]
}

test "a maximum of sizes leaves out repeats" {
  expect size_formula("union R<T, U> {bytes} \{ a: T, b: U, c: T, d: U }")
    == "max(size(T), size(U))"
  expect size_formula("union R<T, U> {bytes} \{ a: T, b: union \{ a: U, b: T } }")
    == "max(size(T), size(U))"
  expect formulas(`enum R<T> { A(T), B, C(T) }`)[1..]
    == [".A.0 = align(T)", ".C.0 = align(T)", "size = align(T) + size(T)"]
}

test "a maximum of sizes has one constant, and none if another part always reaches it" {
  expect size_formula("union R<T, U> {bytes} \{ a: [u8; 3], b: T, c: [u8; 5], d: u8 }")
    == "max(size(T), 5)"
  expect size_formula("union R<T, U> {bytes} \{ a: [u8; 3], b: T, c: \{ a: U, b: [u8; 3] } }")
    == "max(size(U) + 3, size(T))"

  // The second variant ends at 5 or more, and is then padded to at least the first one's 8.
  expect size_formula(`enum R<T>: u32 where align(T) == 1 { A(u16), B(u8, T) }`)
    == "round(size(T) + 5, 4)"
}

test "a maximum of sizes leaves out a part that another was built from" {
  expect size_formula(`union R<T> { a: T, b: [T; 2] }`) == "size(T) + size(T)"
  expect size_formula(`enum R<T> { A(T, T), B(T) }`) == ".A.1 + size(T)"
  expect size_formula("union R<T, U> {bytes} \{ a: \{ a: T, b: [u8; 2] }, b: \{ a: T, b: u8 } }")
    == "size(T) + 2"
}

test "a member isn't rounded if the union's own rounding makes up for it" {
  expect size_formula(`union R<T, U> { a: union { a: T, b: U }, b: u64 }`)
    == "round(max(max(size(T), size(U)), 8), align)"
  expect size_formula("{pair} union R<T, U> \{ a: Pair<T, U>, b: u64 }")
    == "round(max(size(T) + size(U), 8), align)"
  expect size_formula(`union R<T> where align(T) == 4 { a: T, b: [u8; 5] }`) == "max(size(T), 8)"
}

const three = `union Three<A, B, C> { a: A, b: B, c: C }`

test "a nested union's maximum is shortened by what's known of its arguments" {
  (used, size) = each(
    ("Three<T, U, T>", "max(size(T), size(U))"),
    ("Three<u8, T, [u8; 3]>", "max(size(T), 3)"),
    ("Three<u8, T, Pair<U, u8>>", "max(size(U) + 1, size(T))"),
    ("Three<Three<T, u8, U>, [u8; 2], Three<U, T, u8>>", "max(max(size(T), size(U)), 2)"),
    ("Three<u16, T, u32>", "round(max(size(T), 4), 4)"),
  )
  expect size_formula("{pair} {three} record R<T, U> {bytes} \{ a: {used} }") == "{size}"
}

test "a short maximum is shortened however many others it's in" {
  fields = List.filled_by(100, at => "f{at}: Three<Three<T, u8, T>, U, [u8; {at + 2}]>").join(", ")
  expect not list_formulas("{three} record R<T, U> {bytes} \{ {fields} }").contains(", 1)")
}

test "a repeat is found however far apart its copies are" {
  fields = List.filled_by(200, at => "f{at}: [T; {2 * at + 3}]").join(", ")
  text = "union Long<S, T, U> \{ first: S, {fields}, last: U } record R<T, U> {bytes} \{ a: Long<U, T, U> }"
  expect formulas(text).join("").count("size(U)") == 1
}

test "a size is constant if no type that can be given is larger than another member" {
  (bound, most) = each(
    ("align(T) == 1", 9223372036854775807),
    ("align(T) == 8", 9223372036854775800),
    ("size(T) % 4611686018427387904 == 0, align(T) == 1", 4611686018427387904),
  )
  expect size_formula("union U<T> where {bound} \{ a: T, b: [u8; {most}] }")
    == "{most}  // constant"
  expect size_formula("union U<T> where {bound} \{ a: T, b: [u8; {most - 8}] }")
    == "max(size(T), {most - 8})"
  expect formulas("record R<T> where {bound} \{ a: union \{ a: T, b: [u8; {most}] }, b: \{} }")[2]
    == ".b = {most}  // constant"
}

// ---- Formulas that bounds change ----

test "an upper bound on an alignment can make an offset constant" {
  expect formulas(`record R<T> where align(T) <= 8 { count: u64, item: T }`) == [
    "align = 8  // constant",
    ".count = 0  // constant",
    ".item = 8  // constant",
    "size = round(size(T) + 8, 8)",
  ]
}

test "an alignment that its bounds fix is a constant" {
  expect formulas(`record R<T> where align(T) == 8 { a: T }`)
    == ["align = 8  // constant", ".a = 0  // constant", "size = size(T)"]
}

test "a bound that makes a size a multiple removes a rounding" {
  bound = each("align(T) >= 4", "size(T) % 4 == 0")
  expect formulas("record R<T> where {bound} \{ a: T, b: u32 }")[2] == ".b = size(T)"
}

test "an unpadded type is rounded, even to its own alignment" {
  expect formulas(`record R<T> where unpadded(T) { a: T, b: T }`)[2]
    == ".b = round(size(T), align(T))"
}

test "a result that a limit on a size fixes is constant" {
  small = "where align(T) <= 8, size(T) <= 24"
  expect size_formula("union R<T> {small} \{ a: T, b: [u8; 24] }") == "24  // constant"
  expect size_formula("union R<T> {small} \{ a: T, b: [u8; 16] }") == "max(size(T), 16)"
  expect size_formula("union R<T> {small}, size(T) % 16 == 0 \{ a: T, b: [u8; 16] }")
    == "16  // constant"
  expect formulas("record R<T> where align(T) <= 4, size(T) <= 12 \{ a: u8, b: T, c: u128 }")[3]
    == ".c = 16  // constant"
}

test "a size that can only be 0 is constant" {
  bounds = each("size(T) <= 0", "align(T) <= 8, size(T) <= 8, size(T) % 16 == 0, unpadded(T)")
  expect formulas("record R<T> where {bounds} \{ a: T, b: T }")
    == ["align = align(T)", ".a = 0  // constant", ".b = 0  // constant", "size = 0  // constant"]
}

// ---- Arguments that have to meet bounds ----

test "an argument has to meet its parameter's bounds" {
  expect list_formulas(
    "{pair}\ntype Odd: size 3, align 2\nrecord R \{ a: Pair<u8, Odd> }"
  ) fails :bad_declaration(
    "line 3, column 15: Pair needs size(B) % align(B) == 0, which isn't known of this argument"
  )
}

test "bounds are passed on, and checked for every argument" {
  small = `record Small<T> where align(T) <= 8 { a: T }`
  expect list_formulas("{small} record R<T> where align(T) <= 4 \{ a: Small<Small<T>> }") succeeds
  expect list_formulas("{small}\nrecord R<T> \{ a: Small<T> }") fails :bad_declaration(
    "line 2, column 18: Small needs align(T) <= 8, which isn't known of this argument"
  )
  expect list_layout(small, "Small", ["16:16"]) fails :bad_argument(
    "16:16: Small needs align(T) <= 8"
  )
}

test "a record counts as padded, even if its simplified formula doesn't show it" {
  text = `
    record A<T> { a: u16, b: u16, c: T, d: T }
    record B<T> { a: u32, b: A<A<T>> }
    record C<T> { a: A<u16>, b: u32, c: A<A<T>>, d: T }
    record Needs<T, U> { a: T, b: U }
    record R<T> where align(T) <= 2 { a: Needs<B<T>, C<T>> }
    `
  expect list_formulas(text) succeeds
}

test "a record's size counts as a multiple of its least alignment" {
  text = `
    record Inner<T> { a: u16, b: T, c: u32 }
    record Outer<T> { a: u64, b: Inner<T>, c: Inner<T> }
    record Words<T> where size(T) % 8 == 0 { a: T }
    record R<T> where align(T) <= 4 { a: Words<Outer<T>> }
    `
  expect list_formulas(text) succeeds
}

const slot = `record Slot<T> where align(T) <= 8, size(T) <= 24 { a: T }`

test "a limit on a size holds wherever an argument is given, even if it isn't stored" {
  field = each("Slot<X>", "[Slot<X>; 0]", "Tag<Slot<X>>", "union \{ a: Slot<X> }")
  text = "{slot} record Tag<T> \{} enum R \{ A, B({field}) }"
  expect list_formulas("type X: size 24, align 8 {text}") succeeds
  expect list_formulas("type X: size 25, align 1 {text}") fails :bad_declaration(message)
    and message.contains("Slot needs size(T) <= 24")
}

test "an argument is as large as its padding and its other bounds let it be" {
  start = "{pair} {slot} record R<T> where align(T) <= 8, size(T) <= 24"
  expect list_formulas("{start} \{ a: Slot<Slot<T>>, b: \{ a: Slot<T> } }") succeeds
  expect list_formulas("{start}, size(T) % 16 == 0 \{ a: Slot<Pair<u8, T>> }") succeeds
  expect list_formulas("{start}, size(T) <= 16 \{ a: Slot<Pair<T, u8>> }") succeeds
  expect list_formulas(
    "{start}, size(T) <= 16 \{ a: Slot<Pair<u8, Pair<T, u8>>> }"
  ) fails :bad_declaration(message) and message.contains("Slot needs size(T) <= 24")
}

// Though `eval` can give R no more than 2^62 bytes, another record can give it an array of two.
test "a parameter without a limit doesn't meet even the largest" {
  vast = "record Vast<T> where size(T) <= {1 << 62} \{}"
  expect list_formulas("{vast} record R \{ a: Vast<[u8; {1 << 62}]> }") succeeds
  user = each(
    "record R<T> where align(T) == {1 << 62} \{ a: Vast<T> }",
    "record R \{ a: Vast<[u8; {(1 << 62) + 1}]> }",
    "record R \{ a: Vast<[u64; {1 << 62}]> }",
  )
  expect list_formulas("{vast} {user}") fails :bad_declaration(message)
    and message.contains("Vast needs size(T) <= {1 << 62}")
}

// ---- Overflow ----

test "the longest array fits only if its elements are small enough" {
  text = `record R<T> { a: [T; 9223372036854775807] }`
  expect list_layout(text, "R", ["0:8"]).ends_with("size = 0\n")
  expect list_layout(text, "R", ["1:1"]).ends_with("size = 9223372036854775807\n")
  expect list_layout(text, "R", ["2:1"]) fails :overflow(_)
  expect list_formulas(`record R { a: [[u8; 4294967296]; 4294967296] }`) fails :overflow(_)
}

test "a type that's too large does no harm where it isn't stored" {
  huge = "[u64; 9223372036854775807]"
  expect formulas("record Tag<T> \{} record R \{ a: [{huge}; 0], b: Tag<{huge}> }").last()
    == "size = 0  // constant"
}

test "the record that's named for an overflow is the first, even one that's written in place" {
  text = "record Fits \{}\nrecord R<T> \{ a: \{ a: T, b: [u16; 4611686018427387904] } }"
  expect list_formulas(text) fails :overflow(
    "line 2, column 18: overflow: R.a always needs more than 2^63 - 1 bytes"
  )
}

test "a record whose least alignment makes it too large always overflows" {
  fields = "\{ a: u8, b: T, c: [u8; 1] }"
  expect list_formulas("record R<T> where align(T) >= 2305843009213693952 {fields}") succeeds
  expect list_formulas(
    "record R<T> where align(T) >= 4611686018427387904 {fields}"
  ) fails :overflow(_)
}

test "only a union's whole size can overflow" {
  text = `union Either<A, B> { a: A, b: B }`
  expect list_layout(text, "Either", ["4611686018427387904:8", "4611686018427387904:1"])
    .ends_with("size = 4611686018427387904\n")
  expect list_layout(text, "Either", ["9223372036854775807:1", "2:2"]) fails :overflow(_)
  expect list_formulas(`union U { a: [u8; 9223372036854775807], b: u16 }`) fails :overflow(
    "line 1, column 7: overflow: U always needs more than 2^63 - 1 bytes"
  )
}

test "a union whose size is constant still overflows with an argument that's too large" {
  text = `
    union Full<T> where align(T) == 1 { a: T, b: [u8; 9223372036854775807] }
    record R<T> where align(T) == 1 { a: Full<[T; 2]> }
    `
  expect size_formula(text) == "max(size(T) + size(T), 9223372036854775807)"
  expect list_layout(text, "R", ["4611686018427387903:1"]) succeeds
  expect list_layout(text, "R", ["4611686018427387904:1"]) fails :overflow(_)
}

// ---- Mistakes ----

const every_feature = `
  type Odd: size 3, align 2  // unpadded
  record Pair<A, B> where unpadded(B) { first: A, second: B }
  record R<T> where align(T) <= 8, size(T) % 4 == 0 { a: [Pair<T, Odd>; 12], b: { c: T, d: u16 } }
  union Slot<T> { value: R<u32>, next: union { a: T, b: ptr } }
  enum Message<K>: u16 where align(K) <= 8 { Quit, Put { key: Slot<K> }, Get(K, u32) }
  record Inline<T> where size(T) <= 24, align(T) <= 8 { a: T } record Held { a: Inline<ptr> }
  `

test "damaged input is listed or refused, and never crashes" (edits: List<(u16, u8?)>) {
  var input = copy every_feature.bytes
  for (position, new_byte) in edits.first_items(3) {
    at = Int(position) % input.size
    if new_byte is some(byte) { input[at] = byte } else { _ = input.remove(at) }
  }

  _ = list_formulas(input.utf8_lossy()) catch _ { "" }
  _ = list_layout(input.utf8_lossy(), "R", ["8:4"]) catch _ { "" }
}

const huge_and_tiny: Text =
  "type Huge: size 9223372036854775807, align 1 record Tiny<T> where align(T) == 1 \{}\n"

// Each @ becomes the number of its line. `found` is the mistake that's reported for it, if any.
table Declaration      | text: Str                                   | found: Str? {
  record               | `record R@<T> { a: { b: Tiny<u8> }, c: T }` | none
  enum                 | `enum R@ { A, B(union { a: u8 }) }`         | none
  known                | `type R@: size 3, align 2`                  | none
  stray                | `}`                                         | "expected `record`"
  bad_type             | `type R@: size 3, align 3`                  | "expected a power of two"
  repeated             | `union Tiny {}`                             | "already a type Tiny"
  bad_limit            | `record R@<T> where size(T) <= 3 {}`        | "isn't a multiple"
  undeclared           | `record R@ { a: nope }`                     | "no type nope"
  unmet_bound          | `enum R@ { A(Tiny<u16>) }`                  | "Tiny needs"
  overflow             | `union R@ { a: Huge, b: u16 }`              | "overflow"
  overflow_in_place    | `record R@ { a: Tiny<u16>, b: { a: Huge, b: u8 } }` | "overflow"
  unmet_then_unread    | `record R@ { a: { a: Tiny<u16> }, b: nope }` | "no type nope"
  overflow_then_unread | `record R@ { a: { a: Huge, b: u8 }, a: u8 }` | "already a field a"
}

fn refusal_of(text: Str, is_eval: Bool) -> Refusal? {
  _ = (if is_eval { list_layout(text, "Tiny", ["1:1"]) } else { list_formulas(text) }) catch e {
    return e
  }

  none
}

test "nothing after the first wrong declaration changes its refusal" (
  drawn: List<Declaration>,
  ending: Text,
  is_eval: Bool,
) {
  var text = huge_and_tiny
  var first: Refusal? = none
  for at, declaration in drawn {
    line = at + 2
    text.add("{declaration.text.replace("@", "{line}")}\n")
    if first is none and declaration.found is some(found) {
      first = refusal_of(text, is_eval)
      expect first is some(:bad_declaration(message) | :overflow(message))
        and message.starts_with("line {line}, ")
        and message.contains(found)
    }

    expect refusal_of(text, is_eval) == first
  }

  if first is not none { expect refusal_of(text + ending, is_eval) == first }
}

// A stray `}` is left out, since it isn't a declaration and may complete the one before.
test "a declaration that's cut short is a mistake, whichever declaration follows it" {
  whole = each(
    `type Odd: size 3, align 2`,
    `record R<T> where align(T) <= 8, size(T) <= 8 { a: [{ b: Huge, c: u8 }; 2], d: Tiny<T> }`,
    `enum E<T>: u16 where size(T) % 4 == 0 { A, B(T), C { a: union { b: Tiny<u16> } } }`,
  )
  next = each(Declaration.all.filter(declaration => declaration != :stray)).text.replace("@", "3")
  for size in 1..whole.size {
    expect refusal_of("{huge_and_tiny}{whole[..size]}\n{next}", is_eval: false)
      is some(:bad_declaration(_))
  }
}
