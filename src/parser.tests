import ./helpers { records_in }

fn problem(text: Str) -> Text {
  e = parse(text).mistake else return "none"
  "{e.line}:{e.column}: {e.message}"
}

test "a record is read with its parameters and fields" {
  text = `
    type Vec3: size 12, align 4  // three floats
    record Tagged<A, B> { tag: u16, at: Vec3, value: B, }
    `
  [record] = records_in(text) else panic("expected one record")
  expect "{record.name}" == "Tagged" and record.parameter_names.value == ["A", "B"]
  expect record.body == :record([
    Field { name: "tag", type: :known(Shape { size: 2, align: 2 }) },
    Field { name: "at", type: :known(Shape { size: 12, align: 4 }) },
    Field { name: "value", type: :parameter(1) },
  ])
}

test "there needn't be any declarations" { expect records_in(" // nothing\n").is_empty() }

test "a mistake is reported where it is" {
  expect problem(`struct R {}`) == "1:1: expected `record`, `union`, `enum` or `type`"
  expect problem(`record 2R {}`) == "1:8: expected a name"
  expect problem(`record R { a: u8 b: u8 }`) == "1:18: expected `,` or `}`"
  expect problem(`record R { a: u8,`) == "1:18: expected a field's name"
  expect problem("record R \{\n  a: T }") == "2:6: no type T is declared above"
  expect problem("type T: align 4") == "1:9: expected `size`"
}

test "a name can't be declared twice" {
  expect problem(`record R<T, T> {}`) == "1:13: there's already a parameter T"
  expect problem(`record R { a: u8, a: u8 }`) == "1:19: there's already a field a"
  expect problem("type u8: size 1, align 1") == "1:6: there's already a type u8"
}

test "sizes and alignments are checked as they're read" {
  expect problem("type T: size 9223372036854775807, align 4611686018427387904") == "none"
  size = each("9223372036854775808", "99999999999999999999", "-1", "4k")
  expect problem("type T: size {size}, align 1") == "1:14: expected a number from 0 to 2^63 - 1"
  align = each("0", "3", "9223372036854775808")
  expect problem("type T: size 0, align {align}") == "1:23: expected a power of two from 1 to 2^62"
}

test "a record can use the records above it, but not itself" {
  expect problem(`record Box<T> { a: T } record R<T> { a: Box<Box<T>> }`) == "none"
  expect problem(`record R { a: R }`) == "1:15: no type R is declared above"
  expect problem(`record E {} record R { a: E<u8> }`) == "1:27: E takes 0 arguments, and got 1"
  expect problem(`record B<T> {} record R { a: B }`) == "1:30: B takes 1 argument, and got 0"
}

fn nested(depth: Size) -> Text {
  "record B<T> \{} record R \{ a: {"B<".repeat(depth)}u8{">".repeat(depth)} }"
}

test "types that nest too deeply are refused" {
  expect problem(nested(999)) == "none"
  expect problem(nested(1000)) == "1:2030: types are nested more than 1000 deep"
}

test "bounds on one parameter add up" {
  text = `record R<A, B> where align(B) >= 2, align(B) <= 8, align(B) <= 16, align(B) >= 1, `
    + `align(A) == 4, size(A) % 8 == 0, size(A) % 2 == 0, unpadded(B) {}`
  expect records_in(text)[0].parameters.value == [
    Bounds { min_align: 4, max_align: 4, size_factor: 8 },
    Bounds { min_align: 2, max_align: 8, is_padded: false },
  ]
}

test "a bound that makes no sense is refused" {
  start = "record R<T> where"
  expect problem("{start} align(T) >= 8, align(T) <= 4")
    == "1:43: no alignment meets all these bounds"
  expect problem("{start} align(T) < 8") == "1:28: expected `<=`, `>=` or `==`"
  expect problem("{start} align(U) <= 8") == "1:25: there's no parameter U"
  expect problem("{start} size(T) % 4 == 1") == "1:34: expected `0`"
  expect problem("{start} size(T) % 6 == 0") == "1:29: expected a power of two from 1 to 2^62"
  expect problem("{start} \{}") == "1:19: expected `align`, `size` or `unpadded`"
}

test "the smallest limit on a size holds, wherever the bounds on alignment are" {
  bounds = each(
    "align(T) <= 8, size(T) <= 24, size(T) <= 40",
    "size(T) <= 40, size(T)<=24, align(T) <= 8",
    "align(T) <= 16, size(T) <= 24, size(T) <= 24, align(T) <= 8",
  )
  expect records_in("union U<S, T> where {bounds} \{}")[0].parameters.value
    == [Bounds {}, Bounds { max_align: 8, size_limit: 24 }]
}

test "each limit on a size has to be a multiple of the largest alignment" {
  start = "record R<S, T> where align(S) == 1,"
  ending = "isn't a multiple of 8, the largest alignment of T"
  expect problem("{start} size(T) <= 16, size(T) <= 20, align(T) == 8 \{}") == "1:63: 20 {ending}"
  expect problem("{start} align(T) <= 8,\n size(T) <= 12, size(T) <= 4 \{ a: Q }")
    == "2:13: 12 {ending}"
  expect problem("{start} size(T) <= 4, unpadded(T), align(T) <= 8 \{}") == "1:48: 4 {ending}"
  expect problem("{start} size(S) <= 3, size(T) <= {each(0, 1 << 62)} \{}") == "none"
}

test "a limit on a size that makes no sense is refused" {
  start = "record R<T> where"
  limit = each("4611686018427387905", "99999999999999999999", "-8", "8k", "")
  expect problem("{start} size(T) <= {limit}, align(T) == 1 \{}")
    == "1:30: expected a number from 0 to 2^62"
  expect problem("{start} size(T) {each("<", ">=", "==")} 8 \{}") == "1:27: expected `<=` or `%`"
  expect problem("{start} size(T) <= 24 align(T) <= 8 \{}") == "1:33: expected `\{`"
}

test "a record that's written in place is named after its field" {
  records = records_in(`record R<T> where align(T) <= 8 { a: { b: [{ c: T }; 2] }, d: {} }`)
  expect records.map(record => "{record.name}") == ["R.a.b", "R.a", "R.d", "R"]
  expect records.all(record => record.parameters.value == [Bounds { max_align: 8 }])
  expect problem(`record B<T> {} record R { a: B<{}> }`) == "1:32: expected a type"
}

test "a union shares its names with records, and can be written in place" {
  expect problem(`record A {} union A {}`) == "1:19: there's already a type A"
  expect problem(`union U { a: u8, a: u8 }`) == "1:18: there's already a field a"
  expect problem(`union U { a: U }`) == "1:14: no type U is declared above"
  records = records_in("union U<T,> \{ a: [union // why\n \{ b: \{ c: T }, }; 2], }")
  expect records.map(record => ("{record.name}", record.body is :union(_)))
    == [("U.a.b", false), ("U.a", true), ("U", true)]
  expect problem(`record B<T> {} record R { a: B<union {}> }`) == "1:32: expected a type"
}

test "`union` and `enum` are still names" {
  word = each("union", "enum")
  expect problem("type {word}: size 1, align 1 record R \{ {word}: {word}, b: [{word}; 2] }")
    == "none"
  expect problem("record {word}<T> \{ a: T } record R \{ a: {word}<{word}<u8>> }") == "none"
  expect problem("record R<{word}> where unpadded({word}) \{ a: {word} }") == "none"
  expect problem("enum {word} \{ {word} \{ {word}: u8 } } union U \{ a: {word} }") == "none"
  expect problem(`record R { a: unions {} }`) == "1:15: no type unions is declared above"
}

test "a variant has named fields, numbered ones or none" {
  records = records_in(
    `enum E<u8,>: u8 where unpadded(u8) { A, B(), C {}, D(u8, {},), E { a: union {}, }, }`
  )
  expect records.map(record => "{record.name}") == ["E.D.1", "E.E.a", "E"]
  :enum(enum) = records[2].body else panic("expected an enum")
  expect enum.tag == :u8
  expect enum.variants.map(variant => variant.fields.map(field => field.name).join(" "))
    == ["", "", "", "0 1", "a"]
}

test "a mistake in an enum is reported where it is" {
  expect problem(`enum E { A { a: u8 }, B { a: u8 } }`) == "none"
  expect problem(`enum E { A, A(u8) }`) == "1:13: there's already a variant A"
  expect problem(`enum E { A { a: u8, a: u8 } }`) == "1:21: there's already a field a"
  expect problem(`union E {} enum E {}`) == "1:17: there's already a type E"
  expect problem(`enum E { A(E) }`) == "1:12: no type E is declared above"
  expect problem(`enum E { A B }`) == "1:12: expected `,` or `}`"
  expect problem(`enum E { A(u8 u8) }`) == "1:15: expected `,` or `)`"
  expect problem(`enum E { 0 }`) == "1:10: expected a variant's name"
  expect problem("enum E: {each("i8", "u128", "u8x", "")} \{}")
    .ends_with(": expected `u8`, `u16`, `u32` or `u64`")
  expect problem("{each("record", "union ")} R: u8 \{}").starts_with("1:9: expected")
  expect problem(`record R { a: enum { A } }`) == "1:15: an enum can't be written in place"
}
