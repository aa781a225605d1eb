// These tests run the real main on a simulated machine. They're grouped by subject.
import server/scenarios { CommandResult, run_command, start_command, write_file }

const pair = `record Pair<A, B> { first: A, second: B }`

const pair_formulas = """
  record Pair<A, B>
    align = max(align(A), align(B))
    .first = 0  // constant
    .second = round(size(A), align(B))
    size = round(.second + size(B), align)

  """

fn with_tool(scene: fn()) {
  scenarios.run(main, autostart: false, files: [("pair", pair)], scene)
}

fn refused(exit_code: u8, message: Str) -> CommandResult {
  CommandResult { exit_code, stderr: "offsets: {message}\n" }
}

// ---- Commands and exit codes ----

test "README.md's first example is listed as it shows" with scenarios {
  text = `
    record Pair<A, B> { first: A, second: B }
    record Tagged<T> { tag: u8, value: T, backup: T }
    record Entry<K, V> where align(K) <= 8 { hash: u64, item: Pair<K, K>, value: V }
    `
  stdout = """
    record Pair<A, B>
      align = max(align(A), align(B))
      .first = 0  // constant
      .second = round(size(A), align(B))
      size = round(.second + size(B), align)

    record Tagged<T>
      align = align(T)
      .tag = 0  // constant
      .value = align(T)
      .backup = align(T) + size(T)
      size = .backup + size(T)

    record Entry<K, V> where align(K) <= 8
      align = max(align(V), 8)
      .hash = 0  // constant
      .item = 8  // constant
      .value = round(size(K) + size(K) + 8, align(V))
      size = round(.value + size(V), align)

    """
  with_tool(() => {
    write_file("types", text)
    expect run_command("derive types") == CommandResult { stdout }
  })
}

test "derive reads a file or standard input" with scenarios {
  with_tool(() => {
    expect run_command("derive pair") == CommandResult { stdout: pair_formulas }
    expect run_command("derive", input: pair) == CommandResult { stdout: pair_formulas }
    expect run_command("derive -", input: pair) == CommandResult { stdout: pair_formulas }
    expect run_command("derive", input: "") == CommandResult {}
  })
}

test "eval runs a record's calculation" with scenarios {
  layout = """
    record Pair<A, B>
      align = 8
      .first = 0
      .second = 16
      size = 24

    """
  with_tool(() => {
    expect run_command("eval pair Pair 12:4 8:8") == CommandResult { stdout: layout }
    expect run_command("eval - Pair 12:4 8:8", input: pair) == CommandResult { stdout: layout }
    expect run_command("eval - Pair 4:4", input: pair)
      == refused(2, "Pair takes 2 arguments, and got 1")
  })
}

test "eval finds a record that's written in place by its field" with scenarios {
  text = `
    type Vec3: size 12, align 4
    record Mesh<T> where align(T) >= 4 {
      points: [Vec3; 3],
      extra: { id: u32, value: T },
    }
    `
  stdout = """
    record Mesh.extra<T> where align(T) >= 4
      align = 8
      .id = 0
      .value = 8
      size = 32

    """
  with_tool(
    () => expect run_command("eval - Mesh.extra 24:8", input: text) == CommandResult { stdout }
  )
}

table BadEval | arguments: Str                   | message: Str {
  no_record   | "Trio 1:1"                       | "there's no record Trio"
  too_few     | "Pair 1:1"                       | "Pair takes 2 arguments, and got 1"
  no_colon    | "Pair 1:1 4"                     | "4: expected SIZE:ALIGN, such as 12:4"
  bad_size    | "Pair 1:1 9223372036854775808:1" | "9223372036854775808:1: a size is a number from 0 to 2^63 - 1"
  bad_align   | "Pair 1:1 6:3"                   | "6:3: an alignment is a power of two from 1 to 2^62"
  unpadded    | "Pair 1:1 6:4"                   | "6:4: Pair needs size(B) % align(B) == 0"
}

test "eval refuses arguments that the formulas weren't made for" with scenarios {
  case = each(BadEval.all)
  with_tool(() => expect run_command("eval pair {case.arguments}") == refused(2, case.message))
}

test "each kind of failure has its own exit code" with scenarios {
  with_tool(() => {
    expect run_command("derive", input: "record") == refused(1, "line 1, column 7: expected a name")
    expect run_command("derive x") == refused(2, "\"x\": no such file or folder")
    expect run_command("frobnicate").exit_code == 2
    huge = `type Huge: size 9223372036854775807, align 1 record R { a: Huge, b: u8 }`
    expect run_command("derive", input: huge)
      == refused(3, "line 1, column 53: overflow: R always needs more than 2^63 - 1 bytes")
  })
}

test "output that's lost is reported, whatever printed it" with scenarios {
  command = each("derive pair", "eval pair Pair 1:1 1:1", "--help", "derive -h", "eval --help")
  with_tool(() => {
    process = start_command(command)
    process.close_output()
    expect process.wait_for_exit(1m) == 4
  })
}

// ---- Records and arrays ----

test "empty records, types and arrays take no room, but are aligned" with scenarios {
  text = `
    type Gap: size 0, align 16
    record Empty {}
    record R<T> { nothing: Empty, items: [T; 5], gap: Gap, last: [u16; 0] }
    `
  stdout = """
    record Empty
      align = 1  // constant
      size = 0  // constant

    record R<T>
      align = max(align(T), 16)
      .nothing = 0  // constant
      .items = 0  // constant
      t1 = size(T) + size(T)
      .gap = round(t1 + t1 + size(T), 16)
      .last = .gap
      size = .gap

    """
  with_tool(() => expect run_command("derive", input: text) == CommandResult { stdout })
}

test "each use of a long record is laid out by its own arguments" with scenarios {
  text = `
    record Many<T> { a: [T; 1048575] }
    record First<U, T> { a: Many<U>, b: Many<u16> }
    record A<T, U> { a: Many<T>, b: Many<U>, c: Many<T>, d: Many<u8>, e: Many<u16> }
    `
  stdout = """
    record A<T, U>
      align = 8
      .a = 0
      .b = 4194304
      .c = 12582904
      .d = 16777204
      .e = 17825780
      size = 19922936

    """
  with_tool(() => expect run_command("eval - A 4:4 8:8", input: text) == CommandResult { stdout })
}

// ---- Unions and enums ----

test "unions and enums are listed among the records, with their constants marked" with scenarios {
  text = `
    enum Option<T> { None, Some(T) }
    union Same<T> { value: T, again: T, nothing: [u8; 0] }
    union Buffer<T> where align(T) <= 8 { bytes: [u8; 24], aligned: [T; 0] }
    record Holder<T> where align(T) <= 8 { id: u64, buffer: Buffer<T>, after: Option<u16> }
    `
  stdout = """
    enum Option<T>: u8
      align = align(T)
      .Some.0 = align(T)
      size = align(T) + size(T)

    union Same<T>
      align = align(T)
      .value = 0  // constant
      .again = 0  // constant
      .nothing = 0  // constant
      size = size(T)

    union Buffer<T> where align(T) <= 8
      align = align(T)
      .bytes = 0  // constant
      .aligned = 0  // constant
      size = 24  // constant

    record Holder<T> where align(T) <= 8
      align = 8  // constant
      .id = 0  // constant
      .buffer = 8  // constant
      .after = 32  // constant
      size = 40  // constant

    """
  with_tool(() => expect run_command("derive", input: text) == CommandResult { stdout })
}

test "eval lays out each variant after the tag" with scenarios {
  text = `
    enum Message<K, V>: u16 where align(K) <= 8 {
      Quit,
      Put { key: K, value: V },
      Get(K, u32),
      Scan { reverse: bool, from: K, to: K, limit: u64, },
    }
    `
  stdout = """
    enum Message<K, V>: u16 where align(K) <= 8
      align = 16
      .Put.key = 4
      .Put.value = 16
      .Get.0 = 4
      .Get.1 = 16
      .Scan.reverse = 2
      .Scan.from = 4
      .Scan.to = 16
      .Scan.limit = 32
      size = 48

    """
  with_tool(
    () => expect run_command("eval - Message 12:4 16:16", input: text) == CommandResult { stdout }
  )
}

test "unions and enums can be fields, elements and arguments" with scenarios {
  text = `
    enum Option<T> { None, Some(T) }
    enum Result<T, E> { Ok(T), Err(E) }
    union Slot<T> where unpadded(T) { value: T, next: u32 }
    record Task<T, E> where unpadded(T) {
      state: u8,
      slots: [Slot<T>; 3],
      outcome: Option<Result<Slot<T>, E>>,
      done: bool,
    }
    `
  stdout = """
    record Task<T, E> where unpadded(T)
      align = 8
      .state = 0
      .slots = 4
      .outcome = 40
      .done = 80
      size = 88

    """
  with_tool(
    () => expect run_command("eval - Task 9:2 24:8", input: text) == CommandResult { stdout }
  )
}

test "a union or an enum can be empty, and can be named by a keyword" with scenarios {
  text = `
    type union: size 3, align 1
    union Nothing {}
    enum Never {}
    enum enum { Only }
    enum Event: u32 { Idle(), Key { enum: enum, data: union { union: union, code: u16 }, none: Never } }
    `
  stdout = """
    union Nothing
      align = 1  // constant
      size = 0  // constant

    enum Never: u8
      align = 1  // constant
      size = 0  // constant

    enum enum: u8
      align = 1  // constant
      size = 1  // constant

    union Event.Key.data
      align = 2  // constant
      .union = 0  // constant
      .code = 0  // constant
      size = 4  // constant

    enum Event: u32
      align = 4  // constant
      .Key.enum = 4  // constant
      .Key.data = 6  // constant
      .Key.none = 10  // constant
      size = 12  // constant

    """
  with_tool(() => expect run_command("derive", input: text) == CommandResult { stdout })
}

fn plain_variants(count: Size) -> Text { List.filled_by(count, at => "V{at}").join(", ") }

test "a u8 serves up to 256 variants" with scenarios {
  text =
    "enum Full \{ {plain_variants(255)}, Last(u8) }\nenum Over \{ {plain_variants(256)}, Last(u8) }"
  stdout = """
    enum Full: u8
      align = 1  // constant
      .Last.0 = 1  // constant
      size = 2  // constant

    enum Over: u16
      align = 2  // constant
      .Last.0 = 2  // constant
      size = 4  // constant

    """
  with_tool(() => {
    expect run_command("derive", input: text) == CommandResult { stdout }
    expect run_command("derive", input: "enum Opcode: u8 \{ {plain_variants(256)} }").exit_code == 0
    expect run_command("derive", input: "enum Opcode: u8 \{ {plain_variants(257)} }")
      == refused(1, "line 1, column 6: Opcode has too many variants for its tag")
  })
}

// ---- Bounds ----

const inline_slot = `record Inline<T> where align(T) <= 8, size(T) <= 24 { vtable: ptr, value: T }`

test "a heading shows the smallest limit on a size, after the bounds on alignment" with scenarios {
  small = `
    enum Small<T> where unpadded(T), size(T) % 4 == 0, size(T) <= 64, size(T) <= 40, align(T) <= 8 {
      None,
      Some(T),
    }
    `
  stdout = """
    record Inline<T> where align(T) <= 8, size(T) <= 24
      align = 8  // constant
      .vtable = 0  // constant
      .value = 8  // constant
      size = round(size(T) + 8, 8)

    enum Small<T>: u8 where align(T) <= 8, size(T) <= 40, size(T) % 4 == 0, unpadded(T)
      align = align(T)
      .Some.0 = align(T)
      size = round(align(T) + size(T), align(T))

    """
  with_tool(
    () => expect run_command("derive", input: inline_slot + small) == CommandResult { stdout }
  )
}

test "a limit that isn't a multiple of the largest alignment is a mistake" with scenarios {
  odd = `record Odd<T> where size(T) <= 20, align(T) <= 8 { value: T }`
  loose = `record Loose<T> where size(T) <= 24 { value: T }`
  with_tool(() => {
    expect run_command("derive", input: odd)
      == refused(1, "line 1, column 32: 20 isn't a multiple of 8, the largest alignment of T")
    expect run_command("derive", input: loose) == refused(
      1,
      "line 1, column 34: 24 isn't a multiple of {1 << 62}, the largest alignment of T",
    )
  })
}

test "eval takes a size up to its limit, and no more" with scenarios {
  stdout = """
    record Inline<T> where align(T) <= 8, size(T) <= 24
      align = 8
      .vtable = 0
      .value = 8
      size = 32

    """
  with_tool(() => {
    expect run_command("eval - Inline 24:8", input: inline_slot) == CommandResult { stdout }
    expect run_command("eval - Inline 25:1", input: inline_slot)
      == refused(2, "25:1: Inline needs size(T) <= 24")
  })
}

test "an argument that always fits within a limit is accepted" with scenarios {
  both = `record Both<T> where align(T) <= 4, size(T) <= 12 { held: Inline<Pair<T, T>> }`
  rest = """
    record Inline<T> where align(T) <= 8, size(T) <= 24
      align = 8  // constant
      .vtable = 0  // constant
      .value = 8  // constant
      size = round(size(T) + 8, 8)

    record Both<T> where align(T) <= 4, size(T) <= 12
      align = 8  // constant
      .held = 0  // constant
      size = round(size(T) + size(T) + 8, 8)

    """
  with_tool(() => {
    expect run_command("derive", input: "{pair}\n{inline_slot}\n{both}\n")
      == CommandResult { stdout: "{pair_formulas}\n{rest}" }
  })
}

test "an argument that can be larger than a limit is a mistake" with scenarios {
  option = `enum Option<T> { None, Some(T) }`
  maybe = `record Maybe<T> where align(T) <= 8, size(T) <= 24 { held: Inline<Option<T>> }`
  unlimited = `record Any<T> where align(T) <= 8 { held: Inline<T> }`
  message = "Inline needs size(T) <= 24, which isn't known of this argument"
  with_tool(() => {
    expect run_command("derive", input: "{option}\n{inline_slot}\n{maybe}\n")
      == refused(1, "line 3, column 60: {message}")
    expect run_command("derive", input: "{inline_slot}\n{unlimited}\n")
      == refused(1, "line 2, column 43: {message}")
  })
}

// ---- Overflow ----

test "eval reports an overflow, and only then" with scenarios {
  with_tool(() => {
    expect run_command("eval pair Pair 9223372036854775806:1 1:1").stdout
      .ends_with("size = 9223372036854775807\n")
    expect run_command("eval pair Pair 9223372036854775807:1 {each("1:1", "0:2")}")
      == refused(3, "overflow: Pair would need more than 2^63 - 1 bytes")
  })
}

test "members that share space overflow only if the whole does" with scenarios {
  stdout = """
    enum Result<T, E>: u8
      align = 8
      .Ok.0 = 8
      .Err.0 = 1
      size = 4611686018427387912

    """
  with_tool(() => {
    write_file("types", `enum Result<T, E> { Ok(T), Err(E) } union Either<A, B> { a: A, b: B }`)
    expect run_command("eval types Result 4611686018427387904:8 4611686018427387904:1")
      == CommandResult { stdout }
    expect run_command("eval types Either 9223372036854775807:1 2:2")
      == refused(3, "overflow: Either would need more than 2^63 - 1 bytes")
  })
}

test "a size that's listed as constant can still overflow in another record" with scenarios {
  text = `
    union Full<T> where align(T) == 1 { a: T, b: [u8; 9223372036854775807] }
    record R<T> where align(T) == 1 { a: Full<[T; 2]> }
    `
  stdout = """
    union Full<T> where align(T) <= 1
      align = 1  // constant
      .a = 0  // constant
      .b = 0  // constant
      size = 9223372036854775807  // constant

    record R<T> where align(T) <= 1
      align = 1  // constant
      .a = 0  // constant
      size = max(size(T) + size(T), 9223372036854775807)

    """
  with_tool(() => expect run_command("derive", input: text) == CommandResult { stdout })
}

test "a record in place that always overflows is reported, even in an empty array" with scenarios {
  text = `record R<T> { a: T, b: [{ big: [u16; 4611686018427387904] }; 0] }`
  with_tool(() => {
    expect run_command("derive", input: text)
      == refused(3, "line 1, column 25: overflow: R.b always needs more than 2^63 - 1 bytes")
  })
}

// ---- Mistakes ----

test "the first mistake is reported, though a later one is quicker to find" with scenarios {
  command = each("derive", "eval - Small")
  small = `record Small { a: u8 }`
  big = `record Big { a: [u64; 2000000000000000000] }`
  undeclared = `record C { a: nope }`
  unmet = "record A<T> where align(T) <= 1 \{ a: T }\nrecord B \{ a: A<u64> }"
  with_tool(() => {
    expect run_command(command, input: "{unmet}\n{undeclared}\n")
      == refused(1, "line 2, column 15: A needs align(T) <= 1, which isn't known of this argument")
    expect run_command(command, input: "{small}\n{big}\nrecord C \{ a: u8\n")
      == refused(3, "line 2, column 8: overflow: Big always needs more than 2^63 - 1 bytes")
    expect run_command(command, input: "{undeclared}\n{big}\n")
      == refused(1, "line 1, column 15: no type nope is declared above")
  })
}

test "a declaration that's cut short runs on into the next" with scenarios {
  start = `record A { a: u8,`
  with_tool(() => {
    expect run_command("derive", input: start)
      == refused(1, "line 1, column 18: expected a field's name")
    expect run_command("derive", input: "{start}\nrecord B \{}\n")
      == refused(1, "line 2, column 8: expected `:`")
  })
}

// ---- Line endings and the byte-order mark ----

test "a carriage return ends a comment, and counts as a line" with scenarios {
  layout = "record R<T>\n  align = 8\n  .a = 0\n  .b = 8\n  .c = 16\n  size = 24\n"
  formulas = """
    record Head
      align = 4  // constant
      .tag = 0  // constant
      .length = 4  // constant
      size = 8  // constant

    """
  with_tool(() => {
    expect run_command("eval - R 4:4", input: "record R<T> \{ a: u8, // tag\r b: u64,\n c: T }\n")
      == CommandResult { stdout: layout }
    write_file("types", "// Headers\rrecord Head \{\r  tag: u8, // kind\r  length: u32,\r}\r")
    expect run_command("derive types") == CommandResult { stdout: formulas }
    expect run_command("derive", input: "// one\r\n// two\rrecord R \{\n  a: u8,\r  b: Q }\n")
      == refused(1, "line 5, column 6: no type Q is declared above")
  })
}

table Ending | text: Str {
  lf         | "\n"
  cr         | "\r"
  cr_lf      | "\r\n"
}

data Line { has_record: Bool, has_comment: Bool, ending: Ending }

// Each of these is found at a different stage.
table Mistake | text: Str                                    | exit_code: u8    | column: Int {
  cut_short   | `record`                                     | 1                | 7
  undeclared  | `record Z { a: Q }`                          | 1                | 15
  unmet_bound | `record Y<T> where align(T) == 1 {} record Z { a: Y<u16> }` | 1 | 50
  overflow    | `record Z { a: [u16; 4611686018427387904] }` | 3                | 8
}

test "every line is read and counted, however the file was saved" (
  has_mark: Bool,
  lines: List<Line>,
  mistake: Mistake,
) with scenarios {
  var text = if has_mark { "\u{feff}" } else { "" }, listings = List<Text>()
  for at, line in lines {
    if line.has_record {
      text.add("record R{at} \{}")
      listings.push("record R{at}\n  align = 1  // constant\n  size = 0  // constant\n")
    }

    if line.has_comment { text.add("// record Hidden \{}") }

    // With nothing between them, these two endings would be one.
    if text.ends_with("\r") and line.ending == :lf { text.add(" ") }
    text.add(line.ending.text)
  }

  with_tool(() => {
    expect run_command("derive", input: text) == CommandResult { stdout: listings.join("\n") }

    write_file("types", text + mistake.text)
    for command in ["derive types", "eval types Z"] {
      outcome = run_command(command)
      expect outcome.exit_code == mistake.exit_code and outcome.stdout == ""
      expect outcome.stderr.starts_with("offsets: line {lines.size + 1}, column {mistake.column}: ")
    }
  })
}

test "no other character ends a line" with scenarios {
  other = each("\u{0}", "\u{b}", "\u{c}", "\u{1e}", "\u{85}", "\u{2028}", "\u{2029}")
  with_tool(() => {
    expect run_command("derive", input: "// {other} hidden\nrecord")
      == refused(1, "line 2, column 7: expected a name")
  })
}

test "a byte-order mark at the start is ignored, and isn't a column" with scenarios {
  text = "\u{feff}record Pair<A, B> \{\r\n  first: A, // left\r\n  second: B,\r\n}\r\n"
  layout = "record Pair<A, B>\n  align = 8\n  .first = 0\n  .second = 16\n  size = 24\n"
  with_tool(() => {
    write_file("types", text)
    expect run_command("eval types Pair 12:4 8:8") == CommandResult { stdout: layout }
    expect run_command("derive", input: "\u{feff}record R \{ a: Q }\n")
      == refused(1, "line 1, column 15: no type Q is declared above")
  })
}

test "a byte-order mark anywhere else is a mistake, except in a comment" with scenarios {
  with_tool(() => {
    expect run_command("derive", input: "\u{feff}\u{feff}{pair}")
      == refused(1, "line 1, column 1: expected `record`, `union`, `enum` or `type`")
    expect run_command("derive", input: "{each("\n", "\r")}\u{feff}{pair}")
      == refused(1, "line 2, column 1: expected `record`, `union`, `enum` or `type`")
    expect run_command("derive", input: "record \u{feff}R \{}")
      == refused(1, "line 1, column 8: expected a name")
    expect run_command("derive", input: "// \u{feff}\n{pair}")
      == CommandResult { stdout: pair_formulas }
  })
}
