// Reads declarations. README.md has the syntax.
import scan { ParseError }
import ./amounts { Alignment, ByteCount, SizeLimit }
import ./declarations { Body, Enum, Field, Instance, Record, Type, Variant, share_parameters }
import ./names { Name }
import ./shapes { Bounds, Shape }
import ./tags { Tag }

const word_bytes = ascii_set_where(c => c is 'a'..='z' | 'A'..='Z' | '0'..='9' | '_')
const comparison_bytes = ascii_set("<=>")

// As on the usual 64-bit targets, each of these is aligned to its size.
const built_in_sizes: List<(Text, Alignment)> = [
  ("bool", 1),
  ("u8", 1),
  ("i8", 1),
  ("u16", 2),
  ("i16", 2),
  ("u32", 4),
  ("i32", 4),
  ("f32", 4),
  ("u64", 8),
  ("i64", 8),
  ("f64", 8),
  ("ptr", 8),
  ("u128", 16),
  ("i128", 16),
]

// Types are read by recursion, so deeper input is refused before it can use up the stack.
const max_nesting = 1000

type Keyword = record | union | enum

type Meaning = known(Shape) | record(at: Size)

type Parser {
  input: scan.Scanner,
  types: Map<Text, Meaning>,
  records: List<Record>,
  pending: List<PendingRecord> = [],  // of the declaration that's being read
}
  claim share_parameters(@records)

// A record that's been read, and gets its parameters when the whole declaration has been.
data PendingRecord { name: Name, body: Body, position: Size }

// The parameters of the record that's being read, with the position of each in their list.
type Scope { positions: Map<Text, Size>, bounds: List<Bounds> }

// A `size(T) <= N`, with the position of its N.
data StatedLimit { parameter_at: Size, limit: SizeLimit, position: Size }

// The field whose type is being read, and the record or the variant that it's in.
type Place { owner: read Name, field_name: Str }

// The records of each declaration before the first that can't be read, and that one's mistake.
pub data Reading { records: List<Record>, mistake: ParseError? }

pub fn parse(text: Str) -> Reading {
  claim share_parameters(result.records)

  var parser = Parser {
    input: scan.new(text, scan.Comments { line: "//" }),
    types: Map.of(
      built_in_sizes,
      ((name, size)) => (name, Meaning.known(Shape { size, align: size })),
    ),
    records: [],
  }

  while parser.input.skip_to_token() is not none {
    parser.read_declaration() catch mistake {
      return Reading { records: take parser.records, mistake }
    }
  }

  Reading { records: take parser.records, mistake: none }
}

fn Parser.read_declaration(edit self) fails ParseError {
  if @read_keyword() is some(keyword) {
    @read_record(keyword) catch TooDeep(_) {
      fail @input.error("types are nested more than {max_nesting} deep")
    }
  } else if @eat_keyword("type") {
    @read_known_type()
  } else {
    fail @input.error("expected `record`, `union`, `enum` or `type`")
  }
}

fn Parser.read_keyword(edit self) -> Keyword? {
  for keyword in Keyword.all {
    if @eat_keyword(keyword.name) { return keyword }
  }

  none
}

// Vec3: size 12, align 4
fn Parser.read_known_type(edit self) {
  name = @read_new_type_name()
  @input.expect_token(":")
  @expect_keyword("size")
  size = @read_count()
  @input.expect_token(",")
  @expect_keyword("align")
  @types[name] = :known(Shape { size, align: @read_power_of_two() })
}

// Pair<A, B> where align(A) <= 8 { first: A, second: B }
fn Parser.read_record(edit self, keyword: Keyword) {
  position = @next_position()
  name = @read_new_type_name()
  var scope = @read_parameters()
  tag: Tag? = if keyword == :enum and @input.eat_token(":") { @read_tag() } else { none }
  if @eat_keyword("where") { @read_bounds(edit scope) }

  @types[name] = :record(@read_body(keyword, Name(name), position, scope, tag))
  @add_records(scope)
}

// Gives the declaration's parameters to each of its records, and adds them to the list.
fn Parser.add_records(edit self, take scope: Scope) {
  first_at = @records.size
  parameter_names = Frozen.of(scope.positions.keys())
  parameters = Frozen.of(take scope.bounds)
  for PendingRecord { name, body, position } in replace(edit @pending, []) {
    @records.push(Record { name, parameter_names, parameters, body, position, first_at })
  }
}

// Reads what's in braces, and returns the place that the new record will have in the list.
fn Parser.read_body(
  edit self,
  keyword: Keyword,
  name: Name,
  position: Size,
  scope: Scope,
  tag: Tag? = none,
) -> Size {
  body: Body = match keyword {
    :record => :record(@read_fields(name, scope))
    :union => :union(@read_fields(name, scope))
    :enum => {
      enum = Enum.new(tag, @read_variants(name, scope))
        else fail @input.error_at(position, "{name} has too many variants for its tag")
      :enum(enum)
    }
  }

  @pending.push(PendingRecord { name, body, position })
  @records.size + @pending.size - 1
}

fn Parser.read_parameters(edit self) -> Scope {
  var scope = Scope { positions: Map(), bounds: [] }
  if not @input.eat_token("<") { return scope }

  while not @input.eat_token(">") {
    start = @next_position()
    name = @read_name("a parameter's name")
    if scope.positions.has(name) {
      fail @input.error_at(start, "there's already a parameter {name}")
    }

    scope.positions[name] = scope.bounds.size
    scope.bounds.push(Bounds {})
    @end_item('>')
  }

  scope
}

fn Parser.read_tag(edit self) -> Tag {
  start = @next_position()
  Tag.from_name(@input.eat_word(word_bytes))
    else fail @input.error_at(start, "expected `u8`, `u16`, `u32` or `u64`")
}

// The limits on sizes are set last, since they depend on every bound on an alignment.
fn Parser.read_bounds(edit self, edit scope: Scope) {
  var limits = List<StatedLimit>()
  @read_bound(edit scope, edit limits)
  while @input.eat_token(",") { @read_bound(edit scope, edit limits) }

  // If a comma is missing, that's the mistake, and not a limit that the next bound would suit.
  if @input.skip_to_token() != '{' { fail @input.error("expected `\{`") }

  for stated in limits { @set_size_limit(edit scope, stated) }
}

fn Parser.set_size_limit(self, edit scope: Scope, stated: StatedLimit) {
  StatedLimit { parameter_at, limit, position } = stated
  edit bounds = scope.bounds[parameter_at]
  if not amounts.divides(bounds.max_align, limit) {
    name = scope.positions.keys()[parameter_at]
    message = "{limit} isn't a multiple of {bounds.max_align}, the largest alignment of {name}"
    fail @input.error_at(position, message)
  }

  bounds.size_limit = min(limit, bounds.size_limit else limit)
}

// Reads `align(T) <= 8`, the same with `>=` or `==`, `size(T) <= 24`, `size(T) % 4 == 0` or
// `unpadded(T)`.
fn Parser.read_bound(edit self, edit scope: Scope, edit limits: List<StatedLimit>) {
  if @eat_keyword("align") {
    edit bounds = scope.bounds[@read_subject(scope)]
    @read_align_bound(edit bounds)
  } else if @eat_keyword("size") {
    at = @read_subject(scope)
    if @input.eat_token("<=") {
      limits.push(@read_size_limit(at))
    } else {
      @read_size_factor(edit scope.bounds[at])
    }
  } else if @eat_keyword("unpadded") {
    at = @read_subject(scope)
    scope.bounds[at].is_padded = false
  } else {
    fail @input.error("expected `align`, `size` or `unpadded`")
  }
}

fn Parser.read_align_bound(edit self, edit bounds: Bounds) {
  start = @next_position()
  (sets_min, sets_max) = match @input.eat_while(comparison_bytes) {
    ">=" => (true, false)
    "<=" => (false, true)
    "==" => (true, true)
    else => fail @input.error_at(start, "expected `<=`, `>=` or `==`")
  }

  limit = @read_power_of_two()
  min_align = if sets_min { max(bounds.min_align, limit) } else { bounds.min_align }
  max_align = if sets_max { min(bounds.max_align, limit) } else { bounds.max_align }
  if min_align > max_align {
    fail @input.error_at(start, "no alignment meets all these bounds")
  }

  bounds = Bounds { ..bounds, min_align, max_align }
}

fn Parser.read_size_limit(edit self, parameter_at: Size) -> StatedLimit {
  position = @next_position()
  limit = amounts.read_size_limit(@input.eat_word(word_bytes))
    else fail @input.error_at(position, "expected a number from 0 to 2^62")
  StatedLimit { parameter_at, limit, position }
}

fn Parser.read_size_factor(edit self, edit bounds: Bounds) {
  if not @input.eat_token("%") { fail @input.error("expected `<=` or `%`") }

  bounds.size_factor = max(bounds.size_factor, @read_power_of_two())
  @input.expect_token("==")
  @expect_keyword("0")
}

// Reads the `(T)` in a bound, and returns the position of that parameter.
fn Parser.read_subject(edit self, scope: Scope) -> Size {
  @input.expect_token("(")
  start = @next_position()
  name = @read_name("a parameter's name")
  at = scope.positions.get(name) else fail @input.error_at(start, "there's no parameter {name}")
  @input.expect_token(")")
  at
}

// { Quit, Put { key: K, value: V }, Get(K, u32) }
fn Parser.read_variants(edit self, record_name: Name, scope: Scope) -> List<Variant> {
  var variants = List<Variant>(), names = Set<Text>()
  @input.expect_token("\{")
  while not @input.eat_token("}") {
    start = @next_position()
    name = @read_name("a variant's name")
    if not names.add(name) {
      fail @input.error_at(start, "there's already a variant {name}")
    }

    owner = record_name.inner(name)
    fields = match @input.skip_to_token() {
      some('{') => @read_fields(owner, scope)
      some('(') => @read_unnamed_fields(owner, scope)
      else => List<Field>()
    }

    variants.push(Variant { name, fields })
    @end_item('}')
  }

  variants
}

fn Parser.read_unnamed_fields(edit self, owner: Name, scope: Scope) -> List<Field> {
  var fields = List<Field>()
  @input.expect_token("(")
  while not @input.eat_token(")") {
    name = "{fields.size}"
    fields.push(Field { name, type: @read_type(scope, Place { owner, field_name: name }) })
    @end_item(')')
  }

  fields
}

fn Parser.read_fields(edit self, owner: Name, scope: Scope) -> List<Field> {
  var fields = List<Field>(), names = Set<Text>()
  @input.expect_token("\{")
  while not @input.eat_token("}") {
    start = @next_position()
    name = @read_name("a field's name")
    if not names.add(name) {
      fail @input.error_at(start, "there's already a field {name}")
    }

    @input.expect_token(":")
    fields.push(Field { name, type: @read_type(scope, Place { owner, field_name: name }) })
    @end_item('}')
  }

  fields
}

// A record that's written in place is named after its field, and has the parameters of the record
// around it. An argument has no field, so it can't be one.
fn Parser.read_type(edit self, scope: Scope, place: Place?) -> Type {
  max_depth max_nesting

  if @input.eat_token("[") {
    element = @read_type(scope, place)
    @input.expect_token(";")
    count = @read_count()
    @input.expect_token("]")
    return :array(element, count)
  }

  position = @next_position()
  if @read_start_in_place() is some(keyword) {
    field = place else fail @input.error_at(position, "expected a type")
    return :in_place(@read_body(keyword, field.owner.inner(field.field_name), position, scope))
  }

  name = @read_name("a type")
  if scope.positions.get(name) is some(at) { return :parameter(at) }

  // A record is only known after its last field, so it can't contain itself.
  meaning = @types.get(name) else fail @input.error_at(position, "no type {name} is declared above")
  match meaning {
    :known(shape) => :known(shape)
    :record(at) => :record(@read_instance(at, position, scope))
  }
}

// Reads up to the brace of a body that's written in place, if one is next. Without a brace after
// it, `union` or `enum` is a name like any other.
fn Parser.read_start_in_place(edit self) -> Keyword? {
  if @input.skip_to_token() == '{' { return :record }

  var ahead = copy @input
  word = ahead.eat_word(word_bytes)
  if ahead.skip_to_token() != '{' { return none }
  if word == "enum" { fail @input.error("an enum can't be written in place") }
  if word != "union" { return none }

  @input = ahead
  :union
}

// Reads what follows the name in `Pair<T, u8>`.
fn Parser.read_instance(edit self, record_at: Size, position: Size, scope: Scope) -> Instance {
  var arguments = List<Type>()
  if @input.eat_token("<") {
    while not @input.eat_token(">") {
      arguments.push(@read_type(scope, none))
      @end_item('>')
    }
  }

  if @records[record_at].wrong_count(arguments.size) is some(message) {
    fail @input.error_at(position, message)
  }

  Instance { record_at, arguments, position }
}

fn Parser.read_new_type_name(edit self) -> Text {
  start = @next_position()
  name = @read_name("a name")
  if @types.has(name) { fail @input.error_at(start, "there's already a type {name}") }

  name
}

fn Parser.read_name(edit self, what: Str) -> Text {
  start = @next_position()
  name = @input.eat_word(word_bytes)
  if name.is_empty() or name[0].is_digit() { fail @input.error_at(start, "expected {what}") }

  name
}

fn Parser.read_count(edit self) -> ByteCount {
  start = @next_position()
  amounts.read_count(@input.eat_word(word_bytes))
    else fail @input.error_at(start, "expected a number from 0 to 2^63 - 1")
}

fn Parser.read_power_of_two(edit self) -> Alignment {
  start = @next_position()
  amounts.read_alignment(@input.eat_word(word_bytes))
    else fail @input.error_at(start, "expected a power of two from 1 to 2^62")
}

// Reads the comma after a list's item. It's optional after the last.
fn Parser.end_item(edit self, closer: Ascii) {
  if not @input.eat_token(",") and @input.skip_to_token() != closer {
    fail @input.error("expected `,` or `{Char(closer)}`")
  }
}

fn Parser.eat_keyword(edit self, keyword: Str) -> Bool { @input.eat_keyword(keyword, word_bytes) }

fn Parser.expect_keyword(edit self, keyword: Str) {
  if not @eat_keyword(keyword) { fail @input.error("expected `{keyword}`") }
}

fn Parser.next_position(edit self) -> Size {
  _ = @input.skip_to_token()
  @input.offset()
}
