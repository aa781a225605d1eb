// Records as they're declared, and the direct layout that their formulas have to agree with.
// Unless a comment says otherwise, a "record" is any declaration that has a body, even a union or
// an enum.
import ./amounts { ByteCount, highest, is_alignment, is_multiple, max_size, rounded }
import ./names { Name }
import ./shapes { Bounds, ExactShape, Shape, are_permitted }
import ./tags { Tag }

pub type Type =
  | known(Shape)
  | parameter(Size)
  | record(Instance)
  | in_place(record_at: Size)  // It has the parameters of the record around it.
  | array(Type, ByteCount)

// A use of an earlier record, such as `Pair<T, u8>`.
pub data Instance { record_at: Size, arguments: List<Type>, position: Size }

pub data Field { name: Text, type: Type }

// Fields in parentheses are named by their numbers.
pub data Variant { name: Text, fields: List<Field> }

pub type Enum { pub readonly tag: Tag, pub readonly variants: List<Variant> }
  claim @variants.size <= @tag.number_count()

pub type Body = record(List<Field>) | union(List<Field>) | enum(Enum)

// The parameters are shared with each record that's written in place, since there may be thousands
// of both.
pub data Record {
  name: Name,
  parameter_names: Frozen<List<Text>>,
  parameters: Frozen<List<Bounds>>,
  body: Body,
  position: Size,  // where it's declared, in bytes from the start of the input
  first_at: Size,  // where the first record of the same declaration is in the list
}

// Whether all the records of each declaration have the same parameters.
pub spec fn share_parameters(records: [Record]) -> Bool {
  every at, record in records {
    every i in record.first_at..at { records[i].parameters == record.parameters }
  }
}

// Returns none if the stated tag is too small.
pub fn Enum.new(stated: Tag?, take variants: List<Variant>) -> Enum? {
  claim (result is none) == (stated is some(tag) and (old variants).size > tag.number_count())

  tag = stated else tags.smallest_for(variants.size)
  if tag.can_number(variants.size) { Enum { tag, variants } } else { none }
}

// Returns a message if the record doesn't take this many arguments.
pub fn Record.wrong_count(self, count: Size) -> Text? {
  if count == @parameters.size { return none }

  "{@name} takes {@parameters.size.with_noun("argument")}, and got {count}"
}

// A record's or an array's size is a multiple of its alignment, though its formula may not show it.
pub fn Type.is_always_padded(self) -> Bool { self is :record(_) | :in_place(_) | :array(_, _) }

// Each field starts at the first multiple of its alignment after the field before it.
pub spec fn direct_offset(members: [ExactShape], at: Int) -> Int {
  require 0 <= at < members.size

  rounded(direct_end(members[..at]), members[at].align)
}

pub spec fn direct_offsets(members: [ExactShape]) -> [Int] {
  range_list(0, members.size).map(at => direct_offset(members, at))
}

pub spec fn direct_end(members: [ExactShape]) -> Int {
  last = members.last() else return 0
  rounded(direct_end(members[..members.size - 1]), last.align) + last.size
}

pub spec fn direct_align(members: [ExactShape]) -> Int {
  claim result >= 1

  last = members.last() else return 1
  max(direct_align(members[..members.size - 1]), last.align)
}

pub spec fn direct_shape(members: [ExactShape]) -> ExactShape {
  align = direct_align(members)
  ExactShape { size: rounded(direct_end(members), align), align }
}

// A union's members all start at 0.
pub spec fn direct_union(members: [ExactShape]) -> ExactShape {
  align = direct_align(members)
  ExactShape { size: rounded(highest(members.map(member => member.size)), align), align }
}

// Each variant is a record that begins with the tag, and an enum is the union of those records.
pub spec fn direct_enum(tag: Tag, variants: [[ExactShape]]) -> ExactShape {
  direct_union(variant_shapes(tag, variants))
}

pub spec fn variant_shapes(tag: Tag, variants: [[ExactShape]]) -> [ExactShape] {
  variants.map(members => direct_shape(tagged(tag, members)))
}

pub spec fn variant_ends(tag: Tag, variants: [[ExactShape]]) -> [Int] {
  variants.map(members => direct_end(tagged(tag, members)))
}

// Every variant's offsets in turn, without the tag's.
pub spec fn direct_enum_offsets(tag: Tag, variants: [[ExactShape]]) -> [Int] {
  last = variants.last() else return []
  direct_enum_offsets(tag, variants[..variants.size - 1]) + direct_offsets(tagged(tag, last))[1..]
}

pub spec fn tagged(tag: Tag, members: [ExactShape]) -> [ExactShape] {
  [ExactShape { size: tag.size, align: tag.size }] + members
}

// Each element is padded to its alignment, even the last.
pub spec fn direct_array(element: ExactShape, count: Int) -> ExactShape {
  ExactShape { size: count * rounded(element.size, element.align), align: element.align }
}

// The harm that a layout mustn't do: wherever the record is placed, at a multiple of its alignment,
// no field is misaligned, overlaps a later one or sticks out of the record.
pub proof fn direct_layout_is_safe(members: [ExactShape], at: Int, later: Int) {
  require every member in members { member.size >= 0 and is_alignment(member.align) }
  require 0 <= at < members.size
  claim is_multiple(direct_offset(members, at), members[at].align)
  claim is_multiple(direct_shape(members).align, members[at].align)
  claim direct_offset(members, at) + members[at].size <= direct_shape(members).size
  claim if at < later < members.size {
    direct_offset(members, at) + members[at].size <= direct_offset(members, later)
  }

  end_grows(members[..at], 0)
  end_grows(members, at + 1)
  if at < later < members.size { end_grows(members[..later], at + 1) }
  align_covers(members)
  amounts.smaller_alignment_divides(members[at].align, direct_align(members))
}

// Wherever a union is placed, at a multiple of its alignment, each member is aligned and inside it.
pub proof fn direct_union_is_safe(members: [ExactShape], at: Int) {
  require every member in members { is_alignment(member.align) }
  require 0 <= at < members.size
  claim is_multiple(direct_union(members).align, members[at].align)
  claim members[at].size <= direct_union(members).size

  align_covers(members)
  amounts.smaller_alignment_divides(members[at].align, direct_align(members))
}

// Wherever an enum is placed, at a multiple of its alignment, and whichever variant it holds, the
// tag and each field are aligned, inside the enum and clear of one another. Member 0 is the tag.
pub proof fn direct_enum_is_safe(
  tag: Tag,
  variants: [[ExactShape]],
  held: Int,
  at: Int,
  later: Int,
) {
  require every members in variants {
    every member in members { member.size >= 0 and is_alignment(member.align) }
  }

  require 0 <= held < variants.size, 0 <= at <= variants[held].size

  spec members = tagged(tag, variants[held])
  claim direct_offset(members, 0) == 0
  claim is_multiple(direct_offset(members, at), members[at].align)
  claim is_multiple(direct_enum(tag, variants).align, members[at].align)
  claim direct_offset(members, at) + members[at].size <= direct_enum(tag, variants).size
  claim if at < later < members.size {
    direct_offset(members, at) + members[at].size <= direct_offset(members, later)
  }

  records = variant_shapes(tag, variants)
  prove every i in 0..records.size { is_alignment(records[i].align) } by {
    align_covers(tagged(tag, variants[i]))
  }

  direct_layout_is_safe(members, at, later)
  direct_union_is_safe(records, held)
}

// An enum's padding makes up for that of each variant.
pub proof fn variants_need_no_padding(tag: Tag, variants: [[ExactShape]]) {
  spec records = variant_shapes(tag, variants)
  spec ends = variant_ends(tag, variants)

  require every i in 0..variants.size { is_alignment(records[i].align) and ends[i] >= 0 }

  claim direct_enum(tag, variants).size == rounded(highest(ends), direct_align(records))

  align = direct_align(records)
  size = rounded(highest(ends), align)
  sizes = records.map(record => record.size)
  align_covers(records)
  prove every i in 0..variants.size { ends[i] <= sizes[i] <= size } by {
    amounts.rounding_grows(ends[i], records[i].align, highest(ends), align)
  }
}

proof fn end_grows(members: [ExactShape], count: Int) {
  require 0 <= count <= members.size, every member in members { member.size >= 0 }
  claim direct_end(members[..count]) <= direct_end(members)

  if count < members.size { end_grows(members[..members.size - 1], count) }
}

proof fn align_covers(members: [ExactShape]) {
  require every member in members { is_alignment(member.align) }
  claim is_alignment(direct_align(members))
  claim every member in members { member.align <= direct_align(members) }

  if members.size > 0 { align_covers(members[..members.size - 1]) }
}

// The shapes of a record's fields, when it's given these arguments. `earlier` is the records that
// are declared before it.
pub spec fn members_of(
  fields: [Field],
  earlier: [Record],
  arguments: [ExactShape],
) -> [ExactShape] {
  decreases (earlier.size, 1, 0)

  fields.map(field => shape_of(field.type, earlier, arguments))
}

pub spec fn Enum.members(self, earlier: [Record], arguments: [ExactShape]) -> [[ExactShape]] {
  decreases (earlier.size, 2, 0)

  @variants.map(variant => members_of(variant.fields, earlier, arguments))
}

pub spec fn Body.shape(self, earlier: [Record], arguments: [ExactShape]) -> ExactShape {
  decreases (earlier.size, 3, 0)

  match self {
    :record(fields) => direct_shape(members_of(fields, earlier, arguments))
    :union(fields) => direct_union(members_of(fields, earlier, arguments))
    :enum(enum) => direct_enum(enum.tag, enum.members(earlier, arguments))
  }
}

// Each field's offset, in the order that they're declared.
pub spec fn Body.offsets(self, earlier: [Record], arguments: [ExactShape]) -> [Int] {
  match self {
    :record(fields) => direct_offsets(members_of(fields, earlier, arguments))
    :union(fields) => fields.map(_ => 0)
    :enum(enum) => direct_enum_offsets(enum.tag, enum.members(earlier, arguments))
  }
}

pub spec fn fits(record: Record, earlier: [Record], arguments: [ExactShape]) -> Bool {
  record.body.shape(earlier, arguments).size <= max_size
}

pub spec fn always_overflows(record: Record, earlier: [Record]) -> Bool {
  every arguments: [ExactShape] {
    if are_permitted(arguments, record.parameters) { not fits(record, earlier, arguments) }
  }
}

// Whether each of the records fits for some arguments that it permits.
pub spec fn can_all_fit(records: [Record]) -> Bool {
  every i in 0..records.size { not always_overflows(records[i], records[..i]) }
}

pub spec fn is_first_to_overflow(records: [Record], at: Int) -> Bool {
  0 <= at < records.size
    and can_all_fit(records[..at])
    and always_overflows(records[at], records[..at])
}

// Whether the record only passes on types that are permitted, whatever it's given itself.
pub spec fn respects_bounds(record: Record, earlier: [Record]) -> Bool {
  match record.body {
    :record(fields) | :union(fields) => fields_respect_bounds(fields, earlier, record.parameters)
    :enum(enum) => every variant in enum.variants {
      fields_respect_bounds(variant.fields, earlier, record.parameters)
    }
  }
}

pub spec fn all_respect_bounds(records: [Record]) -> Bool {
  every i in 0..records.size { respects_bounds(records[i], records[..i]) }
}

pub spec fn fields_respect_bounds(
  fields: [Field],
  earlier: [Record],
  parameters: [Bounds],
) -> Bool {
  every field in fields { type_respects_bounds(field.type, earlier, parameters) }
}

// Whether each record that the type names is given arguments that it permits, stored or not.
pub spec fn type_respects_bounds(type: Type, earlier: [Record], parameters: [Bounds]) -> Bool {
  match type {
    :known(_) | :parameter(_) => true
    :array(element, _) => type_respects_bounds(element, earlier, parameters)
    :in_place(at) => at < earlier.size and earlier[at].parameters.value == parameters
    :record(used) => used.is_permitted(earlier, parameters)
      and every argument in used.arguments { type_respects_bounds(argument, earlier, parameters) }
  }
}

pub spec fn Instance.is_permitted(self, earlier: [Record], parameters: [Bounds]) -> Bool {
  @record_at < earlier.size and every arguments: [ExactShape] {
    if are_permitted(arguments, parameters) {
      are_permitted(shapes_of(@arguments, earlier, arguments), earlier[@record_at].parameters)
    }
  }
}

// A type that names something undeclared has no shape. The parser refuses those.
pub spec fn shape_of(type: Type, earlier: [Record], arguments: [ExactShape]) -> ExactShape {
  decreases (earlier.size, 0, 2 * node_count(type))

  match type {
    :known(shape) => ExactShape { size: shape.size, align: shape.align }
    :parameter(at) if at < arguments.size => arguments[at]
    :record(used) if used.record_at < earlier.size => {
      given = shapes_of(used.arguments, earlier, arguments)
      earlier[used.record_at].body.shape(earlier[..used.record_at], given)
    }
    :in_place(at) if at < earlier.size => earlier[at].body.shape(earlier[..at], arguments)
    :array(element, count) => direct_array(shape_of(element, earlier, arguments), count)
    else => direct_shape([])
  }
}

pub spec fn shapes_of(types: [Type], earlier: [Record], arguments: [ExactShape]) -> [ExactShape] {
  claim result.size == types.size
  decreases (earlier.size, 0, 2 * types.sum(type => node_count(type)) + 1)

  last = types.last() else return []
  shapes_of(types[..types.size - 1], earlier, arguments) + [shape_of(last, earlier, arguments)]
}

pub proof fn shapes_are_in_order(types: [Type], earlier: [Record], arguments: [ExactShape]) {
  claim every i in 0..types.size {
    shapes_of(types, earlier, arguments)[i] == shape_of(types[i], earlier, arguments)
  }

  if types.size > 0 {
    shapes_are_in_order(types[..types.size - 1], earlier, arguments)
  }
}

pub proof fn padding_is_certain(type: Type, earlier: [Record], arguments: [ExactShape]) {
  spec shape = shape_of(type, earlier, arguments)
  claim if type.is_always_padded() and shape.size >= 0 and shape.align > 0 {
    is_multiple(shape.size, shape.align)
  }
}

// The size of the type as a tree, which shows that the recursion above ends.
spec fn node_count(type: Type) -> Int {
  claim result >= 1

  match type {
    :known(_) | :parameter(_) | :in_place(_) => 1
    :array(element, _) => 1 + node_count(element)
    :record(used) => 1 + used.arguments.sum(argument => node_count(argument))
  }
}
