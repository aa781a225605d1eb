// Derives each record's calculation, by laying out its fields with terms in place of numbers.
import ./absorption
import ./amounts { highest, is_alignment, rounded, too_large }
import ./bounds_check { UnmetBound, unmet_bound }
import ./builder { Builder, OutOfSteps, Visits }
import ./calculation { Calculation, Results, Term }
import ./correctness {
  all_show_overflow, are_exact, gives_shape, is_exact, lays_out, shows_overflow, step_count,
  wastes_no_step,
}
import ./declarations {
  Body, Enum, Field, Instance, Record, Type, all_respect_bounds, always_overflows, can_all_fit,
  direct_align, direct_end, direct_enum_offsets, direct_offset, fields_respect_bounds, fits,
  is_first_to_overflow, members_of, respects_bounds, shape_of, share_parameters, tagged,
  type_respects_bounds, variant_ends, variant_shapes,
}
import ./instances { Instances, Use }
import ./members { Member, have_shapes }
import ./shapes { Bounds, ExactShape, Shape, are_permitted, is_within, largest, smallest }
import ./shortening

// The most steps that may be worked out for all of a file's records. Those that are dropped later
// count too, since they take the same time and memory.
pub const max_steps = 2_000_000

// The steps passed their limit while this record was being laid out.
pub data TooLong { record_at: Size }

// The record overflows, whatever its arguments are.
pub data TooLarge { record_at: Size }

// The records that a field can use. An outline is a calculation of just the size and the alignment.
// Those from `first_at` on are written in place in the same declaration.
type Earlier { records: [Record], outlines: [Calculation], first_at: Size }
  claim @outlines.size == @records.size
  claim every i in 0..@records.size { gives_shape(@outlines[i], @records[i], @records[..i]) }

// Whether the records that are written in place have these parameters.
spec fn Earlier.share(self, parameters: [Bounds]) -> Bool {
  every i in @first_at..@records.size { @records[i].parameters.value == parameters }
}

spec fn is_ready(work: Builder, seen: Instances, earlier: Earlier) -> Bool {
  earlier.share(work.parameters) and seen.hold_in(work, earlier.outlines)
}

pub fn calculate_all(records: [Record], step_limit: Size = max_steps) -> List<Calculation> {
  proved require share_parameters(records)
  claim if succeeds { are_exact(result, records) and can_all_fit(records) }
  claim if succeeds { all_show_overflow(result, records) }
  claim if succeeds { all_respect_bounds(records) }
  claim if succeeds {
    every found in result { wastes_no_step(found) }
  }

  claim if succeeds { step_count(result) <= step_limit }
  claim if fails TooLarge(large) { is_first_to_overflow(records, large.record_at) }

  var calculations = List<Calculation>(), outlines = List<Calculation>(), steps_left = step_limit
  var seen = Instances()
  for at, record in records {
    invariant step_count(calculations) + steps_left <= step_limit

    // Later records are built from these, so their proofs rest on the earlier ones'.
    invariant every i in 0..at { gives_shape(outlines[i], records[i], records[..i]) }

    earlier = Earlier { records: records[..at], outlines, first_at: record.first_at }
    found = calculate(record, earlier, edit seen, edit steps_left) catch OutOfSteps {
      fail TooLong { record_at: at }
    }

    outlines.push(Calculation { ..found, offsets: [] }.pruned())
    calculations.push(found)
  }

  calculations
}

fn calculate(
  record: Record,
  earlier: Earlier,
  edit seen: Instances,
  edit steps_left: Size,
) -> Calculation {
  proved require earlier.share(record.parameters), seen.hold_anywhere(earlier.outlines)
  claim if succeeds { seen.hold_anywhere(earlier.outlines) }
  claim if succeeds { is_exact(result, record, earlier.records) }
  claim if succeeds { respects_bounds(record, earlier.records) }
  claim if succeeds {
    shows_overflow(result, record, earlier.records) and wastes_no_step(result)
  }

  claim if succeeds { result.steps.size + steps_left <= old steps_left }
  claim if succeeds { not always_overflows(record, earlier.records) }
  claim if fails TooLarge(large) {
    large.record_at == earlier.records.size and always_overflows(record, earlier.records)
  }

  var work = Builder.new(record.parameters, steps_left)
  seen.start_record()
  direct = match record.body {
    :record(fields) => lay_out_record(edit work, edit seen, fields, earlier)
    :union(fields) => lay_out_union(edit work, edit seen, fields, earlier)
    :enum(enum) => lay_out_enum(edit work, edit seen, enum, earlier)
  }

  if work.facts(direct.size).least == too_large {
    fail TooLarge { record_at: earlier.records.size }
  }

  // `least` is the size for the smallest arguments, so the record fits for those.
  prove fits(record, earlier.records, smallest(record.parameters))

  absorbed = absorption.simplify(edit work, direct)
  results = shortening.shorten_maximums(edit work, absorbed)

  // Without this step, the proof needs a long search.
  prove lays_out(results, record.body, work, earlier.records)

  steps_left -= work.steps.size
  spec built = work
  spec wanted = results
  found = work.finish(results)
  proof correctness.results_are_exact(found, wanted, built, record, earlier.records)
  proof correctness.overflow_is_shown(found, record, earlier.records)
  found
}

fn lay_out_record(
  edit work: Builder,
  edit seen: Instances,
  fields: [Field],
  earlier: Earlier,
) -> Results {
  proved require is_ready(work, seen, earlier)
  claim if succeeds { seen.hold_in(work, earlier.outlines) }
  claim if succeeds {
    work.extends(old work) and lays_out(result, :record(fields), work, earlier.records)
  }

  claim if succeeds {
    fields_respect_bounds(fields, earlier.records, work.parameters)
  }

  Row { offsets, end, align } = place_in_row(edit work, edit seen, fields, :constant(1), earlier)
  Results { offsets, size: work.round(end, align), align }
}

// Fields that follow one another, without any padding after the last.
data Row { offsets: List<Term>, end: Term, align: Term }

// The row's alignment is at least `start_align`.
fn place_in_row(
  edit work: Builder,
  edit seen: Instances,
  fields: [Field],
  start_align: Term,
  earlier: Earlier,
) -> Row {
  proved require work.has(start_align), work.is_alignment(start_align)
  proved require is_ready(work, seen, earlier)
  claim if succeeds { seen.hold_in(work, earlier.outlines) }
  claim if succeeds {
    fields_respect_bounds(fields, earlier.records, work.parameters)
  }

  claim if succeeds {
    work.extends(old work)
      and work.has(result.end)
      and work.has(result.align)
      and work.is_alignment(result.align)
      and result.offsets.size == fields.size
      and every offset in result.offsets { work.has(offset) }
  }

  claim every arguments: [ExactShape] {
    if succeeds and are_permitted(arguments, work.parameters) {
      shapes = members_of(fields, earlier.records, arguments)
      work.value(result.end, arguments) == direct_end(shapes)
        and is_alignment(direct_align(shapes))
        and work.value(result.align, arguments)
          == max(work.value(start_align, arguments), direct_align(shapes))
        and every i in 0..fields.size {
          work.value(result.offsets[i], arguments) == direct_offset(shapes, i)
            and direct_offset(shapes, i) <= direct_end(shapes)
        }
    }
  }

  var offsets = List<Term>(), end = Term.constant(0), align = start_align
  for at, field in fields {
    invariant work.extends(old work) and offsets.size == at
    invariant seen.hold_in(work, earlier.outlines)
    invariant work.has(end) and work.has(align) and every offset in offsets { work.has(offset) }
    invariant every arguments: [ExactShape] {
      if are_permitted(arguments, work.parameters) {
        shapes = members_of(fields, earlier.records, arguments)
        work.value(end, arguments) == direct_end(shapes[..at])
          and is_alignment(direct_align(shapes[..at]))
          and work.value(align, arguments)
            == max(work.value(start_align, arguments), direct_align(shapes[..at]))
          and every i in 0..at {
            work.value(offsets[i], arguments) == direct_offset(shapes, i)
              and direct_offset(shapes, i) <= work.value(end, arguments)
          }
      }
    }

    member = member_for(edit work, edit seen, field.type, earlier)
    offset = work.round(end, member.align)
    offsets.push(offset)
    end = work.add(offset, member.size)
    align = work.max(align, member.align)
  }

  Row { offsets, end, align }
}

fn lay_out_union(
  edit work: Builder,
  edit seen: Instances,
  fields: [Field],
  earlier: Earlier,
) -> Results {
  proved require is_ready(work, seen, earlier)
  claim if succeeds { seen.hold_in(work, earlier.outlines) }
  claim if succeeds {
    work.extends(old work) and lays_out(result, :union(fields), work, earlier.records)
  }

  claim if succeeds {
    fields_respect_bounds(fields, earlier.records, work.parameters)
  }

  var sizes = List<Term>(), align = Term.constant(1)
  for at, field in fields {
    invariant work.extends(old work) and sizes.size == at
    invariant seen.hold_in(work, earlier.outlines)
    invariant work.has(align) and every size in sizes { work.has(size) }
    invariant every arguments: [ExactShape] {
      if are_permitted(arguments, work.parameters) {
        shapes = members_of(fields, earlier.records, arguments)
        work.value(align, arguments) == direct_align(shapes[..at])
          and work.values(sizes, arguments) == shapes[..at].map(shape => shape.size)
      }
    }

    member = member_for(edit work, edit seen, field.type, earlier)
    sizes.push(member.size)
    align = work.max(align, member.align)
  }

  offsets = List.filled(fields.size, Term.constant(0))
  Results { offsets, size: shared_size(edit work, sizes, align), align }
}

// No variant is padded to its own alignment, since the enum's padding makes up for that.
fn lay_out_enum(edit work: Builder, edit seen: Instances, enum: Enum, earlier: Earlier) -> Results {
  proved require is_ready(work, seen, earlier)
  claim if succeeds { seen.hold_in(work, earlier.outlines) }
  claim if succeeds {
    work.extends(old work) and lays_out(result, :enum(enum), work, earlier.records)
  }

  claim if succeeds {
    every variant in enum.variants {
      fields_respect_bounds(variant.fields, earlier.records, work.parameters)
    }
  }

  tag = Shape { size: enum.tag.size, align: enum.tag.size }
  var offsets = List<Term>(), ends = List<Term>(), align = Term.constant(1)
  for at, variant in enum.variants {
    invariant work.extends(old work) and ends.size == at
    invariant seen.hold_in(work, earlier.outlines)
    invariant work.has(align) and work.is_alignment(align)
    invariant work.has_each(ends) and work.has_each(offsets)
    invariant every arguments: [ExactShape] {
      if are_permitted(arguments, work.parameters) {
        variants = enum.members(earlier.records, arguments)
        records = variant_shapes(enum.tag, variants)
        work.value(align, arguments) == direct_align(records[..at]) and every i in 0..at {
          is_alignment(records[i].align)
            and work.value(ends[i], arguments) == variant_ends(enum.tag, variants)[i]
        }
      }
    }

    invariant every arguments: [ExactShape] {
      if are_permitted(arguments, work.parameters) {
        variants = enum.members(earlier.records, arguments)
        work.values(offsets, arguments) == direct_enum_offsets(enum.tag, variants[..at])
      }
    }

    invariant every arguments: [ExactShape] {
      if are_permitted(arguments, work.parameters) {
        variants = enum.members(earlier.records, arguments)
        every offset in offsets {
          work.value(offset, arguments) <= highest(variant_ends(enum.tag, variants))
        }
      }
    }

    fields = [Field { name: "tag", type: :known(tag) }] + variant.fields
    prove every arguments: [ExactShape] {
      members_of(fields, earlier.records, arguments)
        == tagged(enum.tag, enum.members(earlier.records, arguments)[at])
    }

    row = place_in_row(edit work, edit seen, fields, align, earlier)
    offsets.extend(row.offsets[1..])
    ends.push(row.end)
    align = row.align
  }

  prove every arguments: [ExactShape] {
    if are_permitted(arguments, work.parameters) {
      Body.enum(enum).shape(earlier.records, arguments).size
        == rounded(highest(work.values(ends, arguments)), work.value(align, arguments))
    }
  } by {
    variants = enum.members(earlier.records, arguments)
    prove work.values(ends, arguments) == variant_ends(enum.tag, variants)
    declarations.variants_need_no_padding(enum.tag, variants)
  }

  Results { offsets, size: shared_size(edit work, ends, align), align }
}

// The members keep their own roundings for now, so that absorption.stet can make use of them.
fn shared_size(edit work: Builder, sizes: [Term], align: Term) -> Term {
  proved require work.has_each(sizes), work.has(align)
  claim work.extends(old work) and if succeeds { work.has(result) }
  claim every arguments: [ExactShape] {
    if succeeds and are_permitted(arguments, work.parameters) {
      work.value(result, arguments)
        == rounded(highest((old work).values(sizes, arguments)), work.value(align, arguments))
    }
  }

  var visits = Visits()
  largest = work.round_largest(sizes, :constant(1), edit visits)
  work.round(largest, align)
}

fn member_for(edit work: Builder, edit seen: Instances, type: Type, earlier: Earlier) -> Member {
  proved require is_ready(work, seen, earlier)
  claim if succeeds { seen.hold_in(work, earlier.outlines) }
  claim if succeeds {
    work.extends(old work) and result.stands_for(type, work, earlier.records)
  }

  claim if succeeds { type_respects_bounds(type, earlier.records, work.parameters) }

  match type {
    :known(shape) => Member { size: :constant(shape.size), align: :constant(shape.align) }
    :parameter(at) => members.of_parameter(work, at)
    :record(used) => member_for_instance(edit work, edit seen, used, earlier)
    :in_place(at) => member_in_place(edit work, at, earlier)
    :array(element, count) => {
      member = member_for(edit work, edit seen, element, earlier)
      members.of_array(edit work, member, count)
    }
  }
}

fn member_in_place(edit work: Builder, record_at: Size, earlier: Earlier) -> Member {
  require earlier.first_at <= record_at < earlier.records.size
  proved require earlier.share(work.parameters)
  claim if succeeds {
    work.extends(old work) and result.stands_for(:in_place(record_at), work, earlier.records)
  }

  members.of_instance(edit work, earlier.outlines[record_at], none)
}

fn member_for_instance(
  edit work: Builder,
  edit seen: Instances,
  used: Instance,
  earlier: Earlier,
) -> Member {
  require used.record_at < earlier.records.size
  require used.arguments.size == earlier.records[used.record_at].parameters.size
  proved require is_ready(work, seen, earlier)
  claim if succeeds { seen.hold_in(work, earlier.outlines) }
  claim if succeeds {
    work.extends(old work) and result.stands_for(:record(used), work, earlier.records)
  }

  claim if succeeds {
    type_respects_bounds(:record(used), earlier.records, work.parameters)
  }

  parameters = earlier.records[used.record_at].parameters
  var given = List<Member>()
  for at, argument in used.arguments {
    invariant work.extends(old work) and given.size == at
    invariant every i in 0..at {
      given[i].stands_for(used.arguments[i], work, earlier.records)
    }

    invariant every arguments: [ExactShape] {
      if are_permitted(arguments, work.parameters) {
        every i in 0..at {
          is_within(shape_of(used.arguments[i], earlier.records, arguments), parameters[i])
        }
      }
    }

    // The inner calculation was simplified by trusting its bounds, so they have to hold.
    member = member_for(edit work, edit seen, argument, earlier)
    if unmet_bound(member, argument, parameters[at], work, earlier.records) is some(bound) {
      fail UnmetBound {
        record_at: used.record_at,
        parameter_at: at,
        bound,
        position: used.position,
      }
    }

    given.push(member)
  }

  prove every arguments: [ExactShape] {
    if are_permitted(arguments, work.parameters) {
      inner = declarations.shapes_of(used.arguments, earlier.records, arguments)
      have_shapes(given, inner, work, arguments) and are_permitted(inner, parameters)
    }
  } by {
    declarations.shapes_are_in_order(used.arguments, earlier.records, arguments)
  }

  seen.member_for(edit work, earlier.outlines, Use { record_at: used.record_at, given })
}
