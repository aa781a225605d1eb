// A record whose calculation is being built. This file finds the size and the alignment of each of
// its fields, and layouts.stet places them.
part layouts

import ./amounts { highest, is_alignment, rounded }
import ./bounds_check { UnmetBound, unmet_bound }
import ./builder { Builder, Visits }
import ./calculation { Calculation, Results, Term }
import ./correctness { gives_shape, lays_out }
import ./declarations {
  Body, Enum, Field, Instance, Record, Type, direct_align, direct_end, direct_enum_offsets,
  direct_offset, fields_respect_bounds, members_of, respects_bounds, shape_of, tagged,
  type_respects_bounds, variant_ends, variant_shapes,
}
import ./instances { Instances, Use }
import ./members { Member, have_shapes }
import ./shapes { Bounds, ExactShape, Shape, are_permitted, is_within }

// The records that a field can use. An outline is a calculation of just the size and the alignment.
// Those from `first_at` on are written in place in the same declaration.
pub data Earlier { records: [Record], outlines: [Calculation], first_at: Size }

// Whether each outline is right, and the records that are written in place have these parameters.
pub spec fn Earlier.suit(self, parameters: [Bounds]) -> Bool {
  @outlines.size == @records.size
    and (every i in 0..@records.size { gives_shape(@outlines[i], @records[i], @records[..i]) })
    and every i in @first_at..@records.size { @records[i].parameters.value == parameters }
}

type Draft { work: Builder, seen: Instances, earlier: Earlier }
  claim @earlier.suit(@work.parameters)
  claim @seen.hold_in(@work, @earlier.outlines)
  claim every method { @work.extends(old @work) and @earlier == old @earlier }

// Returns the steps of the record's layout, and which of them are its results.
pub fn lay_out(
  record: Record,
  earlier: Earlier,
  edit seen: Instances,
  step_limit: Size,
) -> (Builder, Results) {
  proved require earlier.suit(record.parameters), seen.hold_anywhere(earlier.outlines)
  claim if succeeds { seen.hold_anywhere(earlier.outlines) }
  claim if succeeds {
    result.0.parameters == record.parameters and result.0.step_limit == step_limit
  }

  claim if succeeds { lays_out(result.1, record.body, result.0, earlier.records) }
  claim if succeeds { respects_bounds(record, earlier.records) }

  seen.start_record()
  var draft = Draft {
    work: Builder.new(record.parameters, step_limit),
    seen: replace(edit seen, Instances()),
    earlier,
  }

  results = match record.body {
    :record(fields) => draft.lay_out_record(fields)
    :union(fields) => draft.lay_out_union(fields)
    :enum(enum) => draft.lay_out_enum(enum)
  }

  Draft { work, seen: remembered, .. } = take draft
  seen = remembered
  (work, results)
}

fn Draft.member_for(edit self, type: Type) -> Member {
  claim if succeeds { result.stands_for(type, @work, @earlier.records) }
  claim if succeeds {
    type_respects_bounds(type, @earlier.records, @work.parameters)
  }

  match type {
    :known(shape) => Member { size: :constant(shape.size), align: :constant(shape.align) }
    :parameter(at) => members.of_parameter(@work, at)
    :record(used) => @member_for_instance(used)
    :in_place(at) => @member_in_place(at)
    :array(element, count) => {
      member = @member_for(element)
      members.of_array(edit @work, member, count)
    }
  }
}

fn Draft.member_in_place(edit self, record_at: Size) -> Member {
  require @earlier.first_at <= record_at < @earlier.records.size
  claim if succeeds {
    result.stands_for(:in_place(record_at), @work, @earlier.records)
  }

  members.of_instance(edit @work, @earlier.outlines[record_at], none)
}

fn Draft.member_for_instance(edit self, used: Instance) -> Member {
  require used.record_at < @earlier.records.size
  require used.arguments.size == @earlier.records[used.record_at].parameters.size
  claim if succeeds { result.stands_for(:record(used), @work, @earlier.records) }
  claim if succeeds {
    type_respects_bounds(:record(used), @earlier.records, @work.parameters)
  }

  parameters = @earlier.records[used.record_at].parameters
  var given = List<Member>()
  for at, argument in used.arguments {
    invariant @work.extends(old @work) and given.size == at
    invariant every i in 0..at {
      given[i].stands_for(used.arguments[i], @work, @earlier.records)
    }

    invariant every arguments: [ExactShape] {
      if are_permitted(arguments, @work.parameters) {
        every i in 0..at {
          is_within(shape_of(used.arguments[i], @earlier.records, arguments), parameters[i])
        }
      }
    }

    // The inner calculation was simplified by trusting its bounds, so they have to hold.
    member = @member_for(argument)
    if unmet_bound(member, argument, parameters[at], @work, @earlier.records) is some(bound) {
      fail UnmetBound {
        record_at: used.record_at,
        parameter_at: at,
        bound,
        position: used.position,
      }
    }

    given.push(member)
  }

  prove every arguments: [ExactShape] {
    if are_permitted(arguments, @work.parameters) {
      inner = declarations.shapes_of(used.arguments, @earlier.records, arguments)
      have_shapes(given, inner, @work, arguments) and are_permitted(inner, parameters)
    }
  } by {
    declarations.shapes_are_in_order(used.arguments, @earlier.records, arguments)
  }

  @seen.member_for(edit @work, @earlier.outlines, Use { record_at: used.record_at, given })
}
