// A record whose calculation is being built. This file finds the size and the alignment of each of
// its fields, and layouts.stet places them.
part layouts

import ./amounts { highest, is_alignment, rounded }
import ./bounds_check { UnmetBound, unmet_bound }
import ./builder { Builder, Visits }
import ./caches { Cache, CacheKey }
import ./calculation { Calculation, Results, Term }
import ./correctness { gives_shape, lays_out }
import ./declarations {
  Body, Enum, Field, Instance, Record, Type, direct_align, direct_end, direct_enum_offsets,
  direct_offset, fields_respect_bounds, members_of, respects_bounds, shape_of, tagged,
  type_respects_bounds, variant_ends, variant_shapes,
}
import ./members { Member, have_shapes, stand_for_parameters }
import ./shapes { Bounds, ExactShape, Shape, are_permitted, is_within }

// What the type of a field can name.
pub data Context {
  parameters: [Member],
  earlier: [Record],
  outlines: [Calculation],  // of just the size and the alignment, for each earlier record
  first_at: Size,  // Earlier records from here on are written in place in the same declaration.
}

// Whether the members and the outlines are right, and the records in place have these parameters.
pub spec fn Context.suits(self, parameters: [Bounds]) -> Bool {
  stand_for_parameters(@parameters, parameters)
    and @outlines.size == @earlier.size
    and (every i in 0..@earlier.size { gives_shape(@outlines[i], @earlier[i], @earlier[..i]) })
    and every i in @first_at..@earlier.size { @earlier[i].parameters.value == parameters }
}

type Draft { work: Builder, cache: Cache, context: Context }
  claim @context.suits(@work.parameters)
  claim @cache.holds_in(@work, @context.outlines)
  claim every method { @work.extends(old @work) and @context == old @context }

// Returns the steps of the record's layout, and which of them are its results.
pub fn lay_out(
  record: Record,
  context: Context,
  edit cache: Cache,
  step_limit: Size,
) -> (Builder, Results) {
  proved require context.suits(record.parameters), cache.holds_anywhere(context.outlines)
  claim if succeeds { cache.holds_anywhere(context.outlines) }
  claim if succeeds {
    result.0.parameters == record.parameters and result.0.step_limit == step_limit
  }

  claim if succeeds { lays_out(result.1, record.body, result.0, context.earlier) }
  claim if succeeds { respects_bounds(record, context.earlier) }

  // The draft holds the cache until the record has been laid out, and then gives it back.
  cache.start_record()
  var draft = Draft {
    work: Builder.new(record.parameters, step_limit),
    cache: replace(edit cache, Cache()),
    context,
  }

  results = match record.body {
    :record(fields) => draft.lay_out_record(fields)
    :union(fields) => draft.lay_out_union(fields)
    :enum(enum) => draft.lay_out_enum(enum)
  }

  Draft { work, cache: remembered, .. } = take draft
  cache = remembered
  (work, results)
}

// Returns the size and the alignment of a type, and adds the steps that they need.
fn Draft.member_for(edit self, type: Type) -> Member {
  claim if succeeds { result.stands_for(type, @work, @context.earlier) }
  claim if succeeds {
    type_respects_bounds(type, @context.earlier, @work.parameters)
  }

  match type {
    :known(shape) => Member { size: :constant(shape.size), align: :constant(shape.align) }
    :parameter(at) => @context.parameters[at]
    :record(used) => @member_for_instance(used)
    :in_place(at) => @member_in_place(at)
    :array(element, count) => {
      member = @member_for(element)
      members.of_array(edit @work, member, count)
    }
  }
}

fn Draft.member_in_place(edit self, record_at: Size) -> Member {
  require @context.first_at <= record_at < @context.earlier.size
  claim if succeeds {
    result.stands_for(:in_place(record_at), @work, @context.earlier)
  }

  members.of_nested(edit @work, @context.outlines[record_at], @context.parameters)
}

fn Draft.member_for_instance(edit self, used: Instance) -> Member {
  require used.record_at < @context.earlier.size
  require used.arguments.size == @context.earlier[used.record_at].parameters.size
  claim if succeeds { result.stands_for(:record(used), @work, @context.earlier) }
  claim if succeeds {
    type_respects_bounds(:record(used), @context.earlier, @work.parameters)
  }

  parameters = @context.earlier[used.record_at].parameters
  var given = List<Member>()
  for at, argument in used.arguments {
    invariant @work.extends(old @work) and given.size == at
    invariant every i in 0..at {
      given[i].stands_for(used.arguments[i], @work, @context.earlier)
    }

    invariant every arguments: [ExactShape] {
      if are_permitted(arguments, @work.parameters) {
        every i in 0..at {
          is_within(shape_of(used.arguments[i], @context.earlier, arguments), parameters[i])
        }
      }
    }

    // The inner calculation was simplified by trusting its bounds, so they have to hold.
    member = @member_for(argument)
    if unmet_bound(member, argument, parameters[at], @work, @context.earlier) is some(bound) {
      fail UnmetBound {
        record_at: used.record_at,
        parameter_at: at,
        bound,
        position: used.position,
      }
    }

    given.push(member)
  }

  prove every arguments: [ExactShape] {
    if are_permitted(arguments, @work.parameters) {
      inner = declarations.shapes_of(used.arguments, @context.earlier, arguments)
      have_shapes(given, inner, @work, arguments) and are_permitted(inner, parameters)
    }
  } by {
    declarations.shapes_are_in_order(used.arguments, @context.earlier, arguments)
  }

  @cache.get_or_work_out(edit @work, @context.outlines, CacheKey {
    record_at: used.record_at,
    given,
  })
}
