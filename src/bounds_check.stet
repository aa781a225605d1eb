// Checks the argument of a nested record against its parameter's bounds, for every type that the
// outer record permits. Bounds.breach in shapes.stet checks the known shapes that `eval` is given.
import ./amounts
import ./builder { Builder }
import ./declarations { Record, Type, shape_of }
import ./members { Member }
import ./shapes { Bounds, Breach, ExactShape, are_permitted, is_within, largest, smallest }

// An argument isn't known to meet a bound on this parameter of this record.
pub data UnmetBound { record_at: Size, parameter_at: Size, bound: Breach, position: Size }

// Returns a bound that an argument of this type can't be shown to meet, if there is one.
pub fn unmet_bound(
  member: Member,
  type: Type,
  bounds: Bounds,
  work: Builder,
  earlier: [Record],
) -> Breach? {
  proved require member.stands_for(type, work, earlier)
  claim every arguments: [ExactShape] {
    if result is none and are_permitted(arguments, work.parameters) {
      is_within(shape_of(type, earlier, arguments), bounds)
    }
  } by {
    declarations.padding_is_certain(type, earlier, arguments)
    shape = member.shape(work, arguments)
    if result is none
        and are_permitted(arguments, work.parameters)
        and type.is_always_padded()
        and bounds.size_factor <= shape.align {
      amounts.multiple_of_smaller_alignment(shape.size, bounds.size_factor, shape.align)
    }
  }

  // A record or an array is only refused for its size if it's asked for more than padding gives.
  claim if type.is_always_padded() and result is some(:size_factor | :padding) {
    shape_of(type, earlier, smallest(work.parameters)).align < bounds.size_factor
  }

  // An argument is only refused as too large if it is, for some arguments that are permitted.
  claim if result is some(:size_limit) {
    bounds.size_limit is some(limit)
      and shape_of(type, earlier, largest(work.parameters)).size > limit
  }

  if not type.is_always_padded() { return breach(member, work, bounds) }

  // Its size is a multiple of its alignment, and so of any smaller power of two.
  is_covered = bounds.size_factor <= work.facts(member.align).least
  breach(member, work, Bounds {
    ..bounds,
    size_factor: if is_covered { 1 } else { bounds.size_factor },
    is_padded: false,
  })
}

// The same, going only by the facts about the member's terms.
fn breach(member: Member, work: Builder, bounds: Bounds) -> Breach? {
  require member.is_in(work)
  claim every arguments: [ExactShape] {
    if result is none and are_permitted(arguments, work.parameters) {
      is_within(member.shape(work, arguments), bounds)
    }
  }

  claim if result is some(:size_limit) {
    bounds.size_limit is some(limit) and member.shape(work, largest(work.parameters)).size > limit
  }

  if not work.is_multiple(member.align, :constant(bounds.min_align)) { return :min_align }
  if not work.is_multiple(:constant(bounds.max_align), member.align) { return :max_align }
  if bounds.size_limit is some(limit) and work.facts(member.size).most > limit {
    return :size_limit
  }

  if not work.is_multiple(member.size, :constant(bounds.size_factor)) { return :size_factor }
  if bounds.is_padded and not work.is_multiple(member.size, member.align) { return :padding }
  none
}
