// Remembers the nested records that have been worked out, since a long one may have thousands of
// uses. Working one out again would give the same terms, and would add no step.
import ./builder { Builder }
import ./calculation { Calculation, value }
import ./members { Member, have_shapes }
import ./shapes { ExactShape, are_permitted, smallest }

// Fewer steps than this are too quick to be worth remembering.
const min_steps = 16

// An earlier record, and what it's given for each parameter.
pub data Use { record_at: Size, given: List<Member> }

pub type Instances {
  own: Map<Use, Member> = Map(),    // in the terms of the record that's being laid out
  fixed: Map<Use, Member> = Map(),  // all constants, which mean the same in every record
}

// Whether everything that's remembered is what the earlier record's calculation gives.
pub spec fn Instances.hold_in(self, work: Builder, outlines: [Calculation]) -> Bool {
  opaque
  @hold_anywhere(outlines) and every use, member in @own { use.gives(member, work, outlines) }
}

// New steps don't change what the old terms mean, so nothing that's remembered goes out of date.
pub proof fn stay_true(seen: Instances, before: Builder, after: Builder, outlines: [Calculation]) {
  about seen.hold_in(before, outlines), after.extends(before)
  claim if seen.hold_in(before, outlines) and after.extends(before) {
    seen.hold_in(after, outlines)
  }
}

pub spec fn Instances.hold_anywhere(self, outlines: [Calculation]) -> Bool {
  every use, member in @fixed { use.always_gives(member, outlines) }
}

pub spec fn Use.gives(self, member: Member, work: Builder, outlines: [Calculation]) -> Bool {
  @is_in(work, outlines)
    and member.is_in(work)
    and every arguments: [ExactShape], shapes: [ExactShape] {
      if are_permitted(arguments, work.parameters)
          and have_shapes(@given, shapes, work, arguments) {
        member.shape(work, arguments) == outlines[@record_at].shape(shapes)
      }
    }
}

pub spec fn Use.is_in(self, work: Builder, outlines: [Calculation]) -> Bool {
  @record_at < outlines.size and every member in @given { member.is_in(work) }
}

spec fn Use.always_gives(self, member: Member, outlines: [Calculation]) -> Bool {
  @record_at < outlines.size
    and member.is_constant()
    and (every given in @given { given.is_constant() })
    and every shapes: [ExactShape] {
      if shapes.size == @given.size
          and every i in 0..shapes.size { fixed_shape(@given[i]) == shapes[i] } {
        fixed_shape(member) == outlines[@record_at].shape(shapes)
      }
    }
}

spec fn fixed_shape(member: Member) -> ExactShape {
  ExactShape { size: value(member.size, [], []), align: value(member.align, [], []) }
}

pub fn Instances.new() -> Instances { Instances {} }

// Forgets what only held in the last record.
pub fn Instances.start_record(edit self) { @own = Map() }

pub fn Instances.member_for(
  edit self,
  edit work: Builder,
  outlines: [Calculation],
  take use: Use,
) -> Member {
  proved require @hold_in(work, outlines), use.is_in(work, outlines)
  claim work.extends(old work) and @hold_in(work, outlines)
  claim if succeeds { (old use).gives(result, work, outlines) }

  outline = outlines[use.record_at]
  if outline.steps.size < min_steps { return members.of_nested(edit work, outline, use.given) }
  if (@own.get(use) else @fixed.get(use)) is some(member) { return member }

  member = members.of_nested(edit work, outline, use.given)
  if member.is_constant() and use.given.all(given => given.is_constant()) {
    prove use.always_gives(member, outlines) by {
      prove are_permitted(smallest(work.parameters), work.parameters)
    }

    @fixed[use] = member
  } else {
    @own[use] = member
  }

  member
}
