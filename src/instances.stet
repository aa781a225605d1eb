// Remembers the nested records that have been worked out, since a long one may have thousands of
// uses. Working one out again would give the same terms, and would add no step.
import ./builder { Builder }
import ./calculation { Calculation }
import ./members { Member, have_shapes }
import ./shapes { ExactShape, are_permitted }

// Fewer steps than this are too quick to be worth remembering.
const min_steps = 16

// An earlier record, and what it's given for each parameter.
pub data Use { record_at: Size, given: List<Member> }

pub type Instances {
  own: Map<Use, Member> = Map(),    // in the terms of the record that's being laid out
  fixed: Map<Use, Member> = Map(),  // all constants, which mean the same in every record
}

pub fn Instances.new() -> Instances { Instances {} }

// Forgets what only held in the last record.
pub fn Instances.start_record(edit self) { @own = Map() }

pub fn Instances.member_for(
  edit self,
  edit work: Builder,
  outlines: [Calculation],
  take use: Use,
) -> Member {
  outline = outlines[use.record_at]
  if outline.steps.size < min_steps { return members.of_instance(edit work, outline, use.given) }
  if (@own.get(use) else @fixed.get(use)) is some(member) { return member }

  member = members.of_instance(edit work, outline, use.given)
  if member.is_constant() and use.given.all(given => given.is_constant()) {
    @fixed[use] = member
  } else {
    @own[use] = member
  }

  member
}
