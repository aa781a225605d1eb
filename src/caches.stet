// Remembers the nested records that have been worked out, since a long one may have thousands of
// uses. Working one out again would give the same terms, and would add no step.
import ./builder { Builder }
import ./calculation { Calculation, value }
import ./members { Member, have_shapes }
import ./shapes { ExactShape, are_permitted, smallest }

// Fewer steps than this are too quick to be worth remembering.
const min_steps = 16

// An earlier record, and what it's given for each parameter.
pub data CacheKey { record_at: Size, given: List<Member> }

pub type Cache {
  own: Map<CacheKey, Member> = Map(),    // in the terms of the record that's being laid out
  fixed: Map<CacheKey, Member> = Map(),  // all constants, which mean the same in every record
}

// Whether everything that's remembered is what the earlier record's calculation gives.
pub spec fn Cache.holds_in(self, work: Builder, outlines: [Calculation]) -> Bool {
  opaque
  @holds_anywhere(outlines) and every key, member in @own { key.gives(member, work, outlines) }
}

// New steps don't change what the old terms mean, so nothing that's remembered goes out of date.
pub proof fn cache_stays_true(
  cache: Cache,
  before: Builder,
  after: Builder,
  outlines: [Calculation],
) {
  about cache.holds_in(before, outlines), after.extends(before)
  claim if cache.holds_in(before, outlines) and after.extends(before) {
    cache.holds_in(after, outlines)
  }
}

pub spec fn Cache.holds_anywhere(self, outlines: [Calculation]) -> Bool {
  every key, member in @fixed { key.always_gives(member, outlines) }
}

pub spec fn CacheKey.gives(self, member: Member, work: Builder, outlines: [Calculation]) -> Bool {
  @is_in(work, outlines)
    and member.is_in(work)
    and every arguments: [ExactShape], shapes: [ExactShape] {
      if are_permitted(arguments, work.parameters)
          and have_shapes(@given, shapes, work, arguments) {
        member.shape(work, arguments) == outlines[@record_at].shape(shapes)
      }
    }
}

pub spec fn CacheKey.is_in(self, work: Builder, outlines: [Calculation]) -> Bool {
  @record_at < outlines.size and every member in @given { member.is_in(work) }
}

spec fn CacheKey.always_gives(self, member: Member, outlines: [Calculation]) -> Bool {
  @record_at < outlines.size
    and member.is_constant()
    and (every given in @given { given.is_constant() })
    and every shapes: [ExactShape] {
      if shapes.size == @given.size
          and every i in 0..shapes.size { fixed_shape(@given[i]) == shapes[i] } {
        fixed_shape(member) == outlines[@record_at].shape(shapes)
      }
    }
}

spec fn fixed_shape(member: Member) -> ExactShape {
  ExactShape { size: value(member.size, [], []), align: value(member.align, [], []) }
}

pub fn Cache.new() -> Cache { Cache {} }

// Forgets what only held in the last record.
pub fn Cache.start_record(edit self) { @own = Map() }

// Returns the size and the alignment of the earlier record, with these arguments.
pub fn Cache.get_or_work_out(
  edit self,
  edit work: Builder,
  outlines: [Calculation],
  take key: CacheKey,
) -> Member {
  proved require @holds_in(work, outlines), key.is_in(work, outlines)
  claim work.extends(old work) and @holds_in(work, outlines)
  claim if succeeds { (old key).gives(result, work, outlines) }

  outline = outlines[key.record_at]
  if outline.steps.size < min_steps { return members.of_nested(edit work, outline, key.given) }
  if (@own.get(key) else @fixed.get(key)) is some(member) { return member }

  member = members.of_nested(edit work, outline, key.given)
  if member.is_constant() and key.given.all(given => given.is_constant()) {
    prove key.always_gives(member, outlines) by {
      prove are_permitted(smallest(work.parameters), work.parameters)
    }

    @fixed[key] = member
  } else {
    @own[key] = member
  }

  member
}
