// Derives each record's calculation, by laying out its fields with terms in place of numbers.
import ./amounts { too_large }
import ./builder { Builder }
import ./calculation { Calculation, Term, value }
import ./declarations {
  Record, Type, direct_align, direct_end, direct_offset, direct_shape, members_of, shape_of,
}
import ./shapes { ExactShape, are_permitted }

// The record overflows, whatever its arguments are.
pub data TooLarge { record: Text, position: Size }

// The size and the alignment of a type.
data Member { size: Term, align: Term }

// Whether the calculation gives the direct layout of fields that have these shapes.
pub spec fn lays_out(found: Calculation, arguments: [ExactShape], members: [ExactShape]) -> Bool {
  value(found.size, found.steps, arguments) == direct_shape(members).size
    and value(found.align, found.steps, arguments) == direct_shape(members).align
    and found.offsets.size == members.size
    and every i in 0..members.size {
      value(found.offsets[i], found.steps, arguments) == direct_offset(members, i)
    }
}

pub fn calculate(record: Record) -> Calculation fails TooLarge {
  claim if succeeds {
    every arguments: [ExactShape] {
      if are_permitted(arguments, record.parameters) {
        lays_out(result, arguments, members_of(record, arguments))
      }
    }
  }

  var work = Builder.new(record.parameters)
  var offsets = List<Term>(), end = Term.constant(0), align = Term.constant(1)
  for at, field in record.fields {
    invariant work.parameters == record.parameters and offsets.size == at
    invariant work.has(end) and work.has(align) and every offset in offsets { work.has(offset) }
    invariant every arguments: [ExactShape] {
      if are_permitted(arguments, record.parameters) {
        work.value(end, arguments) == direct_end(members_of(record, arguments)[..at])
          and work.value(align, arguments) == direct_align(members_of(record, arguments)[..at])
          and every i in 0..at {
            work.value(offsets[i], arguments) == direct_offset(members_of(record, arguments), i)
          }
      }
    }

    member = member_for(work, field.type)
    offset = work.round(end, member.align)
    offsets.push(offset)
    end = work.add(offset, member.size)
    align = work.max(align, member.align)
  }

  size = work.round(end, align)
  if work.facts(size).least == too_large {
    fail TooLarge { record: record.name, position: record.position }
  }

  Calculation { steps: work.steps, offsets, size, align }.pruned()
}

fn member_for(work: Builder, type: Type) -> Member {
  claim work.has(result.size) and work.has(result.align)
  claim every arguments: [ExactShape] {
    if are_permitted(arguments, work.parameters) {
      result.shape(work, arguments) == shape_of(type, arguments)
    }
  }

  match type {
    :known(shape) => Member { size: :constant(shape.size), align: :constant(shape.align) }
    :parameter(at) if at < work.parameters.size => Member {
      size: :size_of(at),
      align: :align_of(at),
    }
    :parameter(_) => panic("a field only names its own record's parameters")
  }
}

spec fn Member.shape(self, work: Builder, arguments: [ExactShape]) -> ExactShape {
  ExactShape { size: work.value(@size, arguments), align: work.value(@align, arguments) }
}
