// The size and the alignment of a field's type, as terms of the record that's being laid out.
import ./amounts { ByteCount }
import ./builder { Builder }
import ./calculation { Calculation, Term, value }
import ./declarations { Record, Type, direct_array, shape_of }
import ./shapes { Bounds, ExactShape, are_permitted }

pub data Member { size: Term, align: Term }

pub fn Member.is_in(self, work: Builder) -> Bool { work.has(@size) and work.has(@align) }

pub fn Member.is_constant(self) -> Bool { @size is :constant(_) and @align is :constant(_) }

pub spec fn Member.shape(self, work: Builder, arguments: [ExactShape]) -> ExactShape {
  ExactShape { size: work.value(@size, arguments), align: work.value(@align, arguments) }
}

// Whether the member has the type's shape, for all permitted arguments.
pub spec fn Member.stands_for(self, type: Type, work: Builder, earlier: [Record]) -> Bool {
  @is_in(work) and every arguments: [ExactShape] {
    if are_permitted(arguments, work.parameters) {
      @shape(work, arguments) == shape_of(type, earlier, arguments)
    }
  }
}

// Whether the members have these shapes.
pub spec fn have_shapes(
  members: [Member],
  shapes: [ExactShape],
  work: Builder,
  arguments: [ExactShape],
) -> Bool {
  members.size == shapes.size
    and every i in 0..members.size { members[i].shape(work, arguments) == shapes[i] }
}

// Returns a member for each parameter. A size or an alignment that its bounds fix is a constant.
pub fn of_parameters(parameters: [Bounds]) -> List<Member> {
  claim stand_for_parameters(result, parameters)

  List.filled_by(parameters.size, at => of_parameter(at, parameters[at]))
}

// Whether the members have the shapes of a record's arguments, whatever steps it has.
pub spec fn stand_for_parameters(members: [Member], parameters: [Bounds]) -> Bool {
  members.size == parameters.size and every work: Builder {
    if work.parameters.value == parameters {
      every at, member in members {
        member.is_in(work) and every arguments: [ExactShape] {
          if are_permitted(arguments, parameters) { member.shape(work, arguments) == arguments[at] }
        }
      }
    }
  }
}

fn of_parameter(at: Size, bounds: Bounds) -> Member {
  is_fixed = bounds.min_align == bounds.max_align
  Member {
    size: if bounds.largest_size() == 0 { :constant(0) } else { :size_of(at) },
    align: if is_fixed { :constant(bounds.min_align) } else { :align_of(at) },
  }
}

// Takes the steps of another record's calculation, with `given` in place of its parameters. They're
// simplified again, since more may be known here.
pub fn of_nested(edit work: Builder, inner: Calculation, given: [Member]) -> Member {
  proved require every member in given { member.is_in(work) }
  claim work.extends(old work) and if succeeds { result.is_in(work) }
  claim every arguments: [ExactShape], shapes: [ExactShape] {
    if succeeds
        and are_permitted(arguments, work.parameters)
        and have_shapes(given, shapes, old work, arguments) {
      result.shape(work, arguments) == inner.shape(shapes)
    }
  }

  var terms = List<Term>()
  for at, step in inner.steps {
    invariant work.extends(old work) and terms.size == at
    invariant every term in terms { work.has(term) }
    invariant every arguments: [ExactShape], shapes: [ExactShape] {
      if are_permitted(arguments, work.parameters)
          and have_shapes(given, shapes, old work, arguments) {
        every i in 0..at {
          work.value(terms[i], arguments) == value(:step(i), inner.steps, shapes)
        }
      }
    }

    left = substitute(step.left, given, terms)
    right = substitute(step.right, given, terms)
    terms.push(work.apply(step.operation, left, right))
  }

  Member {
    size: substitute(inner.results.size, given, terms),
    align: substitute(inner.results.align, given, terms),
  }
}

fn substitute(term: Term, given: [Member], terms: [Term]) -> Term {
  match term {
    :constant(_) => term
    :size_of(at) => given[at].size
    :align_of(at) => given[at].align
    :step(at) => terms[at]
  }
}

pub fn of_array(edit work: Builder, element: Member, count: ByteCount) -> Member {
  require element.is_in(work)
  claim work.extends(old work) and if succeeds { result.is_in(work) }
  claim every arguments: [ExactShape] {
    if succeeds and are_permitted(arguments, work.parameters) {
      result.shape(work, arguments) == direct_array(element.shape(old work, arguments), count)
    }
  }

  stride = work.round(element.size, element.align)
  Member { size: repeat(edit work, stride, count), align: element.align }
}

// Multiplies by doubling, which takes at most two additions for each bit of the count.
fn repeat(edit work: Builder, term: Term, count: ByteCount) -> Term {
  require work.has(term)
  claim work.extends(old work) and if succeeds { work.has(result) }
  claim every arguments: [ExactShape] {
    if succeeds and are_permitted(arguments, work.parameters) {
      work.value(result, arguments) == count * work.value(term, arguments)
    }
  }

  if count == 0 { return :constant(0) }

  half = repeat(edit work, term, count / 2)
  even = work.add(half, half)
  if count % 2 == 0 { even } else { work.add(even, term) }
}
