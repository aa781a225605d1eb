// Places the fields of a record, a union or an enum, with terms in place of numbers.
part of drafts

fn Draft.lay_out_record(edit self, fields: [Field]) -> Results {
  claim if succeeds { lays_out(result, :record(fields), @work, @context.earlier) }
  claim if succeeds {
    fields_respect_bounds(fields, @context.earlier, @work.parameters)
  }

  Row { offsets, end, align } = @place_in_row(fields, :constant(1))
  Results { offsets, size: @work.round(end, align), align }
}

// Fields that follow one another, without any padding after the last.
data Row { offsets: List<Term>, end: Term, align: Term }

// The row's alignment is at least `start_align`.
fn Draft.place_in_row(edit self, fields: [Field], start_align: Term) -> Row {
  proved require @work.has(start_align), @work.is_alignment(start_align)
  claim if succeeds {
    fields_respect_bounds(fields, @context.earlier, @work.parameters)
  }

  claim if succeeds {
    @work.has(result.end)
      and @work.has(result.align)
      and @work.is_alignment(result.align)
      and result.offsets.size == fields.size
      and every offset in result.offsets { @work.has(offset) }
  }

  claim every arguments: [ExactShape] {
    if succeeds and are_permitted(arguments, @work.parameters) {
      shapes = members_of(fields, @context.earlier, arguments)
      @work.value(result.end, arguments) == direct_end(shapes)
        and is_alignment(direct_align(shapes))
        and @work.value(result.align, arguments)
          == max(@work.value(start_align, arguments), direct_align(shapes))
        and every i in 0..fields.size {
          @work.value(result.offsets[i], arguments) == direct_offset(shapes, i)
            and direct_offset(shapes, i) <= direct_end(shapes)
        }
    }
  }

  var offsets = List<Term>(), end = Term.constant(0), align = start_align
  for at, field in fields {
    invariant @work.extends(old @work) and offsets.size == at
    invariant @work.has(end) and @work.has(align) and every offset in offsets { @work.has(offset) }
    invariant every arguments: [ExactShape] {
      if are_permitted(arguments, @work.parameters) {
        shapes = members_of(fields, @context.earlier, arguments)
        @work.value(end, arguments) == direct_end(shapes[..at])
          and is_alignment(direct_align(shapes[..at]))
          and @work.value(align, arguments)
            == max(@work.value(start_align, arguments), direct_align(shapes[..at]))
          and every i in 0..at {
            @work.value(offsets[i], arguments) == direct_offset(shapes, i)
              and direct_offset(shapes, i) <= @work.value(end, arguments)
          }
      }
    }

    member = @member_for(field.type)
    offset = @work.round(end, member.align)
    offsets.push(offset)
    end = @work.add(offset, member.size)
    align = @work.max_of_alignments(align, member.align)
  }

  Row { offsets, end, align }
}

fn Draft.lay_out_union(edit self, fields: [Field]) -> Results {
  claim if succeeds { lays_out(result, :union(fields), @work, @context.earlier) }
  claim if succeeds {
    fields_respect_bounds(fields, @context.earlier, @work.parameters)
  }

  var sizes = List<Term>(), align = Term.constant(1)
  for at, field in fields {
    invariant @work.extends(old @work) and sizes.size == at
    invariant @work.has(align) and every size in sizes { @work.has(size) }
    invariant every arguments: [ExactShape] {
      if are_permitted(arguments, @work.parameters) {
        shapes = members_of(fields, @context.earlier, arguments)
        @work.value(align, arguments) == direct_align(shapes[..at])
          and @work.values(sizes, arguments) == shapes[..at].map(shape => shape.size)
      }
    }

    member = @member_for(field.type)
    sizes.push(member.size)
    align = @work.max_of_alignments(align, member.align)
  }

  offsets = List.filled(fields.size, Term.constant(0))
  Results { offsets, size: shared_size(edit @work, sizes, align), align }
}

// No variant is padded to its own alignment, since the enum's padding makes up for that.
fn Draft.lay_out_enum(edit self, enum: Enum) -> Results {
  claim if succeeds { lays_out(result, :enum(enum), @work, @context.earlier) }
  claim if succeeds {
    every variant in enum.variants {
      fields_respect_bounds(variant.fields, @context.earlier, @work.parameters)
    }
  }

  tag = Shape { size: enum.tag.size, align: enum.tag.size }
  var offsets = List<Term>(), ends = List<Term>(), align = Term.constant(1)
  for at, variant in enum.variants {
    invariant @work.extends(old @work) and ends.size == at
    invariant @work.has(align) and @work.is_alignment(align)
    invariant @work.has_each(ends) and @work.has_each(offsets)
    invariant every arguments: [ExactShape] {
      if are_permitted(arguments, @work.parameters) {
        variants = enum.members(@context.earlier, arguments)
        records = variant_shapes(enum.tag, variants)
        @work.value(align, arguments) == direct_align(records[..at]) and every i in 0..at {
          is_alignment(records[i].align)
            and @work.value(ends[i], arguments) == variant_ends(enum.tag, variants)[i]
        }
      }
    }

    invariant every arguments: [ExactShape] {
      if are_permitted(arguments, @work.parameters) {
        variants = enum.members(@context.earlier, arguments)
        @work.values(offsets, arguments) == direct_enum_offsets(enum.tag, variants[..at])
      }
    }

    invariant every arguments: [ExactShape] {
      if are_permitted(arguments, @work.parameters) {
        variants = enum.members(@context.earlier, arguments)
        every offset in offsets {
          @work.value(offset, arguments) <= highest(variant_ends(enum.tag, variants))
        }
      }
    }

    fields = [Field { name: "tag", type: :known(tag) }] + variant.fields
    prove every arguments: [ExactShape] {
      members_of(fields, @context.earlier, arguments)
        == tagged(enum.tag, enum.members(@context.earlier, arguments)[at])
    }

    row = @place_in_row(fields, align)
    offsets.extend(row.offsets[1..])
    ends.push(row.end)
    align = row.align
  }

  prove every arguments: [ExactShape] {
    if are_permitted(arguments, @work.parameters) {
      Body.enum(enum).shape(@context.earlier, arguments).size
        == rounded(highest(@work.values(ends, arguments)), @work.value(align, arguments))
    }
  } by {
    variants = enum.members(@context.earlier, arguments)
    prove @work.values(ends, arguments) == variant_ends(enum.tag, variants)
    declarations.variants_need_no_padding(enum.tag, variants)
  }

  Results { offsets, size: shared_size(edit @work, ends, align), align }
}

// The members keep their own roundings for now, so that absorption.stet can make use of them.
fn shared_size(edit work: Builder, sizes: [Term], align: Term) -> Term {
  proved require work.has_each(sizes), work.has(align)
  claim work.extends(old work) and if succeeds { work.has(result) }
  claim every arguments: [ExactShape] {
    if succeeds and are_permitted(arguments, work.parameters) {
      work.value(result, arguments)
        == rounded(highest((old work).values(sizes, arguments)), work.value(align, arguments))
    }
  }

  var visits = Visits()
  largest = work.round_largest(sizes, :constant(1), edit visits)
  work.round(largest, align)
}
