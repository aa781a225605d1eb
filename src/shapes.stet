// The sizes and alignments of types, and what's known about those of a generic record's parameters.
import ./amounts {
  Alignment, Amount, ByteCount, SizeLimit, is_alignment, is_multiple, max_alignment, too_large,
}

pub data Shape { size: ByteCount, align: Alignment }

// What a declaration promises about a type that isn't known yet.
pub data Bounds {
  min_align: Alignment = 1,
  max_align: Alignment = max_alignment,
  size_limit: SizeLimit? = none,
  size_factor: Alignment = 1,  // The size is a multiple of this.
  is_padded: Bool = true,      // The size is a multiple of the alignment.
} where min_align <= max_align, amounts.divides(max_align, size_limit else 0)

// A Shape whose size has no limit, so that claims can speak of layouts that overflow.
pub spec data ExactShape { size: Int, align: Int }

pub spec fn exact(shapes: [Shape]) -> [ExactShape] {
  shapes.map(shape => ExactShape { size: shape.size, align: shape.align })
}

pub spec fn is_within(shape: ExactShape, bounds: Bounds) -> Bool {
  is_alignment(shape.align)
    and bounds.min_align <= shape.align <= bounds.max_align
    and not (bounds.size_limit is some(limit) and shape.size > limit)
    and is_multiple(shape.size, bounds.size_factor)
    and (not bounds.is_padded or is_multiple(shape.size, shape.align))
}

// Whether a record with these parameters may be given these arguments.
pub spec fn are_permitted(arguments: [ExactShape], parameters: [Bounds]) -> Bool {
  arguments.size == parameters.size
    and every i in 0..parameters.size { is_within(arguments[i], parameters[i]) }
}

// The arguments that give a record its least size.
pub spec fn smallest(parameters: [Bounds]) -> [ExactShape] {
  claim are_permitted(result, parameters)

  parameters.map(bounds => ExactShape { size: 0, align: bounds.min_align })
}

// The arguments that give a record its greatest size, or make it overflow.
pub spec fn largest(parameters: [Bounds]) -> [ExactShape] {
  claim are_permitted(result, parameters)

  parameters.map(bounds => ExactShape { size: bounds.largest_size(), align: bounds.max_align })
}

// Returns the largest size that's permitted, or `too_large` if there's no limit.
pub fn Bounds.largest_size(self) -> Amount {
  claim is_within(ExactShape { size: result, align: @max_align }, self)

  limit = @size_limit else return too_large
  proof amounts.rounding_down_keeps_multiples(limit, @size_factor, @max_align)
  limit - limit % @size_factor
}

// The bound that a type doesn't meet.
pub type Breach = min_align | max_align | size_limit | size_factor | padding

pub fn Bounds.breach(self, shape: Shape) -> Breach? {
  claim (result is none) == is_within(ExactShape { size: shape.size, align: shape.align }, self)

  if shape.align < @min_align { return :min_align }
  if shape.align > @max_align { return :max_align }
  if @size_limit is some(limit) and shape.size > limit { return :size_limit }
  if not amounts.divides(@size_factor, shape.size) { return :size_factor }
  if @is_padded and not amounts.divides(shape.align, shape.size) { return :padding }
  none
}
