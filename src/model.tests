// Random declarations, and a plain model of their layout that shares no code with the program.
import random

pub data Measure { size: i128, align: i128 }
pub data Limits { min_align: Int, max_align: Int, size_factor: Int, is_padded: Bool }
pub type Kind = fixed(Int, Int) | parameter(Int) | array(Kind, Int) | instance(Int, List<Kind>)
pub data Sample { parameters: List<Limits>, fields: List<Kind> }

pub const largest_size: i128 = (1 << 63) - 1

const fixed_sizes = [0, 1, 2, 3, 4, 6, 8, 12, 16]
const fixed_aligns = [1, 2, 4, 8, 16]

// Returns a record's alignment, its offsets and its size, in the order that they're printed.
pub fn lay_out(samples: [Sample], at: Int, arguments: [Measure]) -> List<i128> {
  var offsets = List<i128>(), end = i128(0), align = i128(1)
  for field in samples[at].fields {
    member = measure(field, samples, arguments)
    offset = padded(end, member.align)
    offsets.push(offset)
    end = offset + member.size
    align = max(align, member.align)
  }

  [align] + offsets + [padded(end, align)]
}

pub fn padded(n: i128, align: i128) -> i128 { (n + align - 1) / align * align }

fn measure(kind: Kind, samples: [Sample], arguments: [Measure]) -> Measure {
  match kind {
    :fixed(size, align) => Measure { size, align }
    :parameter(at) => arguments[at]
    :array(element, count) => {
      one = measure(element, samples, arguments)
      Measure { size: padded(one.size, one.align) * count, align: one.align }
    }
    :instance(at, given) => {
      numbers = lay_out(samples, at, given.map(inner => measure(inner, samples, arguments)))
      Measure { size: numbers[numbers.size - 1], align: numbers[0] }
    }
  }
}

pub fn random_samples(edit rng: random.Rng) -> List<Sample> {
  var samples = List<Sample>()
  for _ in 0..3 {
    parameters = List.filled_by(1 + rng.below(3), _ => random_limits(edit rng))
    fields = List.filled_by(rng.below(7), _ => random_kind(edit rng, samples, parameters, 2))
    samples.push(Sample { parameters, fields })
  }

  samples
}

fn random_limits(edit rng: random.Rng) -> Limits {
  min_align = if rng.below(3) == 0 { 1 << rng.below(4) } else { 1 }
  Limits {
    min_align,
    max_align: if rng.below(3) == 0 { min_align << rng.below(4) } else { 1 << 62 },
    size_factor: if rng.below(5) == 0 { 1 << rng.below(5) } else { 1 },
    is_padded: rng.below(5) != 0,
  }
}

fn random_kind(edit rng: random.Rng, samples: [Sample], parameters: [Limits], depth: Int) -> Kind {
  match rng.below(if depth == 0 { 7 } else { 10 }) {
    0..=3 => :parameter(rng.below(parameters.size))
    4 => :fixed(fixed_sizes[rng.below(fixed_sizes.size)], 1 << rng.below(5))
    7 => :array(random_kind(edit rng, samples, parameters, depth - 1), rng.below(6))
    8 | 9 if not samples.is_empty() => {
      at = rng.below(samples.size)
      :instance(at, samples[at].parameters.map(limits => {
        kind = random_kind(edit rng, samples, parameters, depth - 1)
        if always_meets(kind, limits, samples, parameters) {
          kind
        } else {
          :fixed(16, limits.min_align)
        }
      }))
    }
    else => {
      size = 1 << rng.below(4)
      :fixed(size, size)
    }
  }
}

// Whether it's plain from the declarations that an argument meets these limits.
fn always_meets(kind: Kind, limits: Limits, samples: [Sample], parameters: [Limits]) -> Bool {
  least = measure(kind, samples, smallest(parameters))
  (is_padded, size_factor) = match kind {
    :fixed(size, align) => (size % align == 0, i128(size))
    :parameter(at) => (parameters[at].is_padded, i128(parameters[at].size_factor))
    :array(_, _) | :instance(_, _) => (true, least.align)
  }

  least.align >= limits.min_align
    and measure(kind, samples, largest(parameters)).align <= limits.max_align
    and size_factor % limits.size_factor == 0
    and (is_padded or not limits.is_padded)
}

pub fn smallest(parameters: [Limits]) -> List<Measure> {
  parameters.map(limits => Measure { size: 0, align: limits.min_align })
}

pub fn largest(parameters: [Limits]) -> List<Measure> {
  parameters.map(limits => Measure { size: 1 << 62, align: limits.max_align })
}

// Most arguments are small, and some are near the largest that fit.
pub fn random_arguments(edit rng: random.Rng, parameters: [Limits]) -> List<Measure> {
  parameters.map(limits => {
    wanted = if rng.below(16) == 0 { 1 << rng.below(63) } else { 1 << rng.below(7) }
    align = wanted.clamp(limits.min_align, limits.max_align)
    unit = if limits.is_padded { max(align, limits.size_factor) } else { limits.size_factor }
    most = largest_size / unit
    count = if rng.below(16) == 0 {
      most / (1 + rng.below(8))
    } else {
      min(most, i128(rng.below(20)))
    }

    Measure { size: count * unit, align }
  })
}

// Record 0 is named R0, its parameter 0 is T0, and its field 0 is f0.
pub fn declare(samples: [Sample]) -> Text {
  var text = ""
  for size in fixed_sizes {
    for align in fixed_aligns {
      text.add("type k{size}_{align}: size {size}, align {align}\n")
    }
  }

  for at, sample in samples {
    var names = List<Text>(), bounds = List<Text>()
    for i, limits in sample.parameters {
      names.push("T{i}")
      bounds.push("align(T{i}) >= {limits.min_align}, align(T{i}) <= {limits.max_align}")
      bounds.push("size(T{i}) % {limits.size_factor} == 0")
      if not limits.is_padded { bounds.push("unpadded(T{i})") }
    }

    fields = List.filled_by(sample.fields.size, i => "f{i}: {spell(sample.fields[i])}")
    text.add("record R{at}<{names.join(", ")}> where {bounds.join(", ")} \{{fields.join(", ")}}\n")
  }

  text
}

fn spell(kind: Kind) -> Text {
  match kind {
    :fixed(size, align) => "k{size}_{align}"
    :parameter(at) => "T{at}"
    :array(element, count) => "[{spell(element)}; {count}]"
    :instance(at, given) => "R{at}<{given.map(inner => spell(inner)).join(", ")}>"
  }
}
