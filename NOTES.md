# Notes

## Open questions about the spec
- **How hard should it look for steps that no result needs?** Rule 6 says never, and SPEC.md only asks for what known divisibility shows. Read as "no step could be replaced by one of its terms", the rule still fails for about 3 steps in 1,000 of random records. For example, `record R<T> where align(T) <= 4 { a: T, b: u8, c: u16 }` ends with `round(.c + 2, align)`, which never adds anything, though it takes a case for each alignment to see it. Such steps stay, since a step is only removed with a proof.
- **Is an unknown size a multiple of its alignment?** SPEC.md doesn't say which sizes are permitted. It is in C and Rust, and it isn't in Swift. Here it is, unless the parameter is declared `unpadded`. A size that breaks the rule is refused, and never laid out wrongly.
- **What is a direct layout?** Here it's C's: fields stay in order, each starts at the next multiple of its alignment, and the size is rounded up to the record's alignment. An empty field is aligned like any other, and an empty record has size 0 and alignment 1.
- **Where does overflow begin?** Here a size can be at most 2^63 - 1, as on a 64-bit target, and an alignment at most 2^62. There's no option for a 32-bit target.

## Rules that must always hold
1. For any sizes and alignments that I'm permitted to give, the formulas give exactly the offsets, size and alignment of a direct layout.
2. A rounding is only left out if it can never change a result.
3. An offset that's marked constant is the same for every type that I can give, and each such offset is marked.
4. Empty types take no room, and are laid out by the same rules as any other.
5. If a record is too large, I'm told so, and never get a number that has wrapped. If it fits, I get its layout.
6. A calculation never does the same step twice, or a step that no result needs.
7. Sizes and alignments that the formulas weren't made for are refused.
8. A printed step goes above 2^63 - 1 exactly when the record doesn't fit.

## Other rules that a user would notice
- The first mistake in a file stops both commands, and so does a record that always overflows, even if `eval` names another. Nothing is printed but the message.
- An argument of a nested record is refused unless it's known to meet that record's bounds for every type that the outer record permits.
- A `type` may have a size that isn't a multiple of its alignment. It can be a field or an array's element, but only an argument for an `unpadded` parameter.
- An array pads every element, even the last. One of length 0 keeps its element's alignment.
- Only a record's own size can overflow. A type that's too large does no harm in an array of length 0, or as an argument that isn't stored. But a record that's written in place is a record like any other, so one that always overflows is reported wherever it is.
- A record that's written in place can't be an argument, since it has no field to be named after.
- If a step adds two sums that would both be written out, the second gets a line of its own.
- A parameter hides a type of the same name. No other name can be declared twice.
- Types can be nested 1,000 deep in one declaration. Deeper ones are refused, so that they can't overflow the stack.
