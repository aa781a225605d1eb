# Notes

## Open questions about the spec
- Where does a declaration end if it's cut short, as by a missing `}`? `record` and `type` can be the names of fields, so it's taken to run on into the next, up to the first word that can't belong to it. That word can change the message, though not the exit code. After `record A { a: u8,` a line `record B {}` gives "expected `:`", where the end of the file gives "expected a field's name".

## Rules that must always hold
Here and below, what's said of a record also goes for a union, an enum and whatever contains one.

1. For any sizes and alignments that I'm permitted to give, the formulas give exactly the offsets, size and alignment of a direct layout, or I'm told of an overflow.
2. A rounding is only left out if it can never change a result.
3. An offset that's marked constant is the same for every type that I can give, and each such offset is marked.
4. Empty types take no room, and are laid out by the same rules as any other.
5. In a file that's within the limit on steps, if a record is too large, I'm told so, and never get a number that has wrapped. If it fits, I get its layout.
6. No step of a calculation is repeated, and each is a result or is used by a later one.
7. Sizes and alignments that the formulas weren't made for are refused.
8. A printed step goes above 2^63 - 1 exactly when the record doesn't fit.
9. A file gives the same output, messages and exit code whichever line endings it has, in any mix, and with or without a byte-order mark at its start.
10. However records use one another, their calculations never grow past the limit. I get exact layouts or a refusal, and never part of a listing.
11. Whichever variant or union field is in use, its data is aligned and lies within the size. A variant's fields never overlap the tag or one another.
12. An enum's tag can always tell all of its variants apart.
13. A type that's larger than a parameter's bound is never accepted for it, whether I give it to `eval` or another record passes it in.
14. For the sizes and alignments that are still permitted, every layout is the same as it is without a bound on a size.
15. Once a declaration has something wrong, no declaration after it changes the message or the exit code.

## Other rules that a user would notice
- The first mistake in a file stops both commands, and so does a record that always overflows, even if `eval` names another. Nothing is printed but the message.
- Within one declaration, a mistake in reading it comes before a broken bound, an overflow or too many steps. Those are looked for first in its records in place, and then in the record around them.
- A record that passes the limit on steps is reported as too long, even if it would also always overflow.
- An argument of a nested record is refused unless it's known to meet that record's bounds for every type that the outer record permits. The size of a record or an array is always known to be a multiple of its alignment.
- An argument is refused for `size(T) <= N` just when it can be larger than N, even if it's never stored. A parameter without such a bound can be passed a type of any size, even one that overflows, so it never meets one.
- If a type breaks several bounds, the message names the first in the order of the heading.
- Each N of `size(T) <= N` is checked once the whole list of bounds has been read, and the first that isn't a multiple is reported. The heading and the messages show the smallest N as it's written, even if `size(T) % M == 0` only permits less.
- A `type` may have a size that isn't a multiple of its alignment. It can be a field or an array's element, but only an argument for an `unpadded` parameter.
- An empty field is aligned like any other, and an empty record has size 0 and alignment 1. So has a union without fields, and an enum without variants, whatever its tag.
- An array pads every element, even the last. One of length 0 keeps its element's alignment.
- Only a record's own size can overflow. A type that's too large does no harm in an array of length 0, or as an argument that isn't stored and has no bound on its size, and two members of 2^62 bytes fit in one union. But a record that's written in place is a record like any other, so one that always overflows is reported wherever it is.
- A record that's written in place can't be an argument, since it has no field to be named after.
- If a step adds two sums that would both be written out, the second gets a line of its own.
- A maximum of sizes leaves out repeats, and constants that another part always reaches.
- A parameter hides a type of the same name, but not a tag. No other name can be declared twice, though two variants can have fields of the same name.
- `union` and `enum` can be names. In a type, they only have their other meaning before a `{`.
- An enum with tens of thousands of variants takes seconds at most, within the limits that README.md gives for nested records whose arguments differ and for parameters.
