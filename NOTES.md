# Notes

## Rules that must always hold
Here and below, what's said of a record also goes for a union, an enum and whatever contains one.

1. For any sizes and alignments that I'm permitted to give, the formulas give exactly the offsets, size and alignment of a direct layout. So a rounding is only left out if it can never change a result, and a bound never changes a layout that it permits.
2. In a file that's within the limit on steps, I get a record's layout if it fits. If it doesn't, I'm told of an overflow, and never get a number that has wrapped. A printed step goes above 2^63 - 1 exactly when the record doesn't fit.
3. A type that breaks a parameter's bounds, such as one that's too large, is never accepted for it, whether I give it to `eval` or another record passes it in.
4. An offset that's marked constant is the same for every type that I can give, and each such offset is marked.
5. Empty types take no room, and are laid out by the same rules as any other.
6. Whichever variant or union field is in use, its data is aligned and lies within the size. A variant's fields never overlap the tag or one another, and the tag can always tell all of the variants apart.
7. No step of a calculation is repeated, and each is a result or is used by a later one.
8. However records use one another, their calculations never grow past the limit. I get exact layouts, or a refusal that prints nothing but its message, and never part of a listing.
9. A file gives the same output, messages and exit code whichever line endings it has, in any mix, and with or without a byte-order mark at its start.
10. Once a declaration has something wrong, no declaration after it changes the exit code. Nor does one change the message, unless the wrong one is cut short, and so runs on up to the first word that can't belong to it.

## Other rules that a user would notice
- Within one declaration, a mistake in reading it comes before a broken bound, an overflow or too many steps. Those are looked for first in its records in place, and then in the record around them. A record that passes the limit on steps is reported as too long, even if it would also always overflow.
- An argument of a nested record is refused unless it's known to meet that record's bounds for every type that the outer record permits, even if it's never stored. The size of a record or an array is always known to be a multiple of its alignment. A parameter without a `size(T) <= N` can be passed a type of any size, even one that overflows, so it never meets such a bound.
- If a type breaks several bounds, the message names the first in the order of the heading.
- Each N of `size(T) <= N` is checked once the whole list of bounds has been read, and the first that isn't a multiple is reported. The heading and the messages show the smallest N as it's written, even if `size(T) % M == 0` only permits less.
- A `type` may have a size that isn't a multiple of its alignment. It can be a field or an array's element, but only an argument for an `unpadded` parameter.
- An empty field is aligned like any other, and an empty record has size 0 and alignment 1. So has a union without fields, and an enum without variants, whatever its tag.
- An array pads every element, even the last. One of length 0 keeps its element's alignment.
- Only a record's own size can overflow. A type that's too large does no harm in an array of length 0, or as an argument that isn't stored and has no bound on its size, and two members of 2^62 bytes fit in one union. But a record that's written in place is a record like any other, so one that always overflows is reported wherever it is.
- A record that's written in place can't be an argument, since it has no field to be named after.
- If a step adds two sums that would both be written out, the second gets a line of its own.
- A parameter hides a type of the same name, but not a tag. No other name can be declared twice, though two variants can have fields of the same name.
- `record`, `type`, `union` and `enum` can be names. In a type, the last two only have their other meaning before a `{`.
- An enum with tens of thousands of variants takes seconds at most, within the limits that README.md gives for nested records whose arguments differ and for parameters.
