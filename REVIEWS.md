# Reviews

## 2027-01-09, at 7e5b67f
One bug, which is about time. I found no wrong layout and no crash.

### Bug: an enum whose variants hold another large enum takes minutes
This file is 750 KB, and has two enums of 20,000 variants each:

    awk 'BEGIN {
      print "enum Op<T> {"
      for (i = 0; i < 20000; i++) printf "V%d([u8; %d], T),\n", i, i
      print "} enum Message<T> {"
      for (i = 0; i < 20000; i++) printf "V%d(Op<T>),\n", i
      print "}"
    }' > types
    tmp/main derive types

**The right answer** is the listing, within seconds. NOTES.md says "An enum with tens of thousands of variants takes seconds at most", which the owner asked for in the ticket for unions and enums. The file is within the limit on steps, and all of Message's variants hold the same type.

**What it did:** it printed the listing after 109 s, and 145 s in another run. `eval types Op 8:8`, which doesn't even ask for Message, took 157 s.

| Variants of Op | Variants of Message | Time to derive |
|-|-|-|
| 20,000 | 1 | 0.2 s |
| 1,000 | 60,000 | 15 s |
| 60,000 | 2,000 | 59 s |
| 20,000 | 20,000, each holding `Op<u32>` | 87 s |

Those four shared the machine with other runs. README.md's limits do say that time grows with a calculation's length times its uses, but NOTES.md makes no such exception, and the limit on steps doesn't stop it.

### For the owner to decide
- **A short file can be slow without reaching the limit on steps.** Take `record R0<T, U> { a: T, b: U, c: u8 }`, fifteen records like `record R1<T, U> { x: R0<R0<T, U>, U> }`, and a record with 2,000 fields of type `R15<u8, u16>`. That's 40 KB, and takes 15 s. README.md names this gap.
- **An enum with 20,000 parameters can take 16 s,** where README.md says about 4 s. Each variant was like `V7(Result<T7, T0>)`, with `enum Result<A, B> { Ok(A), Err(B) }`.
- **A valid argument can be refused for `size(T) % N == 0`.** With `record Four<T> where size(T) % 4 == 0 { a: T }` and `union U<T> { a: [T; 4], b: [T; 3] }`, a field of type `Four<U<T>>` is a mistake, though U's size is always 4 times T's. NOTES.md permits this, since it isn't "known".
- **The mistake that's reported isn't always the first in the file.** NOTES.md can be read as saying that it is. Here the message is about line 3, and line 2 is only reported once that's mended:

      record A<T> where align(T) <= 1 { a: T }
      record B { a: A<u64> }
      record C { a: nope }

### What I tried
- 53,000 random files against a model of my own, with unions, enums, arrays, records in place, every kind of bound, and numbers up to 2^63 - 1. The printed formulas, the constant marks, `eval` and the overflows all agreed with it, and no argument that broke a bound was accepted.
- 590,000 more deeply nested random files. None caused a crash, printed a step twice, or had a maximum with a repeat or a needless constant.
- The edges of `size(T) <= N`, odd numbers and arguments, keywords as names, control characters, an empty file and one cut short, a link, a folder, closed and full streams, and the program's output as its input.
- About 45 large files: many variants, parameters and bounds, long chains of enums, and the deepest nesting.
