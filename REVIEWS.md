# Reviews

## 2027-01-09, a second review, at 36c3d42
No new bug. The code hasn't changed since the review below, so its bug is still open.

### For the owner to decide
- **A 250 KB file can take 11 GB, without needing a single step.** It has 10,000 parameters and 10,000 records that are written in place. `eval` took 34 s, though it asks for another record. Half as many of each took 2.9 GB and 7 s. With `Small` in place of `{ x: u8 }`, it takes 13 MB and half a second. README.md's limits say that time grows with parameters times fields, but not that memory does. I don't count it as a bug, since a real record is unlikely to have thousands of parameters.

      awk 'BEGIN {
        print "record Small { a: u8 } record R<"
        for (i = 0; i < 10000; i++) printf "T%d,\n", i
        print "> {"
        for (i = 0; i < 10000; i++) printf "a%d: { x: u8 },\n", i
        print "}"
      }' > types
      tmp/main eval types Small

- **A large generic enum can only be used in about 30 records.** Take `Op<T>` from the bug below, with its 20,000 variants, and add records like `record R0<T> { id: u32, op: Op<T> }`. The 33rd is `too long`, and then `eval` answers for none of the file. That's the limit as README.md gives it, but generated enums of that size are expected.
- **With many parameters, being refused as too long takes a lot of memory.** Give the record `Deep` in test/runaway.sh 20,000 unused parameters before `T` and `U`, and nest it 80 deep. That's 150 KB, and the refusal took 37 s and 3.5 GB. With 5,000 it took 10 s and 1.2 GB. README.md says only that steps then "cost more".
- **The innermost type counts toward the 1,000 levels of nesting.** So `B<B<...T...>>` with 1,000 `B`s is refused as "more than 1000 deep", and 999 are accepted.

### What I tried
My random files were wide, with up to 80 fields or variants and 130 parameters, to get past the places where the code stops at 32 terms.
- 69,000 such files against a model of my own. The printed formulas and the constant marks agreed with it, for the smallest, the largest and random arguments. 159 were refused, all as overflows, and the model agreed with the 47 of those that I checked.
- The ticket's "every file that's accepted today prints just what it did". The 34,000 of those files that have no `size(T) <= N` gave the same output, messages and exit code as the program at 808db73. A fifth of all the files also went through the release build, with no difference.
- 167,000 more, in which over 11,000 records had a maximum of more than 32 parts. No step was printed twice, and no maximum had a repeat or a needless constant.
- Latin-1 and cut-off UTF-8 at the end of a comment, UTF-16, and a byte-order mark and CR LF that arrive a byte at a time. No field was lost, and UTF-16 is refused.
- A FIFO, a terminal, non-blocking pipes, output that's cut off by a limit on a file's size, a 256 KB stack, and 4.4 GB of input, whose mistake got the right line.
- Files named `./-`, `help` or `link/../types`, a name that isn't UTF-8, and numbers like `010`, `0x10` and `18446744073709551624`.
- About 40 large files: constants that might collide in a hash table, a record or a union in each of 60,000 variants, `Op<Op<Op<T>>>`, and trees of shared types 55 deep. All took 3 s or less, except those with thousands of parameters.

## 2027-01-09, at 7e5b67f
One bug, which is about time. I found no wrong layout and no crash.

### Bug: an enum whose variants hold another large enum takes minutes
This file is 750 KB, and has two enums of 20,000 variants each:

    awk 'BEGIN {
      print "enum Op<T> {"
      for (i = 0; i < 20000; i++) printf "V%d([u8; %d], T),\n", i, i
      print "} enum Message<T> {"
      for (i = 0; i < 20000; i++) printf "V%d(Op<T>),\n", i
      print "}"
    }' > types
    tmp/main derive types

**The right answer** is the listing, within seconds. NOTES.md says "An enum with tens of thousands of variants takes seconds at most", which the owner asked for in the ticket for unions and enums. The file is within the limit on steps, and all of Message's variants hold the same type.

**What it did:** it printed the listing after 109 s, and 145 s in another run. `eval types Op 8:8`, which doesn't even ask for Message, took 157 s.

| Variants of Op | Variants of Message | Time to derive |
|-|-|-|
| 20,000 | 1 | 0.2 s |
| 1,000 | 60,000 | 15 s |
| 60,000 | 2,000 | 59 s |
| 20,000 | 20,000, each holding `Op<u32>` | 87 s |

Those four shared the machine with other runs. README.md's limits do say that time grows with a calculation's length times its uses, but NOTES.md makes no such exception, and the limit on steps doesn't stop it.

### For the owner to decide
- **A short file can be slow without reaching the limit on steps.** Take `record R0<T, U> { a: T, b: U, c: u8 }`, fifteen records like `record R1<T, U> { x: R0<R0<T, U>, U> }`, and a record with 2,000 fields of type `R15<u8, u16>`. That's 40 KB, and takes 15 s. README.md names this gap.
- **An enum with 20,000 parameters can take 16 s,** where README.md says about 4 s. Each variant was like `V7(Result<T7, T0>)`, with `enum Result<A, B> { Ok(A), Err(B) }`.
- **A valid argument can be refused for `size(T) % N == 0`.** With `record Four<T> where size(T) % 4 == 0 { a: T }` and `union U<T> { a: [T; 4], b: [T; 3] }`, a field of type `Four<U<T>>` is a mistake, though U's size is always 4 times T's. NOTES.md permits this, since it isn't "known".
- **The mistake that's reported isn't always the first in the file.** NOTES.md can be read as saying that it is. Here the message is about line 3, and line 2 is only reported once that's mended:

      record A<T> where align(T) <= 1 { a: T }
      record B { a: A<u64> }
      record C { a: nope }

### What I tried
- 53,000 random files against a model of my own, with unions, enums, arrays, records in place, every kind of bound, and numbers up to 2^63 - 1. The printed formulas, the constant marks, `eval` and the overflows all agreed with it, and no argument that broke a bound was accepted.
- 590,000 more deeply nested random files. None caused a crash, printed a step twice, or had a maximum with a repeat or a needless constant.
- The edges of `size(T) <= N`, odd numbers and arguments, keywords as names, control characters, an empty file and one cut short, a link, a folder, closed and full streams, and the program's output as its input.
- About 45 large files: many variants, parameters and bounds, long chains of enums, and the deepest nesting.
