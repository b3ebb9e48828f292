# Notes

## Open questions
None.

## Rules that must always hold
1. No word overflows or goes below zero, for any input within the declared ranges.
2. No word is ever above the bound that's printed beside it, in any round of any repeat.
3. Each result is exactly what its formula gives, with every round written out, modulo the modulus.
4. Each result is fully reduced: it's below the modulus, and each piece is within the piece size.
5. A carry is put off while the bounds show that it's safe, and no longer, apart from these:
   - When a column of a product could overflow, the factors carry from the lowest piece up until every
     column fits, even where fewer carries would do. Pieces that are only slightly over are left, and any
     column that still doesn't fit carries as it's summed.
   - A subtraction pads its right side's bounds up to a multiple of the modulus, and carries only if a
     padded piece wouldn't fit. A carry changes the padding, so then every piece carries that has no room
     for a full piece of padding.
   - A `with` name is carried whenever it's set, so that the same bounds hold in every round.
   - The full reduction of an output makes the carries that are left, whether or not a word is full.
6. A piece size that can't work is refused, and one of up to half a word is refused only for length.
7. A routine or a result that disagrees with slow arithmetic is never printed. What's compared with it
   is the routine as it's listed: just those steps, in that order, with the braces where they're printed.
   A printed routine has passed as many trials as its last line says.
8. No routine of more than 5,000,000 steps is ever built or printed. A round counts once.
9. A remainder never stands in for the exact value in the modulus, a limit, an exponent or a count.
10. A quotient is never rounded: multiplied by its divisor, it gives what was divided.

## Other rules
These are the ones that neither SPEC.md nor README.md gives.

### The file
- The modulus comes before any input, and a name is defined once, before it's used. A name begins with
  a letter. The name of a `let` in a round can be defined again after the braces.
- Line breaks mean nothing, apart from ending a comment. They can be LF, CR LF or CR, and a byte-order
  mark at the start of the file is ignored.
- A word or a piece of more than 2^24 bits is refused. So is a number that's written out with more bits
  than 2^2^24, and an expression that's nested more than 1,000 deep, in parentheses, leading minus signs
  and exponents. These only keep a slip from using up the memory or the stack.
- A constant isn't exact if any part of it is too large or is a fraction, even where the parts would
  cancel. So `big - big`, `big^0` and `7 / 2 * 4` are refused as exponents, and `7 * 4 / 2` isn't. The
  refusal points at the first such part, or at the name that brings it in.
- A whole quotient of exact constants is exact whatever the modulus is, so `12 / 4` is 3 with an even
  one, though `2 * x / 2` is refused. A divisor may be a fraction, or too large to write out. A refused
  division points at its divisor, and a factor that's shared with the modulus is reported only if the
  file has no other mistake. That message adds "too large" if what's divided is a constant with any large
  part, as in `(1 / 2 + big) / modulus`, but not if it depends on an input or a `with` name.
- A formula that no output depends on is still read for mistakes, and so is the round of a repeat of 0
  rounds. Its exact constants and its divisors are worked out once for that, and nothing else of it is.
  An output depends on all that it mentions, directly or by way of other names, even as `0 * s`. If that's
  a `with` name, it depends on both that name's starting value and its `next`.

### The routine
- A tie between piece sizes goes to the larger. A size that both can't work and is too long gets whichever
  refusal the generator comes to first.
- An input has only as many pieces as its range needs. An output always has as many as the modulus. A
  `with` name is held in those of a number with one more bit, however small its values are, and the line
  that sets a piece gives the bound that it has in every round.
- A factor such as -3 or `modulus - 3`, whose negation has at most half the modulus's bits, costs what
  subtracting its product does.
- A round loads the pieces that it reads, and so does what follows it, since no step between the braces is
  used after them. Loads are steps, but the lines that set pieces aren't. All that's between the braces is
  worked out in every round, even if it doesn't change.
- A repeat of 0 rounds isn't listed, and its names just have their starting values. Every other count
  lists the same steps.

### The command
- A file that declares an input gets every trial, even if no output uses it or it has only one value.
- `--run` makes no trials, so `--trials` and `--seed` do nothing there. An input that no output uses
  still needs its `--set`, and a bad `--set` is reported before a piece size is refused.
- A listed line that reads something before it's set counts as a disagreement. The message gives a
  step's number as it's listed.
- The same file and options always give the same output.
