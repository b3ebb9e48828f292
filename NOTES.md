# Notes

## Open questions
None.

## Rules that must always hold
1. No word overflows or goes below zero, for any input within the declared ranges.
2. No word is ever above the bound that's printed beside it, in any round of any repeat.
3. Each result is exactly what its formula gives, with every round written out, modulo the modulus.
4. Each result is fully reduced: it's below the modulus, and each piece is within the piece size.
5. A carry is put off while the bounds show that it's safe, and no longer. But when a product doesn't
   fit, its factors may carry from the lowest piece up, even where fewer carries would do. And a `with`
   name is carried whenever it's set, so that the same bounds hold in every round.
6. A piece size that can't work is refused, and one of up to half a word is refused only for length.
7. A routine or a result that disagrees with slow arithmetic is never printed. What's compared with it
   is the routine as it's listed: just those steps, in that order, with the braces where they're printed.
   A printed routine has passed as many trials as its last line says.
8. No routine of more than 5,000,000 steps is ever built or printed. A round counts once.
9. A remainder never stands in for the exact value in the modulus, a limit, an exponent or a count.
10. A quotient is never rounded: multiplied by its divisor, it gives what was divided.

## Other rules
- The machine has no double-width multiply: every value, products included, fits in one word. A
  maintainer with 128-bit products can give that as the word size.
- A modulus is at least three quarters of the next power of two. That lets in P-256 as well as
  2^255 - 19, but 3 * 2^300 - 1 falls just short, and is refused.
- Subtraction and constant powers are allowed beside sums and products, since the Lucas-Lehmer and
  Fermat tests need them. The modulus needn't be prime.
- Every piece has the same size, apart from a shorter top one. A piece as large as the word is always
  refused, since it leaves no room for a carry.
- When a column of a product could overflow, the factors carry first, lowest piece first, and stop as
  soon as every column fits. Pieces that are only slightly over are left, and any column that still
  doesn't fit carries as it's summed.
- A subtraction pads its right side's bounds up to a multiple of the modulus, and carries only if a
  padded piece wouldn't fit. A carry changes the padding, so then every piece carries that has no room
  for a full piece of padding.
- A factor such as -3 or `modulus - 3`, whose negation has at most half the modulus's bits, costs what
  subtracting its product does.
- The full reduction of an output makes the carries that are left, whether or not a word is full.
- Without `--piece`, sizes from a quarter of a word up are tried, but none that's wider than the
  modulus. A tie goes to the larger piece.
- A `let` that no output depends on has no effect on the routine, or on which piece sizes work.
- A formula that no output depends on isn't worked out, so it takes only the time to read it. That
  includes working out its exact constants and its divisors, once, since they can have mistakes.
- A size that both can't work and is too long gets whichever refusal the generator comes to first.
- An input has only as many pieces as its range needs. An output always has as many as the modulus.
- The modulus comes before any input, and a name is defined once, before it's used. A name begins with
  a letter. `modulus` and any `let` with an exact value can be used in limits, exponents and counts.
- Line breaks mean nothing, apart from ending a comment. They can be LF, CR LF or CR, and a byte-order
  mark at the start of the file is ignored.
- A limit after a list of inputs is for all of them.
- A constant with a part that's too large counts as too large itself, even where the parts would
  cancel, as in `big - big` or `big^0`. Its refusal points at that part, or at the name that brings it
  in.
- A division of exact constants that comes out whole is exact, whatever the modulus is. So `12 / 4` is 3
  even if the modulus is even, and `modulus / modulus` is 1.
- Any other division multiplies by the divisor's reciprocal modulo the modulus. It's refused if the
  divisor shares a factor with the modulus, since then there's no answer or there are several. That
  goes for `2 * x / 2` with an even modulus too. A divisor may be a fraction, or too large to write out.
- A constant with a fraction in it is refused in the modulus, a limit, an exponent or a count, even where
  the fraction would cancel. So `7 / 2 * 4` is refused there, as `big - big` is, and `7 * 4 / 2` isn't.
- A division that can't be done is refused even if no output depends on it, and the message points at
  the divisor. A factor that's shared with the modulus is reported only if the file has no other mistake.
- When a divisor shares a factor with the modulus, the message adds "too large" if what's divided is a
  constant with any part that's too large, even beside a fraction, as in `(1 / 2 + big) / modulus`. It
  doesn't if that depends on an input or a `with` name, as in `x * big / modulus`.
- A word or a piece of more than 2^24 bits is refused. So is a number that's written out with more bits
  than 2^2^24, and an expression that's nested more than 1,000 deep, in parentheses, leading minus signs
  and exponents. These only keep a slip from using up the memory or the stack.
- A `with` name is always held as a number of one bit more than the modulus, with no carry left in any
  piece, however small its values are. If the modulus fills its pieces, that takes one more. The line
  that sets a piece gives the bound that the piece has in every round.
- A round loads the pieces that it reads, as `_5 = s[0]`, and so does what follows it. Loads are steps,
  but the lines that set pieces aren't. No step between the braces is used after them.
- All that's between the braces is worked out in every round, even if it doesn't change.
- A repeat of 0 rounds isn't listed, and its names just have their starting values. Its round is still
  read for mistakes. Every other count lists the same steps.
- An output depends on a `with` name if it mentions it, directly or by way of other names, even as
  `0 * s`. Then it depends on both that name's starting value and its `next`.
- The name of an inner `let` can be defined again after the braces.
- A file that declares an input gets every trial, even if no output uses it or it has only one value.
- `--run` makes no trials, so `--trials` and `--seed` do nothing there. An input that no output uses
  still needs its `--set`, and a bad `--set` is reported before a piece size is refused.
- A listed line that reads something before it's set counts as a disagreement, and exits with 4. The
  message gives a step's number as it's listed.
- The same file and options always give the same output.
