# widewords

Lowers formulas on very wide integers into straight-line word operations. It splits each number into
pieces, tracks the largest value that every word could hold, and puts off each carry until those
bounds require it. It runs the routine against slow arithmetic, and then prints it with its bounds.

    stet release -o out/widewords
    out/widewords examples/lucas-lehmer.formulas --word 64
    out/widewords examples/curve.formulas --word 32 --piece 13 --trials 1000

Without `--piece`, it tries the sizes from a quarter of a word up, but none wider than the modulus,
and picks the one that takes the fewest steps. `--seed` changes the trials' inputs, and a file named
`-` is standard input. It exits with 1 if the piece size can't work, 2 for a bad file or option or a
routine that's too long, 3 if output was lost, and 4 if a trial disagreed.

## Formulas

    modulus 2^255 - 19           # at least three quarters of the next power of two
    input x, y                   # from 0 up to, but not including, the modulus
    input k < 2^16               # or <=, and it may be above the modulus
    let t = (x + y)^2 - k * x    # + - * and constant powers, in decimal or 0x hex
    output r = t * y + 3         # as many as you like

What needs no input is worked out exactly, up to as many bits as 2^2^24 has. In a `let` or an `output`,
a larger sum, difference, product or power stands for its remainder by the modulus, so
`x * 3^(modulus - 2)` divides by three. The listing is the one that you'd get by writing that remainder
out. The modulus, an input's limit and an exponent need the exact value, so there such a constant is
refused as too large, also when it comes by way of a `let`.

## The routine

    $ echo 'modulus 2^13 - 1  input x, y < 100  output r = x * y' | out/widewords - -w 16 -p 7
    …
    # Work out r
    _2 = _0 * _1                          # <= 0x2649 (14 bits)

    # Reduce r fully
    _3 = _2 + 1                           # <= 0x264a (14 bits)
    _4 = _3 >> 7                          # <= 76 (7 bits)
    …

Each line is one `+`, `-`, `*`, `>>` or `&` on unsigned words, with no branch and no double-width
product. With 7-bit pieces, `x[0]` is the lowest 7 bits of x, `x[1]` is the next 7, and so on. Outputs
have the same form, so one can be the next round's input. Any piece of up to half a word works, if the
routine isn't too long. A larger one is refused unless the bounds allow it, as they may for sums and
small factors.

A routine may have 5,000,000 steps at most, which lets in a whole Fermat test for 2^607 - 1 in 32-bit
words. Steps that are worked out and then left out of the listing count, but a `let` that no output
uses doesn't. Without `--piece`, a size that's too long is passed over, and the file is refused only if
no size is left. Each size is built as far as the limit, which takes a few seconds and about 1 GB.

## What's proved

For every routine that's generated, and every input within the declared ranges:

- No word goes below zero or above its bound. Every bound and constant in a step fits in a word, and
  every shift and mask is by fewer bits than a word has.
- Each output is exactly its formula's value modulo the modulus. It's below the modulus, and each of
  its pieces is within the piece size.
- Both still hold of the lines that are listed, once the unused steps are left out and the rest are
  numbered afresh. Each output's name goes with its own formula's pieces.

Of the generator:

- A piece size either gives a right routine or gives none. One of up to half a word is refused only
  for length, and one as large as the word is always refused.
- No routine ever has more than 5,000,000 steps, even while it's being built, and a step is refused for
  length only if the routine is full. Without `--piece`, a file is refused only if every size that's
  tried was.
- Until an output is reduced fully, a carry is made only by an operation whose bounds don't fit in a
  word: a sum of two pieces, a padded piece in a subtraction, or a product of two pieces or a column
  of those.

Of the command:

- It prints a routine only for the formulas that it read and the sizes that were asked for, and only
  after that routine has passed as many trials as were asked for.
- A trial passes only if every step kept its bound, and every output was its formula's fully reduced
  remainder.

The proofs start from the parsed formulas, and end before the lines are spelled as text. They take the
claims of Stet's big integers as given, and don't cover a run that panics or never ends.

## What's only tested

- Reading the file, and spelling the lines, the header and the summary. test/listing.py runs the
  printed text against Python's own arithmetic, on fixed files and on random ones with several
  outputs. It also works out each printed bound again from the text.
- That a large constant gives the listing of its remainder, and is refused where its exact value is
  needed. Both are part of reading the file, so the trials don't check them.
- That the generator finishes, and doesn't panic.
- The exit code and the words of a refusal. slow/step_limit.sh tries every piece size near the limit on
  steps, which takes too long for the gate. Memory is only measured by hand.
- That a formula whose values all fit in a word gets no carry before its full reduction. Which pieces
  give way when one doesn't fit, and the carries of the full reduction, are held only by examples and
  by counts for typical routines. A product that doesn't fit may make more carries than it needs.
- Which pieces of over half a word are accepted. Tests show that an unused formula makes no
  difference, and that `-3 * x` works wherever `0 - 3 * x` does.
- That the chosen piece size is the shortest of those that are tried.
- That the trials' inputs are in range, and include the extreme ones.

The trials themselves are a check that's made on every run.
