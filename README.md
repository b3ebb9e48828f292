# widewords

Lowers formulas on very wide integers into straight-line word operations. It splits each number into
pieces, tracks the largest value that every word could hold, and puts off each carry until those
bounds require it. It runs the routine against slow arithmetic, and then prints it with its bounds.

    stet release -o out/widewords
    out/widewords examples/lucas-lehmer.formulas --word 64
    out/widewords examples/curve.formulas --word 32 --piece 13 --trials 1000

Without `--piece`, it picks the size that takes the fewest steps. `--seed` changes the trials' inputs,
and a file named `-` is standard input. It exits with 1 if the piece size can't work, 2 for a bad
file or option, 3 if output was lost, and 4 if a trial disagreed.

## Formulas

    modulus 2^255 - 19           # at least three quarters of the next power of two
    input x, y                   # from 0 up to, but not including, the modulus
    input k < 2^16               # or <=, and it may be above the modulus
    let t = (x + y)^2 - k * x    # + - * and constant powers, in decimal or 0x hex
    output r = t * y + 3         # as many as you like

## The routine

    $ echo 'modulus 2^13 - 1  input x, y < 100  output r = x * y' | out/widewords - -w 16 -p 7
    …
    # Work out r
    _2 = _0 * _1                          # <= 0x2649 (14 bits)

    # Reduce r fully
    _3 = _2 + 1                           # <= 0x264a (14 bits)
    _4 = _3 >> 7                          # <= 76 (7 bits)
    …

Each line is one `+`, `-`, `*`, `>>` or `&` on unsigned words, with no branch and no double-width
product. With 7-bit pieces, `x[0]` is the lowest 7 bits of x, `x[1]` is the next 7, and so on. Outputs
have the same form, so one can be the next round's input. Any piece of up to half a word works. A
larger one is refused unless the bounds allow it, as they may for sums and small factors.

## What's proved

For every routine that's generated, and every input within the declared ranges:

- No word goes below zero or above its bound, and every bound and constant in a step fits in a word.
- Each output is exactly its formula's value modulo the modulus. It's below the modulus, and each of
  its pieces is within the piece size.
- No step that an output depends on is marked to be left out of the listing.

So a piece size either gives a right routine or gives none. It's only printed after its trials report
no fault. The proofs start from the parsed formulas, and end before the routine becomes text.

## What's only tested

- Reading the file and printing the routine. test/listing.py runs the printed text against Python's
  own arithmetic.
- That the generator finishes, and never refuses a piece of up to half a word.
- That carries are put off while there's room, and that the chosen piece size is the shortest. The
  routine isn't claimed to have the fewest carries possible.
- That the trials catch a wrong routine. They're run each time, on extreme and random inputs.
