# widewords

Lowers formulas on very wide integers into straight-line word operations. It splits each number into
pieces, tracks the largest value that every word could hold, and puts off each carry until those
bounds require it. It runs the routine, as it's listed, against slow arithmetic, and then prints it with
its bounds.

    stet release -o out/widewords
    out/widewords examples/lucas-lehmer.formulas --word 64
    out/widewords examples/curve.formulas --word 32 --piece 13 --trials 1000
    out/widewords examples/lucas-lehmer-whole.formulas --word 64 --run --set seed=4
    out/widewords examples/lucas-sequence.formulas --word 64 --run

Without `--piece`, it tries the sizes from a quarter of a word up, but none wider than the modulus,
and picks the one that runs the fewest steps, counting every round. `--seed` changes the trials'
inputs, and a file named `-` is standard input. It exits with 1 if the piece size can't work, 2 for a
bad file or option or a routine that's too long, 3 if output was lost, and 4 if the routine disagreed
with slow arithmetic.

There are 200 trials unless `--trials` says otherwise. A file that declares no input has only one case
to try, so it gets one trial, however many are asked for.

`--run` runs the listed word operations, with every round, and checks them against slow arithmetic.
In place of the listing, it prints a line such as `residue = 0` for each output. Each input needs one
`--set`, in decimal or 0x hex. A round for 2^127 - 1 takes a microsecond or two, however long its
constants are, and memory doesn't grow with the count.

## Formulas

    modulus 2^255 - 19           # at least three quarters of the next power of two
    input x, y                   # from 0 up to, but not including, the modulus
    input k < 2^16               # or <=, and it may be above the modulus
    let t = (x + y)^2 - k * x    # + - * and constant powers, in decimal or 0x hex
    let half = (t + y) / 2       # / by a constant, which binds as * does
    output r = half * y + 3      # as many as you like

What needs no input is worked out exactly, up to as many bits as 2^2^24 has. In a `let` or an `output`,
a larger sum, difference, product or power stands for its remainder by the modulus, so
`3^(modulus - 1)` is a whole Fermat test. The listing is the one that you'd get by writing that remainder
out. The modulus, an input's limit, an exponent and a count need the exact value, so there such a
constant is refused as too large, also when it comes by way of a `let`.

`a / b` is the number that gives `a` when it's multiplied by `b`, and nothing is rounded. If a division
of exact constants comes out whole, it can go anywhere, as in `x^((modulus - 1) / 2)`. Any other is done
modulo the modulus: with 2^13 - 1, `1 / 2` is 4096, and `x / 2` gives the listing of `x * 4096`. Then the
divisor can't share a factor with the modulus, and the quotient is refused where an exact value is
needed. No divisor can be zero, or depend on an input or a `with` name. A constant that's too large to
work out exactly is always divided modulo the modulus, so `(2^modulus - 2) / modulus` is refused for
2^31 - 1, and the message says that what's divided is too large.

    repeat 1000 with a = x, b = 1 {  # from 0 to 1,000,000,000 rounds
      let t = a * b                  # gone after the braces
      next a = b                     # one for each name, and all take effect as the round ends
      next b = t + y
    }
    output last = b

Starting values use only names from before the repeat, and a `with` name is never a constant. Repeats
come after the modulus, and may follow one another but not nest. A name or a repeat that no output
depends on has no effect. `repeat`, `with` and `next` can still be names.

## The routine

    $ echo 'modulus 2^13 - 1  input x, y < 100  output r = x * y' | out/widewords - -w 16 -p 7
    …
    # Work out r
    _2 = _0 * _1                          # <= 0x2649 (14 bits)

    # Reduce r fully
    _3 = _2 + 1                           # <= 0x264a (14 bits)
    _4 = _3 >> 7                          # <= 76 (7 bits)
    …

Each line is one `+`, `-`, `*`, `>>` or `&` on unsigned words, with no branch and no double-width
product. With 7-bit pieces, `x[0]` is the lowest 7 bits of x, `x[1]` is the next 7, and so on. Outputs
have the same form, so one can be the next round's input. Any piece of up to half a word works, if the
routine isn't too long. A larger one is refused unless the bounds allow it, as they may for sums and
small factors.

A round is listed once, and the listing is read from top to bottom:

    s[0] = _0                             # <= 0x7ffffff (27 bits)
    …
    repeat 125 {
    _5 = s[0]                             # <= 0x7ffffff (27 bits)
    …
    s[0] = _55                            # <= 0x7ffffff (27 bits)
    …
    }

Between rounds a name has no carry left in any piece, but it isn't fully reduced: it may have one bit
more than the modulus. So `s^2 - 2` for 2^127 - 1 takes 56 operations a round in 64-bit words, and not
77. The summary and the limit on steps count a round once. A trial stops each repeat after 20 rounds,
and the last line says if that cut one short.

A routine may have 5,000,000 steps at most, which lets in a whole Fermat test for 2^607 - 1 in 32-bit
words. Steps that are worked out and then left out of the listing count, but a `let` that no output
uses doesn't. Without `--piece`, a size that's too long is passed over, and the file is refused only if
no size is left. Each size is built as far as the limit, which takes a few seconds and about 1 GB.

## What's proved

For every routine that's generated, and every input within the declared ranges:

- No word goes below zero or above its bound, in any round. Every bound and constant in a step fits in
  a word, and every shift and mask is by fewer bits than a word has.
- Each `with` name starts within its bounds, and every round leaves it within them. It's always set to
  its formula's value, give or take a multiple of the modulus.
- Each output is exactly its formula's value modulo the modulus, with every round written out. It's
  below the modulus, and each of its pieces is within the piece size.
- Leaving the unused steps out of the listing breaks no bound, and changes neither what a round sets nor
  any output. Each output's name goes with its own formula's pieces.

For a repeat, the proofs run the whole routine again in each round. That the listing's braces enclose
the right steps isn't proved, but every trial and `--run` goes by the braces as they're listed.

Of the generator:

- A piece size either gives a right routine or gives none. One of up to half a word is refused only
  for length, and one as large as the word is always refused.
- No routine ever has more than 5,000,000 steps, even while it's being built, and a step is refused for
  length only if the routine is full. Without `--piece`, a file is refused only if every size that's
  tried was.
- A sum, difference or product carries only if its bounds show that a word could overflow. Any other
  carry is there to set a `with` name or to reduce an output fully.

Of constants:

- Once the file has been read, every constant in a formula, other than an exponent, is below the
  modulus and isn't negative.
- The reciprocal that's worked out for a divisor leaves 1 when it's multiplied by that divisor, modulo
  the modulus. The search for one gives up only if there's none, whether or not the modulus is prime.

Of the command:

- It prints a routine only for the formulas that it read and the sizes that were asked for, and only
  after that routine, with just its listed steps, has passed as many trials as were asked for, or one
  if the file declares no input. The last line is made from that same number.
- A trial passes only if every listed step kept its bound, and every output was its formula's fully
  reduced remainder, with each repeat stopped after 20 rounds. `--run` prints nothing until it has
  passed the same check with every round.

The trials, `--run` and the printer all follow one layout of the steps and the braces. So "Agreed with
slow arithmetic" vouches for the order of the lines, but not for how they're spelled.

Apart from what's listed above for constants, the proofs don't cover reading the file, which includes
working out its constants and turning each division into a product or a constant. Nor do they cover
writing the lines as text, or a run that panics or never ends. They take the claims of Stet's big
integers as given.

## What's only tested

- Reading the file, and spelling the lines, the header and the summary. test/listing.py runs the
  printed text against Python's own arithmetic, on fixed files and on random ones with several
  outputs, repeats and divisions. It also works out each printed bound again from the text.
- Dropping the formulas, `with` names and repeats that no output depends on, which is part of reading
  the file, and that they then take no time.
- That `--run` uses the values that `--set` gives, and prints the results that it checked. A value
  that's accepted is proved to be in its input's range.
- That the trials and the printer follow the layout, and that a line which reads something before it's
  set is caught.
- That no step between the braces is used after them, and that the count changes no step.
- That a constant is replaced by the right remainder, and that a long one doesn't slow a round.
- That a large constant gives the listing of its remainder, and is refused where its exact value is
  needed. Both are part of reading the file, so the trials don't check them.
- That `a / b` becomes the whole quotient or else a product with the reciprocal of `b`, that it then has
  that product's listing, and which divisions are refused. The trials don't check these either.
- That the generator finishes, and doesn't panic.
- The exit code and the words of a refusal. slow/step_limit.sh tries every piece size near the limit on
  steps, which takes too long for the gate. Memory is only measured by hand.
- That a formula whose values all fit in a word gets no carry before its full reduction. Which pieces
  give way when one doesn't fit, and the carries that set a name or reduce an output, are held only by
  examples and by counts for typical routines. A product that doesn't fit may make more carries than
  it needs.
- Which pieces of over half a word are accepted. Tests show that an unused formula makes no
  difference, and that `-3 * x` works wherever `0 - 3 * x` does.
- That the chosen piece size runs the fewest steps of those that are tried.
- That the trials' inputs are in range, and include the extreme ones.

The trials themselves are a check that's made on every run.
