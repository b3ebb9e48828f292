# widewords

widewords is a command for the maintainer of a prime search, whose volunteers test candidates with the
same few formulas on integers that are hundreds of bits wide. You write those formulas and a modulus in
a file, and give the size of the machine's word. It prints a routine of plain word operations that works
the formulas out, for you to copy into your own program. No word in that routine can overflow, and each
carry is put off for as long as that's safe.

## An example

Build the command with `stet release -o out/widewords`, and run it on a file of formulas. This one has
a small modulus and 16-bit words, so that its routine is short.

    $ cat examples/small.formulas
    # One round of the Lucas-Lehmer test for the small candidate 2^13 - 1.
    modulus 2^13 - 1
    input s
    output r = s^2 - 2
    $ out/widewords examples/small.formulas --word 16
    # Modulus: 2^13 - 1
    # Words: 16 bits, unsigned
    # Pieces: 7 bits, lowest first
    # Input s: 0 to 0x1ffe

    # Load s
    _0 = s[0]                             # <= 127 (7 bits)
    _1 = s[1]                             # <= 63 (6 bits)

    # Work out r
    _2 = _0 * _0                          # <= 0x3f01 (14 bits)
    _3 = _0 + _0                          # <= 254 (8 bits)
    _4 = _1 * _3                          # <= 0x3e82 (14 bits)
    _5 = _1 * _1                          # <= 0xf81 (12 bits)
    _6 = _2 + 125                         # <= 0x3f7e (14 bits)
    _7 = _4 + 63                          # <= 0x3ec1 (14 bits)

    # Reduce r fully
    _8 = _5 * 2                           # <= 0x1f02 (13 bits)
    _9 = _6 + _8                          # <= 0x5e80 (15 bits)
    _10 = _9 >> 7                         # <= 189 (8 bits)
    _11 = _9 & 127                        # <= 127 (7 bits)
    _12 = _7 + _10                        # <= 0x3f7e (14 bits)
    _13 = _12 >> 6                        # <= 253 (8 bits)
    _14 = _12 & 63                        # <= 63 (6 bits)
    _15 = _11 + _13                       # <= 380 (9 bits)
    _16 = _15 + 1                         # <= 381 (9 bits)
    _17 = _16 >> 7                        # <= 2 (2 bits)
    _18 = _14 + _17                       # <= 65 (7 bits)
    _19 = _18 >> 6                        # <= 1 (1 bit)
    _20 = _15 + _19                       # <= 381 (9 bits)
    _21 = _20 >> 7                        # <= 2 (2 bits)
    _22 = _20 & 127                       # <= 127 (7 bits)
    _23 = _14 + _21                       # <= 65 (7 bits)
    _24 = _23 & 63                        # <= 63 (6 bits)

    # Output r
    r[0] = _22                            # <= 127 (7 bits)
    r[1] = _24                            # <= 63 (6 bits)

    # 4 products, 10 sums, 0 differences, 5 shifts, 4 masks
    # The fullest word uses 15 of its 16 bits.
    # Agreed with slow arithmetic in 200 trials.

Here each number is split into pieces of 7 bits, so `s[0]` is the lowest 7 bits of s, and `s[1]` is the
rest. Each numbered line is one step, and its comment gives the largest value that the step could have.
The result comes out in the same kind of pieces, and is below the modulus. Before it printed the routine,
the command ran it on 200 inputs, and compared the results with slow arithmetic on big integers.

With `--run`, it runs the routine on inputs that you give, and prints just the results.

    $ out/widewords examples/small.formulas --word 16 --run --set s=14
    r = 194

The other files in examples/ have numbers of a real size, and one is a whole Lucas-Lehmer test.

## Writing formulas

    modulus 2^255 - 19           # at least three quarters of the next power of two
    input x, y                   # from 0 up to, but not including, the modulus
    input k < 2^16               # or <=, and it may be above the modulus
    let t = (x + y)^2 - k * x    # + - * and constant powers, in decimal or 0x hex
    let half = (t + y) / 2       # / by a constant, which binds as * does
    output r = half * y + 3      # as many as you like

**A limit is for every input in its list.** So `input x, k < 2^16` gives a routine that's right only
when both x and k are below 2^16. To limit just k, declare it by itself, as above.

The modulus needn't be prime. Once it's declared, `modulus` is a constant that you can use. A name or a
repeat that no output depends on has no effect on the routine, or on which piece sizes work.

### Repeats

    repeat 1000 with a = x, b = 1 {  # from 0 to 1,000,000,000 rounds
      let t = a * b                  # gone after the braces
      next a = b                     # one for each name, and all take effect as the round ends
      next b = t + y
    }
    output last = b

Starting values use only names from before the repeat, and a `with` name is never a constant. Repeats
come after the modulus, and may follow one another but not nest. `repeat`, `with` and `next` can still be
names.

### Large constants and division

What needs no input is worked out exactly, up to as many bits as 2^2^24 has. In a `let` or an `output`,
a larger sum, difference, product or power stands for its remainder by the modulus, so
`3^(modulus - 1)` is a whole Fermat test. The listing is the one that you'd get by writing that remainder
out. The modulus, an input's limit, an exponent and a count need the exact value, so there such a
constant is refused as too large, also when it comes by way of a `let`.

`a / b` is the number that gives `a` when it's multiplied by `b`, and nothing is rounded. If a division
of exact constants comes out whole, it can go anywhere, as in `x^((modulus - 1) / 2)`. Any other is done
modulo the modulus: with 2^13 - 1, `1 / 2` is 4096, and `x / 2` gives the listing of `x * 4096`. Then the
divisor can't share a factor with the modulus, and the quotient is refused where an exact value is
needed. No divisor can be zero, or depend on an input or a `with` name. A constant that's too large to
work out exactly is always divided modulo the modulus, so `(2^modulus - 2) / modulus` is refused for
2^31 - 1, and the message says that what's divided is too large.

## Options

| Option | What it does |
|-|-|
| `--word BITS` | It gives the size of the machine's word, and is required. |
| `--piece BITS` | It gives the size of the pieces. Without it, the command tries the sizes from a quarter of a word up, but none wider than the modulus, and picks the one that runs the fewest steps, counting every round. |
| `--trials N` | It says how many sets of inputs to try, in place of 200. A file that declares no input has only one case to try, so it always gets one trial. |
| `--seed N` | It changes the trials' inputs, which always begin with the largest ones and with zeros. |
| `--run` | It runs the routine with every round, checks it against slow arithmetic, and prints each output in decimal. A round for 2^127 - 1 takes a microsecond or two, however long its constants are, and memory doesn't grow with the count. |
| `--set NAME=VALUE` | It gives an input's value for `--run`, in decimal or 0x hex. Each input needs one, within its range. |

A file named `-` is standard input. The command exits with 1 if the piece size can't work, 2 for a bad
file or option or a routine that's too long, 3 if output was lost, and 4 if the routine disagreed with
slow arithmetic.

## More about the routine

Each step loads a piece, or is one `+`, `-`, `*`, `>>` or `&` on unsigned words. There's no branch and no
double-width product, so if your machine has 128-bit products, you can give 128 as the word size. Every
piece has the same size, apart from a shorter top one. Any piece of up to half a word works, if the routine
isn't too long. A larger one is refused unless the bounds allow it, as they may for sums and small factors,
and one as large as the word is always refused.

A round is listed once, and the listing is read from top to bottom:

    s[0] = _0                             # <= 0x7ffffff (27 bits)
    …
    repeat 125 {
    _5 = s[0]                             # <= 0x7ffffff (27 bits)
    …
    s[0] = _55                            # <= 0x7ffffff (27 bits)
    …
    }

Between rounds a name has no carry left in any piece, but it isn't fully reduced: it may have one bit
more than the modulus. So `s^2 - 2` for 2^127 - 1 takes 56 operations a round in 64-bit words, and not
77. The summary and the limit on steps count a round once. A trial stops each repeat after 20 rounds,
and the last line says if that cut one short.

A routine may have 5,000,000 steps at most, which lets in a whole Fermat test for 2^607 - 1 in 32-bit
words. Steps that are worked out and then left out of the listing count, but a `let` that no output
uses doesn't. Without `--piece`, a size that's too long is passed over, and the file is refused only if
no size is left. Each size is built as far as the limit, which takes a few seconds and about 1 GB.

## What's proved

These hold for every routine that's listed, and every input within the declared ranges:

- No word goes below zero or above its bound, in any round. Every bound, constant and shift fits the word.
- Each output is exactly its formula's value modulo the modulus, with every round written out. It's
  below the modulus, and each of its pieces is within the piece size.

These hold of the command:

- A piece size either gives such a routine or is refused. One of up to half a word is refused only for
  length, and no routine ever has more than 5,000,000 steps.
- A sum, difference or product carries only if its bounds show that a word could overflow. Any other
  carry is there to set a `with` name or to reduce an output fully.
- No routine is printed until its listed steps have kept their bounds and agreed with slow arithmetic in
  as many trials as the last line says, with each repeat stopped after 20 rounds. `--run` prints no result
  until it has passed the same check with every round.

The proofs are about the formulas once they've been read, and about the steps before they're written as
text. For a repeat, they run the whole routine again in each round. They take Stet's big integers as
given, and say nothing of a run that panics or never ends.

## What's only tested

- Reading the file is tested. That includes dropping what no output depends on, deciding which constants
  are exact, and turning a division into a product, though the reciprocal itself is proved.
- Writing the lines, the header and the summary is tested. test/listing.py runs the printed text against
  Python's own arithmetic, and works out each printed bound again.
- It isn't proved that a repeat's braces enclose the right steps. That's tested, and it's checked by every
  trial and `--run`, which go by the braces as they're listed.
- The choices that only affect cost are tested: which piece size runs the fewest steps, which sizes of
  over half a word work, and which pieces carry when something doesn't fit. A product may make more carries
  than it needs.
- The choice of the trials' inputs, the values that `--run` reads and prints, the refusals and their exit
  codes are tested, and so is that the command finishes without a panic. Memory is only measured by hand.

`stet prove --thorough` checks the proofs, and `stet test --thorough --scripts` runs the tests, apart from
slow/step_limit.sh, which takes a few minutes.
