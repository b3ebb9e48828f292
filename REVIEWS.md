# Reviews

## 2027-01-08, at e93bf83

A second review of the same code. One new bug, which costs time, and the one in the review below is
still open. No wrong answer, overflow or panic was seen.

### Bug: a formula that no output uses can add minutes to a listing

    modulus 2^19937 - 1
    input x
    let fermat = x^(modulus - 1)
    output r = x^2 - 2

Run it with `--word 64`.

- **Right:** the listing for `x^2 - 2` in 14 s, as without the `let`. README.md says that a name or a repeat
  that no output depends on has no effect, so a maintainer may keep spare formulas in the file.
- **Seen:** the same listing, after 444 s. A release build takes 422 s, and 11 s without the `let`.

It's felt only with candidates of thousands of bits. The file takes 0.05 s with 2^607 - 1, 8 s in place of
0.4 s with 2^4423 - 1, and 89 s in place of 2.4 s with 2^11213 - 1. That last takes 4 s with `--trials 3`.
It's as slow with either of these in place of the `let`:

    repeat 5 with s = x^(modulus - 1) { next s = s^2 }
    repeat 0 with s = x { next s = s^(modulus - 1) }

### For the owner to decide

- **A file with no input makes the same trial 200 times.** A whole Lucas-Lehmer test that starts
  `with s = 4` ends with "Agreed with slow arithmetic in 200 trials", though it has only one case to try. For
  2^19937 - 1 the listing takes 105 s, and 9 s with `--trials 1`. README.md does promise as many trials as
  were asked for.
- **Halving is slow to generate for very wide candidates.** With 2^216091 - 1 and `--word 64`, `x / 2` takes
  80 s for 50,429 steps, and `x * 2` takes 5 s for 24,404. It isn't counted as a bug, since a square is
  already too long for the limit on steps at that width.

### What was tried

- 523 random listings, compiled as C with real words of 8 to 128 bits, which wrap. Each gave what `--run` did.
- The ticket's rule for files without a `/`: 3,000 random ones gave the same output, messages and exit
  code as the build from before division.
- The choice of piece size: for 461 files it was the listing that runs the fewest steps, of all the sizes
  that are tried, with a tie going to the larger piece.
- 1,500 files of exact quotients, reciprocals and powers against Python, on numbers made of all-zero and
  all-one words, since the proofs take the big integers as given.
- 20,000 files with a token dropped, added or swapped, or a name changed to `repeat`, `with` or `next`. Each
  was accepted, or refused with exit 2 and nothing on standard output.
- Repeated squaring for 21 moduli, among them Proth, Riesel and NIST ones, with each piece size from a
  quarter to half of a word of 8 to 64 bits. Only 3 * 2^189 + 1 in 2-bit pieces grew too long.
- Words of 4,096 and 2^24 bits, a file that arrives slowly through a named pipe, and a closed input.
- 10^7 rounds for 2^127 - 1 use the same 14 MB as 10^5. A round took 2.5 microseconds, a little over what
  README.md says.

## 2027-01-08, at 8c4d912

One bug, which costs time. No wrong answer, overflow or panic was seen.

### Bug: `--run` takes minutes if a round uses a long exact constant

    modulus 2^127 - 1
    input x
    let c = 3^1000000
    repeat 10^6 with s = x { next s = s^2 + c }
    output r = s

Run it with `--word 64 --run --set x=3`.

- **Right:** `r = 157986165776538465166059814684399072071`, in a second or two. README.md says that a
  round for 2^127 - 1 takes a microsecond or two. The same file takes 1.4 s with c's remainder,
  76680424781939633926089563193284323913, written out, and 1.5 s with the far larger `3^100000000`.
- **Seen:** the right answer, after 213 s. With `3^10000000` written in the round, just 10,000 rounds
  hadn't ended after 15 s.

A book's formula meets it too, with a small candidate. With `let c = 3^((modulus - 1) / 2)` and 10^5
rounds, a modulus of 2^23 - 15 takes 44 s, and one of 2^31 - 1 takes 0.04 s.

### For the owner to decide

README.md or NOTES.md names each of these, so none counts as a bug.

- **The trials don't run the lines as they're listed.** They run the routine before its unused steps are
  left out, and no claim says where the listed braces go. In a scratch copy, a one-word slip put a whole
  round outside its braces. The claims of `prune` were still proved, and the wrong listing still ended
  with "Agreed with slow arithmetic". Only tests guard this. The committed program got it right every time.
- **A limit narrows every input in its list.** `input x, k < 2^16` gives a routine that's right only
  for x below 2^16. The header shows x's range, but a maintainer who meant the limit for k alone
  gets no warning.
- **Halving rules out every piece of over half a word.** With 2^255 - 19 in 64-bit words, `x + y` and
  `x - y` work with pieces of 33 to 63 bits, and `x / 2` is refused with all of them, including the usual 51.
- **Whether a division is allowed can depend on the candidate's size.** The Fermat quotient
  `(2^modulus - 2) / modulus` is 1260 for 2^13 - 1. For 2^31 - 1 it's refused, and the message blames the
  divisor, and doesn't say that `2^modulus` was too large to work out.

### What was tried

- About 170,000 random files against a separate model in Python, with repeats, divisions, large constants,
  composite moduli, the widest gaps, and words of 2 to 128 bits. `--run` and the refusals of divisions
  agreed with it. So did the printed text of about 110,000 listings, which kept their bounds.
- 4,000 pairs of files that differ by unused `let`s, `with` names and repeats, and by `/ c` in place of
  the reciprocal written out. Each pair gave the same listing, or the same exit code.
- Odd numbers, spaces, comments, options and `--set` values; a file that's empty, cut short, doubled,
  linked, a folder or not UTF-8; a listing piped back in; and a closed output.
- Sizes: moduli of up to 13,466,917 bits, inputs of up to 2^20 bits, 20,000 inputs and 3,000 repeats. Steps
  grow in line with the number of squarings, for eight moduli in words of 4 to 128 bits. The Fermat test
  for 2^607 - 1 in 32-bit words took 51 s, and refusing `x^2^2^20` at every piece size took 32 s.
- `t^2^2^20`, where t is a constant by way of `repeat 0 with t = 3`, makes no steps, so the limit doesn't
  stop it. It takes 7 s for one piece size, and over 100 s without `--piece`. That seems too contrived to
  count.
