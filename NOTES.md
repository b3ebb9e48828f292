# Notes

## Open questions
- **Has the machine a double-width multiply?** The spec doesn't say. We assume not: every value,
  products included, fits in one word. A maintainer with 128-bit products can give that as the word
  size.
- **How far is "just under" a power of two?** We take any modulus that's at least three quarters of
  the next power of two, which lets in P-256 as well as 2^255 - 19. A wider gap only makes the
  routine longer.

## Rules that must always hold
1. No word overflows or goes below zero, for any input within the declared ranges.
2. No word is ever above the bound that's printed beside it.
3. Each result is exactly what its formula gives, modulo the modulus.
4. Each result is fully reduced: it's below the modulus, and each piece is within the piece size.
5. A carry is put off while the bounds show that it's safe, and no longer.
6. A piece size that can't work is refused, and one of up to half a word always works.
7. A routine that disagrees with slow arithmetic is never printed.
