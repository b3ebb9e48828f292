import ./formulas { max_rounds }
import ./lowering
import ./parser

type Count = Int where 0 <= it <= 25
type PieceBits = Int where 1 <= it <= 8

test "running just each round's steps ends as running every step again does" (
  counts: [Count; 2],
  x: u8,
  y: u16,
  piece_bits: PieceBits,
) {
  source = parser.parse("""
    modulus 2^16 - 15
    input x < 256
    repeat {counts[0]} with a = x * x, b = 1 \{ next a = b - x^2 next b = a * b + 3 }
    input y < 2^16
    output early = a + x^2
    repeat {counts[1]} with c = b * y \{ next c = c^3 - a * y }
    output late = c - b
    """)

  lowered = lowering.lower(source, 16, piece_bits)
  inputs = [Nat.from_u64(x), Nat.from_u64(y)]

  // The slow model has the unused steps too, so they're put back.
  pruned = pruning.prune(source, lowered)
  whole = Pruned { ..pruned, steps: lowered.code.steps, loops: lowered.loops }
  expect run_listing(whole, inputs, max_rounds) == lowering.run_in_full(source, lowered, inputs)
}
