import ./parser
import ./routine { Overflow }
import ./trials

test "no piece size is shorter than the one that's chosen" {
  formula = each("x + y", "x * y", "(x - y)^5")
  source = parser.parse("modulus 2^89 - 1 input x, y output r = {formula}")
  chosen = lower_shortest(source, 32)
  trials.run_trials(source, pruning.prune(source, chosen), 12, 1)
  for piece_bits in 1..32 {
    other = lower(source, 32, piece_bits) catch Overflow(_) { continue }
    expect steps_run(chosen) <= steps_run(other)
  }
}

test "a size that's too long is passed over, until none is left" {
  formula = each("x + y", "x * y", "(x - y)^5")
  source = parser.parse("modulus 2^89 - 1 input x, y output r = {formula}")
  var routines = List<Lowered>()
  for piece_bits in reverse 4..16 {
    routines.push(lower(source, 16, piece_bits) catch Overflow(_) { continue })
  }

  // Each size in turn only just fits, and then only just doesn't.
  for edge in routines {
    for limit in [edge.code.steps.size, edge.code.steps.size - 1] {
      left = routines.filter(lowered => lowered.code.steps.size <= limit)
      if left.min_by(lowered => steps_run(lowered)) is some(shortest) {
        expect lower_shortest(source, 16, limit).code.piece_bits == shortest.code.piece_bits
      } else {
        expect lower_shortest(source, 16, limit) fails TooLong { .. }
      }
    }
  }
}

test "the size is chosen by the steps that would be run" {
  // Small pieces suit the one product, and large ones suit the rounds of sums.
  (count, piece_bits) = each((1, 27), (1_000_000_000, 32))
  source = parser.parse("""
    modulus 2^127 - 1 input x, y
    repeat {count} with s = x * y \{ next s = s + x }
    output r = s
    """)

  expect lower_shortest(source, 64).code.piece_bits == piece_bits
}
