// Chooses a piece size, when the user gives none.
import ./formulas { Formulas }
import ./lowering { Lowered, WordBits, lower }
import ./pruning
import ./routine { StepLimit, TooLong, max_steps }

// Uses the piece size that runs the fewest steps. Pieces below a quarter of a word aren't tried,
// since they only add products, and nor are those that are wider than the modulus.
pub fn lower_shortest(
  source: Formulas,
  word_bits: WordBits,
  step_limit: StepLimit = max_steps,
) -> Lowered fails TooLong {
  claim if succeeds {
    result.computes(source) and result.code.word_bits == word_bits
  }

  claim if succeeds {
    every x in result.outputs {
      x.pieces.size == source.modulus.bits.ceil_div(result.code.piece_bits)
    }
  }

  // A size that's too long is passed over, so it fails only if no size is left.
  claim if fails { lower never returned _ }

  // Each of those sizes is tried once, from the largest down.
  spec widest = min(word_bits - 1, source.modulus.bits)
  claim before lower(_, _, size, limit) {
    size == widest - lower.calls.size and limit == step_limit
  }

  claim lower.calls.size == widest + 1 - min(word_bits.ceil_div(4), widest)

  var best: Lowered? = none, fewest = 0, too_long: TooLong? = none
  largest = min(word_bits - 1, source.modulus.bits)
  for piece_bits in reverse min(word_bits.ceil_div(4), largest)..largest + 1 {
    invariant lower.calls.size == largest + 1 - piece_bits

    // A size of up to half a word either works or is too long.
    invariant if best is none {
      lower never returned _
        and (too_long is not none or piece_bits > largest or 2 * piece_bits > word_bits)
    }

    lowered = lower(source, word_bits, piece_bits, step_limit) catch e {
      if e is TooLong(refusal) { too_long = refusal }
      continue
    }

    steps = steps_run(lowered)
    if best is none or steps < fewest { (best, fewest) = (lowered, steps) }
  }

  // The smallest size that's tried is at most half a word.
  prove best is not none or too_long is not none
  best else fail (too_long else panic("a piece of up to half a word is refused only for length"))
}

// Returns how many of the listed steps would be run, counting every round.
pub fn steps_run(lowered: Lowered) -> Int {
  needed = pruning.needed_steps(lowered)
  var total = needed.count(is_needed => is_needed)
  for repeat in lowered.loops {
    total += (repeat.count - 1) * needed[repeat.first..repeat.end].count(is_needed => is_needed)
  }

  total
}
