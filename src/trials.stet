// Runs a routine, as it's listed, against slow arithmetic.
import big { Nat }
import random
import ./formulas { Formulas, Rounds }
import ./pruning { Pruned }
import ./rounds { Fault }
import ./routine { all_ones }

// A trial stops each repeat after this many rounds.
pub const trial_rounds = 20

pub data Disagreement { inputs: List<Nat>, fault: Fault }

// How an input is chosen. Evenly random numbers almost never fill a word, or land on the edge of a
// reduction.
type Pick = largest | zero | full_pieces | near_largest | near_zero | near_modulus | any_number

// The first trials give every input the same kind of value, and the rest mix them. The same seed
// gives the same trials.
pub fn run_trials(source: Formulas, pruned: Pruned, count: Int, seed: u64) fails Disagreement {
  // It succeeds only after `count` trials of this routine, none of which found a fault.
  claim if succeeds { find_fault.calls.size == max(count, 0) }
  claim if succeeds {
    every find_fault returned fault { fault is none }
  }

  claim before find_fault(formulas, tried, _) {
    identical(formulas, source) and identical(tried, pruned)
  }

  var rng = random.new(seed)
  for trial in 0..count {
    var inputs = List<Nat>()
    for input in source.inputs {
      pick = if trial < Pick.all.size {
        Pick.all[trial]
      } else if rng.chance(0.5) {
        Pick.any_number
      } else {
        Pick.all[rng.below(Pick.all.size)]
      }

      inputs.push(draw(edit rng, pick, input.most, source.modulus.value))
    }

    if find_fault(source, pruned, inputs) is some(fault) { fail Disagreement { inputs, fault } }
  }
}

// Returns a number from 0 to `most`.
fn draw(edit rng: random.Rng, pick: Pick, most: Nat, modulus: Nat) -> Nat {
  offset = rng.below(5)
  wanted = match pick {
    :largest => most.to_integer()
    :zero => Nat.zero().to_integer()
    :full_pieces => all_ones(rng.below(most.bit_length() + 1)).to_integer()
    :near_largest => most.to_integer().sub_int(offset)
    :near_zero => big.Integer.from_int(offset)
    :near_modulus => modulus.to_integer().add_int(offset - 2)
    :any_number => Nat.from_bytes(rng.bytes(most.bit_length() / 8 + 9)).to_integer()
  }

  division = wanted.div_rem_floor(most.to_integer().add_int(1)) else panic("most + 1 isn't zero")
  division.remainder.magnitude
}

pub fn find_fault(source: Formulas, pruned: Pruned, inputs: [Nat]) -> Fault? {
  // A trial passes only if its run was checked, and had no fault.
  claim if result is none {
    any checked_outputs(formulas, tried, given, most_rounds) returned _ {
      identical(formulas, source)
        and identical(tried, pruned)
        and given == inputs
        and most_rounds == 20
    }
  }

  _ = checked_outputs(source, pruned, inputs, trial_rounds) catch fault { return fault }
  none
}

// Runs the routine, with at most `most_rounds` of each repeat, and returns the value of each
// output.
pub fn checked_outputs(
  source: Formulas,
  pruned: Pruned,
  inputs: [Nat],
  most_rounds: Rounds,
) -> List<Nat> fails Fault {
  // It succeeds only if the run kept its bounds, and gave each fully reduced remainder.
  claim if succeeds {
    result.size == source.outputs.size and any rounds.run_listing returned run {
      inputs.is_prefix_of(run.variables)
        and (every at, step in pruned.steps { 0 <= run.result(at) <= step.most.value() })
        and (every at, output in source.outputs {
          at < pruned.outputs.size
            and pruned.outputs[at].number.is_carried(run, pruned.outputs[at].number.pieces.size)
            and pruned.outputs[at].number.value(run)
              == source.answer(inputs, most_rounds, output.node)
            and result[at].value() == pruned.outputs[at].number.value(run)
        })
    }
  }

  run = rounds.run_listing(pruned, inputs, most_rounds)
  outputs = source.evaluate(inputs, most_rounds)
  for at, expected in outputs {
    invariant every i in 0..at {
      i < pruned.outputs.size
        and pruned.outputs[i].number.is_carried(run, pruned.outputs[i].number.pieces.size)
        and pruned.outputs[i].number.value(run) == outputs[i].value()
    }

    pieces = pruned.outputs[at].number.pieces
    if run.has_carry(pruned.outputs[at].number) or run.assemble(pieces) != expected.to_integer() {
      fail Fault.wrong_output(source.outputs[at].name)
    }

    prove every piece in pieces { 0 <= run.value(piece) < run.weight(1) } by {
      prove run.value(piece) >= 0
      big.power_of_two_is_monotonic(run.read(piece).magnitude.bit_length(), run.piece_bits)
    }
  }

  outputs
}
