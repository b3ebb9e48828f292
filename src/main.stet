import cli
import io
import system
import ./formulas { Formulas, max_rounds }
import ./given
import ./listing
import ./lowering { Lowered, PieceBits, WordBits }
import ./parser
import ./piece_sizes
import ./pruning
import ./routine { Overflow, TooLong }
import ./trials

type TrialCount = Int where it >= 1

// Lowers formulas on wide integers into straight-line word operations. Prints the routine with its
// bounds, after running it against slow arithmetic.
data Options {
  file: cli.FileOrDash,  // the formulas, or - for standard input
  word_bits: WordBits,   // the size of the machine's word
  // the size of a number's pieces, by default the one with the fewest steps of the sizes tried
  piece_bits: PieceBits?,
  trials: TrialCount = 200,  // how many sets of inputs to try, if the file has any input
  seed: u64 = 1,             // chooses those inputs
  run: Bool,                 // print each output's value in place of the routine
  settings: List<Text>,      // an input's value for --run, in decimal or 0x hex
} where run or settings.is_empty(), "--set needs --run"

Options is cli.Cli {
  file as "FILE",
  word_bits as "-w --word BITS",
  piece_bits as "-p --piece BITS",
  trials as "--trials N",
  seed as "--seed N",
  settings as "--set NAME=VALUE"
}

table Problem | exit_code: u8 {
  refused     | 1
  bad_input   | 2
  too_long    | 2
  lost_output | 3
  wrong       | 4
}

data Failure { problem: Problem, message: Text }

fn print_listing(options: Options) fails Failure {
  // The routine that's printed is the proved one, for the file and the sizes that were asked for.
  claim before listing.render(source, pruned) {
    (any generate returned lowered {
      lowered.computes(source) and pruned.computes(source, lowered.code)
    })
      and pruned.word_bits == options.word_bits
      and (options.piece_bits is none or options.piece_bits == pruned.piece_bits)
      and pruned.steps.size <= 5_000_000
      and any read_formulas returned parsed { identical(parsed, source) }
  }

  // That same routine has passed as many trials as were asked for, or just one if there's only one
  // case to try.
  claim before listing.render(source, pruned) {
    any trials.run_trials(formulas, tried, count, seed) returned _ {
      identical(formulas, source)
        and identical(tried, pruned)
        and count == (if source.inputs.is_empty() { 1 } else { options.trials })
        and seed == options.seed
    }
  }

  // Nothing is printed before the trials end, and then only that routine and the number of trials
  // that it passed.
  claim before io.with_stdout(_) { trials.run_trials returned _ }
  claim if succeeds {
    any listing.render(source, _) returned text {
      any trials.run_trials(_, _, count, _) returned _ {
        count >= 1 and io.printed() == text + verdict(source, count)
      }
    }
  }

  claim never uses Stdout except [io.with_stdout]

  source = read_formulas(options.file)
  pruned = pruning.prune(source, generate(source, options.word_bits, options.piece_bits))
  trial_count = if source.inputs.is_empty() { 1 } else { options.trials }
  trials.run_trials(source, pruned, trial_count, options.seed) catch disagreement {
    fail Failure { problem: :wrong, message: describe(source, disagreement) }
  }

  print(listing.render(source, pruned) + verdict(source, trial_count))
}

fn print_outputs(options: Options) fails Failure {
  // What's run is the proved routine, with every round, for the file and the sizes that were asked
  // for.
  claim before trials.checked_outputs(source, pruned, _, most_rounds) {
    most_rounds == 1_000_000_000
      and (any generate returned lowered {
        lowered.computes(source) and pruned.computes(source, lowered.code)
      })
      and pruned.word_bits == options.word_bits
      and (options.piece_bits is none or options.piece_bits == pruned.piece_bits)
      and any read_formulas returned parsed { identical(parsed, source) }
  }

  // Nothing is printed until the run has agreed with slow arithmetic.
  claim before io.with_stdout(_) { trials.checked_outputs returned _ }
  claim never uses Stdout except [io.with_stdout]

  source = read_formulas(options.file)
  inputs = given.read_inputs(source.inputs, options.settings) catch e {
    fail Failure { problem: :bad_input, message: "\"{e.name}\" {e.problem.message}" }
  }

  pruned = pruning.prune(source, generate(source, options.word_bits, options.piece_bits))
  values = trials.checked_outputs(source, pruned, inputs, max_rounds) catch fault {
    message = describe(source, trials.Disagreement { inputs, fault })
    fail Failure { problem: :wrong, message }
  }

  var text = ""
  for at, output in source.outputs { text.add("{output.name} = {values[at].decimal()}\n") }
  print(text)
}

fn print(text: Str) fails Failure {
  io.with_stdout(add => add(text)) catch e {
    fail Failure { problem: :lost_output, message: "the output is incomplete: {e}" }
  }
}

fn verdict(source: Formulas, count: TrialCount) -> Text {
  cut = if source.repeats.any(repeat => repeat.count > trials.trial_rounds) {
    ", with repeats cut short after {trials.trial_rounds} rounds"
  } else {
    ""
  }

  "# Agreed with slow arithmetic in {count.with_noun("trial", "trials")}{cut}.\n"
}

fn generate(source: Formulas, word_bits: WordBits, wanted: PieceBits?) -> Lowered fails Failure {
  // A piece of up to half a word is refused only for length, and the limit is 5,000,000 steps.
  claim if wanted is some(bits) and 2 * bits <= word_bits {
    succeeds or (fails Failure { problem: :too_long, .. } and lowering.lower failed TooLong)
  }

  claim before lowering.lower(_, _, _, limit) { limit == 5_000_000 }

  piece_bits = wanted else {
    return piece_sizes.lower_shortest(source, word_bits) catch e {
      fail too_long(e, "any piece size that was tried")
    }
  }

  lowering.lower(source, word_bits, piece_bits) catch e {
    match e {
      TooLong(refusal) => fail too_long(refusal, "{piece_bits}-bit pieces")
      Overflow(overflow) => {
        message = "{piece_bits}-bit pieces can't work in {word_bits}-bit words: a step could need "
          + "{overflow.bits} bits. Try --piece {word_bits / 2} or less, or leave it out"
        fail Failure { problem: :refused, message }
      }
    }
  }
}

fn too_long(refusal: TooLong, pieces: Str) -> Failure {
  message =
    "the routine is too long: it takes over {refusal.limit.with_commas()} steps with {pieces}"
  Failure { problem: :too_long, message }
}

fn read_formulas(file: cli.FileOrDash) -> Formulas fails Failure {
  bytes = io.reader_or_stdin(file.path()).read_all() catch e {
    fail Failure { problem: :bad_input, message: "{e.unquoted()}" }
  }

  text = bytes.utf8() else fail Failure { problem: :bad_input, message: "{file.text()}: not UTF-8" }
  parser.parse(text) catch e {
    fail Failure { problem: :bad_input, message: "{file.text()}:{e.line}:{e.column}: {e.message}" }
  }
}

fn describe(source: Formulas, disagreement: trials.Disagreement) -> Text {
  var text = match disagreement.fault {
    :overflow(step) => "step {step} left its bounds"
    :out_of_order(step) => "the lines are out of order at step {step}"
    :badly_set(name) => "{name} was set to pieces that are over their bounds"
    :wrong_output(name) => "{name} isn't what slow arithmetic gives"
  }

  for at, input in source.inputs { text.add(", with {input.name} = {disagreement.inputs[at]}") }
  "this is a bug in widewords: {text}"
}

fn main() -> u8 {
  options = cli.read<Options>("widewords") catch e { return cli.report(e) }
  (if options.run { print_outputs(options) } else { print_listing(options) }) catch failure {
    return io.report(
      failure.problem.exit_code,
      "widewords: {system.unquoted_line(failure.message)}",
    )
  }

  0
}
