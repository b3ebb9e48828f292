// Runs the real main on a simulated machine. Most tests that do so are in listing.tests,
// run_option.tests and refusals.tests.
import big
import server/scenarios { CommandResult }

with scenarios

pub const square = "modulus 251\ninput x\noutput r = x * x\n"

// Runs the command once, on a machine that has just these files.
pub fn run_tool(arguments: Str, input: [u8] = [], files: [(Str, [u8])] = []) -> CommandResult {
  var result = CommandResult {}
  scenarios.run(main, autostart: false, files: files, () => {
    result = scenarios.run_command(arguments, input)
  })

  result
}

test "the piece size is chosen if it's left out" {
  expect run_tool("- -w 64", input: square) == run_tool("- -w 64 -p 8", input: square)
  expect run_tool("- -w 2", input: square).stdout.contains("# Pieces: 1 bit,")
}

test "the help says that only some piece sizes are tried" {
  help = run_tool("--help").stdout.words().list().join(" ")
  expect help.contains("the one with the fewest steps of the sizes tried")
}

test "a reader that goes away ends the tool with 141" {
  scenarios.run(main, autostart: false, files: [("square", square.bytes)], () => {
    process = scenarios.start_command("square -w 8 -p 4")
    process.close_output()
    expect process.wait_for_exit(1m) == 141
  })
}

test "a disagreement is reported with its inputs" {
  source = parser.parse("modulus 251 input x output r = x")
  disagreement = trials.Disagreement { inputs: [big.Nat.from_u64(7)], fault: :wrong_output("r") }
  expect describe(source, disagreement)
    == "this is a bug in widewords: r isn't what slow arithmetic gives, with x = 7"
  expect describe(source, trials.Disagreement { ..disagreement, fault: :overflow(3) })
    == "this is a bug in widewords: step 3 left its bounds, with x = 7"
  expect describe(source, trials.Disagreement { ..disagreement, fault: :out_of_order(1) })
    == "this is a bug in widewords: the lines are out of order at step 1, with x = 7"
}
