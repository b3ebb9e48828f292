import cli

// Lowers formulas on wide integers into straight-line word operations.
data Options {}

Options is cli.Cli

fn main() -> u8 {
  _ = cli.read<Options>("widewords") catch e { return cli.report(e) }
  0
}
