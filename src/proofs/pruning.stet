// Lemmas about two runs on the same inputs.
part of pruning

proof fn same_value(x: Wide, whole: Run, y: Wide, run: Run, count: Int) {
  require whole.piece_bits == run.piece_bits
  require every at in 0..count { y.value_at(run, at) == x.value_at(whole, at) }
  claim y.value_below(run, count) == x.value_below(whole, count)
}

proof fn same_exact_value(source: Formulas, whole: Run, run: Run, node: Int) {
  require whole.inputs == run.inputs
  claim source.exact(run, node) == source.exact(whole, node)
}
