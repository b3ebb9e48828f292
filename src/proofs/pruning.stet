// Lemmas about two runs with the same variables.
part of pruning

proof fn same_value(x: Wide, whole: Run, y: Wide, run: Run, count: Int) {
  require whole.piece_bits == run.piece_bits
  require every at in 0..count { y.value_at(run, at) == x.value_at(whole, at) }
  claim y.value_below(run, count) == x.value_below(whole, count)
}

spec fn are_alike(whole: Run, xs: [Wide], run: Run, ys: [Wide]) -> Bool {
  ys.size == xs.size and every i, y in ys {
    y.pieces.size == xs[i].pieces.size
      and every at in 0..y.pieces.size { y.value_at(run, at) == xs[i].value_at(whole, at) }
  }
}

proof fn same_settings(
  source: Formulas,
  nodes: [Size],
  whole: Run,
  xs: [Wide],
  run: Run,
  ys: [Wide],
) {
  require whole.variables == run.variables, whole.piece_bits == run.piece_bits
  require are_settings(whole, source, nodes, xs), are_alike(whole, xs, run, ys)
  claim are_settings(run, source, nodes, ys)

  prove every i, y in ys { is_setting(run, source, nodes[i], y) } by {
    same_value(xs[i], whole, y, run, y.pieces.size)
  }
}
