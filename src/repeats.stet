// Finishes a file's repeats, once all of it has been read.
import ./formulas { Formulas }

// The parser leaves a blank node for each `with` name at the start of its round, and another just
// after it. This makes those read the right named values, which follow every input.
pub fn link_names(edit source: Formulas) {
  var named = source.inputs.size
  for repeat in source.repeats {
    for start in [repeat.first, repeat.end] {
      for at in 0..repeat.names.size { source.nodes[start + at] = :input(named + at) }
      named += repeat.names.size
    }
  }
}
