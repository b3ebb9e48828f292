// Drops what no output depends on, and finishes a file's repeats, once all of it has been read.
import ./formulas { Formulas, Repeat }

// Makes each node that no output depends on an unused one, so that it's never worked out.
//
// The parser leaves an unused node for each `with` name at the start of its round, and another just
// after it. If an output depends on the name, this makes those read the right variables.
// Otherwise it drops the name, and any repeat that has none left, so that no round is spent on it.
pub fn keep_used(edit source: Formulas) {
  is_used = used_nodes(source)
  for at in 0..source.nodes.size {
    if not is_used[at] { source.nodes[at] = :unused }
  }

  var kept_names = List<List<Int>>()
  for repeat in replace(edit source.repeats, []) {
    kept = List.filled_by(repeat.names.size, at => at).filter(at => is_used[repeat.first + at])
    if kept.is_empty() { continue }
    source.repeats.push(Repeat {
      ..repeat,
      names: kept.map(at => repeat.names[at]),
      starts: kept.map(at => repeat.starts[at]),
      nexts: kept.map(at => repeat.nexts[at]),
    })

    kept_names.push(kept)
  }

  variables = source.variables()
  for position, repeat in source.repeats {
    for name, at in kept_names[position] {
      source.nodes[repeat.first + at] = :variable(variables.in_round(position, name))
      source.nodes[repeat.end + at] = :variable(variables.after_repeat(position, name))
    }
  }
}

// Returns, for each node, whether an output depends on it after some number of rounds.
fn used_nodes(source: Formulas) -> List<Bool> {
  var sources = Map<Size, List<Size>>()
  for repeat in source.repeats {
    for at in 0..repeat.names.size {
      sources[repeat.first + at] = [repeat.starts[at], repeat.nexts[at]]
      sources[repeat.end + at] = [repeat.first + at]
    }
  }

  var is_used = List.filled(source.nodes.size, false)
  var waiting = source.outputs.map(output => output.node)
  while waiting.pop() is some(node) {
    if is_used[node] { continue }
    is_used[node] = true
    waiting.append(sources.get(node) else source.nodes[node].operands())
  }

  is_used
}
