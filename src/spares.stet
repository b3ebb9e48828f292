// Drops the spare formulas, which are those that no output depends on. So they're never lowered or
// worked out, and can't get a piece size refused.
part of written

type Used { nodes: List<Bool>, with_names: Set<WithName> }

// Drops each spare node and `with` name, and each repeat that has no name left.
fn Written.without_spares(take self) -> Written {
  used = @find_used()
  positions = new_positions(used.nodes)
  var kept = Written { constants: take @constants }, moved_names = Map<WithName, WithName>()
  for at, repeat in @repeats {
    names = List
      .filled_by(repeat.names.size, name => name)
      .filter(name => used.with_names.has(WithName { repeat: at, name }))
    if names.is_empty() { continue }
    for position, name in names {
      moved_names[WithName { repeat: at, name }] = WithName {
        repeat: kept.repeats.size,
        name: position,
      }
    }

    kept.repeats.push(Repeat {
      count: repeat.count,
      first: positions[repeat.first],
      end: positions[repeat.end],
      names: names.map(name => repeat.names[name]),
      starts: names.map(name => positions[repeat.starts[name]]),
      nexts: names.map(name => positions[repeat.nexts[name]]),
    })
  }

  for at, node in take @nodes {
    if not used.nodes[at] { continue }
    if @titles.get(at) is some(title) { kept.titles[positions[at]] = title }
    kept.nodes.push(node.renumbered(positions, moved_names))
  }

  kept.outputs = @outputs.map(output => Output { ..output, node: positions[output.node] })
  kept
}

// Finds what an output depends on, after any number of rounds.
fn Written.find_used(self) -> Used {
  var used = Used { nodes: List.filled(@nodes.size, false), with_names: Set() }
  var waiting = @outputs.map(output => output.node)
  while waiting.pop() is some(node) {
    if used.nodes[node] { continue }
    used.nodes[node] = true
    match @nodes[node] {
      :input(_) | :constant(_) => {}
      :combined(_, a, b) => waiting.extend([a, b])
      :power(base, _) => waiting.push(base)
      :in_round(held) | :after_repeat(held) => {
        used.with_names.add(held)
        repeat = @repeats[held.repeat]
        waiting.extend([repeat.starts[held.name], repeat.nexts[held.name]])
      }
    }
  }

  used
}

// Returns how many used nodes come before each node, and then before the end.
fn new_positions(is_used: [Bool]) -> List<Size> {
  var positions: List<Size> = [0]
  for at in 0..is_used.size {
    positions.push(positions[at] + if is_used[at] { 1 } else { 0 })
  }

  positions
}

fn WrittenNode.renumbered(
  take self,
  positions: [Size],
  moved_names: Map<WithName, WithName>,
) -> WrittenNode {
  match take self {
    :input(position) => :input(position)
    :constant(constant) => :constant(constant)
    :combined(operator, a, b) => :combined(operator, positions[a], positions[b])
    :power(base, exponent) => :power(positions[base], exponent)
    :in_round(held) => :in_round(moved_names.get(held) else panic("a used name is kept"))
    :after_repeat(held) => :after_repeat(moved_names.get(held) else panic("a used name is kept"))
  }
}
