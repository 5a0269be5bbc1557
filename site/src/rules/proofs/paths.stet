part of paths

// `onward` is all the wires but those that leave `from`.
spec fn are_onward(wires: [Wire], onward: [Wire], from: Node) -> Bool {
  (every wire in onward { wires.has(wire) and wire.from != from })
    and every wire in wires { wire.from == from or onward.has(wire) }
}

proof fn walk_stays_upstream(
  wires: [Wire],
  found: [Node],
  walk: [Node],
  from: Node,
  to: Node,
  at: Int,
) {
  require is_walk(wires, walk, from, to), 0 <= at < walk.size, found.has(to)
  require every wire in wires {
    if found.has(wire.to) { found.has(wire.from) }
  }

  claim found.has(walk[at])
  decreases walk.size - at

  if at < walk.size - 1 { walk_stays_upstream(wires, found, walk, from, to, at + 1) }
}

proof fn joined_tail_is_path(
  wires: [Wire],
  onward: [Wire],
  tail: [Node],
  from: Node,
  step: Node,
  to: Node,
) {
  require are_onward(wires, onward, from), from != to
  require wires.has(Wire { from, to: step }), is_path(onward, tail, step, to)
  claim is_path(wires, [from] + tail, from, to)

  prove every i in 0..tail.size - 1 { tail[i] != from }
}

proof fn joined_tails_are_paths(
  wires: [Wire],
  onward: [Wire],
  tails: [Route],
  paths: [Route],
  from: Node,
  step: Node,
  to: Node,
) {
  require are_onward(wires, onward, from), from != to, wires.has(Wire { from, to: step })
  require paths.size == tails.size, every i, tail in tails { paths[i] == [from] + tail }
  require tails.all_distinct(path => path), every tail in tails { is_path(onward, tail, step, to) }
  claim every path in paths {
    is_path(wires, path, from, to) and path.size > 1 and path[1] == step
  }

  claim paths.all_distinct(path => path)

  prove every i, path in paths { is_path(wires, path, from, to) } by {
    joined_tail_is_path(wires, onward, tails[i], from, step, to)
  }
}

proof fn joined_tails_are_all_paths(
  wires: [Wire],
  onward: [Wire],
  tails: [Route],
  paths: [Route],
  from: Node,
  step: Node,
  to: Node,
) {
  require are_onward(wires, onward, from), from != to
  require paths.size == tails.size, every i, tail in tails { paths[i] == [from] + tail }
  claim if every tail: Route {
    if is_path(onward, tail, step, to) { tails.has(tail) }
  } {
    every path: Route {
      if is_path(wires, path, from, to) and path[1] == step { paths.has(path) }
    }
  }

  prove every path: Route {
    if is_path(wires, path, from, to) and path[1] == step {
      is_path(onward, path[1..], step, to) and path == [from] + path[1..]
    }
  }
}
