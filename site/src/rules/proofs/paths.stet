part of paths

// `onward` is all the wires but those that leave `from`.
spec fn are_onward(wires: [Wire], onward: [Wire], from: Node) -> Bool {
  (every wire in onward { wires.has(wire) and wire.from != from })
    and every wire in wires { wire.from == from or onward.has(wire) }
}

proof fn walk_stays_upstream(
  wires: [Wire],
  found: [Node],
  walk: [Node],
  from: Node,
  to: Node,
  at: Int,
) {
  require is_walk(wires, walk, from, to), 0 <= at < walk.size, found.has(to)
  require every wire in wires {
    if found.has(wire.to) { found.has(wire.from) }
  }

  claim found.has(walk[at])
  decreases walk.size - at

  if at < walk.size - 1 { walk_stays_upstream(wires, found, walk, from, to, at + 1) }
}

proof fn nothing_else_leads_to(wires: [Wire], found: [Node], to: Node) {
  require found.has(to)
  require every wire in wires {
    if found.has(wire.to) { found.has(wire.from) }
  }

  claim every from: Node {
    if leads_to(wires, from, to) { found.has(from) }
  }

  prove every from: Node {
    if leads_to(wires, from, to) { found.has(from) }
  } by {
    prove every walk: Route {
      if is_walk(wires, walk, from, to) { found.has(from) }
    } by {
      walk_stays_upstream(wires, found, walk, from, to, 0)
    }
  }
}

// A walk can only be made longer if there's room in a list, so this keeps count of its nodes.
spec fn leads_within(wires: [Wire], from: Node, to: Node, most: Int) -> Bool {
  any walk: Route { is_walk(wires, walk, from, to) and walk.size <= most }
}

proof fn arrives_at_once(wires: [Wire], to: Node) {
  claim leads_within(wires, to, to, 1)

  prove is_walk(wires, [to], to, to)
}

proof fn wire_leads_on(wires: [Wire], wire: Wire, to: Node, most: Int) {
  require most <= Size.max_items(), wires.has(wire), leads_within(wires, wire.to, to, most - 1)
  claim leads_within(wires, wire.from, to, most)

  prove every walk: Route {
    if is_walk(wires, walk, wire.to, to) and walk.size < most {
      leads_within(wires, wire.from, to, most)
    }
  } by {
    prove is_walk(wires, [wire.from] + walk, wire.from, to)
  }
}

proof fn some_path_leads_there(wires: [Wire], from: Node, to: Node) {
  claim if leads_to(wires, from, to) {
    any path: Route { is_path(wires, path, from, to) }
  }

  prove every walk: Route {
    if is_walk(wires, walk, from, to) {
      any path: Route { is_path(wires, path, from, to) }
    }
  } by {
    laps_can_be_cut(wires, walk, from, to)
  }
}

spec fn without_laps(walk: [Node]) -> [Node] {
  claim result.size <= walk.size

  if walk.size <= 1 { return walk }
  rest = without_laps(walk[1..])
  if rest.find(walk[0]) is some(again) { rest[again..] } else { [walk[0]] + rest }
}

proof fn laps_can_be_cut(wires: [Wire], walk: [Node], from: Node, to: Node) {
  require is_walk(wires, walk, from, to)
  claim is_path(wires, without_laps(walk), from, to)

  if walk.size > 1 { laps_can_be_cut(wires, walk[1..], walk[1], to) }
}

proof fn joined_tail_is_path(
  wires: [Wire],
  onward: [Wire],
  tail: [Node],
  from: Node,
  step: Node,
  to: Node,
) {
  require are_onward(wires, onward, from), from != to
  require wires.has(Wire { from, to: step }), is_path(onward, tail, step, to)
  claim is_path(wires, [from] + tail, from, to)

  prove every i in 0..tail.size - 1 { tail[i] != from }
}

proof fn joined_tails_are_paths(
  wires: [Wire],
  onward: [Wire],
  tails: [Route],
  paths: [Route],
  from: Node,
  step: Node,
  to: Node,
) {
  require are_onward(wires, onward, from), from != to, wires.has(Wire { from, to: step })
  require paths.size == tails.size, every i, tail in tails { paths[i] == [from] + tail }
  require tails.all_distinct(path => path), every tail in tails { is_path(onward, tail, step, to) }
  claim every path in paths {
    is_path(wires, path, from, to) and path.size > 1 and path[1] == step
  }

  claim paths.all_distinct(path => path)

  prove every i, path in paths { is_path(wires, path, from, to) } by {
    joined_tail_is_path(wires, onward, tails[i], from, step, to)
  }
}

proof fn joined_tails_are_all_paths(
  wires: [Wire],
  onward: [Wire],
  tails: [Route],
  paths: [Route],
  from: Node,
  step: Node,
  to: Node,
) {
  require are_onward(wires, onward, from), from != to
  require paths.size == tails.size, every i, tail in tails { paths[i] == [from] + tail }
  claim if every tail: Route {
    if is_path(onward, tail, step, to) { tails.has(tail) }
  } {
    every path: Route {
      if is_path(wires, path, from, to) and path[1] == step { paths.has(path) }
    }
  }

  prove every path: Route {
    if is_path(wires, path, from, to) and path[1] == step {
      is_path(onward, path[1..], step, to) and path == [from] + path[1..]
    }
  }
}
