part of paths

// `onward` is all the wires but those that leave `from`.
spec fn are_onward(wires: [Wire], onward: [Wire], from: Node) -> Bool {
  (every wire in onward { wires.has(wire) and wire.from != from })
    and every wire in wires { wire.from == from or onward.has(wire) }
}

proof fn walk_stays_upstream(
  wires: [Wire],
  found: [Node],
  walk: [Node],
  from: Node,
  to: Node,
  at: Int,
) {
  require is_walk(wires, walk, from, to), 0 <= at < walk.size, found.has(to)
  require every wire in wires {
    if found.has(wire.to) { found.has(wire.from) }
  }

  claim found.has(walk[at])
  decreases walk.size - at

  if at < walk.size - 1 { walk_stays_upstream(wires, found, walk, from, to, at + 1) }
}

proof fn nothing_else_leads_to(wires: [Wire], found: [Node], to: Node) {
  require found.has(to)
  require every wire in wires {
    if found.has(wire.to) { found.has(wire.from) }
  }

  claim every from: Node {
    if leads_to(wires, from, to) { found.has(from) }
  }

  prove every from: Node {
    if leads_to(wires, from, to) { found.has(from) }
  } by {
    prove every walk: Route {
      if is_walk(wires, walk, from, to) { found.has(from) }
    } by {
      walk_stays_upstream(wires, found, walk, from, to, 0)
    }
  }
}

// A walk can only be made longer if there's room in a list, so this keeps count of its nodes.
spec fn leads_within(wires: [Wire], from: Node, to: Node, most: Int) -> Bool {
  any walk: Route { is_walk(wires, walk, from, to) and walk.size <= most }
}

proof fn wire_leads_on(wires: [Wire], wire: Wire, to: Node, most: Int) {
  require most <= Size.max_items(), wires.has(wire), leads_within(wires, wire.to, to, most - 1)
  claim leads_within(wires, wire.from, to, most)

  prove every walk: Route {
    if is_walk(wires, walk, wire.to, to) and walk.size < most {
      leads_within(wires, wire.from, to, most)
    }
  } by {
    prove is_walk(wires, [wire.from] + walk, wire.from, to)
  }
}

pub proof fn some_path_leads_there(wires: [Wire], from: Node, to: Node) {
  claim if leads_to(wires, from, to) {
    any path: Route { is_path(wires, path, from, to) }
  }

  prove every walk: Route {
    if is_walk(wires, walk, from, to) {
      any path: Route { is_path(wires, path, from, to) }
    }
  } by {
    laps_can_be_cut(wires, walk, from, to)
  }
}

spec fn number_of(node: Node) -> Int {
  match node {
    :sound(id) => id
    :channel(id) => gear.max_sounds + id
    :listener(listener) => gear.max_sounds + gear.max_channels + Int(listener)
  }
}

// This is why two paths can be joined, and still fit in a list.
proof fn path_is_short(wires: [Wire], path: [Node], from: Node, to: Node) {
  require is_path(wires, path, from, to)

  spec node_count = gear.max_sounds + gear.max_channels + gear.Listener.all.size
  claim path.size <= node_count

  pigeonhole_in_range(path, node => number_of(node), 0, node_count)
}

spec fn without_laps(walk: [Node]) -> [Node] {
  claim result.size <= walk.size

  if walk.size <= 1 { return walk }
  rest = without_laps(walk[1..])
  if rest.find(walk[0]) is some(again) { rest[again..] } else { [walk[0]] + rest }
}

proof fn laps_can_be_cut(wires: [Wire], walk: [Node], from: Node, to: Node) {
  require is_walk(wires, walk, from, to)
  claim is_path(wires, without_laps(walk), from, to)

  if walk.size > 1 { laps_can_be_cut(wires, walk[1..], walk[1], to) }
}

proof fn joined_tail_is_path(
  wires: [Wire],
  onward: [Wire],
  tail: [Node],
  from: Node,
  step: Node,
  to: Node,
) {
  require are_onward(wires, onward, from), from != to
  require wires.has(Wire { from, to: step }), is_path(onward, tail, step, to)
  claim is_path(wires, [from] + tail, from, to)

  prove every i in 0..tail.size - 1 { tail[i] != from }
}

proof fn joined_tails_are_paths(
  wires: [Wire],
  onward: [Wire],
  tails: [Route],
  paths: [Route],
  from: Node,
  step: Node,
  to: Node,
) {
  require are_onward(wires, onward, from), from != to, wires.has(Wire { from, to: step })
  require paths.size == tails.size, every i, tail in tails { paths[i] == [from] + tail }
  require tails.all_distinct(path => path), every tail in tails { is_path(onward, tail, step, to) }
  claim every path in paths {
    is_path(wires, path, from, to) and path.size > 1 and path[1] == step
  }

  claim paths.all_distinct(path => path)

  prove every i, path in paths { is_path(wires, path, from, to) } by {
    joined_tail_is_path(wires, onward, tails[i], from, step, to)
  }
}

proof fn joined_tails_are_all_paths(
  wires: [Wire],
  onward: [Wire],
  tails: [Route],
  paths: [Route],
  from: Node,
  step: Node,
  to: Node,
) {
  require are_onward(wires, onward, from), from != to
  require paths.size == tails.size, every i, tail in tails { paths[i] == [from] + tail }
  claim if every tail: Route {
    if is_path(onward, tail, step, to) { tails.has(tail) }
  } {
    every path: Route {
      if is_path(wires, path, from, to) and path[1] == step { paths.has(path) }
    }
  }

  prove every path: Route {
    if is_path(wires, path, from, to) and path[1] == step {
      is_path(onward, path[1..], step, to) and path == [from] + path[1..]
    }
  }
}

// The path is at a stop after `stop_at` steps, none of which was to a node in `nearer`.
spec fn gets_to_stop(path: [Node], stop_at: Int, stops: [Node], nearer: [Node]) -> Bool {
  0 <= stop_at < path.size
    and stops.has(path[stop_at])
    and every i in 1..=stop_at { not nearer.has(path[i]) }
}

spec fn is_ruled_out(wires: [Wire], from: Node, stops: [Node], to: Node, nearer: [Node]) -> Bool {
  every path: Route {
    if is_path(wires, path, from, to) {
      every stop_at in 0..path.size { not gets_to_stop(path, stop_at, stops, nearer) }
    }
  }
}

proof fn detours_are_no_help(
  wires: [Wire],
  onward: [Wire],
  steps: [Node],
  from: Node,
  stops: [Node],
  to: Node,
  nearer: [Node],
) {
  require are_onward(wires, onward, from), not stops.has(from)
  require every wire in wires {
    if wire.from == from { nearer.has(wire.to) or steps.has(wire.to) }
  }

  require every step in steps { is_ruled_out(onward, step, stops, to, nearer + steps) }
  claim is_ruled_out(wires, from, stops, to, nearer)

  prove every path: Route {
    if is_path(wires, path, from, to) {
      every stop_at in 0..path.size { not gets_to_stop(path, stop_at, stops, nearer) }
    }
  } by {
    prove every stop_at in 0..path.size { not gets_to_stop(path, stop_at, stops, nearer) } by {
      if gets_to_stop(path, stop_at, stops, nearer) {
        takes_no_step(onward, steps, stops, to, nearer, path, stop_at, 1)
      }
    }
  }
}

// If the path took any of the steps on its way to the stop, then its part from the last of those
// would have been found.
proof fn takes_no_step(
  onward: [Wire],
  steps: [Node],
  stops: [Node],
  to: Node,
  nearer: [Node],
  path: [Node],
  stop_at: Int,
  at: Int,
) {
  require path.size <= Size.max_items(),
    gets_to_stop(path, stop_at, stops, nearer),
    0 <= at <= stop_at
  require is_path(onward, path[at..], path[at], to)
  require every step in steps { is_ruled_out(onward, step, stops, to, nearer + steps) }
  claim every i in at..=stop_at { not steps.has(path[i]) }
  decreases stop_at - at

  if at < stop_at {
    takes_no_step(onward, steps, stops, to, nearer, path, stop_at, at + 1)
  }

  // So path[at] isn't one of the steps, since those were all ruled out.
  prove not is_ruled_out(onward, path[at], stops, to, nearer + steps)
}
