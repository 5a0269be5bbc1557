// Finds feedback loops.
import ./gear { Node, Wire }
import ./paths { Route, find_paths, is_path, is_walk, leads_to }

// A loop is a walk that ends where it began.
pub spec fn is_loop(wires: [Wire], route: [Node]) -> Bool {
  route.size > 1 and is_walk(wires, route, route[0], route[0])
}

// The loops are real, and every channel that feeds back into itself is on one of them.
pub spec fn are_the_loops(wires: [Wire], loops: [Route]) -> Bool {
  (every route in loops { is_loop(wires, route) })
    and every wire in wires { is_reported(wires, wire, loops) }
}

spec fn is_reported(wires: [Wire], wire: Wire, loops: [Route]) -> Bool {
  (any route in loops { route.has(wire.from) }) or not leads_to(wires, wire.to, wire.from)
}

pub spec fn has_loop(wires: [Wire]) -> Bool {
  any route: Route { is_loop(wires, route) }
}

pub proof fn some_loop_is_reported(wires: [Wire], loops: [Route]) {
  require are_the_loops(wires, loops)
  claim (loops.size > 0) == has_loop(wires)

  prove every route: Route {
    if is_loop(wires, route) { loops.size > 0 }
  } by {
    prove is_walk(wires, route[1..], route[1], route[0])
  }
}

pub proof fn loop_goes_round(wires: [Wire], route: Route, node: Node) {
  require is_loop(wires, route), route.has(node)
  claim leads_to(wires, route[0], node) and leads_to(wires, node, route[0])

  if route.find(node) is some(at) {
    prove is_walk(wires, route[..at + 1], route[0], node)
      and is_walk(wires, route[at..], node, route[0])
  }
}

// A tangle can hold trillions of loops, so this returns at most one for each channel.
pub fn find_loops(wires: [Wire]) -> List<Route> {
  claim are_the_loops(wires, result)
  claim terminates

  var loops = List<Route>()
  for wire in wires {
    if loops.any(route => route.has(wire.from)) { continue }
    if loop_through(wires, wire) is some(route) { loops.push(route) }
  }

  loops
}

fn loop_through(wires: [Wire], wire: Wire) -> Route? {
  proved require wires.has(wire)
  claim if result is some(route) { is_loop(wires, route) and route.has(wire.from) }
  claim (result is none) == not leads_to(wires, wire.to, wire.from)

  [back, ..] = find_paths(wires, wire.to, wire.from, 1) else return none
  [wire.from] + back
}
