// Follows the wires from one node to another.
import ./gear { Node, Wire }

part proofs/paths

pub type Route = List<Node>

// A walk follows wires, and may go round a loop.
pub spec fn is_walk(wires: [Wire], nodes: [Node], from: Node, to: Node) -> Bool {
  nodes.size > 0
    and nodes[0] == from
    and nodes[nodes.size - 1] == to
    and every i in 1..nodes.size { wires.has(Wire { from: nodes[i - 1], to: nodes[i] }) }
}

// A path is a walk that passes no node twice.
pub spec fn is_path(wires: [Wire], nodes: [Node], from: Node, to: Node) -> Bool {
  is_walk(wires, nodes, from, to) and every later in 0..nodes.size {
    every earlier in 0..later { nodes[earlier] != nodes[later] }
  }
}

pub spec fn is_path_via(wires: [Wire], nodes: [Node], from: Node, stops: [Node], to: Node) -> Bool {
  is_path(wires, nodes, from, to) and any node in nodes { stops.has(node) }
}

pub spec fn has_two_paths(wires: [Wire], from: Node, to: Node) -> Bool {
  any a: Route {
    any b: Route {
      a != b and is_path(wires, a, from, to) and is_path(wires, b, from, to)
    }
  }
}

pub spec fn leads_to(wires: [Wire], from: Node, to: Node) -> Bool {
  any walk: Route { is_walk(wires, walk, from, to) }
}

// Returns the nodes that lead to `to`, starting with itself.
pub fn upstream(wires: [Wire], to: Node) -> List<Node> {
  claim result.has(to) and result.all_distinct(node => node)
  claim every wire in wires {
    if result.has(wire.to) { result.has(wire.from) }
  }

  claim every node: Node { result.has(node) == leads_to(wires, node, to) }
  claim terminates

  var found: List<Node> = [to]
  var untried = wires_not_leaving(wires, to)
  while untried.find_where(wire => found.has(wire.to)) is some(at) {
    invariant every wire in wires { found.has(wire.from) or untried.has(wire) }
    invariant every wire in untried { wires.has(wire) and not found.has(wire.from) }
    invariant every other in found { leads_within(wires, other, to, found.size) }
    decreases untried.size

    node = untried[at].from
    found.push(node)
    proof wire_leads_on(wires, untried[at], to, found.size)
    untried = wires_not_leaving(untried, node)
  }

  proof nothing_else_leads_to(wires, found, to)
  found
}

fn wires_not_leaving(wires: [Wire], node: Node) -> List<Wire> {
  claim are_onward(wires, result, node)
  claim every wire in wires { wire.from != node or result.size < wires.size }

  wires.filter(wire => wire.from != node)
}

pub fn reaches(wires: [Wire], from: Node, to: Node) -> Bool {
  claim result == leads_to(wires, from, to)

  upstream(wires, to).has(from)
}

pub proof fn ways_join(wires: [Wire], from: Node, via: Node, to: Node) {
  claim if leads_to(wires, from, via) and leads_to(wires, via, to) { leads_to(wires, from, to) }

  // Both walks are cut down to paths, which are short enough to join.
  some_path_leads_there(wires, from, via)
  some_path_leads_there(wires, via, to)  // The prover can do without this half.
  prove every there: Route {
    every onward: Route {
      if is_path(wires, there, from, via) and is_path(wires, onward, via, to) {
        leads_to(wires, from, to)
      }
    }
  } by {
    path_is_short(wires, there, from, via)
    path_is_short(wires, onward, via, to)
    prove is_walk(wires, there + onward[1..], from, to)
  }
}

// Returns different paths, and all of them unless there are `limit` or more. Sixteen channels can
// have trillions of paths between them, which is why there's a limit.
pub fn find_paths(wires: [Wire], from: Node, to: Node, limit: Int) -> List<Route> {
  proved require limit > 0
  claim every path in result { is_path(wires, path, from, to) }
  claim result.all_distinct(path => path)
  claim result.is_empty() == not leads_to(wires, from, to)
  claim result.size <= limit
  claim result.size >= limit or every path: Route {
    if is_path(wires, path, from, to) { result.has(path) }
  }

  claim terminates
  decreases wires.size

  if from == to { return [[from]] }

  // Only a step that can still reach the end is taken, so no time is lost in a maze of loops.
  onward = wires_not_leaving(wires, from)
  steps = upstream(onward, to)
  var found = List<Route>()
  for at, step in steps {
    invariant every path in found {
      is_path(wires, path, from, to) and path.size > 1 and steps[..at].has(path[1])
    }

    invariant every path: Route {
      if is_path(wires, path, from, to) and steps[..at].has(path[1]) { found.has(path) }
    }

    if not wires.has(Wire { from, to: step }) { continue }
    tails = find_paths(onward, step, to, limit - found.size)
    paths = tails.map(tail => [from] + tail)
    proof joined_tails_are_paths(wires, onward, tails, paths, from, step, to)
    proof joined_tails_are_all_paths(wires, onward, tails, paths, from, step, to)
    found += paths
    if found.size >= limit { return found }
  }

  prove every path: Route {
    if is_path(wires, path, from, to) { steps.has(path[1]) }
  } by {
    walk_stays_upstream(onward, steps, path[1..], path[1], to, 0)
  }

  proof some_path_leads_there(wires, from, to)
  found
}

// Returns a path that passes at least one of the stops, if there's any such path. Joining a path to
// a stop with a path on from it won't do, since the two may share a channel.
pub fn path_via(wires: [Wire], from: Node, stops: [Node], to: Node) -> Route? {
  claim if result is some(path) { is_path_via(wires, path, from, stops, to) }
  claim if result is none {
    every path: Route { not is_path_via(wires, path, from, stops, to) }
  }

  direct_path_via(wires, from, stops, to, [])
}

// On the way to a stop, a detour only uses up channels. So this never steps to a node in `nearer`,
// which an earlier step could have gone straight to. That leaves a few hundred ways to try at most,
// out of billions.
fn direct_path_via(wires: [Wire], from: Node, stops: [Node], to: Node, nearer: [Node]) -> Route? {
  claim if result is some(path) { is_path_via(wires, path, from, stops, to) }
  claim if result is none { is_ruled_out(wires, from, stops, to, nearer) }
  claim terminates
  decreases wires.size

  if stops.has(from) { return find_paths(wires, from, to, 1).first() }
  if from == to { return none }

  onward = wires_not_leaving(wires, from)
  steps = wires.filter(wire => wire.from == from and not nearer.has(wire.to)).map(wire => wire.to)
  offered = nearer + steps
  for step in steps {
    tail = direct_path_via(onward, step, stops, to, offered) else continue
    proof joined_tail_is_path(wires, onward, tail, from, step, to)
    return [from] + tail
  }

  proof detours_are_no_help(wires, onward, steps, from, stops, to, nearer)
  none
}
