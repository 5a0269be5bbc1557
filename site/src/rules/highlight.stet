// A part of the wiring to draw attention to.
import ./gear { Node, SoundId, Wire }
import ./paths { Route, reaches, upstream }
import ./report { Problem, sounds_in }
import ./rig { Rig }

pub data Highlight { sounds: List<SoundId>, wires: List<Wire> }

pub fn Highlight.touches(self, node: Node) -> Bool {
  @wires.any(wire => wire.from == node or wire.to == node)
}

// All that flows into a node, and all that flows on from it.
pub fn around(rig: Rig, node: Node) -> Highlight {
  before = upstream(rig.wires, node)
  after = rig.gear.nodes().filter(other => reaches(rig.wires, node, other))
  Highlight {
    sounds: sounds_in(rig, node),
    wires: rig.wires.filter(wire => before.has(wire.to) or after.has(wire.from)),
  }
}

pub fn along(routes: [Route], sounds: [SoundId]) -> Highlight {
  var wires = List<Wire>()
  for route in routes {
    for i in 1..route.size { wires.push(Wire { from: route[i - 1], to: route[i] }) }
  }

  Highlight { sounds, wires }
}

pub fn of_problem(rig: Rig, problem: Problem) -> Highlight {
  if problem.fault == :silence { return around(rig, :sound(problem.id)) }
  along(problem.hearings.flat_map(hearing => hearing.routes_behind(problem.fault)), [problem.id])
}
