// A part of the wiring to draw attention to.
import ./gear { Node, SoundId, Wire }
import ./paths { Route, reaches, upstream }
import ./report { Problem, sounds_in }
import ./rig { Rig }
import ./scene { Scene }

pub data Highlight { sounds: List<SoundId>, wires: List<Wire> }

pub fn Highlight.touches(self, node: Node) -> Bool {
  @wires.any(wire => wire.from == node or wire.to == node)
}

// All that flows into a node, and all that flows on from it.
pub fn around(rig: Rig, scene: Scene, node: Node) -> Highlight {
  open = scene.open_wires(rig.wires)
  before = upstream(open, node)
  after = rig.gear.nodes().filter(other => reaches(open, node, other))
  Highlight {
    sounds: sounds_in(rig, scene, node),
    wires: open.filter(wire => before.has(wire.to) or after.has(wire.from)),
  }
}

pub fn along(routes: [Route], sounds: [SoundId]) -> Highlight {
  var wires = List<Wire>()
  for route in routes {
    for i in 1..route.size { wires.push(Wire { from: route[i - 1], to: route[i] }) }
  }

  Highlight { sounds, wires }
}

pub fn of_problem(rig: Rig, scene: Scene, problem: Problem) -> Highlight {
  shown = problem.hearings.map(hearing => hearing.routes_behind(problem.fault))
  var lit = along(shown.flat_map(routes => routes), [problem.id])

  // A silence that has no path to blame shows how far its sound gets.
  if shown.any(routes => routes.is_empty()) {
    lit.wires += around(rig, scene, :sound(problem.id)).wires
  }

  lit
}
