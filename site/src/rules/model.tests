// A slow, plain reading of README.md, for tests to compare against. It mustn't call the code that
// it checks, or a slip there would be in both.
import ./gear { Listener, Node, SoundId, Wire }
import ./hearing { Fault }
import ./paths { Route }
import ./rig { Rig }
import ./scene { Scene }

// Tries every way of extending a trail.
pub fn all_paths(wires: [Wire], trail: Route, to: Node) -> List<Route> {
  here = trail[trail.size - 1]
  if here == to { return [trail] }
  steps = wires.filter(it => it.from == here and not trail.has(it.to))
  steps.flat_map(it => all_paths(wires, trail + [it.to], to))
}

// The rig as it sounds in a scene, where a muted thing might as well be unplugged.
pub fn as_heard(rig: Rig, scene: Scene) -> Rig {
  left = rig.wires.filter(it => not scene.mutes.has(it.from) and not scene.mutes.has(it.to))
  Rig(rig.gear, left)
}

pub fn leads_to(rig: Rig, from: Node, to: Node) -> Bool {
  var reached: List<Node> = [from]
  while rig.wires.first_where(it => reached.has(it.from) and not reached.has(it.to)) is some(wire) {
    reached.push(wire.to)
  }

  reached.has(to)
}

pub fn paths_to(rig: Rig, id: SoundId, listener: Listener) -> List<Route> {
  all_paths(rig.wires, [:sound(id)], :listener(listener))
}

pub fn cables(rig: Rig) -> List<Node> {
  rig.gear.channels.keys()
    .filter(id => rig.gear.channels[id].place is :cable_to_gaming | :cable_to_streaming)
    .map(id => Node.channel(id))
}

pub fn hard_wired(rig: Rig) -> List<Node> {
  sounds = rig.gear.sounds.keys().filter(id => rig.gear.sounds[id].is_hard_wired)
  channels = rig.gear.channels.keys().filter(id => rig.gear.channels[id].is_hard_wired)
  sounds.map(id => Node.sound(id)) + channels.map(id => Node.channel(id))
}

pub fn echoes(rig: Rig, id: SoundId, listener: Listener) -> List<Route> {
  match (rig.gear.sounds[id].kind, listener) {
    (:chat, :teammates) => paths_to(rig, id, listener)
    (:voice, :you) =>
      paths_to(rig, id, listener).filter(path => cables(rig).any(it => path.has(it)))
    else => []
  }
}

// The worst comes first.
pub fn faults(rig: Rig, scene: Scene, id: SoundId, listener: Listener) -> List<Fault> {
  sound = rig.gear.sounds[id]
  wishes = scene.wishes[id]
  wish = [wishes.you, wishes.teammates, wishes.viewers, wishes.recording][Int(listener)]
  is_secret = sound.is_private and listener is :viewers | :recording
  is_own_chat = sound.kind == :chat and listener == :teammates
  heard = as_heard(rig, scene)
  copies = paths_to(heard, id, listener).size
  if copies == 0 {
    if is_secret and leads_to(rig, :sound(id), :listener(listener)) { return [:muted_leak] }
    return if wish == :hear and not is_secret and not is_own_chat { [:silence] } else { [] }
  }

  var found = List<Fault>()
  if is_secret { found.push(:private_leak) }
  if not echoes(heard, id, listener).is_empty() { found.push(:echo) }
  if copies > 1 { found.push(:twice) }
  if wish == :not_hear and not is_secret and not is_own_chat { found.push(:leak) }
  found
}

// The channels that feed back into themselves.
pub fn looping(rig: Rig) -> Set<Node> {
  Set.of(rig.wires.filter(wire => leads_to(rig, wire.to, wire.from)).map(wire => wire.from))
}

pub fn has_loop_or_private_leak(rig: Rig) -> Bool {
  looping(rig).size > 0 or rig.gear.sounds.any((id, sound) => {
    sound.is_private
      and [Listener.viewers, :recording].any(it => leads_to(rig, :sound(id), :listener(it)))
  })
}

pub fn howls(rig: Rig, id: SoundId, listener: Listener) -> Bool {
  looping(rig)
    .keys()
    .any(node => leads_to(rig, :sound(id), node) and leads_to(rig, node, :listener(listener)))
}

// One problem for each fault of each sound, however many listeners it affects.
pub fn problems(rig: Rig, scene: Scene) -> List<(Fault, SoundId, List<Listener>)> {
  var found = List<(Fault, SoundId, List<Listener>)>()
  for id in rig.gear.sounds.keys() {
    heard = Listener.all.map(listener => faults(rig, scene, id, listener))
    for fault in Fault.all {
      affected = Listener.all.filter(listener => heard[Int(listener)].has(fault))
      if not affected.is_empty() { found.push((fault, id, affected)) }
    }
  }

  found.sorted_by(((fault, id, _)) => (Int(fault), id))
}
