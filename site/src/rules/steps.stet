// The setup checklist, which turns a rig into things to do.
import ./gear { Computer, Listener, Node, Place, Wire, Wish }
import ./names { reading_of }
import ./paths { upstream }
import ./rig { Rig }
import ./scene { Scene, SceneId, first_scene_id }
import ./words { device_of, list_of }

// A part of the checklist, under one heading. A step is its words. The wiring's stages have no
// scene.
pub data Stage { title: Text, steps: List<Text>, scene: SceneId? = none }

pub fn stages_of(rig: Rig) -> List<Stage> {
  var stages: List<Stage> = [Stage { title: "Between the computers", steps: cable_steps(rig) }]
  for computer in Computer.all {
    stages.push(Stage { title: "On the {computer.label}", steps: computer_steps(rig, computer) })
  }

  stages += rig.scenes.map(scene => scene_stage(rig, scene))
  stages.filter(stage => not stage.steps.is_empty())
}

spec fn has_wire(rig: Rig, node: Node) -> Bool {
  any wire in rig.wires { node == wire.from or node == wire.to }
}

fn is_wired(rig: Rig, node: Node) -> Bool {
  rig.wires.any(wire => wire.from == node or wire.to == node)
}

fn cables_to_connect(rig: Rig) -> List<Node> {
  claim every node: Node {
    result.has(node) == (rig.gear.joins_computers(node) and has_wire(rig, node))
  }

  rig.gear.cables().filter(node => is_wired(rig, node))
}

fn channels_to_set_up(rig: Rig, computer: Computer) -> List<Node> {
  spec mixer = if computer == :gaming { Place.gaming_mixer } else { Place.streaming_mixer }
  claim every node: Node {
    result.has(node) == (rig.gear.place_of(node) == mixer and has_wire(rig, node))
  }

  rig.gear.mixer_channels(computer).filter(node => is_wired(rig, node))
}

// One step's worth of wires, before it's put into words.
data Sending { from: Node, targets: List<Node> }

spec fn gives(sendings: [Sending], wire: Wire) -> Bool {
  any sending in sendings { sending.from == wire.from and sending.targets.has(wire.to) }
}

fn sendings_on(rig: Rig, computer: Computer) -> List<Sending> {
  // She's given every wire that's on this computer, and no other.
  claim every wire: Wire {
    gives(result, wire) == (rig.wires.has(wire) and rig.gear.output_of(wire.from) == computer)
  }

  // A step says "only to", so one that left out a target would have her unplug it.
  claim every sending in result {
    every wire in rig.wires { wire.from != sending.from or sending.targets.has(wire.to) }
  }

  // A sound that goes nowhere still has a step, or it would play wherever it did before.
  claim every id, sound in rig.gear.sounds {
    sound.computer != computer or any sending in result { sending.from == :sound(id) }
  }

  senders = rig.gear.nodes().filter(node => {
    rig.gear.output_of(node) == computer and (node is :sound(_) or is_wired(rig, node))
  })

  senders.map(from => Sending { from, targets: targets_of(rig, from) })
}

fn targets_of(rig: Rig, from: Node) -> List<Node> {
  claim every to: Node { result.has(to) == rig.wires.has(Wire { from, to }) }

  rig.gear.nodes().filter(to => rig.wires.has(Wire { from, to }))
}

// So between them, the two computers' steps give the whole plan.
pub proof fn every_wire_is_on_a_computer(rig: Rig) {
  claim every wire in rig.wires { rig.gear.output_of(wire.from) is not none }
}

fn cable_steps(rig: Rig) -> List<Text> {
  cables_to_connect(rig).map(cable => {
    place = rig.gear.place_of(cable) else panic("a cable has a place")
    "Connect {listed(rig, [cable])} from the {place.input.label} to the {place.output.label}."
  })
}

fn computer_steps(rig: Rig, computer: Computer) -> List<Text> {
  var steps = List<Text>()
  channels = channels_to_set_up(rig, computer)
  if not channels.is_empty() {
    steps.push(
      "Set up {channels.size.with_noun("channel", "channels")} in the mixer: {listed(rig, channels)}."
    )
  }

  steps + sendings_on(rig, computer).map(it => sending_step(rig, it.from, it.targets))
}

fn sending_step(rig: Rig, from: Node, targets: [Node]) -> Text {
  if targets.is_empty() { return "Send {listed(rig, [from])} nowhere." }
  "Send {listed(rig, [from])} only to {listed(rig, targets)}."
}

fn listed(rig: Rig, nodes: [Node]) -> Text {
  list_of(nodes.map(node => if node is :listener(listener) {
    Text(device_of(listener))
  } else {
    as_one_item(rig.name(node))
  }))
}

// A name such as "Mic and Desktop" goes in quotes, or she'd take it for other things.
fn as_one_item(name: Str) -> Text {
  reading = reading_of(name)
  is_misleading = reading.has(',')
    or " {reading} ".contains(" and ")
    or Listener.all.any(it => device_of(it) == reading)
  if is_misleading { "“{name}”" } else { name }
}

fn scene_stage(rig: Rig, scene: Scene) -> Stage {
  mutes = switches_of(rig, scene).map(it => switch_step(rig, it))
  checks = Listener.all.flat_map(listener => sound_checks(rig, scene, listener))
  title: Text = if not mutes.is_empty() {
    "Mutes and sound check for {scene.name}"
  } else if rig.scenes.size > 1 {
    "Sound check for {scene.name}"
  } else {
    "Sound check"
  }

  Stage { title, steps: mutes + checks, scene: scene.id }
}

// One mute to turn on or off, before it's put into words.
data Switch { node: Node, is_muted: Bool }

fn switches_of(rig: Rig, scene: Scene) -> List<Switch> {
  // She ends up with just this scene's mutes, whichever scene she comes from.
  claim every switch in result { switch.is_muted == scene.mutes.has(switch.node) }
  claim every node: Node {
    (any switch in result { switch.node == node })
      == any other in rig.scenes { other.mutes.has(node) }
  }

  nodes = rig.gear.nodes().filter(node => rig.scenes.any(other => other.mutes.has(node)))
  nodes
    .map(node => Switch { node, is_muted: scene.mutes.has(node) })
    // Muting comes first, so that nothing gets out on the way from one scene to the next.
    .sorted_by(switch => not switch.is_muted)
}

fn switch_step(rig: Rig, switch: Switch) -> Text {
  "{if switch.is_muted { "Mute" } else { "Unmute" }} {listed(rig, [switch.node])}."
}

// These go by what she wants and not by the wires, so that they'd catch a fault in the plan too.
fn sound_checks(rig: Rig, scene: Scene, listener: Listener) -> List<Text> {
  var checks = List<Text>()
  if sounds_wished(rig, scene, listener, :hear) is some(wanted) {
    checks.push("In {device_of(listener)}, listen for {wanted}.")
  }

  if sounds_wished(rig, scene, listener, :not_hear) is some(unwanted) {
    checks.push("In {device_of(listener)}, make sure that {unwanted} can't be heard.")
  }

  checks
}

fn sounds_wished(rig: Rig, scene: Scene, listener: Listener, wish: Wish) -> Text? {
  sounds = rig.gear.sounds
  ids = sounds.keys().filter(id => sounds[id].wish(scene.wishes[id], listener) == wish)
  if ids.is_empty() { none } else { listed(rig, ids.map(id => Node.sound(id))) }
}

// What a step's tick is saved under, since two scenes can have steps with the same words. The scene
// that a plan starts with goes by the words alone, so that ticks from before there were scenes
// still count.
pub fn tick_name(scene: SceneId?, step: Str) -> Text {
  if scene is some(id) and id != first_scene_id { "{id}: {step}" } else { step }
}

// What a step's words leave unsaid: where it's done, or which wires and mutes a sound check tries.
// Contexts are saved with the ticks, and those from before there were mutes say `through`. So a
// check with no mute on its way is still `through`, or those ticks would no longer match.
pub type Context = on(Computer) | through(Set<Wire>) | through_mutes(Set<Wire>, Set<Node>)

// The keys are the ticks' names.
pub fn contexts_of(rig: Rig) -> Map<Text, Context> {
  var contexts = Map<Text, Context>()
  for computer in Computer.all {
    for step in computer_steps(rig, computer) { contexts[step] = :on(computer) }
  }

  for scene in rig.scenes {
    for switch in switches_of(rig, scene) {
      computer = rig.gear.output_of(switch.node) else panic("a listener can't be muted")
      contexts[tick_name(scene.id, switch_step(rig, switch))] = :on(computer)
    }

    for listener in Listener.all {
      context = check_context(rig, scene, listener)
      for step in sound_checks(rig, scene, listener) {
        contexts[tick_name(scene.id, step)] = context
      }
    }
  }

  contexts
}

fn check_context(rig: Rig, scene: Scene, listener: Listener) -> Context {
  sources = upstream(rig.wires, :listener(listener))
  wires = Set.of(rig.wires.filter(wire => sources.has(wire.to)))
  mutes = scene.mutes.filter(node => sources.has(node))
  if mutes.is_empty() { :through(wires) } else { :through_mutes(wires, mutes) }
}

pub fn as_text(stages: [Stage], done_names: [Text]) -> Text {
  stages
    .map(stage => {
      lines = stage.steps.map(step => {
        is_done = done_names.has(tick_name(stage.scene, step))
        "[{if is_done { "x" } else { " " }}] {step}\n"
      })

      "{stage.title}\n{lines.join("")}"
    })
    .join("\n")
}
