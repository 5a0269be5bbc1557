// The setup checklist, which turns a rig into things to do.
import ./gear { Computer, Listener, Node, Wire, Wish }
import ./rig { Rig }
import ./words { device_of, list_of, names_of }

pub data Stage { key title: Text, steps: List<Text> }

pub fn stages_of(rig: Rig) -> List<Stage> {
  var stages: List<Stage> = [Stage { title: "Between the computers", steps: cable_steps(rig) }]
  for computer in Computer.all {
    stages.push(Stage { title: "On the {computer.label}", steps: computer_steps(rig, computer) })
  }

  checks = Listener.all.flat_map(listener => sound_checks(rig, listener))
  stages.push(Stage { title: "Sound check", steps: checks })
  stages.filter(stage => not stage.steps.is_empty())
}

fn is_wired(rig: Rig, node: Node) -> Bool {
  rig.wires.any(wire => wire.from == node or wire.to == node)
}

fn cable_steps(rig: Rig) -> List<Text> {
  rig.gear.nodes().filter_map(node => {
    place = try rig.gear.place_of(node)
    if not place.is_cable() or not is_wired(rig, node) { return none }
    some("Connect {rig.name(node)} from the {place.input.label} to the {place.output.label}.")
  })
}

fn computer_steps(rig: Rig, computer: Computer) -> List<Text> {
  var steps = List<Text>()
  channels = rig.gear.mixer_channels(computer).filter(node => is_wired(rig, node))
  if not channels.is_empty() {
    steps.push(
      "Set up {channels.size.with_noun("channel", "channels")} in the mixer: {names_of(rig, channels)}."
    )
  }

  for node in rig.gear.nodes() {
    if rig.gear.output_of(node) == computer and (node is :sound(_) or is_wired(rig, node)) {
      steps.push(sending_step(rig, node))
    }
  }

  steps
}

fn sending_step(rig: Rig, from: Node) -> Text {
  targets = rig.gear.nodes().filter(to => rig.wires.has(Wire { from, to }))
  if targets.is_empty() { return "Send {rig.name(from)} nowhere." }

  names = targets.map(to => if to is :listener(listener) {
    Text(device_of(listener))
  } else {
    rig.name(to)
  })

  "Send {rig.name(from)} only to {list_of(names)}."
}

// These go by what she wants and not by the wires, so that they'd catch a fault in the plan too.
fn sound_checks(rig: Rig, listener: Listener) -> List<Text> {
  var checks = List<Text>()
  if sounds_wished(rig, listener, :hear) is some(wanted) {
    checks.push("In {device_of(listener)}, listen for {wanted}.")
  }

  if sounds_wished(rig, listener, :not_hear) is some(unwanted) {
    checks.push("In {device_of(listener)}, make sure that {unwanted} can't be heard.")
  }

  checks
}

fn sounds_wished(rig: Rig, listener: Listener, wish: Wish) -> Text? {
  sounds = rig.gear.sounds.values().filter(sound => sound.wish(listener) == wish)
  if sounds.is_empty() { none } else { list_of(sounds.map(sound => Text(sound.name))) }
}

pub fn as_text(stages: [Stage], done: [Text]) -> Text {
  stages
    .map(stage => {
      lines = stage.steps.map(step => "[{if done.has(step) { "x" } else { " " }}] {step}\n")
      "{stage.title}\n{lines.join("")}"
    })
    .join("\n")
}
