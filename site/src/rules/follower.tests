// Someone who knows the gear's names, and sets it up from the checklist's words alone.
import ./examples { named }
import ./gear { Computer, Listener, Node, Place, Wire, Wish }
import ./rig { Rig }

const devices: List<(Text, Listener)> = [
  ("your headphones", :you),
  ("the chat app's microphone input", :teammates),
  ("the stream's audio track", :viewers),
  ("the recording's audio track", :recording),
]

type Studio {
  // This has the names, and no wires.
  labels: Rig,
  seat: Computer? = none,
  places: Map<Node, Place> = Map(),
  sent: Map<Node, List<Node>> = Map(),
  parts: List<Part> = [],
}

// What she did for one scene. Its name is left out if it's the only one and has no mutes.
data Part {
  name: Text?,
  switched: Map<Node, Bool> = Map(),
  checks: Map<(Node, Node), Wish> = Map(),
}

fn Studio.part(self) -> edit Part { @parts[@parts.size - 1] }

fn Studio.read_list(self, list: Str) -> List<Node> {
  list.replace(" and ", ", ").split_text(", ").map(name => {
    if devices.first_where(it => it.0 == name) is some((_, listener)) {
      Node.listener(listener)
    } else {
      named(@labels, name)
    }
  })
}

fn Studio.read(self, name: Str) -> Node {
  [node] = @read_list(name) else panic("{name} isn't one name")
  node
}

// Returns the words at each * of the pattern, if the line fits it.
fn blanks(line: Str, pattern: Str) -> List<Text>? {
  parts = pattern.split('*').list()
  var rest: Text = try line.strip_prefix(parts[0])
  var found = List<Text>()
  for part in parts[1..] {
    (blank, after) = rest.cut_text(part)
    found.push(blank)
    rest = Text(try after)
  }

  if rest.is_empty() { found } else { none }
}

fn Studio.follow(edit self, line: Str) {
  if line == "Between the computers" {
    @seat = none
  } else if line.lower_ascii().contains("sound check") {
    @seat = none
    @parts.push(Part { name: line.cut_text(" for ").1.map(name => Text(name)) })
  } else if blanks(line, "Mute *.") is some([name]) {
    @switch(@read(name), true)
  } else if blanks(line, "Unmute *.") is some([name]) {
    @switch(@read(name), false)
  } else if line == "On the Gaming PC" {
    @seat = :gaming
  } else if line == "On the Streaming PC" {
    @seat = :streaming
  } else if blanks(line, "Connect * from the Gaming PC to the Streaming PC.") is some([cable]) {
    @places[@read(cable)] = :cable_to_streaming
  } else if blanks(line, "Connect * from the Streaming PC to the Gaming PC.") is some([cable]) {
    @places[@read(cable)] = :cable_to_gaming
  } else if blanks(line, "Set up * * in the mixer: *.") is some([count, _, names]) {
    channels = @read_list(names)
    expect count == "{channels.size}" and @seat is not none
    for channel in channels {
      @places[channel] = if @seat == :gaming { :gaming_mixer } else { :streaming_mixer }
    }
  } else if blanks(line, "Send * only to *.") is some([from, targets]) {
    @send(@read(from), @read_list(targets))
  } else if blanks(line, "Send * nowhere.") is some([from]) {
    @send(@read(from), [])
  } else if blanks(line, "In *, listen for *.") is some([device, sounds]) {
    for sound in @read_list(sounds) { @check(sound, @read(device), :hear) }
  } else if blanks(line, "In *, make sure that * can't be heard.") is some([device, sounds]) {
    for sound in @read_list(sounds) { @check(sound, @read(device), :not_hear) }
  } else {
    panic("can't follow {line}")
  }
}

fn Studio.switch(edit self, node: Node, is_muted: Bool) { @part().switched[node] = is_muted }

fn Studio.check(edit self, sound: Node, listener: Node, wish: Wish) {
  @part().checks[(sound, listener)] = wish
}

// She has to be at the right computer, with the channels already there, and is only told once.
fn Studio.send(edit self, from: Node, targets: List<Node>) {
  expect @labels.gear.output_of(from) == @seat and not @sent.has(from)
  expect (targets + [from]).all(node => node is not :channel(_) or @places.has(node))
  @sent[from] = targets
}

// `lines` has the checklist's headings and steps, in order.
pub fn expect_to_build(rig: Rig, lines: [Text]) {
  var studio = Studio { labels: Rig(rig.gear) }
  var seen = Set<(Int, Text)>()
  for line in lines {
    studio.follow(line)

    // A tick goes by its step's scene and words, so two alike would be ticked together.
    expect seen.add((studio.parts.size, line))
  }

  wires = studio.sent.keys().flat_map(from => studio.sent[from].map(to => Wire { from, to }))
  expect Set.of(wires) == Set.of(rig.wires) and wires.size == rig.wires.size
  for node, place in studio.places {
    expect rig.gear.place_of(node) == place and wires.any(it => it.from == node or it.to == node)
  }

  expect rig.gear.sounds.all((id, _) => studio.sent.has(:sound(id)))
  for scene in rig.scenes {
    part = studio.parts.first_where(it => it.name == scene.name or rig.scenes.size == 1)
      else Part { name: none }
    for node in rig.gear.nodes() {
      is_ever_muted = rig.scenes.any(it => it.mutes.has(node))
      expect part.switched.get(node)
        == if is_ever_muted { some(scene.mutes.has(node)) } else { none }
    }

    for id, sound in rig.gear.sounds {
      for listener in Listener.all {
        expect (part.checks.get((:sound(id), :listener(listener))) else :either)
          == sound.wish(scene.wishes[id], listener)
      }
    }
  }
}
