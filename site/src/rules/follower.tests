// Someone who knows the gear's names, and sets it up from the checklist's words alone.
import ./examples { named }
import ./gear { Computer, Listener, Node, Place, Wire, Wish }
import ./rig { Rig }

const devices: List<(Text, Listener)> = [
  ("your headphones", :you),
  ("the chat app's microphone input", :teammates),
  ("the stream's audio track", :viewers),
  ("the recording's audio track", :recording),
]

type Studio {
  // This has the names, and no wires.
  labels: Rig,
  seat: Computer? = none,
  places: Map<Node, Place> = Map(),
  sent: Map<Node, List<Node>> = Map(),
  checks: Map<(Node, Node), Wish> = Map(),
}

fn Studio.read_list(self, list: Str) -> List<Node> {
  list.replace(" and ", ", ").split_text(", ").map(name => {
    if devices.first_where(it => it.0 == name) is some((_, listener)) {
      Node.listener(listener)
    } else {
      named(@labels, name)
    }
  })
}

fn Studio.read(self, name: Str) -> Node {
  [node] = @read_list(name) else panic("{name} isn't one name")
  node
}

// Returns the words at each * of the pattern, if the line fits it.
fn blanks(line: Str, pattern: Str) -> List<Text>? {
  parts = pattern.split('*').list()
  var rest: Text = try line.strip_prefix(parts[0])
  var found = List<Text>()
  for part in parts[1..] {
    (blank, after) = rest.cut_text(part)
    found.push(blank)
    rest = Text(try after)
  }

  if rest.is_empty() { found } else { none }
}

fn Studio.follow(edit self, line: Str) {
  if line == "Between the computers" or line == "Sound check" {
    @seat = none
  } else if line == "On the Gaming PC" {
    @seat = :gaming
  } else if line == "On the Streaming PC" {
    @seat = :streaming
  } else if blanks(line, "Connect * from the Gaming PC to the Streaming PC.") is some([cable]) {
    @places[@read(cable)] = :cable_to_streaming
  } else if blanks(line, "Connect * from the Streaming PC to the Gaming PC.") is some([cable]) {
    @places[@read(cable)] = :cable_to_gaming
  } else if blanks(line, "Set up * * in the mixer: *.") is some([count, _, names]) {
    channels = @read_list(names)
    expect count == "{channels.size}" and @seat is not none
    for channel in channels {
      @places[channel] = if @seat == :gaming { :gaming_mixer } else { :streaming_mixer }
    }
  } else if blanks(line, "Send * only to *.") is some([from, targets]) {
    @send(@read(from), @read_list(targets))
  } else if blanks(line, "Send * nowhere.") is some([from]) {
    @send(@read(from), [])
  } else if blanks(line, "In *, listen for *.") is some([device, sounds]) {
    for sound in @read_list(sounds) { @checks[(sound, @read(device))] = :hear }
  } else if blanks(line, "In *, make sure that * can't be heard.") is some([device, sounds]) {
    for sound in @read_list(sounds) { @checks[(sound, @read(device))] = :not_hear }
  } else {
    panic("can't follow {line}")
  }
}

// She has to be at the right computer, with the channels already there, and is only told once.
fn Studio.send(edit self, from: Node, targets: List<Node>) {
  expect @labels.gear.output_of(from) == @seat and not @sent.has(from)
  expect (targets + [from]).all(node => node is not :channel(_) or @places.has(node))
  @sent[from] = targets
}

// `lines` has the checklist's headings and steps, in order.
pub fn expect_to_build(rig: Rig, lines: [Text]) {
  var studio = Studio { labels: Rig(rig.gear) }
  for line in lines { studio.follow(line) }

  wires = studio.sent.keys().flat_map(from => studio.sent[from].map(to => Wire { from, to }))
  expect Set.of(wires) == Set.of(rig.wires) and wires.size == rig.wires.size
  for node, place in studio.places {
    expect rig.gear.place_of(node) == place and wires.any(it => it.from == node or it.to == node)
  }

  for id, sound in rig.gear.sounds {
    expect studio.sent.has(:sound(id))
    for listener in Listener.all {
      expect (studio.checks.get((:sound(id), :listener(listener))) else :either)
        == sound.wish(rig.scenes[0].wishes[id], listener)
    }
  }

  // A tick goes by its step's words, so two alike would be ticked together.
  expect Set.of(lines).size == lines.size
}
