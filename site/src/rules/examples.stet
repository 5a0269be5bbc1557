// Rigs to start from.
import ./gear { Computer, Listener, Node, Place, SoundKind, Wire }
import ./rig { Rig }

pub table Example | title: Str           | summary: Str {
  first_night     | "First night"        | "Wired in a hurry, with five classic mistakes"
  howl            | "The howl"           | "Listening to your own stream makes a loop"
  cable_short     | "One cable short"    | "Team chat on the stream, but not the recording"
  hot_mic         | "Hot mic"            | "Your voice stays on the stream during a break"
  tidy            | "Ready to go live"   | "Everyone hears just what they should"
  unwired         | "Start from scratch" | "Five sounds, a few channels and no wires"
}

pub fn Example.rig(self) -> Rig {
  match self {
    :first_night => first_night()
    :howl => howl()
    :cable_short => cable_short()
    :hot_mic => hot_mic()
    :tidy => tidy()
    :unwired => unwired()
  }
}

fn unwired() -> Rig {
  var rig = Rig()
  for kind in [SoundKind.voice, :game, :chat] { rig.add_sound(kind, :gaming) }
  for kind in [SoundKind.music, :alerts] { rig.add_sound(kind, :streaming) }
  add_channels(edit rig, :gaming_mixer, ["Mic", "Desktop", "Headset"])
  add_channels(edit rig, :cable_to_gaming, ["Return cable"])
  add_channels(edit rig, :cable_to_streaming, ["Capture card", "Aux cable"])
  add_channels(edit rig, :streaming_mixer, ["Monitor", "Media", "Stream mix"])
  rig
}

// These wires are right, and every other example builds on them.
fn half_wired() -> Rig {
  var rig = unwired()
  patch(edit rig, "Voice > Mic > Teammates")
  patch(edit rig, "Mic > Aux cable > Stream mix > Viewers")
  patch(edit rig, "Game > Desktop > Capture card > Stream mix > Recording")
  patch(edit rig, "Desktop > You")
  patch(edit rig, "Music > Monitor > Return cable > Headset > You")
  patch(edit rig, "Music > Media")
  patch(edit rig, "Alerts > Stream mix")
  rig
}

fn first_night() -> Rig {
  var rig = half_wired()
  call = rig.add_sound(:call, :gaming)
  name_new(edit rig, call, "Family call")
  patch(edit rig, "Family call > Desktop")
  patch(edit rig, "Team chat > Headset")
  patch(edit rig, "Team chat > Mic")
  patch(edit rig, "Voice > Desktop")
  patch(edit rig, "Media > Stream mix")
  rig
}

fn tidy() -> Rig {
  var rig = half_wired()
  patch(edit rig, "Team chat > Desktop")
  patch(edit rig, "Media > Viewers")
  patch(edit rig, "Alerts > Monitor")
  rig
}

fn howl() -> Rig {
  var rig = tidy()
  rig.disconnect(Wire { from: named(rig, "Return cable"), to: named(rig, "Headset") })
  patch(edit rig, "Stream mix > Return cable > Desktop")
  rig
}

// She wants her teammates on the stream but out of the recording, and one cable can't carry both
// mixes.
fn cable_short() -> Rig {
  var rig = tidy()
  rig.remove(named(rig, "Aux cable"))
  patch(edit rig, "Mic > Capture card")
  if named(rig, "Team chat") is :sound(chat) { rig.set_wish(0, chat, :recording, :not_hear) }
  rig
}

fn hot_mic() -> Rig {
  var rig = tidy()
  rig.add_scene(0, 1)
  rig.rename_scene(1, "Be right back") catch _ { panic("an example has a bad name") }
  if named(rig, "Voice") is :sound(voice) {
    for listener in [Listener.viewers, :recording] { rig.set_wish(1, voice, listener, :not_hear) }
  }

  rig
}

fn add_channels(edit rig: Rig, place: Place, names: [Str]) {
  for name in names {
    channel = rig.add_channel(place)
    name_new(edit rig, channel, name)
  }
}

fn name_new(edit rig: Rig, added: Node?, name: Str) {
  node = added else panic("an example is too large")
  rig.rename(node, name) catch _ { panic("an example has a bad name") }
}

pub fn named(rig: Rig, name: Str) -> Node {
  rig.node_named(name) else panic("nothing has that name")
}

// Wires up a chain of names, such as "Voice > Mic > You".
pub fn patch(edit rig: Rig, chain: Str) {
  nodes = chain.split('>').list().map(name => named(rig, name.trim()))
  for i in 1..nodes.size {
    wire = Wire { from: nodes[i - 1], to: nodes[i] }
    if not rig.gear.allows(wire) { panic("that wire isn't possible") }
    rig.connect(wire)
  }
}
