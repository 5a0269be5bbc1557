// The things in a studio, and which of them can be wired together.
import json { Json }

pub const max_sounds = 8
pub const max_channels = 16
pub const max_name_length = 24

pub type SoundId = Int where 0 <= it < max_sounds
pub type ChannelId = Int where 0 <= it < max_channels
pub type Name = Text where not it.is_blank() and it.char_count() <= max_name_length

pub table Computer | label: Str {
  gaming           | "Gaming PC"
  streaming        | "Streaming PC"
}

pub table Listener | label: Str  | is_public: Bool {
  you              | "You"       | false
  teammates        | "Teammates" | false
  viewers          | "Viewers"   | true
  recording        | "Recording" | true
}

pub table SoundKind | label: Str {
  voice             | "Voice"
  game              | "Game"
  music             | "Music"
  chat              | "Team chat"
  alerts            | "Alerts"
  call              | "Call"
  other             | "Other sound"
}

pub type Wish = hear | not_hear | either

pub data Wishes {
  you: Wish = :not_hear,
  teammates: Wish = :not_hear,
  viewers: Wish = :not_hear,
  recording: Wish = :not_hear,
}

pub fn Wishes.of(self, listener: Listener) -> edit Wish {
  match listener {
    :you => @you
    :teammates => @teammates
    :viewers => @viewers
    :recording => @recording
  }
}

pub data Sound {
  name: Name,
  kind: SoundKind,
  computer: Computer,
  is_private: Bool,
  is_hard_wired: Bool = false,
}

pub fn Sound.is_secret_from(self, listener: Listener) -> Bool { @is_private and listener.is_public }

// Whether this listener must not hear the sound, whatever was wished.
pub fn Sound.is_barred_from(self, listener: Listener) -> Bool {
  @is_secret_from(listener) or (@kind == :chat and listener == :teammates)
}

pub fn Sound.wish(self, wishes: Wishes, listener: Listener) -> Wish {
  if @is_barred_from(listener) { :not_hear } else { wishes.of(listener) }
}

// A cable is a channel whose two ends are on different computers.
pub table Place      | input: Computer | output: Computer {
  gaming_mixer       | :gaming         | :gaming
  streaming_mixer    | :streaming      | :streaming
  cable_to_streaming | :gaming         | :streaming
  cable_to_gaming    | :streaming      | :gaming
}

pub fn Place.is_cable(self) -> Bool { @input != @output }

pub fn Computer.mixer(self) -> Place {
  if self == :gaming { :gaming_mixer } else { :streaming_mixer }
}

pub data Channel { name: Name, place: Place, is_hard_wired: Bool = false }

pub type Node = sound(SoundId) | channel(ChannelId) | listener(Listener)
pub data Wire { from: Node, to: Node }

pub data Gear {
  sounds: Map<SoundId, Sound> = Map(),
  channels: Map<ChannelId, Channel> = Map(),
  headphones: Computer = :gaming,
  chat_app: Computer = :gaming,
}

pub Gear is Json
pub Wire is Json

pub fn Gear.computer_of(self, listener: Listener) -> Computer {
  match listener {
    :you => @headphones
    :teammates => @chat_app
    :viewers | :recording => :streaming
  }
}

pub spec fn Gear.has(self, node: Node) -> Bool {
  match node {
    :sound(id) => @sounds.has(id)
    :channel(id) => @channels.has(id)
    :listener(_) => true
  }
}

pub fn Gear.nodes(self) -> List<Node> {
  claim every node: Node { result.has(node) == @has(node) }

  sounds = @sounds.keys().map(id => Node.sound(id))
  channels = @channels.keys().map(id => Node.channel(id))
  sounds + channels + Listener.all.map(listener => Node.listener(listener))
}

pub fn Gear.can_mute(self, node: Node) -> Bool {
  match node {
    :sound(id) => @sounds.has(id)
    :channel(id) => @channels.has(id)
    :listener(_) => false
  }
}

// A suggestion leaves a hard-wired thing feeding just what it feeds now.
pub fn Gear.is_hard_wired(self, node: Node) -> Bool {
  match node {
    :sound(id) => @sounds.get(id)?.is_hard_wired == true
    :channel(id) => @channels.get(id)?.is_hard_wired == true
    :listener(_) => false
  }
}

// This is none for anything but one of this gear's channels.
pub fn Gear.place_of(self, node: Node) -> Place? {
  :channel(id) = node else return none
  @channels.get(id)?.place
}

pub fn Gear.is_cable(self, node: Node) -> Bool {
  @place_of(node) is some(place) and place.is_cable()
}

pub spec fn Gear.joins_computers(self, node: Node) -> Bool {
  node is :channel(id) and @channels.get(id)?.place is some(:cable_to_streaming | :cable_to_gaming)
}

pub fn Gear.cables(self) -> List<Node> {
  claim every node: Node { result.has(node) == @joins_computers(node) }

  @nodes().filter(node => @is_cable(node))
}

pub fn Gear.is_mixer_channel(self, node: Node) -> Bool {
  @place_of(node) is some(place) and not place.is_cable()
}

pub fn Gear.mixer_channels(self, computer: Computer) -> List<Node> {
  @nodes().filter(node => @is_mixer_channel(node) and @input_of(node) == computer)
}

pub fn Gear.output_of(self, node: Node) -> Computer? {
  if node is :sound(id) { @sounds.get(id)?.computer } else { @place_of(node)?.output }
}

fn Gear.input_of(self, node: Node) -> Computer? {
  if node is :listener(listener) { @computer_of(listener) } else { @place_of(node)?.input }
}

// A wire stays on one computer, and has a mixer channel at one end or both.
pub fn Gear.allows(self, wire: Wire) -> Bool {
  computer = @output_of(wire.from) else return false
  touches_mixer = @is_mixer_channel(wire.from) or @is_mixer_channel(wire.to)
  wire.from != wire.to and @input_of(wire.to) == computer and touches_mixer
}

pub fn Gear.possible_wires(self) -> List<Wire> {
  nodes = @nodes()
  nodes.flat_map(from => nodes.map(to => Wire { from, to })).filter(wire => @allows(wire))
}

// This is none if the node isn't part of this gear.
pub fn Gear.name_of(self, node: Node) -> Text? {
  match node {
    :sound(id) => (try @sounds.get(id)).name
    :channel(id) => (try @channels.get(id)).name
    :listener(listener) => listener.label
  }
}
