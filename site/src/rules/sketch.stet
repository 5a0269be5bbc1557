// A rig's wiring as rows of bits, which a search can copy and judge many thousands of times.
import ./gear { Gear, Listener, Node, Wire, max_channels, max_sounds }
import ./scene { Scene }

const first_channel = max_sounds
const first_listener = max_sounds + max_channels
const pin_count = first_listener + 4

// Each node has a pin: first the sounds, then the channels, and then the listeners.
pub type Pin = Int where 0 <= it < pin_count
pub type Link = (Pin, Pin)

pub fn pin_of(node: Node) -> Pin {
  match node {
    :sound(id) => id
    :channel(id) => first_channel + id
    :listener(listener) => first_listener + Int(listener)
  }
}

pub fn node_at(pin: Pin) -> Node {
  if pin < first_channel { return :sound(pin) }
  if pin < first_listener { return :channel(pin - first_channel) }
  :listener(Listener.all[pin - first_listener])
}

fn bit(pin: Pin) -> u32 { u32(1) << pin }

// Row `from` has the bit `to` for each link.
pub type Sketch { rows: [u32; pin_count] = [0; pin_count] }

pub fn Sketch.new(wires: [Wire]) -> Sketch {
  var sketch = Sketch {}
  for wire in wires { sketch.rows[pin_of(wire.from)] |= bit(pin_of(wire.to)) }
  sketch
}

pub fn Sketch.has(self, from: Pin, to: Pin) -> Bool { (@rows[from] & bit(to)) != 0 }

pub fn Sketch.toggled(take self, links: [Link]) -> Sketch {
  for (from, to) in links { @rows[from] ^= bit(to) }
  self
}

pub fn Sketch.links(self) -> List<Link> {
  var links = List<Link>()
  for from in 0..first_listener {
    for to in first_channel..pin_count {
      if @has(from, to) { links.push((from, to)) }
    }
  }

  links
}

pub fn Sketch.wires(self) -> List<Wire> {
  @links().map(((from, to)) => Wire { from: node_at(from), to: node_at(to) })
}

// Links each pin to all that it leads to, by Warshall's algorithm.
pub fn Sketch.reach(take self) -> Sketch {
  for via in first_channel..first_listener {
    if @rows[via] == 0 { continue }
    for from in 0..first_listener {
      if @has(from, via) { @rows[from] |= @rows[via] }
    }
  }

  self
}

pub type FlawKind = feedback | unwanted | echo | doubled | missing

// For feedback, `from` and `to` are the same channel.
pub data Flaw { kind: FlawKind, from: Pin, to: Pin }

// This agrees with the report whenever there are no loops.
pub fn Sketch.flaws(self, gear: Gear, scene: Scene) -> List<Flaw> {
  reach = @reach()
  var flaws = List<Flaw>()
  for pin in first_channel..first_listener {
    if reach.has(pin, pin) { flaws.push(Flaw { kind: :feedback, from: pin, to: pin }) }
  }

  for from, sound in gear.sounds {
    doubled = @reached_twice(reach, from)
    for listener in Listener.all {
      (to, wish) = (pin_of(:listener(listener)), sound.wish(scene.wishes[from], listener))
      is_heard = reach.has(from, to)
      if is_heard and wish == :not_hear { flaws.push(Flaw { kind: :unwanted, from, to }) }
      if not is_heard and wish == :hear { flaws.push(Flaw { kind: :missing, from, to }) }
      if (doubled & bit(to)) != 0 { flaws.push(Flaw { kind: :doubled, from, to }) }
      if sound.kind == :voice and listener == :you and crosses_cable(gear, reach, from, to) {
        flaws.push(Flaw { kind: :echo, from, to })
      }
    }
  }

  flaws
}

// A sound is doubled wherever two of its wires meet, and from there on.
fn Sketch.reached_twice(self, reach: Sketch, sound: Pin) -> u32 {
  var once = @rows[sound], twice: u32 = 0
  for channel in first_channel..first_listener {
    if not reach.has(sound, channel) { continue }
    twice |= once & @rows[channel]
    once |= @rows[channel]
  }

  for channel in first_channel..first_listener {
    if (twice & bit(channel)) != 0 { twice |= reach.rows[channel] }
  }

  twice
}

fn crosses_cable(gear: Gear, reach: Sketch, from: Pin, to: Pin) -> Bool {
  gear.channels.any((id, channel) => {
    pin = pin_of(:channel(id))
    channel.place.is_cable() and reach.has(from, pin) and reach.has(pin, to)
  })
}
