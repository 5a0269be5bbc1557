// A rig's wires and mutes as rows of bits, which a search can copy and judge thousands of times.
import ./gear { Listener, Node, SoundId, Wire, max_channels, max_sounds }
import ./rig { Rig }
import ./scene { Scene, max_scenes }

const first_channel = max_sounds
const first_listener = max_sounds + max_channels
const pin_count = first_listener + 4

// Each node has a pin: first the sounds, then the channels, and then the listeners.
pub type Pin = Int where 0 <= it < pin_count

// This has a bit for each pin. A browser copies a list of Ints much sooner than one of u32s.
pub type Bits = Int where 0 <= it < 1 << pin_count

// Each pin has a row, and after those each scene has one.
const row_count = pin_count + max_scenes
pub type Row = Int where 0 <= it < row_count

// A link from a pin's row is a wire, and one from a scene's row is a mute.
pub type Link = (Row, Pin)

pub fn mute_link(at: Int, pin: Pin) -> Link { (pin_count + at, pin) }

// This has a bit for each scene's position.
pub type SceneBits = Bits

pub fn positions_in(scenes: SceneBits) -> List<Int> {
  List.filled_by(max_scenes, at => at).filter(at => (scenes & bit(at)) != 0)
}

pub fn pin_of(node: Node) -> Pin {
  match node {
    :sound(id) => id
    :channel(id) => first_channel + id
    :listener(listener) => first_listener + Int(listener)
  }
}

pub fn node_at(pin: Pin) -> Node {
  if pin < first_channel { return :sound(pin) }
  if pin < first_listener { return :channel(pin - first_channel) }
  :listener(Listener.all[pin - first_listener])
}

pub fn bit(pin: Pin) -> Bits { 1 << pin }

// Row `from` has the bit `to` for each link.
pub type Sketch { rows: [Bits; row_count] = [0; row_count] }

pub fn Sketch.new(wires: [Wire], scenes: [Scene] = []) -> Sketch {
  var sketch = Sketch {}
  for wire in wires { sketch.rows[pin_of(wire.from)] |= bit(pin_of(wire.to)) }
  for at, scene in scenes {
    for node in scene.mutes { sketch.rows[pin_count + at] |= bit(pin_of(node)) }
  }

  sketch
}

pub fn Sketch.has(self, from: Row, to: Pin) -> Bool { (@rows[from] & bit(to)) != 0 }

pub fn Sketch.is_muted(self, at: Int, pin: Pin) -> Bool { @has(pin_count + at, pin) }

pub fn Sketch.toggled(take self, links: [Link]) -> Sketch {
  for (from, to) in links { @rows[from] ^= bit(to) }
  self
}

// Returns just the wires.
pub fn Sketch.links(self) -> List<Link> {
  var links = List<Link>()
  for from in 0..first_listener {
    for to in first_channel..pin_count {
      if @has(from, to) { links.push((from, to)) }
    }
  }

  links
}

pub fn Sketch.wires(self) -> List<Wire> {
  @links().map(((from, to)) => Wire { from: node_at(from), to: node_at(to) })
}

pub fn Sketch.has_mutes(self) -> Bool { @rows[pin_count..].any(row => row != 0) }

pub fn Sketch.mute_links(self) -> List<Link> {
  var links = List<Link>()
  for from in pin_count..row_count {
    for to in 0..first_listener {
      if @has(from, to) { links.push((from, to)) }
    }
  }

  links
}

pub fn Sketch.mutes(self, at: Int) -> Set<Node> {
  Set.of(@mute_links().filter(((row, _)) => row == pin_count + at).map(((_, pin)) => node_at(pin)))
}

// Links each pin to all that it leads to, in a scene or else with every mute off.
pub fn Sketch.reach(self, at: Int? = none) -> Sketch {
  var reach = copy self
  reach.retrace(self, at)
  reach
}

// Becomes the reach of a sketch, by Warshall's algorithm. In a browser, that's quicker than making
// a new one.
fn Sketch.retrace(edit self, sketch: Sketch, at: Int?) {
  mutes: Bits = if at is some(scene) { sketch.rows[pin_count + scene] } else { 0 }
  for pin in 0..first_listener {
    @rows[pin] = if (mutes & bit(pin)) == 0 { sketch.rows[pin] } else { 0 }
  }

  for via in first_channel..first_listener {
    (onward, via_bit) = (@rows[via], bit(via))
    if onward == 0 { continue }
    for from in 0..first_listener {
      if (@rows[from] & via_bit) != 0 { @rows[from] |= onward }
    }
  }
}

pub type FlawKind = feedback | unwanted | echo | doubled | missing

// For feedback, `from` and `to` are the same channel.
pub data Flaw { kind: FlawKind, from: Pin, to: Pin, scenes: SceneBits }

// They're the same flaw, in at least one scene.
pub fn Flaw.overlaps(self, other: Flaw) -> Bool {
  @slot() == other.slot() and (@scenes & other.scenes) != 0
}

// This has the scenes of each flaw, at its slot.
pub type FlawSet { scenes: List<SceneBits> }

// Only feedback doesn't end at a listener, and its `from` is enough to tell it by.
fn Flaw.slot(self) -> Int { (Int(@kind) * pin_count + @from) * 4 + @to % 4 }

pub fn FlawSet.new(flaws: [Flaw]) -> FlawSet {
  var scenes = List.filled(FlawKind.all.size * pin_count * 4, Bits(0))
  for flaw in flaws { scenes[flaw.slot()] |= flaw.scenes }
  FlawSet { scenes }
}

// Leaves each flaw with just the scenes that the set doesn't have it in.
pub fn without(take flaws: List<Flaw>, others: FlawSet) -> List<Flaw> {
  for edit flaw in flaws { flaw.scenes &= ~others.scenes[flaw.slot()] }
  flaws.retain(flaw => flaw.scenes != 0)
  flaws
}

// The scenes in which a listener should hear a sound, and those in which they shouldn't.
data Goal {
  from: Pin,
  to: Pin,
  wanted: SceneBits,
  unwanted: SceneBits,
  is_secret: Bool,
  can_echo: Bool,
}

// What a sketch is judged against. Each sound has a goal for each listener, in their order.
pub type Goals { list: List<Goal>, scene_count: Int, cables: List<Pin> }

pub fn Goals.new(rig: Rig) -> Goals {
  Goals {
    list: rig.gear.sounds.keys().flat_map(id => Listener.all.map(it => goal_of(rig, id, it))),
    scene_count: rig.scenes.size,
    cables: rig.gear.cables().map(pin_of),
  }
}

fn goal_of(rig: Rig, id: SoundId, listener: Listener) -> Goal {
  sound = rig.gear.sounds[id]
  var wanted: SceneBits = 0, unwanted: SceneBits = 0
  for at, scene in rig.scenes {
    match sound.wish(scene.wishes[id], listener) {
      :hear => wanted |= bit(at)
      :not_hear => unwanted |= bit(at)
      :either => {}
    }
  }

  Goal {
    from: pin_of(:sound(id)),
    to: pin_of(:listener(listener)),
    wanted,
    unwanted,
    is_secret: sound.is_secret_from(listener),
    can_echo: sound.kind == :voice and listener == :you,
  }
}

// This agrees with the scenes' reports whenever there are no loops. Loops and secrets go by the
// wires alone, so those flaws are in every scene.
pub fn Sketch.flaws(self, goals: Goals) -> List<Flaw> {
  all_scenes = bit(goals.scene_count) - 1
  var reach = @reach(), flaws = List<Flaw>()
  for pin in first_channel..first_listener {
    if reach.has(pin, pin) { note(edit flaws, :feedback, pin, pin, all_scenes) }
  }

  var outcomes = goals.list.map(goal => Outcome {
    heard: if goal.is_secret and reach.has(goal.from, goal.to) { all_scenes } else { 0 },
  })

  for at in 0..goals.scene_count {
    if at > 0 or @rows[pin_count] != 0 { reach.retrace(self, at) }
    @listen(reach, goals, bit(at), edit outcomes)
  }

  for i, goal in goals.list {
    outcome = outcomes[i]
    note(edit flaws, :unwanted, goal.from, goal.to, goal.unwanted & outcome.heard)
    note(edit flaws, :missing, goal.from, goal.to, goal.wanted & ~outcome.heard)
    note(edit flaws, :doubled, goal.from, goal.to, outcome.doubled)
    note(edit flaws, :echo, goal.from, goal.to, outcome.late)
  }

  flaws
}

// The scenes in which a goal's sound is heard, is heard twice, and echoes.
data Outcome { heard: SceneBits, doubled: SceneBits = 0, late: SceneBits = 0 }

// Adds one scene, which has this reach, to each goal's outcome.
fn Sketch.listen(
  self,
  reach: Sketch,
  goals: Goals,
  scene: SceneBits,
  edit outcomes: List<Outcome>,
) {
  var twice: Bits = 0
  for i, goal in goals.list {
    (from, to) = (goal.from, goal.to)
    if to == first_listener { twice = @reached_twice(reach, from) }
    if not reach.has(from, to) { continue }

    edit outcome = outcomes[i]
    outcome.heard |= scene
    if (twice & bit(to)) != 0 { outcome.doubled |= scene }
    if goal.can_echo and goals.cables.any(it => reach.has(from, it) and reach.has(it, to)) {
      outcome.late |= scene
    }
  }
}

fn note(edit flaws: List<Flaw>, kind: FlawKind, from: Pin, to: Pin, scenes: SceneBits) {
  if scenes != 0 { flaws.push(Flaw { kind, from, to, scenes }) }
}

// A sound is doubled wherever two of its open wires meet, and from there on.
fn Sketch.reached_twice(self, reach: Sketch, sound: Pin) -> Bits {
  reached = reach.rows[sound]
  var once = @rows[sound], twice: Bits = 0
  for channel in first_channel..first_listener {
    if (reached & bit(channel)) == 0 { continue }

    // A muted channel reaches nothing.
    open = @rows[channel] & reach.rows[channel]
    twice |= once & open
    once |= open
  }

  if twice == 0 { return 0 }
  for channel in first_channel..first_listener {
    if (twice & bit(channel)) != 0 { twice |= reach.rows[channel] }
  }

  twice
}
