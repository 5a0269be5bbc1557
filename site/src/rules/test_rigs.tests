// Rigs for tests to try.
import random { Rng }
import unicode
import ./examples { Example, named, patch }
import ./gear {
  Channel, Computer, Gear, Listener, Node, Place, Sound, SoundId, SoundKind, Wire, Wish, Wishes,
  max_channels, max_sounds,
}
import ./model
import ./report { Report, diagnose }
import ./rig { Rig }
import ./scene { Scene, first_scene }

// "First night", as the page exported it before there were scenes.
pub const old_export: Str = embed "old_first_night.json"

// "Hot mic" with Game muted in Live, as the page exported it before things could be hard-wired.
pub const unmarked_export: Str = embed "old_hot_mic.json"

pub fn first_report(rig: Rig) -> Report { diagnose(rig, rig.scenes[0]) }

pub type Tweak = toggle(u8) | wish(SoundId, Listener, Wish) | make_private(SoundId)

pub fn tweaked(example: Example, tweaks: [Tweak]) -> Rig {
  var rig = example.rig()
  wires = rig.gear.possible_wires()
  for tweak in tweaks {
    match tweak {
      :toggle(number) => {
        // Generated numbers tend to be small, so they're spread out.
        wire = wires[Int(number) * 37 % wires.size]
        rig.toggle(wire)
      }
      :wish(id, listener, wish) => rig.set_wish(0, id, listener, wish)
      :make_private(id) => rig.set_private(id, true)
    }
  }

  rig
}

// The largest rig, with everything on one computer and wired to everything else.
pub fn tangle() -> Rig {
  var rig = Rig()
  for _ in 0..8 { rig.add_sound(:call, :streaming) }
  for _ in 0..16 { rig.add_channel(:streaming_mixer) }
  rig.move_to(:listener(:you), :streaming)
  rig.move_to(:listener(:teammates), :streaming)
  Rig(rig.gear, rig.gear.possible_wires())
}

// "Hot mic", once its suggestion has been applied.
pub fn cooled_mic() -> Rig {
  var rig = Example.hot_mic.rig()
  rig.set_muted(1, named(rig, "Aux cable"), true)
  rig
}

pub fn with_marks(take rig: Rig, names: [Str]) -> Rig {
  for name in names { rig.set_hard_wired(named(rig, name), true) }
  rig
}

// A rig whose only problem is a loop, which no sound gets into and nobody hears.
pub fn idle_loop() -> Rig {
  var rig = Example.tidy.rig()
  for _ in 0..2 { rig.add_channel(:gaming_mixer) }
  patch(edit rig, "Channel > Channel 2 > Channel")
  rig
}

// Returns the rig without its loops and private leaks, and the wires that had to be left out.
pub fn calmed(rig: Rig) -> (Rig, List<Wire>) {
  var calm = Rig(rig.gear, [], rig.scenes), strays = List<Wire>()
  for wire in rig.wires {
    calm.connect(wire)
    if model.has_loop_or_private_leak(calm) {
      calm.disconnect(wire)
      strays.push(wire)
    }
  }

  (calm, strays)
}

// Rigs with any gear on either computer, from empty to about a dozen channels.
pub fn random_rigs(seed: u32, count: Int) -> List<Rig> {
  var rng = random.new(seed), rigs = List<Rig>()
  for _ in 0..count {
    unwired = random_unwired(edit rng)
    rigs.push(Rig(unwired.gear, random_wires(edit rng, unwired.gear), unwired.scenes))
  }

  rigs
}

// The same, with one to six scenes that each have their own mutes and wishes.
pub fn staged_rigs(seed: u32, count: Int) -> List<Rig> {
  var rng = random.new(~seed), rigs = random_rigs(seed, count)
  for edit rig in rigs {
    stage(edit rng, edit rig, pick(edit rng, [1, 2, 2, 2, 3, 3, 6]))
  }

  rigs
}

fn stage(edit rng: Rng, edit rig: Rig, scene_count: Int) {
  for id in 1..scene_count { rig.add_scene(0, id) }
  for at in 0..scene_count {
    odds = pick(edit rng, [0.0, 0.1, 0.2, 0.3])
    for node in rig.gear.nodes() { rig.set_muted(at, node, rng.chance(odds)) }
    for id in rig.gear.sounds.keys() {
      for listener in Listener.all {
        if rng.chance(0.3) { rig.set_wish(at, id, listener, pick(edit rng, Wish.all)) }
      }
    }
  }
}

// The same, with a few, many or all of their things hard-wired.
pub fn marked_rigs(seed: u32, count: Int) -> List<Rig> {
  var rng = random.new(seed ^ 1), rigs = staged_rigs(seed, count)
  for edit rig in rigs { mark_some(edit rng, edit rig) }
  rigs
}

fn mark_some(edit rng: Rng, edit rig: Rig) {
  odds = pick(edit rng, [0.15, 0.3, 0.3, 0.5, 0.5, 0.7, 1.0])
  for node in rig.gear.nodes() { rig.set_hard_wired(node, rng.chance(odds)) }
}

// Rigs that are known to have a fix. Each scene wishes for what it hears, and then some wires and
// mutes are changed, though no wire that leaves a hard-wired thing.
pub fn spoiled_rigs(seed: u32, count: Int, changes: Int, has_marks: Bool = false) -> List<Rig> {
  var rng = random.new(seed), rigs = List<Rig>()
  for drawn in staged_rigs(seed, count) {
    var rig = contented(drawn)
    if has_marks { mark_some(edit rng, edit rig) }
    wires = rig.gear.possible_wires().filter(wire => not model.hard_wired(rig).has(wire.from))
    if wires.is_empty() { continue }
    for _ in 0..changes {
      (wire, at) = (pick(edit rng, wires), rng.below(rig.scenes.size))
      if rng.chance(0.5) {
        rig.toggle(wire)
      } else {
        rig.set_muted(at, wire.from, not rig.scenes[at].mutes.has(wire.from))
      }
    }

    rigs.push(rig)
  }

  rigs
}

// Rigs that are known to have a fix, though it may take long ways round. Each thing fed one or two
// others, and then those that aren't hard-wired lost some of their wires.
pub fn roundabout_rigs(seed: u32, count: Int) -> List<Rig> {
  var rng = random.new(seed), rigs = List<Rig>()
  for _ in 0..count {
    var drawn = Example.unwired.rig()
    stage(edit rng, edit drawn, pick(edit rng, [1, 1, 2, 3]))
    possible = drawn.gear.possible_wires()
    for node in drawn.gear.nodes() {
      wires = possible.filter(wire => wire.from == node)
      for _ in 0..min(wires.size, 2) { drawn.connect(pick(edit rng, wires)) }
    }

    var rig = contented(drawn)
    mark_some(edit rng, edit rig)
    for wire in copy rig.wires {
      if not model.hard_wired(rig).has(wire.from) and rng.chance(0.5) { rig.disconnect(wire) }
    }

    rigs.push(rig)
  }

  rigs
}

// Rigs with loops or private leaks, each with another wiring that ends those and has no new fault.
// Both are "Ready to go live" with a private call, but like channels have swapped jobs in one of
// them, which also has the other's hard wires. In both, one sound is hard-wired to nothing.
pub fn endangered_rigs(seed: u32, count: Int) -> List<(Rig, Rig)> {
  var rng = random.new(seed), pairs = List<(Rig, Rig)>()
  while pairs.size < count {
    var safe = Example.tidy.rig()
    for id in 1..pick(edit rng, [1, 2, 3]) { safe.add_scene(0, id) }
    safe.add_sound(:call, :gaming)
    patch(edit safe, "Call > Headset")
    for node in safe.gear.nodes() { safe.set_hard_wired(node, rng.chance(0.2)) }
    safe.set_hard_wired(safe.add_sound(:game, :gaming) else panic("there's room"), true)

    swaps = swapped_channels(edit rng, safe.gear)
    free = safe.wires
      .map(it => Wire { from: swaps.get(it.from) else it.from, to: swaps.get(it.to) else it.to })
      .filter(wire => not model.hard_wired(safe).has(wire.from))
    rig = Rig(safe.gear, safe.hard_wires() + free, safe.scenes)
    if not model.has_loop_or_private_leak(rig) { continue }

    // Any other silence would leave the search less to keep.
    silences = model.problems(rig, rig.scenes[0]).count(((fault, _, _)) => fault == :silence)
    if silences == 1 { pairs.push((rig, safe)) }
  }

  pairs
}

// Gives each channel another that's in the same place, or else itself.
fn swapped_channels(edit rng: Rng, gear: Gear) -> Map<Node, Node> {
  var swaps = Map<Node, Node>()
  for place in Place.all {
    alike = gear.nodes().filter(node => gear.place_of(node) == place)
    for at, other in rng.sample(alike, alike.size) { swaps[alike[at]] = other }
  }

  swaps
}

fn contented(drawn: Rig) -> Rig {
  var rig = Rig(drawn.gear, [], drawn.scenes)
  ids = rig.gear.sounds.keys()
  for wire in calmed(drawn).0.wires {
    rig.connect(wire)
    is_harmful = ids.any(id => {
      Listener.all.any(
        it => model.paths_to(rig, id, it).size > 1 or model.echoes(rig, id, it) != []
      )
    })

    if is_harmful { rig.disconnect(wire) }
  }

  for at, scene in drawn.scenes {
    heard = model.as_heard(rig, scene)
    for id in ids {
      for listener in Listener.all {
        is_heard = model.leads_to(heard, :sound(id), :listener(listener))
        rig.set_wish(at, id, listener, if is_heard { :hear } else { :not_hear })
      }
    }
  }

  rig
}

// Each scene of some staged rigs.
pub fn random_scenes(seed: u32, count: Int) -> List<(Rig, Scene)> {
  staged_rigs(seed, count).flat_map(rig => rig.scenes.map(scene => (rig, scene)))
}

fn pick<T: Copy>(edit rng: Rng, choices: [T]) -> T { choices[rng.below(choices.size)] }

// Writes the same words with other capitals, spaces and accent codes, and marks that don't show.
pub fn respelled(name: Str, seed: u32) -> Text {
  var rng = random.new(seed), spelling = ""
  for character in name.chars {
    letter = "{character}"
    ways: List<Text> = if character == ' ' {
      [" ", "  ", "\u{a0}", "\u{2009}", " \u{200b} "]
    } else {
      [letter, unicode.upper(letter), unicode.lower(letter), unicode.nfd(letter)]
    }

    spelling.add(pick(edit rng, ways))
  }

  spelling + pick(edit rng, ["", "\u{200b}", "\u{200e}"])
}

fn random_unwired(edit rng: Rng) -> Rig {
  var scene = first_scene()
  var gear = Gear {
    headphones: pick(edit rng, Computer.all),
    chat_app: pick(edit rng, Computer.all),
  }

  // The ids have gaps and are out of order, as they are once things have been removed.
  sound_count = pick(edit rng, [0, 1, 1, 2, 2, 2, 3, 3, 4, 8])
  for id in rng.sample(List.filled_by(max_sounds, id => id), sound_count) {
    scene.wishes[id] = random_wishes(edit rng)
    gear.sounds[id] = random_sound(edit rng, id)
  }

  var places = List<Place>()
  for place in Place.all {
    count = if place.is_cable() {
      pick(edit rng, [0, 1, 1, 1, 2])
    } else {
      pick(edit rng, [0, 1, 2, 2, 3, 3, 4])
    }

    places.grow_by(count, place)
  }

  rng.shuffle(edit places)
  for at, id in rng.sample(List.filled_by(max_channels, id => id), places.size) {
    gear.channels[id] = Channel { name: "Channel {id}", place: places[at] }
  }

  Rig(gear, [], [scene])
}

fn random_wishes(edit rng: Rng) -> Wishes {
  var wishes = Wishes {}
  for listener in Listener.all { wishes.of(listener) = pick(edit rng, Wish.all) }
  wishes
}

fn random_sound(edit rng: Rng, id: SoundId) -> Sound {
  Sound {
    name: "Sound {id}",
    // A voice has the hardest rule, so it comes up most.
    kind: if rng.chance(0.4) { :voice } else { pick(edit rng, SoundKind.all) },
    computer: pick(edit rng, Computer.all),
    is_private: rng.chance(0.2),
  }
}

fn random_wires(edit rng: Rng, gear: Gear) -> List<Wire> {
  var wires = gear.possible_wires()

  // Most wirings would have a loop, so in half of them the channels only feed later ones.
  if rng.chance(0.5) { wires.retain(wire => not goes_back(wire)) }

  count = wires.size * rng.between(25, 85) / 100
  rng.sample(wires, count)
}

fn goes_back(wire: Wire) -> Bool {
  wire.from is :channel(a) and wire.to is :channel(b) and a > b
}
