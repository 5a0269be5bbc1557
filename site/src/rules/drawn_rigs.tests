// Rigs that are drawn at random, for tests to try. Some tests name a seed, so a change to what's
// drawn, or to the order of the draws, changes their rigs.
import random { Rng }
import ./examples { Example, patch }
import ./gear {
  Channel, Computer, Gear, Listener, Node, Place, Sound, SoundId, SoundKind, Wire, Wish, Wishes,
  max_channels, max_sounds,
}
import ./model
import ./rig { Rig }
import ./scene { Scene, first_scene }

// Rigs with any gear on either computer, from empty to about a dozen channels.
pub fn random_rigs(seed: u32, count: Int) -> List<Rig> {
  var rng = random.new(seed), rigs = List<Rig>()
  for _ in 0..count {
    unwired = random_unwired(edit rng)
    rigs.push(Rig(unwired.gear, random_wires(edit rng, unwired.gear), unwired.scenes))
  }

  rigs
}

// Random rigs with one to six scenes that each have their own mutes and wishes.
pub fn rigs_with_scenes(seed: u32, count: Int) -> List<Rig> {
  var rng = random.new(~seed), rigs = random_rigs(seed, count)
  for edit rig in rigs {
    add_random_scenes(edit rng, edit rig, pick(edit rng, [1, 2, 2, 2, 3, 3, 6]))
  }

  rigs
}

// Each scene of some `rigs_with_scenes`.
pub fn random_scenes(seed: u32, count: Int) -> List<(Rig, Scene)> {
  rigs_with_scenes(seed, count).flat_map(rig => rig.scenes.map(scene => (rig, scene)))
}

// Random rigs with scenes, in which a few, many or all of the things are hard-wired.
pub fn hard_wired_rigs(seed: u32, count: Int) -> List<Rig> {
  var rng = random.new(seed ^ 1), rigs = rigs_with_scenes(seed, count)
  for edit rig in rigs { hard_wire_some(edit rng, edit rig) }
  rigs
}

// Rigs that are known to have a fix. Each was flawless, and then some wires and mutes were changed,
// though no wire that leaves a hard-wired thing.
pub fn spoiled_rigs(
  seed: u32,
  count: Int,
  changes: Int,
  has_hard_wiring: Bool = false,
) -> List<Rig> {
  var rng = random.new(seed), rigs = List<Rig>()
  for drawn in rigs_with_scenes(seed, count) {
    var rig = made_flawless(drawn)
    if has_hard_wiring { hard_wire_some(edit rng, edit rig) }
    wires = rig.gear.possible_wires().filter(wire => not model.hard_wired(rig).has(wire.from))
    if wires.is_empty() { continue }
    for _ in 0..changes {
      (wire, at) = (pick(edit rng, wires), rng.below(rig.scenes.size))
      if rng.chance(0.5) {
        rig.toggle(wire)
      } else {
        rig.set_muted(at, wire.from, not rig.scenes[at].mutes.has(wire.from))
      }
    }

    rigs.push(rig)
  }

  rigs
}

// Rigs that are known to have a fix, though it may take long ways round. Each thing fed one or two
// others, and then those that aren't hard-wired lost some of their wires.
pub fn roundabout_rigs(seed: u32, count: Int) -> List<Rig> {
  var rng = random.new(seed), rigs = List<Rig>()
  for _ in 0..count {
    var drawn = Example.unwired.rig()
    add_random_scenes(edit rng, edit drawn, pick(edit rng, [1, 1, 2, 3]))
    possible = drawn.gear.possible_wires()
    for node in drawn.gear.nodes() {
      wires = possible.filter(wire => wire.from == node)
      for _ in 0..min(wires.size, 2) { drawn.connect(pick(edit rng, wires)) }
    }

    var rig = made_flawless(drawn)
    hard_wire_some(edit rng, edit rig)
    for wire in copy rig.wires {
      if not model.hard_wired(rig).has(wire.from) and rng.chance(0.5) { rig.disconnect(wire) }
    }

    rigs.push(rig)
  }

  rigs
}

// Rigs with loops or private leaks, each with another wiring that ends those and has no new fault.
// Both are "Ready to go live" with a private call, but like channels have swapped jobs in one of
// them, which also has the other's hard wires. In both, one sound is hard-wired to nothing.
pub fn endangered_rigs(seed: u32, count: Int) -> List<(Rig, Rig)> {
  var rng = random.new(seed), pairs = List<(Rig, Rig)>()
  while pairs.size < count {
    var safe = Example.tidy.rig()
    for id in 1..pick(edit rng, [1, 2, 3]) { safe.add_scene(0, id) }
    safe.add_sound(:call, :gaming)
    patch(edit safe, "Call > Headset")
    for node in safe.gear.nodes() { safe.set_hard_wired(node, rng.chance(0.2)) }
    safe.set_hard_wired(safe.add_sound(:game, :gaming) else panic("there's room"), true)

    swaps = swapped_channels(edit rng, safe.gear)
    free = safe.wires
      .map(it => Wire { from: swaps.get(it.from) else it.from, to: swaps.get(it.to) else it.to })
      .filter(wire => not model.hard_wired(safe).has(wire.from))
    rig = Rig(safe.gear, safe.hard_wires() + free, safe.scenes)
    if not model.has_loop_or_private_leak(rig) { continue }

    // Any other silence would leave the search less to keep.
    silences = model.problems(rig, rig.scenes[0]).count(((fault, _, _)) => fault == :silence)
    if silences == 1 { pairs.push((rig, safe)) }
  }

  pairs
}

pub type Tweak = toggle(u8) | wish(SoundId, Listener, Wish) | make_private(SoundId)

// An example with some changes, which a test can take as parameters and so have shrunk.
pub fn tweaked(example: Example, tweaks: [Tweak]) -> Rig {
  var rig = example.rig()
  wires = rig.gear.possible_wires()
  for tweak in tweaks {
    match tweak {
      :toggle(number) => {
        // Generated numbers tend to be small, so they're spread out.
        wire = wires[Int(number) * 37 % wires.size]
        rig.toggle(wire)
      }
      :wish(id, listener, wish) => rig.set_wish(0, id, listener, wish)
      :make_private(id) => rig.set_private(id, true)
    }
  }

  rig
}

// Returns the rig without its loops and private leaks, and the wires that had to be left out.
pub fn calmed(rig: Rig) -> (Rig, List<Wire>) {
  var calm = Rig(rig.gear, [], rig.scenes), strays = List<Wire>()
  for wire in rig.wires {
    calm.connect(wire)
    if model.has_loop_or_private_leak(calm) {
      calm.disconnect(wire)
      strays.push(wire)
    }
  }

  (calm, strays)
}

// Returns a rig that has no problems. It leaves out each wire that would make a loop, a private
// leak, a double or an echo, and then has every scene wish for just what it hears.
fn made_flawless(drawn: Rig) -> Rig {
  var rig = Rig(drawn.gear, [], drawn.scenes)
  ids = rig.gear.sounds.keys()
  for wire in calmed(drawn).0.wires {
    rig.connect(wire)
    is_harmful = ids.any(id => {
      Listener.all.any(
        it => model.paths_to(rig, id, it).size > 1 or model.echoes(rig, id, it) != []
      )
    })

    if is_harmful { rig.disconnect(wire) }
  }

  for at, scene in drawn.scenes {
    heard = model.as_heard(rig, scene)
    for id in ids {
      for listener in Listener.all {
        is_heard = model.leads_to(heard, :sound(id), :listener(listener))
        rig.set_wish(at, id, listener, if is_heard { :hear } else { :not_hear })
      }
    }
  }

  rig
}

fn add_random_scenes(edit rng: Rng, edit rig: Rig, scene_count: Int) {
  for id in 1..scene_count { rig.add_scene(0, id) }
  for at in 0..scene_count {
    odds = pick(edit rng, [0.0, 0.1, 0.2, 0.3])
    for node in rig.gear.nodes() { rig.set_muted(at, node, rng.chance(odds)) }
    for id in rig.gear.sounds.keys() {
      for listener in Listener.all {
        if rng.chance(0.3) { rig.set_wish(at, id, listener, pick(edit rng, Wish.all)) }
      }
    }
  }
}

fn hard_wire_some(edit rng: Rng, edit rig: Rig) {
  odds = pick(edit rng, [0.15, 0.3, 0.3, 0.5, 0.5, 0.7, 1.0])
  for node in rig.gear.nodes() { rig.set_hard_wired(node, rng.chance(odds)) }
}

// Gives each channel another that's in the same place, or else itself.
fn swapped_channels(edit rng: Rng, gear: Gear) -> Map<Node, Node> {
  var swaps = Map<Node, Node>()
  for place in Place.all {
    alike = gear.nodes().filter(node => gear.place_of(node) == place)
    for at, other in rng.sample(alike, alike.size) { swaps[alike[at]] = other }
  }

  swaps
}

fn random_unwired(edit rng: Rng) -> Rig {
  var scene = first_scene()
  var gear = Gear {
    headphones: pick(edit rng, Computer.all),
    chat_app: pick(edit rng, Computer.all),
  }

  // The ids have gaps and are out of order, as they are once things have been removed.
  sound_count = pick(edit rng, [0, 1, 1, 2, 2, 2, 3, 3, 4, 8])
  for id in rng.sample(List.filled_by(max_sounds, id => id), sound_count) {
    scene.wishes[id] = random_wishes(edit rng)
    gear.sounds[id] = random_sound(edit rng, id)
  }

  var places = List<Place>()
  for place in Place.all {
    count = if place.is_cable() {
      pick(edit rng, [0, 1, 1, 1, 2])
    } else {
      pick(edit rng, [0, 1, 2, 2, 3, 3, 4])
    }

    places.grow_by(count, place)
  }

  rng.shuffle(edit places)
  for at, id in rng.sample(List.filled_by(max_channels, id => id), places.size) {
    gear.channels[id] = Channel { name: "Channel {id}", place: places[at] }
  }

  Rig(gear, [], [scene])
}

fn random_wishes(edit rng: Rng) -> Wishes {
  var wishes = Wishes {}
  for listener in Listener.all { wishes.of(listener) = pick(edit rng, Wish.all) }
  wishes
}

fn random_sound(edit rng: Rng, id: SoundId) -> Sound {
  Sound {
    name: "Sound {id}",
    // A voice has the hardest rule, so it comes up most.
    kind: if rng.chance(0.4) { :voice } else { pick(edit rng, SoundKind.all) },
    computer: pick(edit rng, Computer.all),
    is_private: rng.chance(0.2),
  }
}

fn random_wires(edit rng: Rng, gear: Gear) -> List<Wire> {
  var wires = gear.possible_wires()

  // Most wirings would have a loop, so in half of them the channels only feed later ones.
  if rng.chance(0.5) { wires.retain(wire => not goes_back(wire)) }

  count = wires.size * rng.between(25, 85) / 100
  rng.sample(wires, count)
}

fn goes_back(wire: Wire) -> Bool {
  wire.from is :channel(a) and wire.to is :channel(b) and a > b
}

pub fn pick<T: Copy>(edit rng: Rng, choices: [T]) -> T { choices[rng.below(choices.size)] }
