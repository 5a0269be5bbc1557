// A rig is the gear, the wires between it, and its scenes. These are all the ways to change one,
// and to look things up in it.
import json { Json }
import ./gear {
  Channel, ChannelId, Computer, Gear, Listener, Node, Place, Sound, SoundId, SoundKind, Wire, Wish,
  max_channels, max_sounds,
}
import ./names { NameError, name_from, reading_of, unused_name }
import ./old_rig { RigV1 }
import ./scene { Scene, SceneId, can_share_a_rig, carries_over, first_scene, max_scenes }

pub type Rig {
  pub readonly gear: Gear,
  pub readonly wires: List<Wire>,
  pub readonly scenes: List<Scene>,
}
  // No wire dangles, or gets to the other computer without a cable.
  claim every wire in @wires { @gear.allows(wire) }
  // allow(slow-guard): the gear allows a few hundred wires at most, so a repeat is soon found.
  claim every at, wire in @wires { not @wires[..at].has(wire) }
  // allow(slow-guard): the ids are only compared if there are at most six.
  claim can_share_a_rig(@scenes)
  claim every scene in @scenes { scene.fits(@gear) }

pub Rig is Json {
  is_saved = true
  version = 2
  fn upgrade(take old: RigV1) -> Rig {
    Rig(old.gear.without_wishes(), old.wires, [first_scene(old.gear.wishes())])
  }
}

// Leaves out the wires that the gear doesn't allow, and fits the scenes to it.
pub fn Rig.new(
  take gear: Gear = Gear {},
  wires: [Wire] = [],
  scenes: List<Scene> = [first_scene()],
) -> Rig {
  proved require can_share_a_rig(scenes)
  claim identical(result.gear, gear)
  claim every wire: Wire {
    result.wires.has(wire) == (wires.has(wire) and gear.allows(wire))
  }

  claim result.scenes.size == scenes.size
  claim every at, scene in scenes { carries_over(scene, result.scenes[at], gear) }

  var allowed = List<Wire>()
  for wire in wires {
    if gear.allows(wire) and not allowed.has(wire) { allowed.push(wire) }
  }

  Rig { scenes: scenes.map(scene => scene.fitted_to(gear)), gear, wires: allowed }
}

// Returns none unless the text is a whole rig, in which no two things or scenes share a name.
// Things whose names only look alike are let in, since an older export may have them.
pub fn Rig.from_file(text: Str) -> Rig? {
  rig = try json.try_decode<Rig>(text)
  names = rig.gear.nodes().map(node => rig.name(node).lower_ascii())
  readings = rig.scenes.map(scene => reading_of(scene.name))
  if has_repeats(names) or has_repeats(readings) or readings.has("") { none } else { rig }
}

fn has_repeats(names: [Text]) -> Bool { Set.of(names).size < names.size }

// A suggestion only guards the sounds that are still private, so no other edit may lose that mark.
spec fn keeps_private_marks(before: Gear, after: Gear) -> Bool {
  every id, sound in before.sounds { after.sounds.get(id)?.is_private == sound.is_private }
}

// Just the same things are hard-wired, so a new thing isn't.
spec fn keeps_hard_wiring(before: Gear, after: Gear) -> Bool {
  every node: Node { after.is_hard_wired(node) == before.is_hard_wired(node) }
}

fn Rig.change_gear(edit self, change: fn(edit Gear)) {
  var gear = @gear
  change(edit gear)
  self = Rig(gear, @wires, @scenes)
}

pub fn Rig.connect(edit self, wire: Wire) {
  if @gear.allows(wire) and not @wires.has(wire) { @wires.push(wire) }
}

pub fn Rig.disconnect(edit self, wire: Wire) { @wires.retain(other => other != wire) }

pub fn Rig.toggle(edit self, wire: Wire) {
  claim @wires.has(wire) == (@gear.allows(wire) and not (old @wires).has(wire))
  claim every other: Wire {
    other == wire or @wires.has(other) == (old @wires).has(other)
  }

  claim identical(@gear, old @gear)

  if @wires.has(wire) { @disconnect(wire) } else { @connect(wire) }
}

// The wires that a suggestion can't unplug.
pub fn Rig.hard_wires(self) -> List<Wire> { @wires.filter(wire => @gear.is_hard_wired(wire.from)) }

pub fn Rig.name(self, node: Node) -> Text {
  @gear.name_of(node) else panic("the node isn't in this rig")
}

pub fn Rig.spell(self, route: [Node]) -> Text { route.map(node => @name(node)).join(" → ") }

// Returns none if the rig has no room for another.
pub fn Rig.add_sound(edit self, kind: SoundKind, computer: Computer) -> ignorable Node? {
  claim keeps_private_marks(old @gear, @gear) and keeps_hard_wiring(old @gear, @gear)
  claim if result is some(node) {
    every scene in @scenes { not scene.mutes.has(node) }
  }

  id = try SoundId.of(first_free(@gear.sounds.keys()))
  name = unused_name(kind.label, it => @node_named(it) is not none)
  sound = Sound { name, kind, computer, is_private: kind == :call }
  @change_gear(gear => gear.sounds[id] = sound)
  Node.sound(id)
}

// Returns none if the rig has no room for another.
pub fn Rig.add_channel(edit self, place: Place) -> ignorable Node? {
  claim keeps_private_marks(old @gear, @gear) and keeps_hard_wiring(old @gear, @gear)
  claim if result is some(node) {
    every scene in @scenes { not scene.mutes.has(node) }
  }

  id = try ChannelId.of(first_free(@gear.channels.keys()))
  stem = if place.is_cable() { "Cable" } else { "Channel" }
  name = unused_name(stem, it => @node_named(it) is not none)
  @change_gear(gear => gear.channels[id] = Channel { name, place })
  Node.channel(id)
}

fn first_free(ids: [Int]) -> Int {
  claim not ids.has(result)

  var id = 0
  while ids.has(id) { id += 1 }
  id
}

pub fn Rig.remove(edit self, node: Node) {
  claim every id, sound in old @gear.sounds { node == :sound(id) or @gear.sounds.get(id) == sound }
  claim every other: Node {
    @gear.is_hard_wired(other) == (other != node and (old @gear).is_hard_wired(other))
  }

  @change_gear(gear => {
    gear.sounds.retain((id, _) => node != :sound(id))
    gear.channels.retain((id, _) => node != :channel(id))
  })
}

// Moves a sound, the headphones or the chat app, which loses the wires that it had.
pub fn Rig.move_to(edit self, node: Node, computer: Computer) {
  claim keeps_private_marks(old @gear, @gear) and keeps_hard_wiring(old @gear, @gear)

  @change_gear(gear => match node {
    :sound(id) => if edit gear.sounds.get(id) is some(sound) { sound.computer = computer }
    :listener(:you) => gear.headphones = computer
    :listener(:teammates) => gear.chat_app = computer
    else => {}
  })
}

pub fn Rig.set_private(edit self, id: SoundId, is_private: Bool) {
  claim every other, sound in old @gear.sounds {
    @gear.sounds.get(other) == if other == id { Sound { ..sound, is_private } } else { sound }
  }

  claim keeps_hard_wiring(old @gear, @gear)

  @change_gear(gear => if edit gear.sounds.get(id) is some(sound) { sound.is_private = is_private })
}

// The rigs are the same in all but what's hard-wired.
pub spec fn keeps_all_but_hard_wiring(before: Rig, after: Rig) -> Bool {
  after.wires == before.wires
    and identical(after.scenes, before.scenes)
    and after.gear.headphones == before.gear.headphones
    and after.gear.chat_app == before.gear.chat_app
    and (every id: SoundId {
      after.gear.sounds.get(id).map(it => Sound { ..it, is_hard_wired: false })
        == before.gear.sounds.get(id).map(it => Sound { ..it, is_hard_wired: false })
    })
    and every id: ChannelId {
      after.gear.channels.get(id).map(it => Channel { ..it, is_hard_wired: false })
        == before.gear.channels.get(id).map(it => Channel { ..it, is_hard_wired: false })
    }
}

pub fn Rig.set_hard_wired(edit self, node: Node, is_hard_wired: Bool) {
  claim keeps_all_but_hard_wiring(old self, self)
  claim @gear.is_hard_wired(node)
    == (is_hard_wired and @gear.has(node) and node is not :listener(_))
  claim every other: Node {
    other == node or @gear.is_hard_wired(other) == (old @gear).is_hard_wired(other)
  }

  match node {
    :sound(id) => if edit @gear.sounds.get(id) is some(it) { it.is_hard_wired = is_hard_wired }
    :channel(id) => if edit @gear.channels.get(id) is some(it) { it.is_hard_wired = is_hard_wired }
    :listener(_) => {}
  }
}

// Only the scene at this position has changed, if that.
pub spec fn keeps_all_but_scene(before: Rig, after: Rig, at: Int) -> Bool {
  identical(after.gear, before.gear)
    and after.wires == before.wires
    and after.scenes.size == before.scenes.size
    and every other, scene in before.scenes { other == at or identical(after.scenes[other], scene) }
}

pub fn Rig.set_wish(edit self, at: Int, id: SoundId, listener: Listener, wish: Wish) {
  claim keeps_all_but_scene(old self, self, at)

  if edit @scenes[at].wishes.get(id) is some(wishes) { wishes.of(listener) = wish }
}

pub fn Rig.set_muted(edit self, at: Int, node: Node, is_muted: Bool) {
  claim keeps_all_but_scene(old self, self, at)
  claim @scenes[at].mutes.has(node) == (is_muted and @gear.has(node) and node is not :listener(_))
  claim every other: Node {
    other == node or @scenes[at].mutes.has(other) == (old @scenes)[at].mutes.has(other)
  }

  if is_muted and @gear.can_mute(node) {
    @scenes[at].mutes.add(node)
  } else {
    @scenes[at].mutes.swap_remove(node)
  }
}

// Adds a copy of the scene at this position. Returns false if there's no room, or the id is in use.
pub fn Rig.add_scene(edit self, copy_of: Int, id: SceneId) -> ignorable Bool {
  claim identical(@gear, old @gear) and @wires == old @wires

  if @scenes.size >= max_scenes or @scenes.any(scene => scene.id == id) { return false }
  name = unused_name("Scene", it => @scene_named(it) is not none)
  @scenes.push(Scene { ..@scenes[copy_of], id, name })
  true
}

// The only scene stays.
pub fn Rig.remove_scene(edit self, at: Int) {
  claim identical(@gear, old @gear) and @wires == old @wires

  if @scenes.size > 1 { _ = @scenes.remove(at) }
}

pub fn Rig.node_named(self, name: Str) -> Node? {
  reading = reading_of(name)
  @gear.nodes().first_where(node => reading_of(@name(node)) == reading)
}

// Paths and the checklist speak of things by name, so no two may share one.
pub fn Rig.rename(edit self, node: Node, typed: Str) {
  claim keeps_private_marks(old @gear, @gear) and keeps_hard_wiring(old @gear, @gear)

  name = name_from(typed)
  if @node_named(name) is some(other) and other != node { fail NameError.taken }

  @change_gear(gear => match node {
    :sound(id) => if edit gear.sounds.get(id) is some(sound) { sound.name = name }
    :channel(id) => if edit gear.channels.get(id) is some(channel) { channel.name = name }
    :listener(_) => {}
  })
}

fn Rig.scene_named(self, name: Str) -> Int? {
  @scenes.find_where(scene => reading_of(scene.name) == reading_of(name))
}

pub fn Rig.rename_scene(edit self, at: Int, typed: Str) {
  claim keeps_all_but_scene(old self, self, at)

  name = name_from(typed)
  if @scene_named(name) is some(other) and other != at { fail NameError.taken }
  @scenes[at].name = name
}
