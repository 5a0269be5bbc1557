// Suggested reassignments, which never give a secret away or make a plan worse.
import ./gear { Listener, Node, Place, SoundId, Wire }
import ./hearing { Fault, faults_are_exact, has_fault, trace_sound }
import ./loops { find_loops, has_loop, some_loop_is_reported }
import ./paths { Route, is_walk, leads_to, reaches, upstream }
import ./rig { Rig }
import ./scene { Scene, unmuted }
import ./search

// No private sound gets to the viewers or the recording, by however long a way, even with every
// mute off.
pub spec fn keeps_secrets(rig: Rig) -> Bool {
  every id, sound in rig.gear.sounds {
    if sound.is_private {
      every walk: Route {
        not is_walk(rig.wires, walk, :sound(id), :listener(:viewers))
          and not is_walk(rig.wires, walk, :sound(id), :listener(:recording))
      }
    }
  }
}

// Every fault that a scene has afterward was there before, apart from the silence of a sound that
// was at risk.
pub spec fn adds_no_fault(
  before: Rig,
  after: Rig,
  at: Int,
  id: SoundId,
  listener: Listener,
) -> Bool {
  every fault: Fault {
    if has_fault(after, after.scenes[at], id, listener, fault) {
      has_fault(before, before.scenes[at], id, listener, fault)
        or fault == :silence and is_at_risk(before, before.scenes[at], id, listener)
    }
  }
}

// The sound has no open way to the listener that stays off the urgent wires.
pub spec fn is_at_risk(rig: Rig, scene: Scene, id: SoundId, listener: Listener) -> Bool {
  safe = rig.wires.filter(wire => not is_urgent(rig, wire))
  not leads_to(unmuted(scene, safe), :sound(id), :listener(listener))
}

// The wire is on a loop, or on a private sound's way to the viewers or the recording.
pub spec fn is_urgent(rig: Rig, wire: Wire) -> Bool {
  goes_public = leads_to(rig.wires, wire.to, :listener(:viewers))
    or leads_to(rig.wires, wire.to, :listener(:recording))
  leads_to(rig.wires, wire.to, wire.from)
    or goes_public and any id, sound in rig.gear.sounds {
      sound.is_private and leads_to(rig.wires, :sound(id), wire.from)
    }
}

// The scenes are the same in all but their mutes.
pub spec fn keeps_scenes(before: Rig, after: Rig) -> Bool {
  after.scenes.size == before.scenes.size and every at, scene in before.scenes {
    after.scenes[at].id == scene.id
      and after.scenes[at].name == scene.name
      and every id, wishes in scene.wishes { after.scenes[at].wishes.get(id) == wishes }
  }
}

pub data MuteChanges { mute: Set<Node>, unmute: Set<Node> }

// `rig` is the rig as it would be afterward, and `mutes` has the changes to each of its scenes.
pub type Suggestion {
  pub readonly rig: Rig,
  pub readonly unplug: List<Wire>,
  pub readonly plug: List<Wire>,
  pub readonly mutes: List<MuteChanges>,
}
  claim keeps_secrets(@rig)
  claim not has_loop(@rig.wires)

pub fn Suggestion.change_count(self) -> Int {
  @unplug.size + @plug.size + @mutes.sum(it => it.mute.size + it.unmute.size)
}

// Returns none if nothing better was found.
pub fn suggest(rig: Rig) -> Suggestion? {
  // Only wires and mutes change, so nothing is mended by unmarking, removing or unwishing it.
  claim if result is some(it) { keeps_secrets(it.rig) and identical(it.rig.gear, rig.gear) }
  claim if result is some(it) { keeps_scenes(rig, it.rig) }

  claim if result is some(it) {
    every at in 0..rig.scenes.size {
      every id, _ in rig.gear.sounds {
        every listener: Listener { adds_no_fault(rig, it.rig, at, id, listener) }
      }
    }
  }

  // A hard-wired thing feeds just what it did, and she's never told to touch a wire that leaves
  // one.
  claim if result is some(it) {
    every wire: Wire {
      if rig.gear.is_hard_wired(wire.from) {
        it.rig.wires.has(wire) == rig.wires.has(wire)
          and not it.plug.has(wire)
          and not it.unplug.has(wire)
      }
    }
  }

  // Someone who makes the listed changes by hand gets the wires and mutes that were checked.
  claim if result is some(it) {
    every wire: Wire {
      it.rig.wires.has(wire)
        == (it.plug.has(wire) or rig.wires.has(wire) and not it.unplug.has(wire))
    }
  }

  claim if result is some(it) {
    it.mutes.size == rig.scenes.size and every at, changes in it.mutes {
      every node: Node {
        it.rig.scenes[at].mutes.has(node)
          == (changes.mute.has(node)
            or rig.scenes[at].mutes.has(node) and not changes.unmute.has(node))
      }
    }
  }

  if has_hard_wired_danger(rig) { return none }
  proposed = propose(rig)
  if has_private_leak(proposed) or feeds_back(proposed) { return none }
  for at in 0..rig.scenes.size {
    if is_worse(rig, proposed, at) { return none }
  }

  unplug = rig.wires.filter(wire => not proposed.wires.has(wire))
  plug = proposed.wires.filter(wire => not rig.wires.has(wire))
  mutes = List.filled_by(rig.scenes.size, at => {
    (before, after) = (rig.scenes[at].mutes, proposed.scenes[at].mutes)
    MuteChanges { mute: after.difference(before), unmute: before.difference(after) }
  })

  if (unplug + plug).any(wire => rig.gear.is_hard_wired(wire.from)) { return none }
  found = Suggestion { rig: proposed, unplug, plug, mutes }
  if found.change_count() == 0 { none } else { found }
}

// The hard wires alone make a loop or a private leak. No suggestion may leave one of those, and
// none could end this one.
pub fn has_hard_wired_danger(rig: Rig) -> Bool {
  bare = Rig(rig.gear, rig.hard_wires(), rig.scenes)
  has_private_leak(bare) or feeds_back(bare)
}

fn propose(rig: Rig) -> Rig {
  claim identical(result.gear, rig.gear) and keeps_scenes(rig, result)

  better = search.better_sketch(rig)
  scenes =
    List.filled_by(rig.scenes.size, at => Scene { ..rig.scenes[at], mutes: better.mutes(at) })
  Rig(rig.gear, better.wires(), scenes)
}

fn has_private_leak(rig: Rig) -> Bool {
  claim result == not keeps_secrets(rig)

  rig.gear.sounds.any((id, sound) => {
    sound.is_private
      and (reaches(rig.wires, :sound(id), :listener(:viewers))
        or reaches(rig.wires, :sound(id), :listener(:recording)))
  })
}

fn feeds_back(rig: Rig) -> Bool {
  claim result == has_loop(rig.wires)

  found = find_loops(rig.wires)
  proof some_loop_is_reported(rig.wires, found)
  not found.is_empty()
}

fn is_worse(before: Rig, after: Rig, at: Int) -> Bool {
  proved require identical(before.gear, after.gear),
    0 <= at < before.scenes.size,
    at < after.scenes.size
  claim result == not every id, _ in before.gear.sounds {
    every listener: Listener { adds_no_fault(before, after, at, id, listener) }
  }

  safe = before.wires.filter(wire => is_safe(before, wire))
  before.gear.sounds.any(
    (id, _) => Listener.all.any(listener => gains_fault(before, after, at, id, listener, safe))
  )
}

fn is_safe(rig: Rig, wire: Wire) -> Bool {
  claim result == not is_urgent(rig, wire)

  sources = upstream(rig.wires, wire.from)
  if sources.has(wire.to) { return false }
  has_secret = rig.gear.sounds.any((id, sound) => sound.is_private and sources.has(:sound(id)))
  if not has_secret { return true }
  not reaches(rig.wires, wire.to, :listener(:viewers))
    and not reaches(rig.wires, wire.to, :listener(:recording))
}

fn gains_fault(
  before: Rig,
  after: Rig,
  at: Int,
  id: SoundId,
  listener: Listener,
  safe: [Wire],
) -> Bool {
  proved require before.gear.sounds.has(id), after.gear.sounds.has(id)
  proved require 0 <= at < before.scenes.size, at < after.scenes.size
  proved require safe == before.wires.filter(wire => not is_urgent(before, wire))
  claim result == not adds_no_fault(before, after, at, id, listener)

  may_silence = not reaches(before.scenes[at].open_wires(safe), :sound(id), :listener(listener))
  prove may_silence == is_at_risk(before, before.scenes[at], id, listener)

  faults = faults_of(after, after.scenes[at], id, listener)
  if faults.is_empty() { return false }
  known = faults_of(before, before.scenes[at], id, listener)
  faults.any(fault => not known.has(fault) and not (fault == :silence and may_silence))
}

fn faults_of(rig: Rig, scene: Scene, id: SoundId, listener: Listener) -> List<Fault> {
  proved require rig.gear.sounds.has(id), scene.wishes.has(id)
  claim every fault: Fault {
    result.has(fault) == has_fault(rig, scene, id, listener, fault)
  }

  traced = trace_sound(rig, scene, id, listener)
  prove every fault: Fault {
    traced.has(fault) == has_fault(rig, scene, id, listener, fault)
  } by {
    faults_are_exact(rig, scene, traced, fault)
  }

  traced.faults()
}

// Returns a place where one more channel or cable would let every problem be mended.
pub fn missing_channel(rig: Rig) -> Place? {
  if has_hard_wired_danger(rig) { return none }
  Place.all.first_where(place => {
    var larger = copy rig
    larger.add_channel(place) is not none and search.can_be_flawless(larger)
  })
}
