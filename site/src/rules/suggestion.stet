// Suggested reassignments, which never give a secret away or make a plan worse.
import ./gear { Listener, Place, SoundId, Wire }
import ./hearing { Fault, faults_are_exact, has_fault, trace_sound }
import ./loops { find_loops, has_loop, some_loop_is_reported }
import ./paths { Route, is_walk, leads_to, reaches, upstream }
import ./rig { Rig }
import ./search

// No private sound gets to the viewers or the recording, by however long a way.
pub spec fn keeps_secrets(rig: Rig) -> Bool {
  every id, sound in rig.gear.sounds {
    if sound.is_private {
      every walk: Route {
        not is_walk(rig.wires, walk, :sound(id), :listener(:viewers))
          and not is_walk(rig.wires, walk, :sound(id), :listener(:recording))
      }
    }
  }
}

// Every fault afterward was there before, apart from the silence of a sound that was at risk.
pub spec fn adds_no_fault(before: Rig, after: Rig, id: SoundId, listener: Listener) -> Bool {
  every fault: Fault {
    if has_fault(after, after.scenes[0], id, listener, fault) {
      has_fault(before, before.scenes[0], id, listener, fault)
        or fault == :silence and is_at_risk(before, id, listener)
    }
  }
}

// The sound has no way to the listener that stays off the urgent wires.
pub spec fn is_at_risk(rig: Rig, id: SoundId, listener: Listener) -> Bool {
  not leads_to(rig.wires.filter(wire => not is_urgent(rig, wire)), :sound(id), :listener(listener))
}

// The wire is on a loop, or on a private sound's way to the viewers or the recording.
pub spec fn is_urgent(rig: Rig, wire: Wire) -> Bool {
  goes_public = leads_to(rig.wires, wire.to, :listener(:viewers))
    or leads_to(rig.wires, wire.to, :listener(:recording))
  leads_to(rig.wires, wire.to, wire.from)
    or goes_public and any id, sound in rig.gear.sounds {
      sound.is_private and leads_to(rig.wires, :sound(id), wire.from)
    }
}

// `rig` is the rig as it would be afterward.
pub type Suggestion {
  pub readonly rig: Rig,
  pub readonly unplug: List<Wire>,
  pub readonly plug: List<Wire>,
}
  claim keeps_secrets(@rig)
  claim not has_loop(@rig.wires)

// Returns none if no better wiring was found.
pub fn suggest(rig: Rig) -> Suggestion? {
  // Only wires change, so a secret can't be kept by unmarking it or removing it.
  claim if result is some(it) { keeps_secrets(it.rig) and identical(it.rig.gear, rig.gear) }

  claim if result is some(it) {
    every id, _ in rig.gear.sounds {
      every listener: Listener { adds_no_fault(rig, it.rig, id, listener) }
    }
  }

  // Someone who makes the listed changes by hand gets the wiring that was checked.
  claim if result is some(it) {
    every wire: Wire {
      it.rig.wires.has(wire)
        == (it.plug.has(wire) or rig.wires.has(wire) and not it.unplug.has(wire))
    }
  }

  proposed = Rig(rig.gear, search.better_wires(rig), rig.scenes)
  if has_private_leak(proposed) or feeds_back(proposed) or is_worse(rig, proposed) { return none }

  unplug = rig.wires.filter(wire => not proposed.wires.has(wire))
  plug = proposed.wires.filter(wire => not rig.wires.has(wire))
  if unplug.is_empty() and plug.is_empty() { return none }
  Suggestion { rig: proposed, unplug, plug }
}

fn has_private_leak(rig: Rig) -> Bool {
  claim result == not keeps_secrets(rig)

  rig.gear.sounds.any((id, sound) => {
    sound.is_private
      and (reaches(rig.wires, :sound(id), :listener(:viewers))
        or reaches(rig.wires, :sound(id), :listener(:recording)))
  })
}

fn feeds_back(rig: Rig) -> Bool {
  claim result == has_loop(rig.wires)

  found = find_loops(rig.wires)
  proof some_loop_is_reported(rig.wires, found)
  not found.is_empty()
}

fn is_worse(before: Rig, after: Rig) -> Bool {
  proved require identical(before.gear, after.gear)
  claim result == not every id, _ in before.gear.sounds {
    every listener: Listener { adds_no_fault(before, after, id, listener) }
  }

  safe = before.wires.filter(wire => is_safe(before, wire))
  before.gear.sounds.any(
    (id, _) => Listener.all.any(listener => gains_fault(before, after, id, listener, safe))
  )
}

fn is_safe(rig: Rig, wire: Wire) -> Bool {
  claim result == not is_urgent(rig, wire)

  sources = upstream(rig.wires, wire.from)
  if sources.has(wire.to) { return false }
  has_secret = rig.gear.sounds.any((id, sound) => sound.is_private and sources.has(:sound(id)))
  if not has_secret { return true }
  not reaches(rig.wires, wire.to, :listener(:viewers))
    and not reaches(rig.wires, wire.to, :listener(:recording))
}

fn gains_fault(before: Rig, after: Rig, id: SoundId, listener: Listener, safe: [Wire]) -> Bool {
  proved require before.gear.sounds.has(id), after.gear.sounds.has(id)
  proved require safe == before.wires.filter(wire => not is_urgent(before, wire))
  claim result == not adds_no_fault(before, after, id, listener)

  may_silence = not reaches(safe, :sound(id), :listener(listener))
  faults_of(after, id, listener).any(fault => {
    not faults_of(before, id, listener).has(fault) and not (fault == :silence and may_silence)
  })
}

fn faults_of(rig: Rig, id: SoundId, listener: Listener) -> List<Fault> {
  proved require rig.gear.sounds.has(id)
  claim every fault: Fault {
    result.has(fault) == has_fault(rig, rig.scenes[0], id, listener, fault)
  }

  traced = trace_sound(rig, rig.scenes[0], id, listener)
  prove every fault: Fault {
    traced.has(fault) == has_fault(rig, rig.scenes[0], id, listener, fault)
  } by {
    faults_are_exact(rig, rig.scenes[0], traced, fault)
  }

  traced.faults()
}

// Returns a place where one more channel or cable would let every problem be mended.
pub fn missing_channel(rig: Rig) -> Place? {
  Place.all.first_where(place => {
    var larger = copy rig
    larger.add_channel(place) is not none and search.can_be_flawless(larger)
  })
}
