// Suggested reassignments, which never give a secret away.
import ./gear { Place, Wire }
import ./paths { Route, is_walk, reaches }
import ./rig { Rig }
import ./search

// No private sound gets to the viewers or the recording, by however long a way.
pub spec fn keeps_secrets(rig: Rig) -> Bool {
  every id, sound in rig.gear.sounds {
    if sound.is_private {
      every walk: Route {
        not is_walk(rig.wires, walk, :sound(id), :listener(:viewers))
          and not is_walk(rig.wires, walk, :sound(id), :listener(:recording))
      }
    }
  }
}

// `rig` is the rig as it would be afterward.
pub type Suggestion {
  pub readonly rig: Rig,
  pub readonly unplug: List<Wire>,
  pub readonly plug: List<Wire>,
}
  claim keeps_secrets(@rig)

// Returns none if no better wiring was found.
pub fn suggest(rig: Rig) -> Suggestion? {
  // Only wires change, so a secret can't be kept by unmarking it or removing it.
  claim if result is some(it) { keeps_secrets(it.rig) and identical(it.rig.gear, rig.gear) }

  // Someone who makes the listed changes by hand gets the wiring that was checked.
  claim if result is some(it) {
    every wire: Wire {
      it.rig.wires.has(wire)
        == (it.plug.has(wire) or rig.wires.has(wire) and not it.unplug.has(wire))
    }
  }

  proposed = Rig(rig.gear, search.better_wires(rig.gear, rig.wires))
  if has_private_leak(proposed) { return none }

  unplug = rig.wires.filter(wire => not proposed.wires.has(wire))
  plug = proposed.wires.filter(wire => not rig.wires.has(wire))
  if unplug.is_empty() and plug.is_empty() { return none }
  Suggestion { rig: proposed, unplug, plug }
}

fn has_private_leak(rig: Rig) -> Bool {
  claim result or keeps_secrets(rig)

  rig.gear.sounds.any((id, sound) => {
    sound.is_private
      and (reaches(rig.wires, :sound(id), :listener(:viewers))
        or reaches(rig.wires, :sound(id), :listener(:recording)))
  })
}

// Returns a place where one more channel or cable would let every problem be mended.
pub fn missing_channel(rig: Rig) -> Place? {
  Place.all.first_where(place => {
    var larger = copy rig
    larger.add_channel(place) is not none and search.can_be_flawless(larger.gear)
  })
}
