// What one listener hears of one sound, and what's wrong with that.
import ./gear { Listener, Node, Sound, SoundId }
import ./paths { Route, find_paths, is_path, path_via }
import ./rig { Rig }

pub const max_paths = 6

// The worst comes first.
pub table Fault | label: Str {
  private_leak  | "Private leak"
  echo          | "Echo"
  twice         | "Twice"
  leak          | "Leak"
  silence       | "Silence"
}

pub data Hearing {
  id: SoundId,
  sound: Sound,
  listener: Listener,
  paths: List<Route>,
  // The way that the listener's own sound comes back to them late, if it does.
  echo: Route?,
}

pub fn Hearing.is_heard(self) -> Bool { not @paths.is_empty() }

pub fn Hearing.has(self, fault: Fault) -> Bool {
  wish = @sound.wish(@listener)
  is_secret = @sound.is_private and @listener.is_public
  match fault {
    :private_leak => @is_heard() and is_secret
    :echo => @echo is not none
    :twice => @paths.size >= 2
    :leak => @is_heard() and wish == :not_hear and not is_secret and @echo is none
    :silence => not @is_heard() and wish == :hear
  }
}

pub fn Hearing.faults(self) -> List<Fault> { Fault.all.filter(fault => @has(fault)) }

pub fn Hearing.routes_behind(self, fault: Fault) -> List<Route> {
  if fault == :echo and @echo is some(route) { [route] } else { @paths }
}

// An echo is team chat's path to the teammates, or her voice's path to her over a cable.
pub spec fn is_echo(rig: Rig, id: SoundId, listener: Listener, route: [Node]) -> Bool {
  sound = rig.gear.sounds.get(id) else return false
  is_path(rig.wires, route, :sound(id), :listener(listener)) and match (sound.kind, listener) {
    (:chat, :teammates) => true
    (:voice, :you) => any node in route { rig.gear.joins_computers(node) }
    else => false
  }
}

// The hearing's paths are real and different, and none is left out unless there are too many. It
// has an echo just if there is one.
pub spec fn is_traced(rig: Rig, hearing: Hearing) -> Bool {
  (from, to) = (Node.sound(hearing.id), Node.listener(hearing.listener))
  rig.gear.sounds.get(hearing.id) == hearing.sound
    and (every path in hearing.paths { is_path(rig.wires, path, from, to) })
    and hearing.paths.all_distinct(path => path)
    and (hearing.paths.size >= max_paths or every path: Route {
      if is_path(rig.wires, path, from, to) { hearing.paths.has(path) }
    })
    and hearing.paths.size <= max_paths
    and match hearing.echo {
      some(route) => is_echo(rig, hearing.id, hearing.listener, route)
      none => every route: Route { not is_echo(rig, hearing.id, hearing.listener, route) }
    }
}

pub fn trace_sound(rig: Rig, id: SoundId, listener: Listener) -> Hearing {
  require rig.gear.sounds.has(id)
  claim result.id == id and result.listener == listener
  claim is_traced(rig, result)

  sound = rig.gear.sounds[id]
  paths = find_paths(rig.wires, :sound(id), :listener(listener), max_paths)
  echo: Route? = match (sound.kind, listener) {
    // The internet delays the teammates' voices, so any way back to them is late.
    (:chat, :teammates) => paths.first()
    (:voice, :you) => path_via(rig.wires, :sound(id), rig.gear.cables(), :listener(listener))
    else => none
  }

  Hearing { id, sound, listener, paths, echo }
}
