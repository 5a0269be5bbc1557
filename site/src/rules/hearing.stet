// What one listener hears of one sound, and what's wrong with that.
import ./gear { Listener, Node, Sound, SoundId, Wish }
import ./paths { Route, find_paths, has_two_paths, is_path, leads_to, path_via }
import ./rig { Rig }
import ./scene { Scene }

pub const max_paths = 6

// The worst comes first.
pub table Fault | label: Str {
  private_leak  | "Private leak"
  echo          | "Echo"
  twice         | "Twice"
  leak          | "Leak"
  silence       | "Silence"
}

pub data Hearing {
  id: SoundId,
  sound: Sound,
  listener: Listener,
  wish: Wish,
  paths: List<Route>,
  // The way that the listener's own sound comes back to them late, if it does.
  echo: Route?,
}

pub fn Hearing.is_heard(self) -> Bool { not @paths.is_empty() }

pub fn Hearing.has(self, fault: Fault) -> Bool {
  is_secret = @sound.is_private and @listener.is_public
  match fault {
    :private_leak => @is_heard() and is_secret
    :echo => @echo is not none
    :twice => @paths.size >= 2
    // A sound that's barred has a worse fault to go by: a private leak, or team chat's echo.
    :leak => @is_heard() and @wish == :not_hear and not @sound.is_barred_from(@listener)
    :silence => not @is_heard() and @wish == :hear
  }
}

pub fn Hearing.faults(self) -> List<Fault> {
  claim every fault: Fault { result.has(fault) == @has(fault) }

  Fault.all.filter(fault => @has(fault))
}

// These are the paths that the page shows. `faults_show_their_paths` says what they are.
pub fn Hearing.routes_behind(self, fault: Fault) -> List<Route> {
  if fault == :echo and @echo is some(route) { [route] } else { @paths }
}

// An echo is team chat's path to the teammates, or her voice's path to her over a cable.
pub spec fn is_echo(
  rig: Rig,
  scene: Scene,
  id: SoundId,
  listener: Listener,
  route: [Node],
) -> Bool {
  sound = rig.gear.sounds.get(id) else return false
  is_path(rig.wires, route, :sound(id), :listener(listener)) and match (sound.kind, listener) {
    (:chat, :teammates) => true
    (:voice, :you) => any node in route { rig.gear.joins_computers(node) }
    else => false
  }
}

// What each fault means, in terms of the wires alone. It calls none of the code's helpers, such as
// Sound.wish, so that a slip in one of those can't change it too.
pub spec fn has_fault(
  rig: Rig,
  scene: Scene,
  id: SoundId,
  listener: Listener,
  fault: Fault,
) -> Bool {
  sound = rig.gear.sounds.get(id) else return false
  wishes = scene.wishes.get(id) else return false
  (from, to) = (Node.sound(id), Node.listener(listener))
  is_heard = leads_to(rig.wires, from, to)
  is_secret = sound.is_private and listener is :viewers | :recording
  is_own_chat = sound.kind == :chat and listener == :teammates
  wish = match listener {
    :you => wishes.you
    :teammates => wishes.teammates
    :viewers => wishes.viewers
    :recording => wishes.recording
  }

  match fault {
    :private_leak => is_heard and is_secret
    :echo => any route: Route { is_echo(rig, scene, id, listener, route) }
    :twice => has_two_paths(rig.wires, from, to)
    :leak => is_heard and wish == :not_hear and not is_secret and not is_own_chat
    :silence => not is_heard and wish == :hear and not is_secret and not is_own_chat
  }
}

// The hearing's paths are real and different, and none is left out unless there are too many. It
// has an echo just if there is one.
pub spec fn is_traced(rig: Rig, scene: Scene, hearing: Hearing) -> Bool {
  (from, to) = (Node.sound(hearing.id), Node.listener(hearing.listener))
  wishes = scene.wishes.get(hearing.id) else return false
  rig.gear.sounds.get(hearing.id) == hearing.sound
    and hearing.wish == hearing.sound.wish(wishes, hearing.listener)
    and (every path in hearing.paths { is_path(rig.wires, path, from, to) })
    and hearing.paths.all_distinct(path => path)
    and (hearing.paths.size >= max_paths or every path: Route {
      if is_path(rig.wires, path, from, to) { hearing.paths.has(path) }
    })
    and hearing.paths.size <= max_paths
    and hearing.is_heard() == leads_to(rig.wires, from, to)
    and match hearing.echo {
      some(route) => is_echo(rig, scene, hearing.id, hearing.listener, route)
      none => every route: Route { not is_echo(rig, scene, hearing.id, hearing.listener, route) }
    }
}

pub fn trace_sound(rig: Rig, scene: Scene, id: SoundId, listener: Listener) -> Hearing {
  require rig.gear.sounds.has(id), scene.wishes.has(id)
  claim result.id == id and result.listener == listener
  claim is_traced(rig, scene, result)

  sound = rig.gear.sounds[id]
  paths = find_paths(rig.wires, :sound(id), :listener(listener), max_paths)
  echo: Route? = match (sound.kind, listener) {
    // The internet delays the teammates' voices, so any way back to them is late.
    (:chat, :teammates) => paths.first()
    (:voice, :you) => path_via(rig.wires, :sound(id), rig.gear.cables(), :listener(listener))
    else => none
  }

  Hearing { id, sound, listener, wish: sound.wish(scene.wishes[id], listener), paths, echo }
}

// A hearing has just the faults that the wires have.
pub proof fn faults_are_exact(rig: Rig, scene: Scene, hearing: Hearing, fault: Fault) {
  require is_traced(rig, scene, hearing)
  claim hearing.has(fault) == has_fault(rig, scene, hearing.id, hearing.listener, fault)

  (from, to) = (Node.sound(hearing.id), Node.listener(hearing.listener))
  prove if hearing.paths.size >= 2 {
    hearing.paths[0] != hearing.paths[1]
      and is_path(rig.wires, hearing.paths[0], from, to)
      and is_path(rig.wires, hearing.paths[1], from, to)
  }
}

// Every fault but a silence comes with real, different paths. An echo has the path that makes it
// one, and any other fault has all of the sound's paths, or six of them.
pub proof fn faults_show_their_paths(
  rig: Rig,
  scene: Scene,
  hearing: Hearing,
  fault: Fault,
  shown: List<Route>,
) {
  require is_traced(rig, scene, hearing), hearing.has(fault), shown == hearing.routes_behind(fault)

  spec from = Node.sound(hearing.id)
  spec to = Node.listener(hearing.listener)
  claim shown.is_empty() == (fault == :silence)
  claim shown.all_distinct(path => path)
    and every path in shown { is_path(rig.wires, path, from, to) }
  claim if fault == :echo {
    shown is [route] and is_echo(rig, scene, hearing.id, hearing.listener, route)
  }

  claim if fault != :echo and shown.size != 6 {
    every path: Route {
      if is_path(rig.wires, path, from, to) { shown.has(path) }
    }
  }
}
