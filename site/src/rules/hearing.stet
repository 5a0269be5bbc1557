// What one listener hears of one sound in one scene, and what's wrong with that.
import ./gear { Listener, Node, Sound, SoundId, Wire, Wish }
import ./paths { Route, find_paths, has_two_paths, is_path, leads_to, path_via }
import ./rig { Rig }
import ./scene { Scene, is_blocked, unmuted }

pub const max_paths = 6

// The worst comes first.
pub table Fault | label: Str {
  private_leak  | "Private leak"
  // Only mutes keep a private sound from the viewers or the recording.
  muted_leak    | "Muted leak"
  echo          | "Echo"
  twice         | "Twice"
  leak          | "Leak"
  silence       | "Silence"
}

pub data Hearing {
  id: SoundId,
  sound: Sound,
  listener: Listener,
  wish: Wish,
  paths: List<Route>,
  // If it isn't heard, the paths that it would take with every mute off.
  blocked: List<Route>,
  // The way that the listener's own sound comes back to them late, if it does.
  echo: Route?,
}

pub fn Hearing.is_heard(self) -> Bool { not @paths.is_empty() }

pub fn Hearing.has(self, fault: Fault) -> Bool {
  is_secret = @sound.is_secret_from(@listener)
  match fault {
    :private_leak => @is_heard() and is_secret
    :muted_leak => not @blocked.is_empty() and is_secret
    :echo => @echo is not none
    :twice => @paths.size >= 2
    // A sound that's barred has a worse fault to go by: a private leak, or team chat's echo.
    :leak => @is_heard() and @wish == :not_hear and not @sound.is_barred_from(@listener)
    :silence => not @is_heard() and @wish == :hear
  }
}

pub fn Hearing.faults(self) -> List<Fault> {
  claim every fault: Fault { result.has(fault) == @has(fault) }

  Fault.all.filter(fault => @has(fault))
}

// These are the paths that the page shows. `faults_show_their_paths` says what they are.
pub fn Hearing.routes_behind(self, fault: Fault) -> List<Route> {
  match fault {
    :echo if @echo is some(route) => [route]
    :silence if @blocked.first() is some(route) => [route]
    :muted_leak => @blocked
    else => @paths
  }
}

// An echo is team chat's path to the teammates, or her voice's path to her over a cable.
pub spec fn is_echo(
  rig: Rig,
  scene: Scene,
  id: SoundId,
  listener: Listener,
  route: [Node],
) -> Bool {
  sound = rig.gear.sounds.get(id) else return false
  is_path(unmuted(scene, rig.wires), route, :sound(id), :listener(listener))
    and match (sound.kind, listener) {
      (:chat, :teammates) => true
      (:voice, :you) => any node in route { rig.gear.joins_computers(node) }
      else => false
    }
}

// What each fault means, in terms of the wires alone. It calls none of the code's helpers, such as
// Sound.wish, so that a slip in one of those can't change it too.
pub spec fn has_fault(
  rig: Rig,
  scene: Scene,
  id: SoundId,
  listener: Listener,
  fault: Fault,
) -> Bool {
  sound = rig.gear.sounds.get(id) else return false
  wishes = scene.wishes.get(id) else return false
  (from, to) = (Node.sound(id), Node.listener(listener))
  is_heard = leads_to(unmuted(scene, rig.wires), from, to)
  is_secret = sound.is_private and listener is :viewers | :recording
  is_own_chat = sound.kind == :chat and listener == :teammates
  wish = match listener {
    :you => wishes.you
    :teammates => wishes.teammates
    :viewers => wishes.viewers
    :recording => wishes.recording
  }

  match fault {
    :private_leak => is_heard and is_secret
    :muted_leak => not is_heard and is_secret and leads_to(rig.wires, from, to)
    :echo => any route: Route { is_echo(rig, scene, id, listener, route) }
    :twice => has_two_paths(unmuted(scene, rig.wires), from, to)
    :leak => is_heard and wish == :not_hear and not is_secret and not is_own_chat
    :silence => not is_heard and wish == :hear and not is_secret and not is_own_chat
  }
}

// The paths are real and different, and none is left out unless there are too many.
spec fn are_the_paths(wires: [Wire], paths: [Route], from: Node, to: Node) -> Bool {
  (every path in paths { is_path(wires, path, from, to) })
    and paths.all_distinct(path => path)
    and (paths.size >= max_paths or every path: Route {
      if is_path(wires, path, from, to) { paths.has(path) }
    })
    and paths.size <= max_paths
    and (paths.size > 0) == leads_to(wires, from, to)
}

// The hearing has the sound's open paths, or else its blocked ones, and an echo just if there is
// one.
pub spec fn is_traced(rig: Rig, scene: Scene, hearing: Hearing) -> Bool {
  (from, to) = (Node.sound(hearing.id), Node.listener(hearing.listener))
  wishes = scene.wishes.get(hearing.id) else return false
  rig.gear.sounds.get(hearing.id) == hearing.sound
    and hearing.wish == hearing.sound.wish(wishes, hearing.listener)
    and are_the_paths(unmuted(scene, rig.wires), hearing.paths, from, to)
    and (if hearing.is_heard() {
      hearing.blocked.is_empty()
    } else {
      are_the_paths(rig.wires, hearing.blocked, from, to)
    })
    and match hearing.echo {
      some(route) => is_echo(rig, scene, hearing.id, hearing.listener, route)
      none => every route: Route { not is_echo(rig, scene, hearing.id, hearing.listener, route) }
    }
}

pub fn trace_sound(rig: Rig, scene: Scene, id: SoundId, listener: Listener) -> Hearing {
  require rig.gear.sounds.has(id), scene.wishes.has(id)
  claim result.id == id and result.listener == listener
  claim is_traced(rig, scene, result)

  sound = rig.gear.sounds[id]
  (from, to, open) = (Node.sound(id), Node.listener(listener), scene.open_wires(rig.wires))
  paths = find_paths(open, from, to, max_paths)
  blocked: List<Route> = if paths.is_empty() {
    find_paths(rig.wires, from, to, max_paths)
  } else {
    []
  }

  echo: Route? = match (sound.kind, listener) {
    // The internet delays the teammates' voices, so any way back to them is late.
    (:chat, :teammates) => paths.first()
    (:voice, :you) => path_via(open, from, rig.gear.cables(), to)
    else => none
  }

  wish = sound.wish(scene.wishes[id], listener)
  Hearing { id, sound, listener, wish, paths, blocked, echo }
}

// A hearing has just the faults that the wires have.
pub proof fn faults_are_exact(rig: Rig, scene: Scene, hearing: Hearing, fault: Fault) {
  require is_traced(rig, scene, hearing)
  claim hearing.has(fault) == has_fault(rig, scene, hearing.id, hearing.listener, fault)

  (from, to) = (Node.sound(hearing.id), Node.listener(hearing.listener))
  prove if hearing.paths.size >= 2 {
    hearing.paths[0] != hearing.paths[1]
      and is_path(unmuted(scene, rig.wires), hearing.paths[0], from, to)
      and is_path(unmuted(scene, rig.wires), hearing.paths[1], from, to)
  }
}

// A fault of a sound that's heard comes with real, different, open paths. An echo has the path that
// makes it one, and any other such fault has all of the sound's open paths, or six of them.
pub proof fn faults_show_their_paths(
  rig: Rig,
  scene: Scene,
  hearing: Hearing,
  fault: Fault,
  shown: List<Route>,
) {
  require is_traced(rig, scene, hearing), hearing.has(fault), shown == hearing.routes_behind(fault)
  require fault is not :silence | :muted_leak

  spec from = Node.sound(hearing.id)
  spec to = Node.listener(hearing.listener)
  claim not shown.is_empty()
  claim shown.all_distinct(path => path)
    and every path in shown { is_path(unmuted(scene, rig.wires), path, from, to) }
  claim if fault == :echo {
    shown is [route] and is_echo(rig, scene, hearing.id, hearing.listener, route)
  }

  claim if fault != :echo and shown.size != 6 {
    every path: Route {
      if is_path(unmuted(scene, rig.wires), path, from, to) { shown.has(path) }
    }
  }
}

// The other faults show real paths, each with something muted on it. A silence has one if the wires
// have any, and a muted leak has them all, or six of them.
pub proof fn mutes_show_their_paths(
  rig: Rig,
  scene: Scene,
  hearing: Hearing,
  fault: Fault,
  shown: List<Route>,
) {
  require is_traced(rig, scene, hearing), hearing.has(fault), shown == hearing.routes_behind(fault)
  require fault is :silence | :muted_leak

  spec from = Node.sound(hearing.id)
  spec to = Node.listener(hearing.listener)
  claim every path in shown {
    is_path(rig.wires, path, from, to) and is_blocked(scene, path)
  }

  claim (shown.size > 0) == leads_to(rig.wires, from, to)
  claim if fault == :silence { shown.size <= 1 } else { are_the_paths(rig.wires, shown, from, to) }
}
