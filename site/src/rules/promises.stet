// What she can rely on in any report that `diagnose` makes. These are claims about the very
// functions that the page calls to draw it.
import ./gear { Listener, SoundId, Wire }
import ./hearing { Fault, faults_are_exact, has_fault }
import ./loops { has_loop, is_loop }
import ./paths { Route, has_two_paths, is_path, is_walk, leads_to }
import ./report { Report, are_all_clear, are_the_reports, is_complete, is_flagged, is_report_of }
import ./rig { Rig, keeps_all_but_hard_wiring, keeps_all_but_scene }
import ./scene { Scene, is_blocked, unmuted }

// A sound that reaches a listener by two paths is flagged, with both of them. Where there are more
// than six, six stand for them all.
pub proof fn two_paths_are_flagged(
  rig: Rig,
  scene: Scene,
  report: Report,
  id: SoundId,
  listener: Listener,
  a: Route,
  b: Route,
) {
  require is_complete(rig, scene, report), rig.gear.sounds.has(id), a != b
  require is_path(unmuted(scene, rig.wires), a, :sound(id), :listener(listener))
  require is_path(unmuted(scene, rig.wires), b, :sound(id), :listener(listener))
  claim any hearing in report.hearings {
    shown = hearing.routes_behind(:twice)
    hearing.id == id
      and hearing.listener == listener
      and is_flagged(report.problems, :twice, hearing)
      and (shown.has(a) and shown.has(b) or shown.size == 6)
  }
}

// She's never told that a scene has no problems while a private sound has a path to the public,
// whatever is muted on it.
pub proof fn no_false_all_clear(
  rig: Rig,
  scene: Scene,
  report: Report,
  id: SoundId,
  listener: Listener,
  path: Route,
) {
  require is_complete(rig, scene, report), rig.gear.sounds.has(id), rig.gear.sounds[id].is_private
  require listener is :viewers | :recording
  require is_path(rig.wires, path, :sound(id), :listener(listener))
  claim not report.problems.is_empty() and report.problem_count() > 0
}

// Nobody is said to hear anything through a mute.
pub proof fn mutes_pass_nothing(rig: Rig, scene: Scene, report: Report) {
  require is_complete(rig, scene, report), scene.fits(rig.gear)
  claim every hearing in report.hearings {
    every path in hearing.paths { not is_blocked(scene, path) }
  }
}

// A problem is listed just if the wires have it.
pub proof fn problems_are_exact(
  rig: Rig,
  scene: Scene,
  report: Report,
  id: SoundId,
  listener: Listener,
  fault: Fault,
) {
  require is_report_of(rig, scene, report)
  claim has_fault(rig, scene, id, listener, fault) == any problem in report.problems {
    problem.fault == fault
      and problem.id == id
      and any it in problem.hearings { it.listener == listener }
  }

  prove every it in report.hearings {
    it.has(fault) == has_fault(rig, scene, it.id, it.listener, fault)
  } by {
    faults_are_exact(rig, scene, it, fault)
  }

  prove every problem in report.problems {
    every it in problem.hearings { has_fault(rig, scene, it.id, it.listener, problem.fault) }
  }
}

// The table has a cell for every sound and listener, with just the faults that the wires have.
pub proof fn cells_are_exact(
  rig: Rig,
  scene: Scene,
  report: Report,
  id: SoundId,
  listener: Listener,
  fault: Fault,
) {
  require is_report_of(rig, scene, report), rig.gear.sounds.has(id)
  claim report.hearing(id, listener) is some(cell)
    and cell.is_heard() == leads_to(unmuted(scene, rig.wires), :sound(id), :listener(listener))
    and cell.has(fault) == has_fault(rig, scene, id, listener, fault)

  if report.hearing(id, listener) is some(found) { faults_are_exact(rig, scene, found, fault) }
}

// The sound gets into the loop that this wire is on, and that loop feeds the listener.
pub spec fn howls_through(
  rig: Rig,
  scene: Scene,
  id: SoundId,
  wire: Wire,
  listener: Listener,
) -> Bool {
  leads_to(unmuted(scene, rig.wires), :sound(id), wire.from)
    and leads_to(unmuted(scene, rig.wires), wire.to, wire.from)
    and leads_to(unmuted(scene, rig.wires), wire.from, :listener(listener))
}

// A cell howls if any loop would make it, even one of those that the report doesn't list.
pub proof fn howls_are_exact(
  rig: Rig,
  scene: Scene,
  report: Report,
  id: SoundId,
  listener: Listener,
) {
  require is_report_of(rig, scene, report), rig.gear.sounds.has(id)
  claim report.howls(id, listener)
    == any wire in unmuted(scene, rig.wires) { howls_through(rig, scene, id, wire, listener) }

  prove every it in report.feedback { is_loop(unmuted(scene, rig.wires), it.route) }

  if report.feedback.first_where(it => it.sounds.has(id) and it.listeners.has(listener))
      is some(howl) {
    prove is_walk(unmuted(scene, rig.wires), howl.route[1..], howl.route[1], howl.route[0])
    prove howls_through(rig, scene, id, Wire { from: howl.route[0], to: howl.route[1] }, listener)
  }

  prove every wire in unmuted(scene, rig.wires) {
    if howls_through(rig, scene, id, wire, listener) { report.howls(id, listener) }
  } by {
    if report.feedback.first_where(it => it.route.has(wire.from)) is some(listed) {
      loops.loop_goes_round(unmuted(scene, rig.wires), listed.route, wire.from)
      paths.ways_join(unmuted(scene, rig.wires), :sound(id), wire.from, listed.route[0])
      paths.ways_join(unmuted(scene, rig.wires), listed.route[0], wire.from, :listener(listener))
    }
  }
}

pub spec fn is_faultless(rig: Rig, scene: Scene) -> Bool {
  every id, _ in rig.gear.sounds {
    every listener: Listener {
      every fault: Fault { not has_fault(rig, scene, id, listener, fault) }
    }
  }
}

// Whatever is muted, some loop is listed just if the wires have one.
pub proof fn no_mute_hides_a_loop(rig: Rig, scene: Scene, report: Report) {
  require is_report_of(rig, scene, report)
  claim (report.feedback.size + report.muted_loops.size > 0) == has_loop(rig.wires)

  loops.some_loop_is_reported(unmuted(scene, rig.wires), report.feedback.map(it => it.route))
  prove every route: Route {
    if is_loop(rig.wires, route) { report.feedback.size + report.muted_loops.size > 0 }
  } by {
    if route[..route.size - 1].find_where(node => scene.mutes.has(node)) is some(at) {
      loops.loop_goes_round(rig.wires, route, route[at])
      loops.loop_goes_round(rig.wires, route, route[at + 1])
      paths.ways_join(rig.wires, route[at + 1], route[0], route[at])
      prove rig.wires.has(Wire { from: route[at], to: route[at + 1] })
    } else {
      // With no mute on it, it's an ordinary loop.
      prove is_loop(unmuted(scene, rig.wires), route)
    }
  }
}

// The all-clear is given just when the scene has no fault and no loop, even a silent or muted one.
pub proof fn all_clear_is_exact(rig: Rig, scene: Scene, report: Report) {
  require is_report_of(rig, scene, report)
  claim (report.problem_count() == 0) == (is_faultless(rig, scene) and not has_loop(rig.wires))

  no_mute_hides_a_loop(rig, scene, report)
  if report.problems.first() is some(problem) {
    faults_are_exact(rig, scene, problem.hearings[0], problem.fault)
  } else {
    prove every id, _ in rig.gear.sounds {
      every listener: Listener {
        every fault: Fault { not has_fault(rig, scene, id, listener, fault) }
      }
    } by {
      problems_are_exact(rig, scene, report, id, listener, fault)
    }
  }
}

// The plan is ready just when every one of its scenes is.
pub proof fn readiness_is_exact(rig: Rig, reports: [Report]) {
  require are_the_reports(rig, reports)
  claim are_all_clear(reports)
    == (not has_loop(rig.wires) and every scene in rig.scenes { is_faultless(rig, scene) })

  prove every at, scene in rig.scenes {
    (reports[at].problem_count() == 0) == (is_faultless(rig, scene) and not has_loop(rig.wires))
  } by {
    all_clear_is_exact(rig, scene, reports[at])
  }
}

// Muting and wishing only change their own scene, so the others keep just the faults that they had.
pub proof fn other_scenes_keep_their_faults(
  before: Rig,
  after: Rig,
  changed: Int,
  at: Int,
  id: SoundId,
  listener: Listener,
  fault: Fault,
) {
  require keeps_all_but_scene(before, after, changed), 0 <= at < before.scenes.size, at != changed
  claim has_fault(after, after.scenes[at], id, listener, fault)
    == has_fault(before, before.scenes[at], id, listener, fault)
}

// Hard-wiring something leaves each scene with the faults that it had. Its sounds, paths and loops
// go by the wires and the mutes, which are the very same.
pub proof fn hard_wiring_changes_no_fault(
  before: Rig,
  after: Rig,
  at: Int,
  id: SoundId,
  listener: Listener,
  fault: Fault,
) {
  require keeps_all_but_hard_wiring(before, after), 0 <= at < before.scenes.size
  claim unmuted(after.scenes[at], after.wires) == unmuted(before.scenes[at], before.wires)
  claim has_fault(after, after.scenes[at], id, listener, fault)
    == has_fault(before, before.scenes[at], id, listener, fault)
}

// This is the harm to avoid, however the faults are defined. If she goes live on the all-clear,
// then each cell that says Wanted is heard, none that says Unwanted is, and nothing is doubled.
pub proof fn all_clear_grants_every_wish(
  rig: Rig,
  scene: Scene,
  report: Report,
  id: SoundId,
  listener: Listener,
) {
  require is_report_of(rig, scene, report), report.problem_count() == 0
  require rig.gear.sounds.has(id), scene.wishes.has(id)

  spec wish = rig.gear.sounds[id].wish(scene.wishes[id], listener)
  claim wish == :either
    or leads_to(unmuted(scene, rig.wires), :sound(id), :listener(listener)) == (wish == :hear)
  claim not has_two_paths(unmuted(scene, rig.wires), :sound(id), :listener(listener))

  all_clear_is_exact(rig, scene, report)
  prove every fault: Fault { not has_fault(rig, scene, id, listener, fault) }

  // If team chat gets to the teammates at all, it has a path there, which is an echo.
  paths.some_path_leads_there(unmuted(scene, rig.wires), :sound(id), :listener(listener))
}
