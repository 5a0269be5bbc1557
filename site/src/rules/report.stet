// Everything that the page says about one scene of a rig.
import ./gear { Listener, SoundId }
import ./hearing { Fault, Hearing, is_traced, trace_sound }
import ./loops { are_the_loops, find_loops, is_loop }
import ./paths { Route, leads_to, reaches }
import ./rig { Rig }
import ./scene { Scene, is_blocked, unmuted }

// One fault of one sound, with each listener who's affected.
pub data Problem { fault: Fault, id: SoundId, hearings: List<Hearing> }

// A loop, with the sounds that get into it and the listeners who hear it howl.
pub data Feedback { route: Route, sounds: List<SoundId>, listeners: List<Listener> }

pub data Report {
  hearings: List<Hearing>,
  problems: List<Problem>,
  feedback: List<Feedback>,
  // The loops that only mutes stop.
  muted_loops: List<Route>,
}

// A scene is all clear when this is 0, and promises.stet says what that means.
pub fn Report.problem_count(self) -> Int { @problems.size + @feedback.size + @muted_loops.size }

pub fn Report.hearing(self, id: SoundId, listener: Listener) -> Hearing? {
  @hearings.first_where(hearing => hearing.id == id and hearing.listener == listener)
}

pub fn Report.howls(self, id: SoundId, listener: Listener) -> Bool {
  @feedback.any(it => it.sounds.has(id) and it.listeners.has(listener))
}

pub fn Report.troubles(self, listener: Listener) -> Bool {
  @feedback.any(it => it.listeners.has(listener) and not it.sounds.is_empty())
    or @hearings.any(hearing => hearing.listener == listener and not hearing.faults().is_empty())
}

pub spec fn is_flagged(problems: [Problem], fault: Fault, hearing: Hearing) -> Bool {
  any problem in problems {
    problem.fault == fault and problem.id == hearing.id and problem.hearings.has(hearing)
  }
}

spec fn covers(hearings: [Hearing], id: SoundId, listener: Listener) -> Bool {
  any hearing in hearings { hearing.id == id and hearing.listener == listener }
}

// Every sound is traced to every listener, and every fault that's found is listed.
pub spec fn is_complete(rig: Rig, scene: Scene, report: Report) -> Bool {
  is_each_traced = every id, _ in rig.gear.sounds {
    every listener: Listener { covers(report.hearings, id, listener) }
  }

  is_each_traced and every hearing in report.hearings {
    is_traced(rig, scene, hearing) and every fault: Fault {
      if hearing.has(fault) { is_flagged(report.problems, fault, hearing) }
    }
  }
}

// She's never sent looking for a path that isn't there, or for a fault that the sound doesn't have.
spec fn is_real(rig: Rig, scene: Scene, problem: Problem) -> Bool {
  problem.hearings.size > 0 and every hearing in problem.hearings {
    is_traced(rig, scene, hearing) and hearing.id == problem.id and hearing.has(problem.fault)
  }
}

// The loop has just the sounds that get into it, and just the listeners that it feeds.
spec fn is_followed(rig: Rig, scene: Scene, feedback: Feedback) -> Bool {
  start = feedback.route.first() else return false
  (every id: SoundId {
    feedback.sounds.has(id)
      == (rig.gear.sounds.has(id) and leads_to(unmuted(scene, rig.wires), :sound(id), start))
  })
    and every listener: Listener {
      feedback.listeners.has(listener)
        == leads_to(unmuted(scene, rig.wires), start, :listener(listener))
    }
}

// Each loop is real and has a mute on it, and every muted channel that's on a loop is on one of
// them.
spec fn are_the_muted_loops(rig: Rig, scene: Scene, loops: [Route]) -> Bool {
  (every route in loops { is_loop(rig.wires, route) and is_blocked(scene, route) })
    and every wire in rig.wires {
      if scene.mutes.has(wire.from) and leads_to(rig.wires, wire.to, wire.from) {
        any route in loops { route.has(wire.from) }
      }
    }
}

pub spec fn is_report_of(rig: Rig, scene: Scene, report: Report) -> Bool {
  is_complete(rig, scene, report)
    and (every problem in report.problems { is_real(rig, scene, problem) })
    and are_the_loops(unmuted(scene, rig.wires), report.feedback.map(it => it.route))
    and are_the_muted_loops(rig, scene, report.muted_loops)
    and every feedback in report.feedback { is_followed(rig, scene, feedback) }
}

pub fn diagnose(rig: Rig, scene: Scene) -> Report {
  require scene.fits(rig.gear)
  claim is_report_of(rig, scene, result)
  claim terminates
  claim never panics except ["deep recursion"]

  hearings = trace_all(rig, scene)
  Report {
    problems: list_problems(hearings),
    hearings,
    feedback: find_feedback(rig, scene),
    muted_loops: find_muted_loops(rig, scene),
  }
}

// Returns a report for each scene.
pub fn diagnose_scenes(rig: Rig) -> List<Report> {
  claim are_the_reports(rig, result)

  rig.scenes.map(scene => diagnose(rig, scene))
}

pub spec fn are_the_reports(rig: Rig, reports: [Report]) -> Bool {
  reports.size == rig.scenes.size
    and every at, scene in rig.scenes { is_report_of(rig, scene, reports[at]) }
}

// The page only says "Ready to go live" when this is true.
pub fn are_all_clear(reports: [Report]) -> Bool { reports.all(it => it.problem_count() == 0) }

pub fn total_problems(reports: [Report]) -> Int { reports.sum(it => it.problem_count()) }

fn trace_all(rig: Rig, scene: Scene) -> List<Hearing> {
  require scene.fits(rig.gear)
  claim every hearing in result { is_traced(rig, scene, hearing) }
  claim every id, _ in rig.gear.sounds {
    every listener: Listener { covers(result, id, listener) }
  }

  rig.gear.sounds.keys()
    .flat_map(id => Listener.all.map(listener => trace_sound(rig, scene, id, listener)))
}

spec fn is_drawn_from(hearings: [Hearing], problem: Problem) -> Bool {
  problem.hearings.size > 0 and every hearing in problem.hearings {
    hearings.has(hearing) and hearing.id == problem.id and hearing.has(problem.fault)
  }
}

fn list_problems(hearings: [Hearing]) -> List<Problem> {
  claim every hearing in hearings {
    every fault: Fault {
      if hearing.has(fault) { is_flagged(result, fault, hearing) }
    }
  }

  claim every problem in result { is_drawn_from(hearings, problem) }

  Fault.all.flat_map(fault => problems_of(fault, hearings))
}

fn problems_of(fault: Fault, hearings: [Hearing]) -> List<Problem> {
  claim every hearing in hearings {
    if hearing.has(fault) { is_flagged(result, fault, hearing) }
  }

  claim every problem in result { is_drawn_from(hearings, problem) }

  var problems = List<Problem>()
  for id in 0..gear.max_sounds {
    invariant every hearing in hearings {
      if hearing.id < id and hearing.has(fault) { is_flagged(problems, fault, hearing) }
    }

    affected = hearings.filter(hearing => hearing.id == id and hearing.has(fault))
    if not affected.is_empty() { problems.push(Problem { fault, id, hearings: affected }) }
  }

  problems
}

fn find_feedback(rig: Rig, scene: Scene) -> List<Feedback> {
  claim are_the_loops(unmuted(scene, rig.wires), result.map(it => it.route))
  claim every feedback in result { is_followed(rig, scene, feedback) }

  open = scene.open_wires(rig.wires)
  find_loops(open).map(route => Feedback {
    route,
    sounds: sounds_in(rig, scene, route[0]),
    listeners: Listener.all.filter(listener => reaches(open, route[0], :listener(listener))),
  })
}

fn find_muted_loops(rig: Rig, scene: Scene) -> List<Route> {
  claim are_the_muted_loops(rig, scene, result)

  if scene.mutes.is_empty() { return [] }
  find_loops(rig.wires).filter(route => route.any(node => scene.mutes.has(node)))
}

// The sounds that get to a channel, or that a listener hears.
pub fn sounds_in(rig: Rig, scene: Scene, node: gear.Node) -> List<SoundId> {
  claim every id: SoundId {
    result.has(id)
      == (rig.gear.sounds.has(id) and leads_to(unmuted(scene, rig.wires), :sound(id), node))
  }

  sources = paths.upstream(scene.open_wires(rig.wires), node)
  rig.gear.sounds.keys().filter(id => sources.has(:sound(id)))
}

pub fn sounds_through(rig: Rig, scene: Scene, node: gear.Node) -> List<SoundId> {
  if scene.mutes.has(node) { [] } else { sounds_in(rig, scene, node) }
}
