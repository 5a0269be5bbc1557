import ./drawn_rigs { random_scenes, rigs_with_scenes }
import ./examples { Example, patch }
import ./fixed_rigs { first_report, tangle }
import ./model

fn summary(report: Report) -> List<Text> {
  report.problems.map(problem => {
    listeners = problem.hearings.map(it => it.listener.name).join(" ")
    "{problem.fault.name} {problem.hearings[0].sound.name}: {listeners}"
  })
}

test "problems are grouped by fault and sound, worst first" {
  expect summary(first_report(Example.first_night.rig())) == [
    "private_leak Family call: viewers recording",
    "echo Team chat: teammates",
    "twice Voice: viewers recording",
    "leak Music: recording",
    "silence Alerts: you",
  ]
}

test "a tidy rig and an empty one have no problems" {
  expect first_report(Example.tidy.rig()).problem_count() == 0
  expect first_report(Rig()).problem_count() == 0
}

test "a loop is reported once, with those who hear it" {
  rig = Example.howl.rig()
  [howl] = first_report(rig).feedback else panic("expected one loop")
  expect howl.route.map(node => rig.name(node))
    == ["Desktop", "Capture card", "Stream mix", "Return cable", "Desktop"]
  expect howl.listeners == [:you, :viewers, :recording] and howl.sounds.size == 5
}

test "separate loops are each reported, even with no sound in them" {
  var rig = Example.unwired.rig()
  patch(edit rig, "Mic > Desktop > Mic")
  patch(edit rig, "Music > Media > Stream mix > Media")
  expect first_report(rig).feedback.map(it => it.sounds) == [[], [3]]
}

test "the largest tangle is diagnosed" {
  report = first_report(tangle())
  expect report.hearings.size == 32 and report.hearings.all(it => it.paths.size == 6)
  expect 1 <= report.feedback.size <= 16
}

test "the problems and their paths are those of the slow model" (seed: u32) {
  for (rig, scene) in random_scenes(seed, 10) {
    heard = model.as_heard(rig, scene)
    problems = diagnose(rig, scene).problems
    expect problems.map(it => (it.fault, it.id, it.hearings.map(hearing => hearing.listener)))
      == model.problems(rig, scene)
    for problem in problems {
      for hearing in problem.hearings {
        shown = hearing.routes_behind(problem.fault)
        if problem.fault == :echo {
          expect shown is [route] and model.echoes(heard, problem.id, hearing.listener).has(route)
        } else {
          is_unheard = problem.fault is :silence | :muted_leak
          real = model.paths_to(if is_unheard { rig } else { heard }, problem.id, hearing.listener)
          expect shown.size == min(real.size, if problem.fault == :silence { 1 } else { 6 })
            and real.count(path => shown.has(path)) == shown.size
        }
      }
    }
  }
}

test "the loops, and who hears what howl, are those of the slow model" (seed: u32) {
  for (rig, scene) in random_scenes(seed, 10) {
    heard = model.as_heard(rig, scene)
    report = diagnose(rig, scene)
    expect Set.of(report.feedback.flat_map(it => it.route)) == model.looping(heard)
    expect report.muted_loops.all(route => route.any(node => scene.mutes.has(node)))
    expect Set.of(report.muted_loops.flat_map(route => route)).union(model.looping(heard))
      == model.looping(rig)
    for listener in Listener.all {
      ids = rig.gear.sounds.keys()
      expect ids.filter(id => report.howls(id, listener))
        == ids.filter(id => model.howls(heard, id, listener))
      expect report.troubles(listener) == ids.any(
        id => model.howls(heard, id, listener) or model.faults(rig, scene, id, listener) != []
      )
    }
  }
}

test "one scene's mutes and wishes make no difference to another's report" (seed: u32) {
  for rig in rigs_with_scenes(seed, 3) {
    var edited = copy rig
    for node in rig.gear.nodes() { edited.set_muted(0, node, not rig.scenes[0].mutes.has(node)) }
    for id in rig.gear.sounds.keys() { edited.set_wish(0, id, :viewers, :not_hear) }
    for at in 1..rig.scenes.size {
      expect diagnose(edited, edited.scenes[at]) == diagnose(rig, rig.scenes[at])
    }
  }
}

test "the random rigs have every kind of problem, and some have none" {
  scenes = random_scenes(0, 300)
  found = scenes.map(((rig, scene)) => (model.problems(rig, scene), model.looping(rig).size > 0))
  for has_loop in [false, true] {
    expect found.count(it => it.0 == [] and it.1 == has_loop) >= 3
    for fault in Fault.all {
      expect found.count(it => it.0.any(problem => problem.0 == fault) and it.1 == has_loop) >= 3
    }
  }
}
