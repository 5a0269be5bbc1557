import ./examples { Example, patch }
import ./model
import ./test_rigs { first_report, random_rigs, tangle }

fn summary(report: Report) -> List<Text> {
  report.problems.map(problem => {
    listeners = problem.hearings.map(it => it.listener.name).join(" ")
    "{problem.fault.name} {problem.hearings[0].sound.name}: {listeners}"
  })
}

test "problems are grouped by fault and sound, worst first" {
  expect summary(first_report(Example.first_night.rig())) == [
    "private_leak Family call: viewers recording",
    "echo Team chat: teammates",
    "twice Voice: viewers recording",
    "leak Music: recording",
    "silence Alerts: you",
  ]
}

test "a tidy rig and an empty one have no problems" {
  expect first_report(Example.tidy.rig()).problem_count() == 0
  expect first_report(Rig()).problem_count() == 0
}

test "a loop is reported once, with those who hear it" {
  rig = Example.howl.rig()
  [howl] = first_report(rig).feedback else panic("expected one loop")
  expect howl.route.map(node => rig.name(node))
    == ["Desktop", "Capture card", "Stream mix", "Return cable", "Desktop"]
  expect howl.listeners == [:you, :viewers, :recording] and howl.sounds.size == 5
}

test "separate loops are each reported, even with no sound in them" {
  var rig = Example.unwired.rig()
  patch(edit rig, "Mic > Desktop > Mic")
  patch(edit rig, "Music > Media > Stream mix > Media")
  expect first_report(rig).feedback.map(it => it.sounds) == [[], [3]]
}

test "the largest tangle is diagnosed" {
  report = first_report(tangle())
  expect report.hearings.size == 32 and report.hearings.all(it => it.paths.size == 6)
  expect 1 <= report.feedback.size <= 16
}

test "the problems and their paths are those of the slow model" (seed: u32) {
  for rig in random_rigs(seed, 10) {
    problems = first_report(rig).problems
    expect problems.map(it => (it.fault, it.id, it.hearings.map(hearing => hearing.listener)))
      == model.problems(rig, rig.scenes[0])
    for problem in problems {
      for hearing in problem.hearings {
        shown = hearing.routes_behind(problem.fault)
        if problem.fault == :echo {
          expect shown is [route] and model.echoes(rig, problem.id, hearing.listener).has(route)
        } else {
          real = model.paths_to(rig, problem.id, hearing.listener)
          expect shown.size == min(real.size, 6)
            and real.count(path => shown.has(path)) == shown.size
        }
      }
    }
  }
}

test "the loops, and who hears what howl, are those of the slow model" (seed: u32) {
  for rig in random_rigs(seed, 10) {
    report = first_report(rig)
    expect Set.of(report.feedback.flat_map(it => it.route)) == model.looping(rig)
    for listener in Listener.all {
      ids = rig.gear.sounds.keys()
      expect ids.filter(id => report.howls(id, listener))
        == ids.filter(id => model.howls(rig, id, listener))
      expect report.troubles(listener) == ids.any(
        id => model.howls(rig, id, listener) or model.faults(rig, rig.scenes[0], id, listener) != []
      )
    }
  }
}

test "the random rigs have every kind of problem, and some have none" {
  rigs = random_rigs(0, 300)
  found = rigs.map(rig => (model.problems(rig, rig.scenes[0]), model.looping(rig).size > 0))
  for has_loop in [false, true] {
    expect found.count(it => it.0 == [] and it.1 == has_loop) >= 3
    for fault in Fault.all {
      expect found.count(it => it.0.any(problem => problem.0 == fault) and it.1 == has_loop) >= 3
    }
  }
}
