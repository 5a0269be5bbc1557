// No claim says what a view draws, so these read the page back and compare it with the slow model.
import test_tabs { BrowserTab, css }
import ../helpers { ask_for_fix, choose_scene, open_rig, scenes }
import ../rules/drawn_rigs { rigs_with_scenes }
import ../rules/examples { Example, named }
import ../rules/gear { Listener, SoundId, Wire }
import ../rules/model
import ../rules/paths { Route }
import ../rules/rig { Rig }
import ../rules/scene { Scene }

with test_tabs

test "the page shows each loop, problem and cell of a random scene, and counts them" (seed: u32) {
  set_time_limit(120s)
  rig = rigs_with_scenes(seed, 1)[0]
  tab = open_rig(rig)
  at = Int(seed) % rig.scenes.size
  scene = rig.scenes[at]
  if at > 0 { choose_scene(tab, scene.name) }
  check_loops(tab, rig, scene)
  check_problems(tab, rig, scene)
  check_verdict(tab, rig, scene)
  for id, sound in rig.gear.sounds {
    expect tab.texts(css("[data-cell^='{sound.name}:'] b"))
      == Listener.all.map(listener => cell(rig, scene, id, listener))
  }
}

fn routes_in(tab: BrowserTab, rig: Rig, card: Str) -> List<Route> {
  tab.texts(css("{card} .route")).map(line => line.split_text(" → ").map(name => named(rig, name)))
}

fn loop_count(tab: BrowserTab) -> Int {
  tab.count(css("[data-kind=Loop], [data-kind='Muted loop']"))
}

fn check_loops(tab: BrowserTab, rig: Rig, scene: Scene) {
  (open, muted) =
    (routes_in(tab, rig, "[data-kind=Loop]"), routes_in(tab, rig, "[data-kind='Muted loop']"))
  loops = open + muted
  expect Set.of(open.flat_map(route => route)) == model.looping(model.as_heard(rig, scene))
  expect Set.of(loops.flat_map(route => route)) == model.looping(rig)
  expect muted.all(route => route.any(node => scene.mutes.has(node)))
  for route in loops {
    expect route.size > 2 and route.first() == route.last()
    for i in 1..route.size {
      expect rig.wires.has(Wire { from: route[i - 1], to: route[i] })
    }
  }
}

fn check_problems(tab: BrowserTab, rig: Rig, scene: Scene) {
  heard = model.as_heard(rig, scene)
  var position = loop_count(tab)
  for (fault, id, listeners) in model.problems(rig, scene) {
    position += 1
    card = ".problem:nth-child({position})"
    expect tab.texts(css("{card} .badge")) == [fault.label]
    expect tab.has_text(css("{card} h3"), rig.gear.sounds[id].name)

    shown = routes_in(tab, rig, card)
    var total = 0
    for listener in listeners {
      real = if fault == :echo {
        model.echoes(heard, id, listener)
      } else {
        model.paths_to(if fault is :silence | :muted_leak { rig } else { heard }, id, listener)
      }

      due = if fault == :echo {
        1
      } else {
        min(real.size, if fault == :silence { 1 } else { 6 })
      }

      expect real.count(path => shown.has(path)) == due
      total += due
    }

    expect shown.size == total
  }

  expect tab.count(css(".problem")) == position
}

fn check_verdict(tab: BrowserTab, rig: Rig, scene: Scene) {
  count = loop_count(tab) + model.problems(rig, scene).size
  heading = tab.texts(css(".verdict h3"))
  expect scenes(tab).has("{scene.name} {count.with_noun("problem", "problems")}")
  troubled = rig.scenes.filter(it => model.problems(rig, it) != [])
  if count > 0 {
    expect heading == ["{count.with_noun("problem", "problems")} to fix"]
  } else if not troubled.is_empty() {
    total = troubled.sum(it => model.problems(rig, it).size).with_noun("problem", "problems")
    expect heading.map(it => it.replace(" and ", ", "))
      == ["{total} to fix in {troubled.map(it => it.name).join(", ")}"]
  } else if rig.gear.sounds.is_empty() {
    expect heading == []
  } else {
    expect heading == ["Ready to go live"]
  }
}

fn cell(rig: Rig, scene: Scene, id: SoundId, listener: Listener) -> Text {
  heard = model.as_heard(rig, scene)
  faults = model.faults(rig, scene, id, listener)
  word = if model.howls(heard, id, listener) {
    "Howl"
  } else if faults.has(:echo) {
    "Echo"
  } else if faults.has(:leak) or faults.has(:private_leak) {
    "Leak"
  } else {
    "Hears"
  }

  match model.paths_to(heard, id, listener).size {
    0 if faults.has(:muted_leak) => "Muted"
    0 => if faults.has(:silence) { "Missing" } else { "Silent" }
    1 => word
    copies if copies < 6 => "{word} ×{copies}"
    else => "{word} ×6+"
  }
}

test "each path, loop and suggested wire has its names set apart, from left to right" {
  set_time_limit(120s)
  stem = each("צ", "ق", "A → ")
  var rig = Example.howl.rig()
  for at, node in rig.gear.nodes() { rig.rename(node, "{stem}{at}") }
  tab = open_rig(rig)
  ask_for_fix(tab)
  for lines in [".changes li", ".problem .route"] {
    names = tab.bounding_boxes(css("{lines} span"))
    for line in tab.bounding_boxes(css(lines)) {
      inside = names.filter(name => name.overlaps(line))
      expect inside.size >= 2 and inside == inside.sorted_by(name => (name.y, name.x))
    }
  }
}
