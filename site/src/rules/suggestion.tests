// search.tests checks that the answers for some drawn plans stay just as they are.
import ./drawn_rigs {
  Tweak, calmed, endangered_rigs, hard_wired_rigs, random_rigs, rigs_with_scenes, roundabout_rigs,
  spoiled_rigs, tweaked,
}
import ./examples { Example, named, patch }
import ./fixed_rigs { first_report, idle_loop, tangle, with_hard_wired }
import ./gear { SoundKind }
import ./model
import ./report { diagnose }

fn suggested(rig: Rig) -> Rig { (suggest(rig) else panic("no suggestion")).rig }

fn is_ready(rig: Rig) -> Bool {
  rig.scenes.all(scene => model.problems(rig, scene) == []) and model.looping(rig).size == 0
}

// The faults that any cell of any scene has gained.
fn new_faults(before: Rig, after: Rig) -> List<Fault> {
  var found = List<Fault>()
  for at, scene in before.scenes {
    for id in before.gear.sounds.keys() {
      for listener in Listener.all {
        known = model.faults(before, scene, id, listener)
        found += model.faults(after, after.scenes[at], id, listener).filter(it => not known.has(it))
      }
    }
  }

  found
}

fn silences_more(before: Rig, after: Rig) -> Bool { new_faults(before, after).has(:silence) }

fn hard_wires_of(rig: Rig) -> Set<Wire> {
  Set.of(rig.wires.filter(wire => model.hard_wired(rig).has(wire.from)))
}

// The suggestion changes only what it may, leaves no loop and no private leak, and otherwise only
// takes faults away. It may silence a sound if there was a loop or a private leak to end.
fn check_suggestion(rig: Rig) {
  offered = suggest(rig)?.rig else rig
  expect offered.gear == rig.gear and hard_wires_of(offered) == hard_wires_of(rig)
  if rig.scenes is [only] {
    expect offered.scenes[0].mutes.all(node => only.mutes.has(node))
  }

  // A proposal that the check dropped would only show as "No better wiring was found".
  proposed = propose(rig)
  expect Set.of(offered.wires) == Set.of(proposed.wires) and offered.scenes == proposed.scenes
  expect not model.has_loop_or_private_leak(offered)

  was_urgent = model.has_loop_or_private_leak(rig)
  for at, scene in rig.scenes {
    (before, after) = (diagnose(rig, scene), diagnose(offered, offered.scenes[at]))
    expect after.feedback.is_empty() and not after.problems.any(it => it.fault == :private_leak)
    for cell, hearing in after.hearings {
      for fault in hearing.faults() {
        expect before.hearings[cell].has(fault) or was_urgent and fault == :silence
      }
    }
  }
}

fn with_a_scene_added(example: Example) -> Rig {
  var rig = example.rig()
  rig.add_scene(0, 1)
  rig
}

// Returns a rig whose loops and private leaks can be ended by unplugging up to three wires, without
// a silence.
fn with_harmless_strays(drawn: Rig) -> Rig? {
  (calm, left_out) = calmed(drawn)
  strays = left_out.filter(wire => not model.hard_wired(drawn).has(wire.from))
  rig = Rig(calm.gear, calm.wires + strays[..min(strays.size, 3)], calm.scenes)
  if strays.is_empty() or silences_more(rig, calm) { none } else { rig }
}

// Whole fixes.

test "a suggestion clears every problem in the examples that have enough gear" {
  example = each(Example.first_night, Example.howl, Example.unwired)
  expect first_report(suggested(example.rig())).problem_count() == 0
}

test "nothing is suggested for a rig with no problems" {
  expect suggest(Example.tidy.rig()) is none
  expect suggest(Rig()) is none
}

test "a suggestion for one stray wire is to unplug it, and no more" {
  var rig = Example.tidy.rig()
  patch(edit rig, "Game > Mic")
  suggestion = suggest(rig) else panic("no suggestion")
  expect suggestion.unplug == [Wire { from: named(rig, "Game"), to: named(rig, "Mic") }]
  expect suggestion.plug == []
}

test "a suggestion for a hot mic is one mute, in just its scene" {
  rig = Example.hot_mic.rig()
  suggestion = suggest(rig) else panic("no suggestion")
  expect suggestion.change_count() == 1 and is_ready(suggestion.rig)
  expect suggestion.mutes[1].mute.keys() == [named(rig, "Aux cable")]
}

test "a suggestion fixes the largest tangle" {
  expect first_report(suggested(tangle())).problem_count() == 0
}

test "a suggestion fixes the largest tangle in six scenes, each with its own mutes" {
  set_time_limit(120s)
  var rig = tangle()
  for at in 1..6 {
    rig.add_scene(at - 1, at)
    for node in [Node.sound(at), :channel(at)] { rig.set_muted(at, node, true) }
  }

  expect is_ready(suggested(rig))
}

test "a fix is found for scenes that are known to have one" (seed: u32) {
  set_time_limit(120s)
  for rig in spoiled_rigs(seed, 2, 8) { expect is_ready(suggest(rig)?.rig else rig) }
}

// Doing no harm.

test "a suggestion for a tweaked example ends every loop and private leak, and does no harm" (
  example: Example,
  tweaks: List<Tweak>,
) {
  set_time_limit(120s)
  check_suggestion(tweaked(example, tweaks))
}

test "a suggestion for any gear ends every loop and private leak, and does no harm" (seed: u32) {
  set_time_limit(120s)
  for rig in random_rigs(seed, 3) { check_suggestion(rig) }
}

test "a suggestion ends every loop and private leak, muted or not, and harms no scene" (seed: u32) {
  set_time_limit(120s)
  for rig in rigs_with_scenes(seed, 2) { check_suggestion(rig) }
}

test "a suggestion keeps hard wires and does no harm, and a hard-wired danger gets none" (
  seed: u32,
) {
  set_time_limit(120s)
  for rig in hard_wired_rigs(seed, 2) {
    is_stuck = model.has_loop_or_private_leak(Rig(rig.gear, hard_wires_of(rig).keys()))
    expect has_hard_wired_danger(rig) == is_stuck
    if is_stuck {
      expect suggest(rig) is none and missing_channel(rig) is none
    } else {
      check_suggestion(rig)
    }
  }
}

// Two channels can't make her three mixes, so the echo can be mended and the leak can't.
test "mending an echo doesn't bring out a leak that it was hiding" {
  var rig = Rig()
  rig.move_to(:listener(:you), :streaming)
  for kind in [SoundKind.music, :voice, :alerts] { rig.add_sound(kind, :streaming) }
  for place in Place.all { rig.add_channel(place) }
  rig.add_channel(:streaming_mixer)
  rig.set_wish(0, 1, :you, :not_hear)
  rig.set_wish(0, 1, :teammates, :either)
  rig.set_wish(0, 1, :recording, :either)
  rig.set_wish(0, 2, :viewers, :not_hear)
  patch(edit rig, "Voice > Channel 2 > Viewers")
  patch(edit rig, "Music > Channel 2 > You")
  patch(edit rig, "Alerts > Channel 3 > Recording")
  patch(edit rig, "Channel 2 > Cable 2 > Channel > Cable > Channel 3 > You")
  expect first_report(suggested(rig)).problems.map(it => (it.fault, it.id)) == [(:leak, 1)]
  expect first_report(rig).hearing(1, :you)?.faults() == [:echo, :twice, :leak]
}

// Silence as a last resort.

test "a secret is kept even if that makes a silence" {
  var rig = Rig()
  rig.move_to(:listener(:you), :streaming)
  rig.add_sound(:call, :streaming)
  rig.add_sound(:music, :streaming)
  rig.add_channel(:streaming_mixer)
  patch(edit rig, "Call > Channel > You")
  patch(edit rig, "Music > Channel > Viewers")
  expect first_report(suggested(rig)).problems.map(it => (it.fault, it.id)) == [(:silence, 0)]
  expect missing_channel(rig) == Place.streaming_mixer
}

test "a loop or a private leak is no excuse for silencing a sound that has no part in it" {
  rig = each(Example.first_night.rig(), idle_loop())
  var muted = copy rig
  muted.disconnect(Wire { from: named(rig, "Mic"), to: :listener(:teammates) })
  expect is_worse(rig, muted, 0) and not is_worse(rig, rig, 0)
}

test "a loop that two stray wires made is ended without taking a sound off the stream" {
  var rig = Example.cable_short.rig()
  patch(edit rig, "Headset > Desktop")
  patch(edit rig, "Stream mix > Return cable")
  expect first_report(suggested(rig)).problems.map(it => (it.fault, rig.name(:sound(it.id))))
    == [(:leak, "Team chat")]
}

test "a private leak is ended without taking Game off the stream" {
  rig = with_hard_wired(with_a_scene_added(:first_night), ["Family call", "Return cable"])
  fixed = suggested(rig)
  expect new_faults(rig, fixed) == [] and not model.has_loop_or_private_leak(fixed)
  expect fixed.scenes.all(scene => model.problems(fixed, scene).size <= 1)
}

test "the howl is ended with no new problem, though an old one has to stay" {
  rig = each(
    with_hard_wired(with_a_scene_added(:howl), ["Team chat", "Return cable", "Stream mix"]),
    with_hard_wired(Example.howl.rig(), ["Desktop", "Capture card", "Stream mix"]),
    with_hard_wired(with_a_scene_added(:howl), ["Desktop", "Capture card", "Stream mix"]),
  )
  fixed = suggested(rig)
  expect new_faults(rig, fixed) == [] and not model.has_loop_or_private_leak(fixed)
}

test "nothing is silenced to end a loop that runs through hard-wired cables" {
  rig = with_harmless_strays(hard_wired_rigs(3471, 1)[0]) else panic("the drawn rig has changed")
  expect not silences_more(rig, suggested(rig))
}

test "nothing is silenced if unplugging a few stray wires would do" (seed: u32) {
  set_time_limit(120s)
  for drawn in random_rigs(seed, 10) + rigs_with_scenes(seed, 3) + hard_wired_rigs(seed, 3) {
    if with_harmless_strays(drawn) is some(rig) { expect not silences_more(rig, suggested(rig)) }
  }
}

test "nothing is silenced if any wiring would do without it" (seed: u32) {
  set_time_limit(120s)
  for (rig, answer) in endangered_rigs(seed, 3) {
    expect new_faults(rig, answer) == [] and not model.has_loop_or_private_leak(answer)
    expect new_faults(rig, suggested(rig)) == []
  }
}

// No more changes than are needed, and no fewer.

// So a sound is only silenced where plugging it back in would do harm.
test "every change in a suggestion is needed" (seed: u32) {
  set_time_limit(120s)
  for rig in random_rigs(seed, 3) + rigs_with_scenes(seed, 1) + hard_wired_rigs(seed, 1) {
    suggestion = suggest(rig) else continue
    for wire in suggestion.unplug + suggestion.plug {
      var undone = copy suggestion.rig
      undone.toggle(wire)
      expect model.looping(undone).size > 0 or new_faults(suggestion.rig, undone) != []
    }

    for at, changes in suggestion.mutes {
      for node in changes.mute.keys() + changes.unmute.keys() {
        var undone = copy suggestion.rig
        undone.set_muted(at, node, changes.unmute.has(node))
        expect new_faults(suggestion.rig, undone) != []
      }
    }
  }
}

test "once a suggestion is applied, asking again finds nothing" (seed: u32) {
  set_time_limit(120s)
  for rig in random_rigs(seed, 2) + rigs_with_scenes(seed, 1) + hard_wired_rigs(seed, 1) {
    if suggest(rig) is some(it) { expect suggest(it.rig) is none }
  }
}

test "a suggestion goes on to a whole fix that only a partial one opens the way to" {
  expect is_ready(suggested(rigs_with_scenes(0, 21)[20]))
}

test "a sound that nothing can be done for doesn't keep the rest from being mended" (seed: u32) {
  set_time_limit(120s)
  var rig = copy roundabout_rigs(seed, 1)[0]
  stuck = rig.add_sound(:game, :gaming) else panic("there's room for a sixth sound")
  rig.set_hard_wired(stuck, true)
  var mended = suggest(rig)?.rig else rig
  mended.remove(stuck)
  expect is_ready(mended)
}

// Hard-wired things.

test "a fix is found that works round what's hard-wired, if there's known to be one" (seed: u32) {
  set_time_limit(120s)
  for rig in spoiled_rigs(seed, 1, 8, has_hard_wiring: true) + roundabout_rigs(seed, 1) {
    expect is_ready(suggest(rig)?.rig else rig)
  }
}

test "a sound that's hard-wired to the other computer is brought back by a cable" {
  var rig = Example.tidy.rig()
  rig.disconnect(Wire { from: named(rig, "Desktop"), to: :listener(:you) })
  rig = with_hard_wired(rig, ["Game", "Team chat", "Desktop"])
  suggestion = suggest(rig) else panic("no suggestion")
  expect suggestion.change_count() == 1 and is_ready(suggestion.rig)
  expect suggestion.plug == [Wire { from: named(rig, "Capture card"), to: named(rig, "Monitor") }]
}

test "a hard-wired loop or private leak gets no suggestion, until one wire of it is free" {
  (example, names): (Example, List<Str>) = each(
    (Example.first_night, ["Family call", "Desktop", "Capture card", "Stream mix"]),
    (Example.howl, ["Return cable", "Desktop", "Capture card", "Stream mix"]),
  )
  var rig = with_hard_wired(example.rig(), names)
  rig.set_muted(0, named(rig, "Desktop"), each(false, true))
  expect suggest(rig) is none and missing_channel(rig) is none
  rig.set_hard_wired(named(rig, names[each(0..4)]), false)
  expect not model.has_loop_or_private_leak(suggested(rig))
}

test "one scene may have a hard-wired thing unmuted, but not muted" {
  var rig = with_hard_wired(Example.tidy.rig(), ["Music", "Media"])
  rig.set_muted(0, named(rig, "Media"), true)
  expect suggest(rig)?.change_count() == 1 and suggested(rig).scenes[0].mutes.is_empty()

  rig.set_muted(0, named(rig, "Media"), false)
  rig.set_wish(0, 3, :viewers, :not_hear)
  expect suggest(rig) is none and missing_channel(rig) is none
}

// The missing channel or cable.

test "one problem isn't traded for another, and the missing cable is named" {
  var rig = Example.cable_short.rig()
  expect suggest(rig) is none
  expect missing_channel(rig) == Place.cable_to_streaming
  rig.add_channel(:cable_to_streaming)
  expect first_report(suggested(rig)).problem_count() == 0
}

test "a channel that only a later scene needs is named" {
  var rig = Example.hot_mic.rig()
  for name in ["Aux cable", "Headset"] { rig.remove(named(rig, name)) }
  for at in 0..2 {
    for id in [3, 4] { rig.set_wish(at, id, :you, :either) }
  }

  expect not is_ready(suggest(rig)?.rig else rig)
  expect is_ready(suggested(Rig(rig.gear, rig.wires, [rig.scenes[0]])))
  rig.add_channel(missing_channel(rig) else panic("nothing was named"))
  expect is_ready(suggested(rig))
}

test "a missing cable is named in a plan that needs its mute on a hard-wired thing" {
  var rig = with_hard_wired(Example.tidy.rig(), ["Music", "Media"])
  rig.set_wish(0, 3, :viewers, :not_hear)
  rig.set_muted(0, named(rig, "Media"), true)
  expect is_ready(rig)
  rig.remove(named(rig, "Return cable"))
  expect missing_channel(rig) == Place.cable_to_gaming
}

test "adding the channel that's named lets everything be fixed" (seed: u32) {
  set_time_limit(120s)
  for rig in random_rigs(seed, 3) + rigs_with_scenes(seed, 1) {
    var larger = copy rig
    larger.add_channel(missing_channel(rig) else continue)
    expect is_ready(suggest(larger)?.rig else larger)
  }
}

test "adding the channel that's named lets everything be fixed, with the hard wires as they are" (
  seed: u32,
) {
  set_time_limit(120s)
  for rig in hard_wired_rigs(seed, 2) {
    var larger = copy rig
    larger.add_channel(missing_channel(rig) else continue)
    fixed = suggest(larger)?.rig else larger
    expect is_ready(fixed) and hard_wires_of(fixed) == hard_wires_of(rig)
  }
}
