import ./examples { Example, named, patch }
import ./gear { SoundKind }
import ./model
import ./test_rigs { Tweak, calmed, first_report, idle_loop, random_rigs, tangle, tweaked }

fn suggested(rig: Rig) -> Rig { (suggest(rig) else panic("no suggestion")).rig }

test "a suggestion clears every problem in the examples that have enough gear" {
  example = each(Example.first_night, Example.howl, Example.unwired)
  expect first_report(suggested(example.rig())).problem_count() == 0
}

test "nothing is suggested for a rig with no problems" {
  expect suggest(Example.tidy.rig()) is none
  expect suggest(Rig()) is none
}

test "one stray wire takes one change" {
  var rig = Example.tidy.rig()
  patch(edit rig, "Game > Mic")
  suggestion = suggest(rig) else panic("no suggestion")
  expect suggestion.unplug == [Wire { from: named(rig, "Game"), to: named(rig, "Mic") }]
  expect suggestion.plug == []
}

test "one problem isn't traded for another, and the missing cable is named" {
  var rig = Example.cable_short.rig()
  expect suggest(rig) is none
  expect missing_channel(rig) == Place.cable_to_streaming
  rig.add_channel(:cable_to_streaming)
  expect first_report(suggested(rig)).problem_count() == 0
}

test "a secret is kept even if that makes a silence" {
  var rig = Rig()
  rig.move_to(:listener(:you), :streaming)
  rig.add_sound(:call, :streaming)
  rig.add_sound(:music, :streaming)
  rig.add_channel(:streaming_mixer)
  patch(edit rig, "Call > Channel > You")
  patch(edit rig, "Music > Channel > Viewers")
  expect first_report(suggested(rig)).problems.map(it => (it.fault, it.id)) == [(:silence, 0)]
  expect missing_channel(rig) == Place.streaming_mixer
}

test "a loop that two stray wires made is ended without taking a sound off the stream" {
  var rig = Example.cable_short.rig()
  patch(edit rig, "Headset > Desktop")
  patch(edit rig, "Stream mix > Return cable")
  expect first_report(suggested(rig)).problems.map(it => (it.fault, rig.name(:sound(it.id))))
    == [(:leak, "Team chat")]
}

test "a loop or a private leak is no excuse for silencing a sound that has no part in it" {
  rig = each(Example.first_night.rig(), idle_loop())
  var muted = copy rig
  muted.disconnect(Wire { from: named(rig, "Mic"), to: :listener(:teammates) })
  expect is_worse(rig, muted) and not is_worse(rig, rig)
}

// Two channels can't make her three mixes, so the echo can be mended and the leak can't.
test "mending an echo doesn't bring out a leak that it was hiding" {
  var rig = Rig()
  rig.move_to(:listener(:you), :streaming)
  for kind in [SoundKind.music, :voice, :alerts] { rig.add_sound(kind, :streaming) }
  for place in Place.all { rig.add_channel(place) }
  rig.add_channel(:streaming_mixer)
  rig.set_wish(0, 1, :you, :not_hear)
  rig.set_wish(0, 1, :teammates, :either)
  rig.set_wish(0, 1, :recording, :either)
  rig.set_wish(0, 2, :viewers, :not_hear)
  patch(edit rig, "Voice > Channel 2 > Viewers")
  patch(edit rig, "Music > Channel 2 > You")
  patch(edit rig, "Alerts > Channel 3 > Recording")
  patch(edit rig, "Channel 2 > Cable 2 > Channel > Cable > Channel 3 > You")
  expect first_report(suggested(rig)).problems.map(it => (it.fault, it.id)) == [(:leak, 1)]
  expect first_report(rig).hearing(1, :you)?.faults() == [:echo, :twice, :leak]
}

test "the largest tangle is untangled" {
  expect first_report(suggested(tangle())).problem_count() == 0
}

test "a suggestion ends every private leak and loop, and otherwise only takes faults away" (
  example: Example,
  tweaks: List<Tweak>,
) {
  set_time_limit(120s)
  check_suggestion(tweaked(example, tweaks))
}

test "that holds for any gear, wherever the headphones and the chat app are" (seed: u32) {
  set_time_limit(120s)
  for rig in random_rigs(seed, 3) { check_suggestion(rig) }
}

fn check_suggestion(rig: Rig) {
  before = first_report(rig)
  offered = suggest(rig)?.rig else rig
  after = first_report(offered)

  // A proposal that the check dropped would only show as "No better wiring was found".
  expect Set.of(offered.wires) == Set.of(search.better_wires(rig))
  expect after.feedback.is_empty() and not after.problems.any(it => it.fault == :private_leak)

  was_urgent =
    not before.feedback.is_empty() or before.problems.any(it => it.fault == :private_leak)
  for at, hearing in after.hearings {
    for fault in hearing.faults() {
      expect before.hearings[at].has(fault) or was_urgent and fault == :silence
    }
  }
}

fn silences_more(before: Rig, after: Rig) -> Bool {
  before.gear.sounds.any((id, _) => {
    Listener.all.any(listener => {
      model.faults(after, after.scenes[0], id, listener) == [:silence]
        and model.faults(before, before.scenes[0], id, listener) != [:silence]
    })
  })
}

test "nothing is silenced if unplugging a few stray wires would do" (seed: u32) {
  set_time_limit(120s)
  for drawn in random_rigs(seed, 10) {
    (calm, strays) = calmed(drawn)
    rig = Rig(calm.gear, calm.wires + strays[..min(strays.size, 3)], calm.scenes)
    if strays.is_empty() or silences_more(rig, calm) { continue }
    expect not silences_more(rig, suggested(rig))
  }
}

// So a sound is only silenced where plugging it back in would do harm.
test "every change in a suggestion is needed" (seed: u32) {
  set_time_limit(120s)
  for rig in random_rigs(seed, 3) {
    suggestion = suggest(rig) else continue
    for wire in suggestion.unplug + suggestion.plug {
      var undone = copy suggestion.rig
      undone.toggle(wire)
      expect model.looping(undone).size > 0 or rig.gear.sounds.any((id, _) => {
        Listener.all.any(listener => {
          model.faults(undone, undone.scenes[0], id, listener).any(
            fault => not model.faults(suggestion.rig, suggestion.rig.scenes[0], id, listener)
              .has(fault)
          )
        })
      })
    }
  }
}

test "adding the channel that's named lets everything be fixed" (seed: u32) {
  set_time_limit(120s)
  for rig in random_rigs(seed, 3) {
    var larger = copy rig
    larger.add_channel(missing_channel(rig) else continue)
    fixed = suggest(larger)?.rig else larger
    expect model.problems(fixed, fixed.scenes[0]) == [] and model.looping(fixed).size == 0
  }
}
