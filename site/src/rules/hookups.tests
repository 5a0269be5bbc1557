import ./examples { Example, named, patch }
import ./fixed_rigs { tangle, with_hard_wired }
import ./gear { Place }

fn spelled(rig: Rig, sound: Str, listener: Str) -> List<Text> {
  hookups = Hookups(rig).between(pin_of(named(rig, sound)), pin_of(named(rig, listener)))
  hookups.map(hookup => rig.spell(hookup[1..].map(((from, _)) => sketch.node_at(from))))
}

test "with nothing hard-wired, a hookup takes one channel, or two and a cable" {
  rig = Example.tidy.rig()
  expect spelled(rig, "Game", "You") == ["Mic", "Desktop", "Headset"]
  expect spelled(rig, "Game", "Viewers").size == 3 * 2 * 3
}

test "a hookup only leaves a hard-wired thing by a wire that it has" {
  rig = with_hard_wired(Example.tidy.rig(), ["Game", "Desktop", "Capture card"])
  expect spelled(rig, "Game", "Recording") == [
    "Desktop → Capture card → Stream mix",
    "Desktop → Capture card → Stream mix → Monitor",
    "Desktop → Capture card → Stream mix → Media",
  ]
  expect spelled(with_hard_wired(Example.unwired.rig(), ["Game"]), "Game", "You") == []
}

test "the budget takes no hookup from the largest rig with nothing hard-wired" {
  var rig = Rig()
  rig.add_sound(:game, :gaming)
  for (place, count) in [(Place.gaming_mixer, 5), (:cable_to_streaming, 5), (:streaming_mixer, 6)] {
    for _ in 0..count { rig.add_channel(place) }
  }

  expect spelled(rig, "Game", "Viewers").size == 5 * 5 * 6
}

test "the hookups through a hard-wired tangle come to an end" {
  var rig = tangle()
  for node in rig.gear.nodes() { rig.set_hard_wired(node, true) }
  expect 16 <= spelled(rig, "Call", "You").size < trail_budget + 16
}
