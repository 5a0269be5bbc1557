// Rigs that are made by hand, for tests to try. drawn_rigs.tests has the random ones.
import ./examples { Example, named, patch }
import ./report { Report, diagnose }
import ./rig { Rig }

// "First night", as the page exported it before there were scenes.
pub const export_before_scenes: Str = embed "old_first_night.json"

// "Hot mic" with Game muted in Live, as the page exported it before things could be hard-wired.
pub const export_before_hard_wiring: Str = embed "old_hot_mic.json"

// The largest rig, with everything on one computer and wired to everything else.
pub fn tangle() -> Rig {
  var rig = Rig()
  for _ in 0..8 { rig.add_sound(:call, :streaming) }
  for _ in 0..16 { rig.add_channel(:streaming_mixer) }
  rig.move_to(:listener(:you), :streaming)
  rig.move_to(:listener(:teammates), :streaming)
  Rig(rig.gear, rig.gear.possible_wires())
}

// "Hot mic", once its suggestion has been applied.
pub fn cooled_mic() -> Rig {
  var rig = Example.hot_mic.rig()
  rig.set_muted(1, named(rig, "Aux cable"), true)
  rig
}

// A rig whose only problem is a loop, which no sound gets into and nobody hears.
pub fn idle_loop() -> Rig {
  var rig = Example.tidy.rig()
  for _ in 0..2 { rig.add_channel(:gaming_mixer) }
  patch(edit rig, "Channel > Channel 2 > Channel")
  rig
}

pub fn with_hard_wired(take rig: Rig, names: [Str]) -> Rig {
  for name in names { rig.set_hard_wired(named(rig, name), true) }
  rig
}

pub fn first_report(rig: Rig) -> Report { diagnose(rig, rig.scenes[0]) }
