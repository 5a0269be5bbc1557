// Rigs for tests to try.
import ./examples { Example, patch }
import ./gear { Listener, SoundId, Wire, Wish }
import ./rig { Rig }

pub type Tweak = toggle(u8) | wish(SoundId, Listener, Wish) | make_private(SoundId)

pub fn tweaked(example: Example, tweaks: [Tweak]) -> Rig {
  var rig = example.rig()
  wires = rig.gear.possible_wires()
  for tweak in tweaks {
    match tweak {
      :toggle(number) => {
        // Generated numbers tend to be small, so they're spread out.
        wire = wires[Int(number) * 37 % wires.size]
        rig.toggle(wire)
      }
      :wish(id, listener, wish) => rig.set_wish(id, listener, wish)
      :make_private(id) => rig.set_private(id, true)
    }
  }

  rig
}

// The largest rig, with everything on one computer and wired to everything else.
pub fn tangle() -> Rig {
  var rig = Rig()
  for _ in 0..8 { rig.add_sound(:call, :streaming) }
  for _ in 0..16 { rig.add_channel(:streaming_mixer) }
  rig.move_to(:listener(:you), :streaming)
  rig.move_to(:listener(:teammates), :streaming)
  Rig(rig.gear, rig.gear.possible_wires())
}

// A rig whose only problem is a loop, which no sound gets into and nobody hears.
pub fn idle_loop() -> Rig {
  var rig = Example.tidy.rig()
  for _ in 0..2 { rig.add_channel(:gaming_mixer) }
  patch(edit rig, "Channel > Channel 2 > Channel")
  rig
}
