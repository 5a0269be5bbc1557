// The sentences that the page builds from a rig.
import ./rules/gear { Node }
import ./rules/rig { Rig }

pub fn what_it_can_feed(rig: Rig, node: Node) -> Text {
  computer = rig.gear.output_of(node) else panic("a listener feeds nothing")
  if rig.gear.is_mixer_channel(node) {
    "{rig.name(node)} can feed channels and listeners on the {computer.label}, and cables that leave it."
  } else {
    "{rig.name(node)} can feed channels on the {computer.label}."
  }
}
