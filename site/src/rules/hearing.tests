import ./examples { Example, named, patch }
import ./gear { Place, Wire }

fn hearing_of(rig: Rig, name: Str, listener: Listener) -> Hearing {
  :sound(id) = named(rig, name) else panic("not a sound")
  trace_sound(rig, rig.scenes[0], id, listener)
}

test "the first night has each kind of fault" {
  rig = Example.first_night.rig()
  expect hearing_of(rig, "Family call", :viewers).faults() == [:private_leak]
  expect hearing_of(rig, "Family call", :you).faults() == []
  expect hearing_of(rig, "Team chat", :teammates).faults() == [:echo]
  expect hearing_of(rig, "Voice", :recording).faults() == [:twice]
  expect hearing_of(rig, "Music", :recording).faults() == [:leak]
  expect hearing_of(rig, "Alerts", :you).faults() == [:silence]
}

test "two paths are flagged even if they share both ends, or the sound isn't wanted" {
  var rig = Example.first_night.rig()
  patch(edit rig, "Desktop > Aux cable")
  hearing = hearing_of(rig, "Family call", :viewers)
  expect hearing.faults() == [:private_leak, :twice]
  expect hearing.paths.map(path => rig.spell(path)).sorted() == [
    "Family call → Desktop → Aux cable → Stream mix → Viewers",
    "Family call → Desktop → Capture card → Stream mix → Viewers",
  ]
}

test "her own voice is an echo only if it has been over a cable" {
  var rig = Example.unwired.rig()
  expect hearing_of(rig, "Voice", :you).faults() == []
  patch(edit rig, "Voice > Mic > You")
  patch(edit rig, "Mic > Aux cable > Media > Return cable")
  expect hearing_of(rig, "Voice", :you).faults() == []

  patch(edit rig, "Return cable > Headset > You")
  hearing = hearing_of(rig, "Voice", :you)
  expect hearing.faults() == [:echo, :twice]
  expect hearing.echo.map(route => rig.spell(route))
    == "Voice → Mic → Aux cable → Media → Return cable → Headset → You"
}

test "a voice that only crosses a cable by going round a loop is a loop, and not an echo" {
  var rig = Example.unwired.rig()
  patch(edit rig, "Voice > Mic > Aux cable > Media > Return cable > Mic > You")
  expect hearing_of(rig, "Voice", :you).faults() == []
}

test "an echo is found when the first way to the cable uses up the only way back" {
  (used_up, other) = each(("Mic", "Desktop"), ("Desktop", "Mic"))
  var rig = Example.unwired.rig()
  patch(edit rig, "Voice > Mic > Aux cable")
  patch(edit rig, "Voice > Desktop > Aux cable > Media > Return cable > {used_up} > You")
  expect hearing_of(rig, "Voice", :you).echo.map(route => rig.spell(route))
    == "Voice → {other} → Aux cable → Media → Return cable → {used_up} → You"
}

// Every way to the cable starts at channel 0, which is also the only way back, so none is an echo.
// Between them are twelve channels in rows, which each feed the next row and all the earlier ones.
test "a maze of loops on the way to a cable is soon searched" {
  row_size = each(3, 12)
  var rig = Rig()
  rig.add_sound(:voice, :gaming)
  for _ in 0..=12 { rig.add_channel(:gaming_mixer) }
  for place in [Place.cable_to_streaming, :streaming_mixer, :cable_to_gaming] {
    rig.add_channel(place)
  }

  for from in 0..=12 {
    for to in 0..=13 {
      if to.ceil_div(row_size) <= from.ceil_div(row_size) + 1 {
        rig.connect(Wire { from: :channel(from), to: :channel(to) })
      }
    }
  }

  patch(edit rig, "Voice > Channel > You")
  patch(edit rig, "Cable > Channel 14 > Cable 2 > Channel")
  expect hearing_of(rig, "Voice", :you).faults() == []
  patch(edit rig, "Voice > Channel 2")
  expect hearing_of(rig, "Voice", :you).faults() == [:echo, :twice]
}
