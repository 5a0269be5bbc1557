import ./examples { Example, named, patch }

fn hearing_of(rig: Rig, name: Str, listener: Listener) -> Hearing {
  :sound(id) = named(rig, name) else panic("not a sound")
  trace_sound(rig, id, listener)
}

test "the first night has each kind of fault" {
  rig = Example.first_night.rig()
  expect hearing_of(rig, "Family call", :viewers).faults() == [:private_leak]
  expect hearing_of(rig, "Family call", :you).faults() == []
  expect hearing_of(rig, "Team chat", :teammates).faults() == [:echo]
  expect hearing_of(rig, "Voice", :recording).faults() == [:twice]
  expect hearing_of(rig, "Music", :recording).faults() == [:leak]
  expect hearing_of(rig, "Alerts", :you).faults() == [:silence]
}

test "two paths are flagged even if they share both ends, or the sound isn't wanted" {
  var rig = Example.first_night.rig()
  patch(edit rig, "Desktop > Aux cable")
  hearing = hearing_of(rig, "Family call", :viewers)
  expect hearing.faults() == [:private_leak, :twice]
  expect hearing.paths.map(path => rig.spell(path)).sorted() == [
    "Family call → Desktop → Aux cable → Stream mix → Viewers",
    "Family call → Desktop → Capture card → Stream mix → Viewers",
  ]
}

test "her own voice is an echo only if it has been over a cable" {
  var rig = Example.unwired.rig()
  expect hearing_of(rig, "Voice", :you).faults() == []
  patch(edit rig, "Voice > Mic > You")
  patch(edit rig, "Mic > Aux cable > Media > Return cable")
  expect hearing_of(rig, "Voice", :you).faults() == []

  patch(edit rig, "Return cable > Headset > You")
  hearing = hearing_of(rig, "Voice", :you)
  expect hearing.faults() == [:echo, :twice]
  expect hearing.echo.map(route => rig.spell(route))
    == "Voice → Mic → Aux cable → Media → Return cable → Headset → You"
}
