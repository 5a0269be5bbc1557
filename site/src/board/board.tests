import test_tabs { css, open_tab }
import ../helpers {
  choose_scene, has_wire, lamps, lit_wires, open_example, open_rig, strands, toggle_mute,
}
import ../rules/examples { Example }
import ../rules/fixed_rigs { cooled_mic }

with test_tabs

test "each wire and each node shows the sounds that get to it" {
  tab = open_tab("/")
  expect tab.count(css(".wire")) == 21
  expect strands(tab, "Game → Desktop") == [1]
  expect strands(tab, "Desktop → Capture card") == [0, 1, 5]
  expect strands(tab, "Return cable → Headset") == [3]
  expect lamps(tab, "Teammates") == [0, 2]
  expect lamps(tab, "You") == [0, 1, 2, 3, 5]
}

test "a loop glows, and each listener who has a problem is marked" {
  tab = open_example("The howl")
  expect tab.count(css(".looping")) == 4 and tab.count(css(".trouble")) == 3
  expect tab.count(css("[data-node=Teammates] .trouble")) == 0
}

test "choosing a sound lights the wires that it takes, until Escape" {
  tab = open_tab("/")
  tab.click("Alerts")
  expect lit_wires(tab) == ["Alerts → Stream mix", "Stream mix → Recording", "Stream mix → Viewers"]
  expect tab.count(css(".lit .strand:not(.dim)")) == 3
  tab.press("escape")
  expect lit_wires(tab) == []
}

test "choosing a channel lights only the sounds that pass through it" {
  tab = open_tab("/")
  tab.click("Desktop")
  expect tab.count(css("[data-wire='Stream mix → Viewers'] .strand:not(.dim)")) == 3
}

test "a sound is offered just the channels of its own computer" {
  tab = open_tab("/")
  tab.click("Alerts")
  expect tab.count(css(".plug")) == 3
  tab.click("Plug Alerts into Monitor")
  expect strands(tab, "Headset → You") == [2, 3, 4]
  tab.click("Unplug Alerts from Monitor")
  expect strands(tab, "Headset → You") == [2, 3]
}

test "a listener can be wired from its own end" {
  tab = open_tab("/")
  tab.click("Teammates")
  tab.click("Unplug Mic from Teammates")
  expect lamps(tab, "Teammates") == []
}

test "on a phone, no wire comes near a computer's heading or its buttons" {
  set_time_limit(120s)
  var rig = Example.first_night.rig()
  for wire in rig.gear.possible_wires() { rig.connect(wire) }
  tab = open_rig(rig)
  for width in [320, 390, 740] {
    tab.resize(width, 740)
    wires = tab.bounding_boxes(css(".wire"))
    labels = tab.bounding_boxes(css(".zone:not(.cables) > :is(h2, button)"))
    expect labels.size == 6 and wires.size == rig.wires.size
    expect not labels.any(label => wires.any(wire => wire.overlaps(label)))
  }
}

test "a muted thing says so and keeps its wires, but passes nothing, in just its scene" {
  tab = open_rig(cooled_mic())
  toggle_mute(tab, "Game")
  expect tab.texts(css(".node.is-muted .name")) == ["Game"] and strands(tab, "Game → Desktop") == []
  expect lamps(tab, "Recording") == [0, 2, 4]
  choose_scene(tab, "Be right back")
  expect tab.texts(css("[data-node='Aux cable'] .mute-tag")) == ["Muted"]
  expect tab.attribute("Aux cable", "aria-description") == "Muted"
  expect has_wire(tab, "Aux cable → Stream mix") and strands(tab, "Aux cable → Stream mix") == []
  expect strands(tab, "Mic → Aux cable") == [0] and lamps(tab, "Recording") == [1, 2, 4]

  tab.click("Aux cable")
  tab.click("Remove")
  tab.click("Add a cable to Streaming")
  expect tab.count(css(".mute-tag")) == 0
}
