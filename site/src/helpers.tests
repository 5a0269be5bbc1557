// Ways for page tests to open the page and read it.
import json
import test_tabs { BrowserTab, css, open_blank_tab, open_tab }
import ./rules/rig { Rig }

// The ids of the sounds whose strands are drawn on a wire such as "Mic → You".
pub fn strands(tab: BrowserTab, wire: Str) -> List<Int> {
  sounds_within(tab, "[data-wire='{wire}'] .strand")
}

pub fn lamps(tab: BrowserTab, node: Str) -> List<Int> {
  sounds_within(tab, "[data-node='{node}'] i")
}

fn sounds_within(tab: BrowserTab, selector: Str) -> List<Int> {
  List.filled_by(8, id => id).filter(id => tab.count(css("{selector}.sound-{id}")) > 0)
}

pub fn has_wire(tab: BrowserTab, wire: Str) -> Bool { tab.count(css("[data-wire='{wire}']")) == 1 }

pub fn open_example(title: Str) -> BrowserTab {
  tab = open_tab("/")
  tab.click("Examples")
  tab.click(title)
  tab
}

pub fn lit_wires(tab: BrowserTab) -> List<Text> {
  var lit = List<Text>()
  for position in 1..=tab.count(css(".wire")) {
    wire = css(".wire.lit:nth-child({position})")
    if tab.count(wire) == 1 and tab.attribute(wire, "data-wire") is some(name) { lit.push(name) }
  }

  lit.sorted()
}

pub fn open_rig(rig: Rig) -> BrowserTab {
  tab = open_blank_tab()
  tab.store(:local, "rig", json.encode(rig))
  tab.visit("/")
  tab
}

pub fn open_phone(width: Int, height: Int) -> BrowserTab {
  tab = open_blank_tab()
  tab.add_touch_screen()
  tab.resize(width, height)
  tab.visit("/")
  tab
}

pub fn socket(name: Str) -> Text { css("[data-node='{name}'] .socket.out") }

pub fn problems(tab: BrowserTab) -> List<Text> { tab.texts(css(".problem h3")) }

pub fn scenes(tab: BrowserTab) -> List<Text> { tab.texts(css(".scenes [role=tab]")) }

pub fn choose_scene(tab: BrowserTab, name: Str) { tab.click(css(".scenes bdi", text: name)) }

pub fn wish(tab: BrowserTab, cell: Str, choice: Str) {
  tab.click(css("[data-cell='{cell}'] .tile"))
  tab.click(css("[role=menuitemradio]", text: choice))
}

pub fn hard_wired(tab: BrowserTab) -> List<Text> { tab.texts(css(".face:has(.hard-wired) .name")) }

// Sets or clears each thing's mark, by keyboard.
pub fn toggle_hard_wired(tab: BrowserTab, names: [Str]) {
  for name in names {
    tab.press_in(name, "enter")
    tab.press_in("Hard-wired", "space")
    tab.click("Done")
  }
}

// Mutes or unmutes something in the scene that's shown.
pub fn toggle_mute(tab: BrowserTab, name: Str) {
  tab.press_in(name, "enter")
  tab.press_in("Mute in {tab.value("Scene name")}", "space")
  tab.click("Done")
}
