// Ways for page tests to open the page, work it and read it.
import json
import test_tabs { BrowserTab, css, open_blank_tab, open_tab, wait }
import ./rules/rig { Rig }

pub type Hand = mouse | finger
pub data Device { width: Int, height: Int, hand: Hand }

pub fn desktop(width: Int, height: Int) -> Device { Device { width, height, hand: :mouse } }

pub fn phone(width: Int, height: Int) -> Device { Device { width, height, hand: :finger } }

// `rig`, `ticks` and `shelf` are the texts that an earlier visit left in the browser's storage.
pub fn open_page(
  rig: Str? = none,
  ticks: Str? = none,
  shelf: Str? = none,
  device: Device? = none,
  browser: Str = "tab",
) -> BrowserTab {
  tab = open_blank_tab(browser: browser)
  if device is some(it) {
    if it.hand == :finger { tab.add_touch_screen() }
    tab.resize(it.width, it.height)
  }

  for (key, saved) in [("rig", rig), ("ticks", ticks), ("shelf", shelf)] {
    if saved is some(text) { tab.store(:local, key, text) }
  }

  tab.visit("/")
  tab
}

pub fn open_rig(rig: Rig, device: Device? = none, browser: Str = "tab") -> BrowserTab {
  text = json.encode(rig)
  open_page(rig: text, device: device, browser: browser)
}

// Unlike `open_rig`, this goes by the menu, and so leaves a change to undo.
pub fn open_example(title: Str) -> BrowserTab {
  tab = open_tab("/")
  choose_example(tab, title)
  tab
}

// The menu also has her earlier plans.
pub fn choose_example(tab: BrowserTab, title: Str) {
  tab.click("Examples")
  tab.click(title)
}

pub fn open_file(tab: BrowserTab, text: Str, name: Str = "plan.json") {
  tab.add_file(name, "application/json", text.bytes)
  tab.type(css("input[type=file]"), name)
}

// Exports the plan, and returns a tab of another browser that has opened the file.
pub fn carry_to_another_browser(tab: BrowserTab) -> BrowserTab {
  tab.click("Export")
  other = open_tab("/", browser: "streaming")
  open_file(other, tab.downloads()[0].text())
  other
}

pub fn saved_rig(tab: BrowserTab) -> Rig {
  Rig.from_file(tab.stored(:local, "rig") else "") else panic("nothing was saved")
}

pub fn ask_for_fix(tab: BrowserTab, button: Str = "Suggest a fix") {
  tab.click(button)
  wait_for_fix(tab)
}

pub fn wait_for_fix(tab: BrowserTab) {
  expect tab.is_visible("Trying other wirings…")
  wait(1s)
}

// The ids of the sounds whose strands are drawn on a wire such as "Mic → You".
pub fn strands(tab: BrowserTab, wire: Str) -> List<Int> {
  sounds_within(tab, "[data-wire='{wire}'] .strand")
}

pub fn lamps(tab: BrowserTab, node: Str) -> List<Int> {
  sounds_within(tab, "[data-node='{node}'] i")
}

fn sounds_within(tab: BrowserTab, selector: Str) -> List<Int> {
  List.filled_by(8, id => id).filter(id => tab.count(css("{selector}.sound-{id}")) > 0)
}

pub fn has_wire(tab: BrowserTab, wire: Str) -> Bool { tab.count(css("[data-wire='{wire}']")) == 1 }

pub fn lit_wires(tab: BrowserTab) -> List<Text> {
  var lit = List<Text>()
  for position in 1..=tab.count(css(".wire")) {
    wire = css(".wire.lit:nth-child({position})")
    if tab.count(wire) == 1 and tab.attribute(wire, "data-wire") is some(name) { lit.push(name) }
  }

  lit.sorted()
}

// The bright socket, which wires are dragged from.
pub fn socket(name: Str) -> Text { css("[data-node='{name}'] .socket.out") }

pub fn problems(tab: BrowserTab) -> List<Text> { tab.texts(css(".problem h3")) }

pub fn scenes(tab: BrowserTab) -> List<Text> { tab.texts(css(".scenes [role=tab]")) }

pub fn scene_tab(name: Str) -> Text { css(".scenes bdi", text: name) }

pub fn choose_scene(tab: BrowserTab, name: Str) { tab.click(scene_tab(name)) }

pub fn wish(tab: BrowserTab, cell: Str, choice: Str) {
  tab.click(css("[data-cell='{cell}'] .tile"))
  tab.click(css("[role=menuitemradio]", text: choice))
}

pub fn hard_wired(tab: BrowserTab) -> List<Text> { tab.texts(css(".face:has(.hard-wired) .name")) }

// Sets or clears each thing's hard-wired mark, by keyboard.
pub fn toggle_hard_wired(tab: BrowserTab, names: [Str]) {
  for name in names {
    tab.press_in(name, "enter")
    tab.press_in("Hard-wired", "space")
    tab.click("Done")
  }
}

// Mutes or unmutes something in the scene that's shown.
pub fn toggle_mute(tab: BrowserTab, name: Str) {
  tab.press_in(name, "enter")
  tab.press_in("Mute in {tab.value("Scene name")}", "space")
  tab.click("Done")
}
