import json
import test_tabs { BrowserTab, css, open_blank_tab, wait }
import ./helpers { lamps, scenes, socket }
import ./rules/examples { Example }
import ./rules/gear { Gear, Wire }
import ./rules/rig { Rig }
import ./rules/scene { Scene }

with test_tabs

type Hand = mouse | finger

fn open_window(
  example: Example,
  width: Int,
  height: Int,
  hand: Hand,
  browser: Str = "tab",
) -> BrowserTab {
  tab = open_blank_tab(browser: browser)
  if hand == :finger { tab.add_touch_screen() }
  tab.resize(width, height)
  tab.store(:local, "rig", json.encode(example.rig()))
  tab.visit("/")
  tab
}

// A real press stays where it came down, even if its target moves away before it lifts.
fn press(tab: BrowserTab, target: Str, hand: Hand) {
  if hand == :finger { return tab.tap(target) }
  box = tab.bounding_box(target)
  tab.point_at(target, box.width / 2.0, box.height / 2.0)
  tab.pointer_down()
  tab.pointer_up()
}

fn switch(label: Str) -> Text { css(".inspector label", text: label) }

test "a call that's made private just after it's named is kept off the stream" {
  (width, height, hand) = each((1280, 720, Hand.mouse), (390, 844, Hand.finger))
  tab = open_window(:unwired, width, height, hand)
  press(tab, "Team chat", hand)
  tab.type("Name", "Discord call with Mum")
  press(tab, switch("Private"), hand)
  expect tab.is_checked("Private") and tab.is_visible("Discord call with Mum")
  press(tab, "Suggest a fix", hand)
  wait(1s)
  press(tab, "Apply", hand)
  expect lamps(tab, "Viewers") == [0, 1, 3, 4] and lamps(tab, "Recording") == [0, 1, 4]
}

test "a thing can be muted or hard-wired just after it's named" {
  label = each("Mute in Live", "Hard-wired")
  tab = open_window(:tidy, 1440, 800, :mouse)
  tab.click("Mic")
  tab.type("Name", "Headset mic")
  press(tab, switch(label), :mouse)
  expect tab.is_checked(label) and tab.is_visible("Headset mic")
}

test "a scene can be chosen just after another is named" {
  tab = open_window(:hot_mic, 1440, 900, :mouse)
  tab.type("Scene name", "Starting soon")
  press(tab, css(".scenes bdi", text: "Be right back"), :mouse)
  expect scenes(tab) == ["Starting soon 0 problems", "Be right back 1 problem"]
  expect tab.value("Scene name") == "Be right back"
}

// Each name is much longer or shorter than the last, or else is refused.
fn name_number(number: Int) -> Text {
  match number % 5 {
    0 | 2 => "{"W".repeat(21)} {number}"
    4 => "W".repeat(25)
    else => "{number}"
  }
}

// This leaves out the scenes' ids, which are random.
fn saved_plan(tab: BrowserTab) -> (Gear, List<Wire>, List<Scene>) {
  rig = Rig.from_file(tab.stored(:local, "rig") else "") else panic("nothing was saved")
  (rig.gear, rig.wires, rig.scenes.map(scene => Scene { ..scene, id: 0 }))
}

const controls: List<Text> = [
  switch("Private"),
  css(".inspector label", showing: "Mute in"),
  switch("Hard-wired"),
  "On the Streaming PC",
  css("[data-node=Headset] .plug, [data-node=Media] .plug"),
  "Done",
  "Remove",
  "Undo",
  css(".scenes [role=tab]:last-child bdi"),
  "Add a scene",
  "Add a cable to Gaming",
  "Desktop",
  socket("Desktop"),
  "Examples",
  css("tbody tr:first-child td:last-child .tile"),
  css(".problem:first-child button"),
  "Setup checklist",
  css("aside section:last-of-type label:first-of-type"),
]

test "a press on any control, after typing any name, does what it would after Enter" {
  set_time_limit(120s)
  (width, height, hand) =
    each((1280, 720, Hand.mouse), (700, 900, Hand.mouse), (390, 844, Hand.finger))
  field = each("Name", "Scene name")
  hasty = open_window(:hot_mic, width, height, hand)
  careful = open_window(:hot_mic, width, height, hand, browser: "careful")
  for number, control in controls {
    for tab in [hasty, careful] {
      tab.press_in(css(".node.sound:nth-of-type(4) .face"), "enter")
      tab.type(field, name_number(number))
      if tab == careful { tab.press("enter") }
      press(tab, control, hand)
    }

    expect hasty.screen() == careful.screen() and saved_plan(hasty) == saved_plan(careful)
    for tab in [hasty, careful] {
      for _ in 0..2 { tab.press("escape") }
    }
  }
}

test "a suggestion can be answered just after a scene is named" {
  hand = each(Hand.mouse, Hand.finger)
  (answer, verdict) =
    each(("Apply", "Ready to go live"), ("Not now", "1 problem to fix in Be right back"))
  tab = open_window(:hot_mic, 1280, 900, hand)
  press(tab, "Suggest a fix", hand)
  wait(1s)
  tab.type("Scene name", "Starting soon")
  press(tab, answer, hand)
  expect scenes(tab)[0] == "Starting soon 0 problems" and tab.is_visible(verdict)
}
