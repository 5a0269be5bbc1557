// What becomes of a name that's typed without Enter, and of the press that comes after it.
import test_tabs { BrowserTab, css, open_tab }
import ./helpers {
  Device, Hand, desktop, has_wire, lamps, open_example, open_page, open_rig, phone, saved_rig,
  scene_tab, scenes, socket, wait_for_fix,
}
import ./rules/examples { Example }
import ./rules/gear { Gear, Wire }
import ./rules/scene { Scene }

with test_tabs

// A real press stays where it came down, even if its target moves away before it lifts.
fn press(tab: BrowserTab, target: Str, hand: Hand) {
  if hand == :finger { return tab.tap(target) }
  box = tab.bounding_box(target)
  tab.point_at(target, box.width / 2.0, box.height / 2.0)
  tab.pointer_down()
  tab.pointer_up()
}

fn switch(label: Str) -> Text { css(".inspector label", text: label) }

// Each name is much longer or shorter than the last, or else is refused.
fn name_number(number: Int) -> Text {
  match number % 5 {
    0 | 2 => "{"W".repeat(21)} {number}"
    4 => "W".repeat(25)
    else => "{number}"
  }
}

// The scenes' ids are random, so two tabs' plans are compared without them.
fn saved_without_ids(tab: BrowserTab) -> (Gear, List<Wire>, List<Scene>) {
  rig = saved_rig(tab)
  (rig.gear, rig.wires, rig.scenes.map(scene => Scene { ..scene, id: 0 }))
}

const controls: List<Text> = [
  switch("Private"),
  css(".inspector label", showing: "Mute in"),
  switch("Hard-wired"),
  "On the Streaming PC",
  css("[data-node=Headset] .plug, [data-node=Media] .plug"),
  "Done",
  "Remove",
  "Undo",
  css(".scenes [role=tab]:last-child bdi"),
  "Add a scene",
  "Add a cable to Gaming",
  "Desktop",
  socket("Desktop"),
  "Examples",
  css("tbody tr:first-child td:last-child .tile"),
  css(".problem:first-child button"),
  "Setup checklist",
  css("aside section:last-of-type label:first-of-type"),
]

test "Escape drops a name that's half typed, in a new field or after a refusal" {
  (field, taken) = each(("Name", "Desktop"), ("Scene name", "Be right back"))
  tab = open_rig(Example.hot_mic.rig())
  tab.click("Mic")
  if each(false, true) {
    tab.type(field, taken)
    tab.press("enter")
  }

  tab.type(field, "Count")
  tab.press("escape")
  tab.click("Game")
  expect saved_rig(tab) == Example.hot_mic.rig() and tab.value("Scene name") == "Live"
}

test "a name that's left half typed goes to the node that it was typed for" {
  tab = open_tab("/")
  tab.click("Mic")
  tab.type("Name", "Bus")
  tab.point_at(each("Music", socket("Music")), 7.0, 7.0)
  tab.pointer_down()
  tab.pointer_up()
  expect has_wire(tab, "Voice → Bus") and tab.value("Name") == "Music"
}

test "a name that's left half typed goes to the scene that it was typed for" {
  tab = open_example("Hot mic")
  tab.type("Scene name", "Playing")
  tab.tap(each(scene_tab("Be right back"), "Add a scene", socket("Game")))
  expect scenes(tab)[..2] == ["Playing 0 problems", "Be right back 1 problem"]
}

test "a name that's been typed is kept when a finger drags a wire" {
  tab = open_tab("/")
  tab.click("Media")
  tab.type("Name", "Bus")
  tab.finger_down(socket("Game"), 7.0, 7.0)
  tab.finger_move("Headset", 40.0, 20.0)
  tab.finger_up()
  expect has_wire(tab, "Game → Headset") and has_wire(tab, "Music → Bus")
}

test "a name that's been typed is kept, whatever a finger taps to close its field" {
  set_time_limit(120s)
  tab = open_tab("/")
  targets: List<Text> = [
    "Done",
    "Game",
    "Add a channel to the Gaming PC",
    "Trace: Teammates hear an echo of Team chat",
    socket("Game"),
    "Suggest a fix",
  ]
  var name = "Media"
  for at, target in targets {
    tab.click(name)
    name = "Bus {at}"
    tab.type("Name", name)
    tab.tap(target)
    expect has_wire(tab, "Music → {name}")
  }
}

test "a call that's made private just after it's named is kept off the stream" {
  device = each(desktop(1280, 720), phone(390, 844))
  (tab, hand) = (open_rig(Example.unwired.rig(), device: device), device.hand)
  press(tab, "Team chat", hand)
  tab.type("Name", "Discord call with Mum")
  press(tab, switch("Private"), hand)
  expect tab.is_checked("Private") and tab.is_visible("Discord call with Mum")
  press(tab, "Suggest a fix", hand)
  wait_for_fix(tab)
  press(tab, "Apply", hand)
  expect lamps(tab, "Viewers") == [0, 1, 3, 4] and lamps(tab, "Recording") == [0, 1, 4]
}

test "a press counts though the name before it is refused, and is all there is to undo" {
  tab = open_page(device: desktop(1440, 1000))
  tab.click("Music")
  tab.type("Name", "x".repeat(25))
  press(tab, switch("Private"), :mouse)
  expect tab.is_visible("A name can have up to 24 characters.")
  expect tab.value("Name") == "Music" and tab.is_checked("Private")
  tab.click("Undo")
  expect not tab.is_checked("Private") and tab.is_disabled("Undo")
}

test "a name is saved before the press that left it, so the press is undone first" {
  tab = open_page(device: desktop(1440, 1000))
  tab.click("Music")
  tab.type("Name", "Playlist")
  press(tab, switch("Private"), :mouse)
  expect tab.is_checked("Private")
  tab.click("Undo")
  expect tab.value("Name") == "Playlist" and not tab.is_checked("Private")
  tab.click("Undo")
  expect tab.value("Name") == "Music" and tab.is_disabled("Undo")
}

test "a wire lands where it's dropped, though the name that's saved first moves the board" {
  hand = each(Hand.mouse, Hand.finger)
  tab = open_rig(Example.hot_mic.rig(), device: Device { width: 900, height: 1000, hand })
  before = tab.bounding_box("Headset")
  tab.type("Scene name", "W".repeat(24))
  if hand == :finger {
    tab.finger_down(socket("Game"), 7.0, 7.0)
    tab.finger_move("Headset", 40.0, 20.0)
    tab.finger_up()
  } else {
    tab.drag(socket("Game"), "Headset")
  }

  expect has_wire(tab, "Game → Headset") and tab.bounding_box("Headset").y > before.y + 30.0
  tab.click("Undo")
  expect not has_wire(tab, "Game → Headset") and tab.value("Scene name") == "W".repeat(24)
}

test "a thing can be muted or hard-wired just after it's named" {
  label = each("Mute in Live", "Hard-wired")
  tab = open_rig(Example.tidy.rig(), device: desktop(1440, 800))
  tab.click("Mic")
  tab.type("Name", "Headset mic")
  press(tab, switch(label), :mouse)
  expect tab.is_checked(label) and tab.is_visible("Headset mic")
}

test "a scene can be chosen just after another is named" {
  tab = open_rig(Example.hot_mic.rig(), device: desktop(1440, 900))
  tab.type("Scene name", "Starting soon")
  press(tab, scene_tab("Be right back"), :mouse)
  expect scenes(tab) == ["Starting soon 0 problems", "Be right back 1 problem"]
  expect tab.value("Scene name") == "Be right back"
}

test "a press on any control, after typing any name, does what it would after Enter" {
  set_time_limit(480s)
  device = each(desktop(1280, 720), desktop(700, 900), phone(390, 844))
  field = each("Name", "Scene name")
  hasty = open_rig(Example.hot_mic.rig(), device: device)
  careful = open_rig(Example.hot_mic.rig(), device: device, browser: "careful")
  for number, control in controls {
    for tab in [hasty, careful] {
      tab.press_in(css(".node.sound:nth-of-type(4) .face"), "enter")
      tab.type(field, name_number(number))
      if tab == careful { tab.press("enter") }
      press(tab, control, device.hand)
    }

    expect hasty.screen() == careful.screen()
      and saved_without_ids(hasty) == saved_without_ids(careful)
    for tab in [hasty, careful] {
      for _ in 0..2 { tab.press("escape") }
    }
  }
}

test "a suggestion can be answered just after a scene is named" {
  hand = each(Hand.mouse, Hand.finger)
  (answer, verdict) =
    each(("Apply", "Ready to go live"), ("Not now", "1 problem to fix in Be right back"))
  tab = open_rig(Example.hot_mic.rig(), device: Device { width: 1280, height: 900, hand })
  press(tab, "Suggest a fix", hand)
  wait_for_fix(tab)
  tab.type("Scene name", "Starting soon")
  press(tab, answer, hand)
  expect scenes(tab)[0] == "Starting soon 0 problems" and tab.is_visible(verdict)
  expect tab.is_focused(css(".verdict"))

  // Here the name is saved after the click, so it's undone first.
  tab.press("ctrl+z")
  expect scenes(tab)[0] == "Live 0 problems" and tab.is_visible(verdict)
}
