import json
import test_tabs { css, open_tab, role, wait }
import ./helpers {
  ask_for_fix, carry_to_another_browser, choose_example, desktop, hard_wired, has_wire, lit_wires,
  open_example, open_file, open_page, open_rig, problems, toggle_hard_wired,
}
import ./rules/drawn_rigs { rigs_with_scenes }
import ./rules/examples { Example }
import ./rules/fixed_rigs { export_before_scenes }

with test_tabs

test "README.md's example goes from five problems to the checklist, as it says" {
  tab = open_tab("/")
  expect tab.is_visible("5 problems to fix")
    and problems(tab) == [
      "Viewers and the recording hear Family call, which is private",
      "Teammates hear an echo of Team chat",
      "Viewers and the recording hear Voice twice",
      "The recording hears Music, but shouldn't",
      "You can't hear Alerts",
    ]
  tab.click("Alerts")
  tab.click("Plug Alerts into Monitor")
  expect tab.is_visible("4 problems to fix")
  ask_for_fix(tab)
  expect tab.texts(css(".verdict h3")) == ["8 changes would fix everything"]
  tab.click("Apply")
  expect tab.texts(css(".verdict h3")) == ["Ready to go live"]
  tab.click("Setup checklist")
  steps = tab.texts(css("aside section label"))
  expect steps.size == 27 and tab.texts(css("aside section h3")).last() == "Sound check"
  expect steps[0] == "Connect Return cable from the Streaming PC to the Gaming PC."
}

test "opening an example can be undone and redone, by button or by key" {
  tab = open_example("Start from scratch")
  expect not has_wire(tab, "Voice → Mic") and tab.is_disabled("Redo")
  tab.click("Undo")
  expect has_wire(tab, "Voice → Mic") and tab.is_disabled("Undo")
  tab.click("Redo")
  expect not has_wire(tab, "Voice → Mic")
  tab.press("ctrl+z")
  expect has_wire(tab, "Voice → Mic")
  tab.press("ctrl+shift+z")
  expect not has_wire(tab, "Voice → Mic")
}

test "choosing the example that's open says so, and leaves nothing to undo" {
  tab = open_page(device: desktop(1440, 1000))
  choose_example(tab, "First night")
  expect tab.is_visible("“First night” is already open.") and tab.is_disabled("Undo")
}

test "the plan outlasts a reload" {
  tab = open_example("The howl")
  tab.reload()
  expect has_wire(tab, "Return cable → Desktop")
}

test "her own plan isn't lost if she looks at an example and then reloads" {
  tab = open_tab("/")
  tab.click("Game")
  tab.click("Plug Game into Headset")
  choose_example(tab, "The howl")
  tab.reload()
  choose_example(tab, "Before “The howl”")
  expect has_wire(tab, "Game → Headset")
}

test "each of her last ten plans can be had back without Undo, whatever replaced it" {
  set_time_limit(120s)
  rigs = rigs_with_scenes(1, 10)
  tab = open_rig(rigs[0])
  for at, rig in rigs[1..] {
    if at % 2 == 0 { choose_example(tab, Example.all[at / 2].title) }
    open_file(tab, json.encode(rig), name: "{at}.json")
  }

  // The newest is listed first, and going back to one sets aside the one that was open.
  tab.reload()
  positions = [1, 3, 4, 5, 6, 7, 8, 9, 10, 9]
  for at, wanted in [8, 7, 6, 5, 4, 3, 2, 1, 0, 9] {
    tab.click("Examples")
    tab.click(css(".shelf [role=menuitem]:nth-of-type({positions[at]})"))
    expect tab.stored(:local, "rig") == json.encode(rigs[wanted])
  }
}

test "plans that were saved or set aside before there were scenes still open" {
  (rig, earlier) = (
    export_before_scenes.replace("Alerts", "Bells"),
    export_before_scenes.replace("Alerts", "Chimes"),
  )
  shelf = `{"plans":[{"replaced_by":"Bells","rig":` + earlier + "}]}"
  tab = open_page(rig: rig, shelf: shelf)
  expect problems(tab).last() == "You can't hear Bells"
  for (title, sound) in [("Bells", "Chimes"), ("Earlier plan", "Bells")] {
    choose_example(tab, "Before “{title}”")
    tab.reload()
    expect problems(tab).last() == "You can't hear {sound}"
  }
}

test "another tab's change shows here, and can't be undone from here" {
  tab = open_example("Start from scratch")
  _ = open_example("The howl")
  expect has_wire(tab, "Return cable → Desktop") and tab.is_disabled("Undo")
}

test "a damaged save is reported" {
  tab = open_page(rig: "[1, 2")
  expect tab.is_visible("Your saved plan couldn't be read, so this is an example.")
}

test "an exported plan opens in another browser" {
  other = carry_to_another_browser(open_example("The howl"))
  expect has_wire(other, "Return cable → Desktop")
}

test "a hard-wired mark outlasts a rename, a move, a reload and an export, but not removal" {
  tab = open_example("Ready to go live")
  toggle_hard_wired(tab, ["Music", "Capture card"])
  tab.click("Music")
  tab.type("Name", "Playlist")
  tab.click("On the Gaming PC")
  names: List<Text> = ["Playlist", "Capture card"]
  expect hard_wired(tab) == names and tab.count(css("[data-wire^=Playlist]")) == 0
  tab.reload()
  expect hard_wired(tab) == names
  expect hard_wired(carry_to_another_browser(tab)) == names

  tab.click("Capture card")
  tab.click("Remove")
  tab.click("Add a cable to Streaming")
  expect hard_wired(tab) == ["Playlist"] and not tab.is_checked("Hard-wired")
}

test "an example in which she has only hard-wired something is set aside as she left it" {
  tab = open_example("Ready to go live")
  toggle_hard_wired(tab, ["Game"])
  choose_example(tab, "Ready to go live")
  expect hard_wired(tab) == []
  tab.reload()
  choose_example(tab, "Before “Ready to go live”")
  expect hard_wired(tab) == ["Game"]
}

test "a file that isn't a plan is refused, and changes nothing" {
  tab = open_tab("/")
  open_file(tab, `{"scenes": []}`, name: "scenes.json")
  expect tab.is_visible("“scenes.json” isn't a Sound Slots plan.") and tab.is_disabled("Undo")
}

test "planning goes on when the browser can't save" {
  tab = open_tab("/")
  tab.set_storage_full(true)
  tab.click("Alerts")
  tab.click("Plug Alerts into Monitor")
  expect has_wire(tab, "Alerts → Monitor")
}

test "the page fits a phone" {
  tab = open_tab("/")
  tab.resize(360, 740)
  tab.click("Voice")
  expect not tab.overflows_horizontally(css("html"))
}

test "on a phone, the settings bar doesn't hide what has the focus, however long the scene's name" {
  set_time_limit(120s)
  var rig = Example.hot_mic.rig()
  rig.rename_scene(0, "W".repeat(24))
  tab = open_rig(rig)
  tab.resize(360, 640)
  tab.press_in("Voice", "enter")
  expect not tab.overflows_horizontally(css("html"))
  while not tab.is_focused("Recording") {
    tab.press("tab")
    wait(400ms)
    expect not tab.bounding_box(css(":focus")).overlaps(tab.bounding_box(css(".inspector")))
  }
}

test "Tab shows each control, and the tip and the paths that pointing at it would" {
  set_time_limit(120s)
  tab = open_tab("/")
  tab.resize(1280, 640)
  tab.press_in("Music", "enter")
  tab.focus("Examples")
  var cells = 0, tips = 0
  while not tab.is_focused(role(:tab, "Problems")) {
    tab.press("tab")
    wait(400ms)
    if tab.count(css(".board :focus")) == 1 {
      expect not tab.bounding_box(css(":focus")).overlaps(tab.bounding_box(css(".inspector")))
    }

    tipped = css("[data-tip]:focus-within")
    if tab.count(tipped) > 0 {
      expect tab.texts(role(:tooltip)).size == 1
      tips += 1
    }

    if tab.count(css(".tile:focus")) == 1 {
      by_key = lit_wires(tab)
      tab.hover(css(":focus"))
      expect lit_wires(tab) == by_key
      tab.hover(css("h1"))
      cells += 1
    }
  }

  expect cells == 24 and tips == 6
  expect lit_wires(tab).has("Music → Monitor")
}

test "random use never panics or hangs" {
  set_time_limit(120s)
  open_example(each("The howl", "One cable short", "Hot mic", "Start from scratch"))
    .run_random_steps(50)
}
