import test_tabs { BrowserTab, css, open_tab }
import ../helpers {
  ask_for_fix, choose_example, choose_scene, desktop, hard_wired, has_wire, lamps, open_example,
  open_page, open_rig, problems, saved_rig, scenes, toggle_hard_wired, toggle_mute, wait_for_fix,
  wish,
}
import ../rules/examples { Example, named }
import ../rules/fixed_rigs { export_before_hard_wiring, idle_loop, with_hard_wired }
import ../rules/gear { Listener }
import ../rules/model
import ../rules/rig { Rig }

with test_tabs

fn proposal(tab: BrowserTab) -> List<Text> {
  tab.texts(css(".verdict :is(h3, h4, li), .verdict > p"))
}

test "a suggestion is previewed, changes nothing until it's applied, and can be undone" {
  tab = open_tab("/")
  expect tab.is_visible("5 problems to fix")
  ask_for_fix(tab)
  expect tab.is_visible("9 changes would fix everything") and problems(tab).size == 5
  expect tab.texts(css(".unplug li")) == [
    "Family call → Desktop",
    "Team chat → Headset",
    "Team chat → Mic",
    "Voice → Desktop",
    "Media → Stream mix",
  ]
  expect tab.texts(css(".plug-in li"))
    == ["Team chat → Desktop", "Alerts → Monitor", "Family call → Headset", "Media → Viewers"]
  expect tab.count(css(".to-unplug polyline")) == 5 and tab.count(css(".to-plug polyline")) == 4

  tab.click("Apply")
  expect tab.is_visible("Ready to go live") and problems(tab) == []
  expect lamps(tab, "Viewers") == [0, 1, 2, 3, 4] and lamps(tab, "Recording") == [0, 1, 2, 4]
  tab.click("Undo")
  expect tab.is_visible("5 problems to fix")
}

test "a suggestion is withdrawn if another tab marks a sound private" {
  tab = open_tab("/")
  ask_for_fix(tab)
  other = open_tab("/")
  other.click("Music")
  other.click("Private")
  expect not tab.is_visible("Apply")
  ask_for_fix(tab)
  tab.click("Apply")
  expect lamps(tab, "Viewers") == [0, 1, 2, 4]
}

test "a suggestion is withdrawn if an undo or a redo makes a sound private again" {
  button = each("Undo", "Redo")
  tab = open_tab("/")
  tab.click("Music")
  tab.click("Private")
  tab.click(if button == "Undo" { "Private" } else { "Undo" })
  ask_for_fix(tab)
  expect tab.is_visible("Apply")
  tab.click(button)
  expect not tab.is_visible("Apply") and tab.count(css(".to-plug")) == 0
}

test "a sound that another tab marks private during the search is kept private" {
  tab = open_tab("/")
  other = open_tab("/")
  other.click("Music")
  tab.click("Suggest a fix")
  other.click("Private")
  wait_for_fix(tab)
  tab.click("Apply")
  expect lamps(tab, "Viewers") == [0, 1, 2, 4] and other.is_checked("Private")
}

test "the board doesn't preview a suggestion beside the checklist" {
  tab = open_tab("/")
  ask_for_fix(tab)
  expect tab.count(css(".to-plug")) == 1
  tab.click("Setup checklist")
  expect tab.count(css(".to-plug")) == 0
}

test "declining a suggestion, or going back to the board, puts it away" {
  tab = open_tab("/")
  ask_for_fix(tab)
  tab.click(each("Not now", "Mic"))
  expect tab.is_visible("Suggest a fix") and tab.count(css(".to-plug")) == 0
}

test "when a cable is missing, the page says which, and can add it" {
  tab = open_example("One cable short")
  ask_for_fix(tab)
  expect tab.is_visible("No better wiring was found")
  expect tab.is_visible("With one more cable to the Streaming PC, everything could be fixed.")
  ask_for_fix(tab, button: "Add that cable")
  tab.click("Apply")
  expect problems(tab) == []
}

test "when a channel is missing, the page says where, and can add it and wire it in" {
  tab = open_page(device: desktop(1440, 1000))
  choose_example(tab, "Ready to go live")
  tab.click("Media")
  tab.click("Remove")
  expect problems(tab) == ["Viewers can't hear Music"]
  ask_for_fix(tab)
  expect proposal(tab) == [
    "No better wiring was found",
    "With one more channel on the Streaming PC, everything could be fixed.",
  ]
  ask_for_fix(tab, button: "Add that channel")
  expect proposal(tab)
    == ["2 changes would fix everything", "Plug in", "Music → Channel", "Channel → Viewers"]
  tab.click("Apply")
  expect tab.texts(css(".verdict h3")) == ["Ready to go live"]
}

test "a partial fix says what it would leave" {
  tab = open_example("One cable short")
  tab.click("Alerts")
  tab.click("Unplug Alerts from Monitor")
  ask_for_fix(tab)
  expect tab.is_visible("1 change would leave 1 problem")
  expect tab.texts(css(".left"))
    == ["Afterward, in Live: The recording hears Team chat, but shouldn't."]
}

test "a plan whose only problem is a loop isn't ready until the loop is cut" {
  tab = open_rig(idle_loop())
  expect tab.texts(css(".verdict h3")) == ["1 problem to fix"]
  ask_for_fix(tab)
  expect tab.texts(css(".verdict h3")) == ["1 change would fix everything"]
  tab.click("Apply")
  expect tab.texts(css(".verdict h3")) == ["Ready to go live"]
}

test "a loop is a problem even in a plan that has no sounds" {
  expect open_rig(Rig()).is_visible("There are no sounds to trace yet.")

  var rig = idle_loop()
  for id in rig.gear.sounds.keys() { rig.remove(:sound(id)) }
  expect open_rig(rig).texts(css(".verdict h3")) == ["1 problem to fix"]
}

test "another scene's problem is named, and gets the same fix from either scene" {
  tab = open_example("Hot mic")
  expect tab.texts(css(".verdict h3")) == ["1 problem to fix in Be right back"]
    and problems(tab) == []
  choose_scene(tab, each("Live", "Be right back"))
  ask_for_fix(tab)
  expect tab.texts(css(".verdict :is(h3, li)"))
    == ["1 change would fix everything", "Mute Aux cable in Be right back"]
  tab.click("Apply")
  for scene in ["Live", "Be right back"] {
    choose_scene(tab, scene)
    expect tab.texts(css(".verdict h3")) == ["Ready to go live"] and lamps(tab, "Teammates") == [0]
  }
}

test "a suggestion is previewed in each scene, and is applied and undone as one change" {
  tab = open_example("Hot mic")
  toggle_mute(tab, "Game")
  tab.click("Alerts")
  tab.click("Unplug Alerts from Monitor")
  before = tab.stored(:local, "rig")
  ask_for_fix(tab)
  expect tab.texts(css(".verdict li"))
    == ["Alerts → Monitor", "Unmute Game in Live", "Mute Aux cable in Be right back"]
  for (scene, node, tag) in [
    ("Live", "Game", "To unmute"),
    ("Be right back", "Aux cable", "To mute"),
  ] {
    choose_scene(tab, scene)
    expect tab.texts(css("[data-node='{node}'] .mute-tag")) == [tag]
    expect tab.count(css(".mute-tag")) == 1 and tab.count(css(".to-plug polyline")) == 1
  }

  tab.click("Apply")
  expect scenes(tab) == ["Live 0 problems", "Be right back 0 problems"]
  tab.click("Undo")
  expect tab.stored(:local, "rig") == before
}

test "a suggestion is withdrawn when a scene is added or removed, here or in another tab" {
  tab = open_example("Hot mic")
  ask_for_fix(tab)
  editor = if each(false, true) { open_tab("/") } else { tab }
  editor.click(each("Add a scene", "Remove scene"))
  expect tab.is_visible("Suggest a fix") and tab.count(css(".mute-tag")) == 0
}

test "what a fix would leave is listed for just the scenes that it would be left in" {
  set_time_limit(120s)
  tab = open_example("One cable short")
  for _ in 0..2 { tab.click("Add a scene") }
  choose_scene(tab, "Scene")
  wish(tab, "Team chat: Recording", "Either way")
  toggle_mute(tab, "Music")
  ask_for_fix(tab)
  expect tab.is_visible("1 change would leave 2 problems")
  expect tab.texts(css(".left")) == ["Live", "Scene 2"].map(
    it => "Afterward, in {it}: The recording hears Team chat, but shouldn't."
  )
}

test "a suggestion doesn't leave a private sound to a mute" {
  tab = open_tab("/")
  toggle_mute(tab, "Family call")
  ask_for_fix(tab)
  tab.click("Apply")
  expect tab.is_visible("Ready to go live")
  rig = saved_rig(tab)
  for listener in [Listener.viewers, :recording] {
    expect not model.leads_to(rig, named(rig, "Family call"), :listener(listener))
  }
}

test "hard-wiring things withdraws a suggestion, and the next one leaves their wires alone" {
  tab = open_example("Ready to go live")
  tab.click("Voice")
  tab.click("Plug Voice into Desktop")
  ask_for_fix(tab)
  expect problems(tab) == ["Viewers and the recording hear Voice twice"]
  expect proposal(tab) == ["1 change would fix everything", "Unplug", "Voice → Desktop"]
  with_paths = tab.texts(css(".problem"))

  toggle_hard_wired(if each(false, true) { open_tab("/") } else { tab }, ["Voice", "Mic"])
  expect proposal(tab) == ["1 problem to fix"] and tab.texts(css(".problem")) == with_paths
  ask_for_fix(tab)
  expect proposal(tab) == ["1 change would fix everything", "Unplug", "Aux cable → Stream mix"]
  tab.click("Apply")
  expect tab.is_visible("Ready to go live") and hard_wired(tab) == ["Voice", "Mic"]
}

test "a suggestion may change what feeds a hard-wired thing" {
  tab = open_example("Ready to go live")
  tab.click("Alerts")
  tab.click("Unplug Alerts from Monitor")
  toggle_hard_wired(tab, ["Monitor"])
  ask_for_fix(tab)
  expect proposal(tab) == ["1 change would fix everything", "Plug in", "Alerts → Monitor"]
}

test "a hard-wired thing that feeds nothing is left so, and named, and the rest is mended" {
  tab = open_example("Ready to go live")
  toggle_hard_wired(tab, ["Game"])
  for (sound, channel) in [("Game", "Desktop"), ("Alerts", "Monitor")] {
    tab.click(sound)
    tab.click("Unplug {sound} from {channel}")
  }

  ask_for_fix(tab)
  expect proposal(tab) == [
    "1 change would leave 1 problem",
    "Plug in",
    "Alerts → Monitor",
    "Afterward, in Live: You, viewers and the recording can't hear Game.",
    "Game is hard-wired, so what it feeds stays as it is.",
  ]
  expect tab.texts(css(".verdict button")) == ["Apply", "Not now"]
}

test "a missing cable isn't named while hard-wired things would make it useless" {
  set_time_limit(120s)
  tab = open_example("One cable short")
  ask_for_fix(tab)
  with_none_hard_wired = proposal(tab)
  expect with_none_hard_wired == [
    "No better wiring was found",
    "With one more cable to the Streaming PC, everything could be fixed.",
  ]

  toggle_hard_wired(tab, ["Game", "Team chat"])
  ask_for_fix(tab)
  expect proposal(tab) == [
    "No better wiring was found",
    "Try adding channels or cables, or set some cells to “Either way”.",
    "Game and Team chat are hard-wired, so what they feed stays as it is.",
  ]
  expect tab.texts(css(".verdict button")) == ["Not now"]

  for _ in 0..2 { tab.press("ctrl+z") }
  ask_for_fix(tab)
  expect proposal(tab) == with_none_hard_wired
}

test "a missing cable that would still help is named beside what's hard-wired, and can be added" {
  tab = open_rig(with_hard_wired(Example.cable_short.rig(), ["Voice"]))
  ask_for_fix(tab)
  expect proposal(tab)[1..] == [
    "Voice is hard-wired, so what it feeds stays as it is.",
    "With one more cable to the Streaming PC, everything could be fixed.",
  ]
  ask_for_fix(tab, button: "Add that cable")
  tab.click("Apply")
  expect problems(tab) == [] and hard_wired(tab) == ["Voice"]
}

test "a thing is hard-wired in every scene, and can still be given a mute" {
  set_time_limit(120s)
  tab = open_example("Hot mic")
  names = tab.texts(css(".node:not(.listener) .name"))
  toggle_hard_wired(tab, names.map(name => name[..]))
  choose_scene(tab, "Be right back")
  expect names.size == 14 and hard_wired(tab) == names
  ask_for_fix(tab)
  expect tab.texts(css(".verdict :is(h3, li, .hard-wiring)"))
    == ["1 change would fix everything", "Mute Aux cable in Be right back"]
}

test "one suggestion fixes everything, with Team chat and Alerts hard-wired in two scenes" {
  tab = open_tab("/")
  tab.click("Add a scene")
  toggle_hard_wired(tab, ["Team chat", "Alerts"])
  ask_for_fix(tab)
  tab.click("Apply")
  expect tab.texts(css(".verdict h3")) == ["Ready to go live"]
  expect tab.count(css("[data-wire^='Team chat'], [data-wire^=Alerts]")) == 3
  for wire in ["Team chat → Headset", "Team chat → Mic", "Alerts → Stream mix"] {
    expect has_wire(tab, wire)
  }
}

test "a howl through hard-wired things is rewired, and asking again names the missing cable" {
  set_time_limit(120s)
  tab = open_page(device: desktop(1440, 1000))
  choose_example(tab, "The howl")
  toggle_hard_wired(tab, ["Desktop", "Capture card", "Stream mix"])
  ask_for_fix(tab)
  expect tab.texts(css(".verdict h3")) == ["12 changes would leave 1 problem"]
  expect tab.texts(css(".unplug li")) == [
    "Aux cable → Stream mix", "Game → Desktop", "Music → Media", "Alerts → Stream mix",
    "Team chat → Desktop", "Return cable → Desktop",
  ]
  expect tab.texts(css(".plug-in li")) == [
    "Game → Headset", "Team chat → Headset", "Headset → Aux cable", "Return cable → Headset",
    "Aux cable → Media", "Media → Recording",
  ]

  tab.click("Apply")
  ask_for_fix(tab)
  expect proposal(tab) == [
    "No better wiring was found",
    "Desktop, Capture card and Stream mix are hard-wired, so what they feed stays as it is.",
    "With one more cable to the Gaming PC, everything could be fixed.",
  ]
}

test "when a private leak is hard-wired all the way, the page says why it offers nothing" {
  names = ["Family call", "Desktop", "Capture card", "Stream mix"]
  tab = open_rig(with_hard_wired(Example.first_night.rig(), names))
  ask_for_fix(tab)
  expect proposal(tab) == [
    "No better wiring was found",
    "A loop or a private leak is hard-wired all the way, and a suggestion never leaves one in place. Unplug it yourself, or clear a mark on it.",
    "Family call, Desktop, Capture card and Stream mix are hard-wired, so what they feed stays as it is.",
  ]
  expect tab.texts(css(".verdict button")) == ["Not now"]
}

test "a plan that was saved before things could be hard-wired opens, and can be mended" {
  tab = open_page(rig: export_before_hard_wiring)
  expect scenes(tab) == ["Live 1 problem", "Be right back 1 problem"]
  ask_for_fix(tab)
  expect tab.texts(css(".verdict li")) == ["Unmute Game in Live", "Mute Aux cable in Be right back"]
}
