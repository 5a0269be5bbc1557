import test_tabs { BrowserTab, css, open_tab }
import ./helpers {
  carry_to_another_browser, choose_scene, lit_wires, open_example, open_file, open_rig, problems,
  saved_rig, scenes, wish,
}
import ./rules/examples { Example }
import ./rules/fixed_rigs { cooled_mic, export_before_scenes }

with test_tabs

fn rename_scene(tab: BrowserTab, name: Str) {
  tab.type("Scene name", name)
  tab.press("enter")
}

test "an old export has one scene, which can't be removed" {
  tab = open_example("Hot mic")
  choose_scene(tab, "Be right back")
  open_file(tab, export_before_scenes)
  expect scenes(tab) == ["Live 5 problems"] and tab.is_disabled("Remove scene")
}

test "a new scene has its own name, wishes and problems" {
  tab = open_example("Ready to go live")
  tab.click("Add a scene")
  rename_scene(tab, "Be right back")
  for listener in ["Viewers", "Recording"] { wish(tab, "Voice: {listener}", "Unwanted") }
  expect scenes(tab) == ["Live 0 problems", "Be right back 1 problem"]
  expect problems(tab) == ["Viewers and the recording hear Voice, but shouldn't"]
  expect tab.texts(css(".problem .route")) == [
    "Voice → Mic → Aux cable → Stream mix → Viewers",
    "Voice → Mic → Aux cable → Stream mix → Recording",
  ]

  tab.click("Trace: Viewers and the recording hear Voice, but shouldn't")
  expect lit_wires(tab).size == 5
  choose_scene(tab, "Live")
  expect problems(tab) == [] and lit_wires(tab) == []
  expect tab.texts(css("[data-cell='Voice: Viewers'] small")) == ["Wanted"]
}

test "a name that reads as another scene's is refused" {
  tab = open_example("Hot mic")
  rename_scene(tab, "be  right back")
  expect tab.is_visible("Something else already has that name.")
    and tab.value("Scene name") == "Live"
  expect scenes(tab)[0] == "Live 0 problems"
}

test "scenes are chosen and removed by keyboard, and only the removal is undone" {
  tab = open_rig(Example.hot_mic.rig())
  tab.press_in(css(".scenes [aria-selected=true]"), "right")
  expect tab.value("Scene name") == "Be right back" and tab.is_disabled("Undo")
  tab.press_in("Remove scene", "enter")
  expect scenes(tab) == ["Live 0 problems"]
  tab.press("ctrl+z")
  expect scenes(tab).size == 2 and tab.value("Scene name") == "Be right back"
}

test "each tab shows its own scene, until another removes it" {
  tab = open_example("Hot mic")
  choose_scene(tab, "Be right back")
  other = open_tab("/")
  other.click("Add a scene")
  choose_scene(other, "Live")
  other.click("Remove scene")
  expect tab.value("Scene name") == "Be right back"
  other.click("Remove scene")
  expect tab.value("Scene name") == "Scene" and scenes(tab) == ["Scene 0 problems"]
}

test "six scenes outlast a reload or an export, and a seventh can't be added" {
  rig = cooled_mic()
  tab = open_rig(rig)
  choose_scene(tab, "Be right back")
  for _ in 0..5 { tab.click("Add a scene") }
  expect scenes(tab).size == 6 and tab.is_visible("A plan can have up to 6 scenes.")

  tab.reload()
  opened = saved_rig(carry_to_another_browser(tab))
  expect opened.scenes.map(it => (it.mutes, it.wishes))
    == [0, 1, 1, 1, 1, 1].map(at => (rig.scenes[at].mutes, rig.scenes[at].wishes))
}

test "on a phone, six long names leave every count in view" {
  var rig = Example.first_night.rig()
  for id in 1..6 { rig.add_scene(0, id) }
  for at in 0..6 { rig.rename_scene(at, "{"W".repeat(23)}{at}") }
  tab = open_rig(rig)
  tab.resize(320, 640)
  counts = tab.bounding_boxes(css(".scenes .badge"))
  expect counts.size == 6 and counts.all(it => it.x + it.width <= 320.0 and it.y < 600.0)
  expect not tab.overflows_horizontally(css("html"))
}
