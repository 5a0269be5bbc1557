import test_tabs { BrowserTab, css, open_tab, wait }
import ../helpers { lamps, open_example, open_rig, problems }
import ../rules/rig { Rig }
import ../rules/test_rigs { idle_loop }

with test_tabs

fn search(tab: BrowserTab, button: Str) {
  tab.click(button)
  expect tab.is_visible("Trying other wirings…")
  wait(1s)
}

test "a suggestion is previewed, changes nothing until it's applied, and can be undone" {
  tab = open_tab("/")
  expect tab.is_visible("5 problems to fix")
  search(tab, "Suggest a fix")
  expect tab.is_visible("9 changes would fix everything") and problems(tab).size == 5
  expect tab.texts(css(".unplug li")) == [
    "Family call → Desktop",
    "Team chat → Headset",
    "Team chat → Mic",
    "Voice → Desktop",
    "Media → Stream mix",
  ]
  expect tab.texts(css(".plug-in li"))
    == ["Team chat → Desktop", "Alerts → Monitor", "Family call → Headset", "Media → Viewers"]
  expect tab.count(css(".to-unplug polyline")) == 5 and tab.count(css(".to-plug polyline")) == 4

  tab.click("Apply")
  expect tab.is_visible("Ready to go live") and problems(tab) == []
  expect lamps(tab, "Viewers") == [0, 1, 2, 3, 4] and lamps(tab, "Recording") == [0, 1, 2, 4]
  tab.click("Undo")
  expect tab.is_visible("5 problems to fix")
}

test "a suggestion is withdrawn if another tab marks a sound private" {
  tab = open_tab("/")
  search(tab, "Suggest a fix")
  other = open_tab("/")
  other.click("Music")
  other.click("Private")
  expect not tab.is_visible("Apply")
  search(tab, "Suggest a fix")
  tab.click("Apply")
  expect lamps(tab, "Viewers") == [0, 1, 2, 4]
}

test "a suggestion is withdrawn if an undo or a redo makes a sound private again" {
  button = each("Undo", "Redo")
  tab = open_tab("/")
  tab.click("Music")
  tab.click("Private")
  tab.click(if button == "Undo" { "Private" } else { "Undo" })
  search(tab, "Suggest a fix")
  expect tab.is_visible("Apply")
  tab.click(button)
  expect not tab.is_visible("Apply") and tab.count(css(".to-plug")) == 0
}

test "a sound that another tab marks private during the search is kept private" {
  tab = open_tab("/")
  other = open_tab("/")
  other.click("Music")
  tab.click("Suggest a fix")
  other.click("Private")
  expect tab.is_visible("Trying other wirings…")
  wait(1s)
  tab.click("Apply")
  expect lamps(tab, "Viewers") == [0, 1, 2, 4] and other.is_checked("Private")
}

test "the board doesn't preview a suggestion beside the checklist" {
  tab = open_tab("/")
  search(tab, "Suggest a fix")
  expect tab.count(css(".to-plug")) == 1
  tab.click("Setup checklist")
  expect tab.count(css(".to-plug")) == 0
}

test "declining a suggestion, or going back to the board, puts it away" {
  tab = open_tab("/")
  search(tab, "Suggest a fix")
  tab.click(each("Not now", "Mic"))
  expect tab.is_visible("Suggest a fix") and tab.count(css(".to-plug")) == 0
}

test "when a cable is missing, the page says which, and can add it" {
  tab = open_example("One cable short")
  search(tab, "Suggest a fix")
  expect tab.is_visible("No better wiring was found")
  expect tab.is_visible("With one more cable to the Streaming PC, everything could be fixed.")
  search(tab, "Add that cable")
  tab.click("Apply")
  expect problems(tab) == []
}

test "a partial fix says what it would leave" {
  tab = open_example("One cable short")
  tab.click("Alerts")
  tab.click("Unplug Alerts from Monitor")
  search(tab, "Suggest a fix")
  expect tab.is_visible("1 change would leave 1 problem")
  expect tab.texts(css(".left")) == ["Afterward: The recording hears Team chat, but shouldn't."]
}

test "a plan whose only problem is a loop isn't ready until the loop is cut" {
  tab = open_rig(idle_loop())
  expect tab.texts(css(".verdict h3")) == ["1 problem to fix"]
  search(tab, "Suggest a fix")
  expect tab.texts(css(".verdict h3")) == ["1 change would fix everything"]
  tab.click("Apply")
  expect tab.texts(css(".verdict h3")) == ["Ready to go live"]
}

test "a loop is a problem even in a plan that has no sounds" {
  expect open_rig(Rig()).is_visible("There are no sounds to trace yet.")

  var rig = idle_loop()
  for id in rig.gear.sounds.keys() { rig.remove(:sound(id)) }
  expect open_rig(rig).texts(css(".verdict h3")) == ["1 problem to fix"]
}
