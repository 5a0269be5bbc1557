import test_tabs { BrowserTab, css, open_tab, role }
import ../helpers { lit_wires, open_example, open_rig, problems, wish }
import ../rules/rig { Rig }

with test_tabs

fn row(tab: BrowserTab, sound: Str, part: Str = "b") -> Text {
  tab.texts(css("[data-cell^='{sound}:'] {part}")).join(", ")
}

test "the table says what each listener hears, and what's wanted" {
  tab = open_tab("/")
  expect tab.texts(css("thead th")) == ["Sound", "You", "Teammates", "Viewers", "Recording"]
  expect row(tab, "Voice") == "Hears, Hears, Hears ×2, Hears ×2"
  expect row(tab, "Game") == "Hears, Silent, Hears, Hears"
  expect row(tab, "Team chat") == "Hears, Echo, Hears, Hears"
  expect row(tab, "Music") == "Hears, Silent, Hears, Leak"
  expect row(tab, "Alerts") == "Missing, Silent, Hears, Hears"
  expect row(tab, "Family call") == "Hears, Silent, Leak, Leak"
  expect row(tab, "Music", part: "small") == "Wanted, Unwanted, Wanted, Unwanted"
  expect tab.count(css(".cell.wrong")) == 7 and tab.count(css(".cell.urgent")) == 2
}

test "only those who are downstream of a loop hear it howl" {
  expect row(open_example("The howl"), "Voice") == "Howl, Hears, Howl, Howl"
}

test "changing a wish changes what's a problem" {
  tab = open_example("Ready to go live")
  wish(tab, "Music: Recording", "Wanted")
  expect problems(tab) == ["The recording can't hear Music"]
  wish(tab, "Music: Recording", "Either way")
  expect problems(tab) == []
}

test "a private sound can't be wished onto the stream" {
  tab = open_tab("/")
  tab.click(css("[data-cell='Family call: Viewers'] .tile"))
  expect tab.is_visible("A private sound is never wanted here")
  expect tab.count(css("[role=menuitemradio]")) == 0
}

test "with no sounds, the table says what to do" {
  expect open_rig(Rig()).is_visible("Add a sound to either computer, and it will show here.")
}

test "a sound that stays out of a loop doesn't howl" {
  tab = open_example("The howl")
  tab.click("Music")
  tab.click("Unplug Music from Monitor")
  expect row(tab, "Music") == "Missing, Silent, Hears, Silent"
}

test "pointing at a cell lights each of its paths" {
  tab = open_tab("/")
  tab.hover(css("[data-cell='Voice: Viewers'] .tile"))
  expect lit_wires(tab) == [
    "Aux cable → Stream mix",
    "Capture card → Stream mix",
    "Desktop → Capture card",
    "Mic → Aux cable",
    "Stream mix → Viewers",
    "Voice → Desktop",
    "Voice → Mic",
  ]
}

test "the keyboard lights a cell's paths too" {
  tab = open_tab("/")
  tab.press_in(css("[data-cell='Alerts: Teammates'] .tile"), "tab")
  expect lit_wires(tab) == ["Alerts → Stream mix", "Stream mix → Viewers"]
}
