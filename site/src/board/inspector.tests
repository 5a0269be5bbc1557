import test_tabs { css, open_tab, role, wait }
import ../helpers {
  desktop, hard_wired, has_wire, open_example, open_page, open_rig, phone, problems,
  toggle_hard_wired, toggle_mute,
}
import ../rules/fixed_rigs { tangle }
import ../rules/rig { Rig }

with test_tabs

test "marking a sound private flags where it already goes" {
  tab = open_example("Ready to go live")
  tab.click("Music")
  tab.click("Private")
  expect problems(tab) == ["Viewers hear Music, which is private"]
  tab.click("Private")
  expect problems(tab) == []
}

test "the keyboard brings up what Private means" {
  tab = open_tab("/")
  tab.press_in("Music", "enter")
  tab.press_in("On the Streaming PC", "tab")
  wait(1s)
  expect tab.texts(role(:tooltip)) == ["Keep it from the viewers and the recording"]
}

test "a new call is private, and is missing until it's plugged in" {
  tab = open_example("Ready to go live")
  tab.click("Add a sound to the Streaming PC")
  tab.click("Call")
  expect tab.is_checked("Private") and problems(tab) == ["You can't hear Call"]
  tab.click("Plug Call into Monitor")
  expect problems(tab) == []
}

test "a new cable runs the way that its button says, and a new channel is on its computer" {
  tab = open_tab("/")
  tab.click("Add a channel to the Gaming PC")
  tab.click("Add a cable to Gaming")
  tab.click("Plug Media into Cable")
  tab.click("Plug Cable into Channel")
  expect has_wire(tab, "Media → Cable") and has_wire(tab, "Cable → Channel")
}

test "new sounds of one kind are numbered, and a ninth sound is refused" {
  tab = open_page(device: desktop(1440, 1000))
  for _ in 0..3 {
    tab.click("Add a sound to the Gaming PC")
    tab.click(role(:menuitem, "Other sound"))
  }

  expect tab.texts(css(".matrix .name"))[6..] == ["Other sound", "Other sound 2"]
  expect tab.is_visible("A plan can have up to 8 sounds.")
}

test "a full plan says that it's full" {
  tab = open_rig(Rig(tangle().gear))
  tab.click("Add a cable to Streaming")
  expect tab.is_visible("A plan can have up to 16 channels and cables.") and tab.is_disabled("Undo")
}

test "a name changes everywhere, unless it's refused" {
  tab = open_tab("/")
  tab.click("Mic")
  tab.type("Name", "Desktop")
  tab.press("enter")
  expect tab.is_visible("Something else already has that name.") and tab.value("Name") == "Mic"
  tab.type("Name", " Bus A ")
  tab.press("enter")
  expect has_wire(tab, "Voice → Bus A")
  tab.click("Undo")
  expect tab.value("Name") == "Mic"
}

test "a name that would look like another, or like nothing, is refused" {
  (typed, refusal) = each(
    ("Stream  mix", "Something else already has that name."),
    ("\u{200b}", "A name can't be blank."),
  )
  tab = open_tab("/")
  tab.click("Media")
  tab.type("Name", typed)
  tab.press("enter")
  expect tab.value("Name") == "Media" and tab.is_visible(refusal)
}

test "removing or moving something takes its wires, and Undo brings them back" {
  tab = open_tab("/")
  tab.click("Voice")
  tab.click(each("Remove", "On the Streaming PC"))
  expect tab.count(css(".wire")) == 19
  tab.click("Undo")
  expect tab.count(css(".wire")) == 21
}

test "undoing the addition of the selected channel closes its settings" {
  tab = open_tab("/")
  tab.click("Add a channel to the Gaming PC")
  expect tab.is_visible(role(:button, "Remove"))
  tab.click("Undo")
  expect not tab.is_visible(role(:button, "Remove"))
}

test "the headphones and the chat app can each move to the other computer" {
  listener = each("You", "Teammates")
  tab = open_tab("/")
  tab.click(listener)
  tab.click("On the Streaming PC")
  tab.click("Plug Media into {listener}")
  expect has_wire(tab, "Media → {listener}")
}

test "a sound, a channel or a cable is hard-wired in one step that can be undone" {
  name = each("Family call", "Desktop", "Capture card")
  tab = open_tab("/")
  before = tab.texts(css("aside"))
  tab.press_in(name, "enter")
  tab.press_in("Hard-wired", "space")
  expect hard_wired(tab) == [name] and tab.attribute(name, "aria-description") == "Hard-wired"
  expect tab.texts(css("aside")) == before and tab.count(css(".face .lock")) == 1
  tab.press("ctrl+z")
  expect hard_wired(tab) == [] and not tab.is_checked("Hard-wired") and tab.is_disabled("Undo")
  tab.press("ctrl+shift+z")
  tab.click("Hard-wired")
  expect hard_wired(tab) == []
  tab.click("Undo")
  expect hard_wired(tab) == [name] and tab.is_checked("Hard-wired")
}

test "a listener can't be hard-wired" {
  tab = open_tab("/")
  tab.click("You")
  expect not tab.is_visible("Hard-wired")
  tab.click("Mic")
  expect tab.is_visible("Hard-wired")
}

test "she can still plug, unplug and mute a hard-wired thing" {
  tab = open_tab("/")
  toggle_hard_wired(tab, ["Game"])
  tab.click("Game")
  tab.click("Unplug Game from Desktop")
  tab.click("Plug Game into Headset")
  tab.click("Done")
  toggle_mute(tab, "Game")
  expect has_wire(tab, "Game → Headset") and not has_wire(tab, "Game → Desktop")
  expect tab.attribute("Game", "aria-description") == "Muted, hard-wired"
}

test "on a phone, a tap hard-wires a thing, whose pin is clear of its name, lock and mute tag" {
  set_time_limit(120s)
  tab = open_page(device: phone(360, 740))
  for name in ["Family call", "Return cable"] {
    for target in [name, "Hard-wired", "Mute in Live", "Done"] { tab.tap(target) }
  }

  pins = tab.bounding_boxes(css(".hard-wired svg"))
  others = tab.bounding_boxes(css(".face :is(.name, .lock, .mute-tag)"))
  expect pins.size == 2 and pins.all(pin => pin.width >= 10.0)
  expect not pins.any(pin => others.any(other => other.overlaps(pin)))
}
