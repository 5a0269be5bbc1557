import json
import test_tabs { BrowserTab, css, open_tab }
import ../helpers {
  choose_example, choose_scene, desktop, hard_wired, open_example, open_page, open_rig,
  toggle_hard_wired, toggle_mute,
}
import ../rules/drawn_rigs { rigs_with_scenes }
import ../rules/examples { Example }
import ../rules/fixed_rigs {
  cooled_mic, export_before_hard_wiring, export_before_scenes, idle_loop,
}
import ../rules/follower { expect_to_build }
import ../rules/gear { Listener }
import ../rules/model
import ../rules/words { device_of }

with test_tabs

// The first three sections have the wiring.
fn part(scene: Int) -> Text { "aside section:nth-of-type({scene + 4})" }

fn ticked_in(tab: BrowserTab, scene: Int) -> List<Text> {
  tab.texts(css("{part(scene)} :checked + span"))
}

const headphone_check = "In your headphones, listen for Game, Team chat, Music and Alerts."

test "ticks outlast a reload, but not a change to their step" {
  tab = open_example("Ready to go live")
  tab.click("Setup checklist")
  tab.click("Send Voice only to Mic.")
  tab.click("Send Game only to Desktop.")
  tab.reload()
  tab.click("Setup checklist")
  expect tab.is_visible("2 of 25 done")

  tab.click("Voice")
  tab.click("Plug Voice into Headset")
  expect tab.is_visible("1 of 25 done")
    and not tab.is_checked("Send Voice only to Mic and Headset.")
  tab.click("Untick all")
  expect tab.is_visible("0 of 25 done")
}

test "a sound check has to be done again once a new wire feeds its listener" {
  check = "In the recording's audio track, make sure that Music can't be heard."
  tab = open_example("Ready to go live")
  tab.click("Setup checklist")
  tab.click(check)
  tab.click("Media")
  expect tab.is_checked(check)
  tab.click("Plug Media into Recording")
  expect not tab.is_checked(check)
}

test "a step that was done on one computer isn't done on the other" {
  tab = open_example("Start from scratch")
  tab.click("Setup checklist")
  tab.click("Send Music nowhere.")
  tab.click("Music")
  tab.click("On the Gaming PC")
  expect not tab.is_checked("Send Music nowhere.")
}

test "changing any one wire unticks just the steps that it rewords, and the checks that it feeds" {
  set_time_limit(120s)
  rig = Example.tidy.rig()
  tab = open_rig(rig)
  tab.click("Setup checklist")
  ticked = tab.texts(css("aside section label"))
  for step in ticked { tab.click(step) }

  for wire in rig.gear.possible_wires() {
    var changed = copy rig
    changed.toggle(wire)
    tab.store(:local, "rig", json.encode(changed))
    fed = Listener.all.filter(it => model.leads_to(rig, wire.to, :listener(it)))
    standing = tab.texts(css("aside section label")).filter(step => {
      ticked.has(step) and not fed.any(it => step.starts_with("In {device_of(it)},"))
    })

    expect tab.texts(css("aside section :checked + span")) == standing
  }
}

test "a tick that was saved as its words alone still counts" {
  tab = open_example("Ready to go live")
  tab.store(:local, "ticks", `{"steps": ["Send Voice only to Mic."]}`)
  tab.click("Setup checklist")
  tab.click("Send Game only to Desktop.")
  expect tab.is_visible("2 of 25 done")
}

test "a faulty plan's checklist has a warning, which is copied with it" {
  warning = "This plan still has 5 problems, and so will a setup that follows it."
  tab = open_tab("/")
  tab.click("Setup checklist")
  expect tab.is_visible(warning)
  tab.click("Copy")
  copied = tab.copied() else panic("nothing was copied")
  expect copied.starts_with("{warning}\n\nBetween the computers\n[ ] Connect Return cable")
}

test "the whole checklist is printed, with its warning and without its buttons" {
  tab = open_tab("/")
  tab.click("Setup checklist")
  lines = css("aside :is(.alert, section h3, section label)")
  on_screen = tab.texts(lines)
  expect tab.is_visible("Print")
  tab.set_printing(true)
  expect tab.texts(lines) == on_screen and not tab.is_visible("Print")
  sheet = tab.bounding_box(css(".page"))
  expect tab.bounding_boxes(lines).all(line => line.y + line.height <= sheet.y + sheet.height)
}

test "a loop alone is enough for the warning" {
  tab = open_rig(idle_loop())
  tab.click("Setup checklist")
  expect tab.texts(css("aside .alert"))
    == ["This plan still has 1 problem, and so will a setup that follows it."]
  tab.click("Channel")
  tab.click("Unplug Channel from Channel 2")
  expect tab.texts(css("aside .alert")) == []
}

test "the checklist that's shown builds the plan, and it's the one that's copied" (seed: u32) {
  set_time_limit(120s)
  rig = rigs_with_scenes(seed, 1)[0]
  tab = open_rig(rig)
  tab.click("Setup checklist")
  shown = tab.texts(css("aside section h3, aside section label"))
  expect_to_build(rig, shown)
  if shown.is_empty() { return }

  tab.click("Copy")
  copied = tab.copied() else panic("nothing was copied")
  expect copied.replace("[ ] ", "").replace("\n\n", "\n").trim()
    == (tab.texts(css("aside .alert")) + shown).join("\n")
}

test "each scene's steps begin with its own mutes, and then take off the other's" {
  tab = open_page(device: desktop(1440, 1000))
  choose_example(tab, "Hot mic")
  tab.click("Setup checklist")
  expect tab.texts(css("aside section h3"))[3..]
    == ["Sound check for Live", "Sound check for Be right back"]
  toggle_mute(tab, "Game")
  choose_scene(tab, "Be right back")
  toggle_mute(tab, "Aux cable")
  expect tab.texts(css("{part(0)} :is(h3, label)"))[..3]
    == ["Mutes and sound check for Live", "Mute Game.", "Unmute Aux cable."]
  expect tab.texts(css("{part(1)} :is(h3, label)"))[..3]
    == ["Mutes and sound check for Be right back", "Mute Aux cable.", "Unmute Game."]
}

test "a tick stays with its scene, whatever is added, renamed or removed" {
  tab = open_rig(cooled_mic())
  tab.click("Setup checklist")
  tab.click(css("{part(0)} label", text: headphone_check))
  tab.click("Add a scene")
  expect [0, 1, 2].map(at => ticked_in(tab, at)) == [[headphone_check], [], []]

  tab.click(css("{part(2)} label", text: "Unmute Aux cable."))
  tab.type("Scene name", "Countdown")
  choose_scene(tab, "Live")
  tab.click("Remove scene")
  expect [0, 1].map(at => ticked_in(tab, at)) == [[], ["Unmute Aux cable."]]

  choose_scene(tab, "Countdown")
  tab.click("Remove scene")
  for _ in 0..2 { tab.click("Add a scene") }
  expect tab.count(css("aside :checked")) == 0
}

test "a mute unticks just its own scene's checks of the listeners that it's wired to" {
  set_time_limit(120s)

  // Mic's way to the stream is muted already, which makes no difference.
  (muted, devices): (Str, List<Text>) =
    each(("Media", ["stream"]), ("Mic", ["chat app", "stream", "recording"]))
  tab = open_rig(cooled_mic())
  tab.click("Setup checklist")
  lines = tab.texts(css("aside section :is(h3, label)"))
  for section in 1..=5 {
    labels = "aside section:nth-of-type({section}) label"
    for step in tab.texts(css(labels)) { tab.click(css(labels, text: step)) }
  }

  choose_scene(tab, "Be right back")
  expect tab.texts(css("aside section :is(h3, :checked + span)")) == lines
  (playing, away) = (ticked_in(tab, 0), ticked_in(tab, 1))
  toggle_mute(tab, muted)
  expect ticked_in(tab, 0) == playing
  expect ticked_in(tab, 1)
    == away.filter(step => not devices.any(it => step.starts_with("In the {it}'s")))
}

test "an old plan opens with its ticks, which a mute then takes back" {
  check = "In the chat app's microphone input, listen for Voice."
  wires = `[{"from":{"sound":0},"to":{"channel":0}},{"from":{"channel":0},"to":{"listener":"teammates"}},{"from":{"sound":2},"to":{"channel":0}}]`
  saved = each(`{"steps":["CHECK"]}`, `{"steps":["CHECK"],"contexts":{"CHECK":{"through":WIRES}}}`)
  old_ticks = saved.replace("CHECK", check).replace("WIRES", wires)
  tab = open_page(rig: export_before_scenes, ticks: old_ticks)
  tab.click("Setup checklist")
  expect tab.texts(css("{part(0)} h3")) == ["Sound check"] and ticked_in(tab, 0) == [check]
  toggle_mute(tab, "Mic")
  expect ticked_in(tab, 0) == []
}

test "the checklist warns of a problem in a scene that isn't shown" {
  tab = open_example("Hot mic")
  tab.click("Setup checklist")
  expect tab.is_visible("This plan still has 1 problem, and so will a setup that follows it.")
}

test "hard-wiring things leaves every step as it was, and ticked" {
  tab = open_example("Ready to go live")
  tab.click("Setup checklist")
  steps = tab.texts(css("aside section label"))
  for step in steps { tab.click(step) }
  toggle_hard_wired(tab, ["Music", "Capture card"])
  expect hard_wired(tab) == ["Capture card", "Music"] and tab.is_visible("25 of 25 done")
  expect tab.texts(css("aside section :checked + span")) == steps
}

test "a plan that was saved before things could be hard-wired opens with its ticks" {
  old_ticks = `{"steps":["1: Unmute Game."],"contexts":{"1: Unmute Game.":{"on":"gaming"}}}`
  tab = open_page(rig: export_before_hard_wiring, ticks: old_ticks)
  tab.click("Setup checklist")
  expect hard_wired(tab) == [] and [0, 1].map(at => ticked_in(tab, at)) == [[], ["Unmute Game."]]
}
