import test_tabs { BrowserTab, css, open_tab }
import ../helpers {
  choose_scene, lit_wires, open_example, open_rig, problems, scenes, toggle_mute, wish,
}
import ../rules/examples { Example, named, patch }
import ../rules/fixed_rigs { cooled_mic, idle_loop, tangle }

with test_tabs

fn routes(tab: BrowserTab, kind: Str) -> List<Text> {
  tab.texts(css("[data-kind='{kind}'] .route"))
}

test "the first night's problems are listed, worst first, with their paths" {
  tab = open_tab("/")
  expect problems(tab) == [
    "Viewers and the recording hear Family call, which is private",
    "Teammates hear an echo of Team chat",
    "Viewers and the recording hear Voice twice",
    "The recording hears Music, but shouldn't",
    "You can't hear Alerts",
  ]
  expect routes(tab, "Echo") == ["Team chat → Mic → Teammates"]
  expect routes(tab, "Leak") == ["Music → Media → Stream mix → Recording"]
  expect tab.is_visible("It only passes through Stream mix.")
}

test "a sound that's heard twice shows both paths to each listener" {
  expect routes(open_tab("/"), "Twice") == [
    "Voice → Mic → Aux cable → Stream mix → Viewers",
    "Voice → Desktop → Capture card → Stream mix → Viewers",
    "Voice → Mic → Aux cable → Stream mix → Recording",
    "Voice → Desktop → Capture card → Stream mix → Recording",
  ]
}

test "three paths are all shown, and aren't called twice or cut short" {
  var rig = Example.tidy.rig()
  patch(edit rig, "Game > Headset > Desktop")
  tab = open_rig(rig)
  expect tab.is_visible("You, viewers and the recording hear Game more than once")
  expect routes(tab, "Twice").filter(it => it.starts_with("Game") and it.ends_with("You")).sorted()
    == ["Game → Desktop → You", "Game → Headset → Desktop → You", "Game → Headset → You"]
  expect not tab.is_visible("There may be more paths than these 6.")
}

test "a path runs the way that its arrows point, with names in Hebrew too" {
  var rig = Example.first_night.rig()
  rig.rename(named(rig, "Team chat"), "צוות")
  rig.rename(named(rig, "Mic"), "מיקרופון")
  boxes = open_rig(rig).bounding_boxes(css("[data-kind=Echo] .route > *"))
  expect boxes is [chat, mic, teammates] and chat.x < mic.x < teammates.x
}

test "a silence says how far its sound gets" {
  var rig = Example.unwired.rig()
  patch(edit rig, "Music > Monitor > Return cable > Headset")
  expect open_rig(rig)
      .texts(css("[data-kind=Silence] p"))
      .filter(it => it != "It isn't plugged into any channel.")
    == ["It only passes through Headset, Return cable and Monitor."]
}

test "tracing a loop lights its way round" {
  tab = open_rig(idle_loop())
  tab.click("Trace: This loop will howl once a sound gets into it")
  expect lit_wires(tab) == ["Channel 2 → Channel", "Channel → Channel 2"]
}

test "an echo shows and lights the path over the cables, and not the direct one or the loop" {
  var rig = Example.unwired.rig()
  patch(edit rig, "Voice > Mic > Aux cable")
  patch(edit rig, "Voice > Desktop > Aux cable > Media > Return cable > Mic > You")
  tab = open_rig(rig)
  expect routes(tab, "Echo") == ["Voice → Desktop → Aux cable → Media → Return cable → Mic → You"]
  tab.click("Trace: You hear an echo of Voice")
  expect lit_wires(tab) == [
    "Aux cable → Media",
    "Desktop → Aux cable",
    "Media → Return cable",
    "Mic → You",
    "Return cable → Mic",
    "Voice → Desktop",
  ]
}

test "a loop is listed first, with its way round" {
  tab = open_example("The howl")
  expect problems(tab).first() == "You, viewers and the recording hear a feedback howl"
  expect routes(tab, "Loop") == ["Desktop → Capture card → Stream mix → Return cable → Desktop"]
}

test "a loop is listed even if no sound is in it, or nobody hears it" {
  (chain, title) = each(
    ("Channel > Channel 2", "This loop will howl once a sound gets into it"),
    ("Channel 2 > You", "This loop will howl once a sound gets into it"),
    ("Game > Channel 2", "This loop howls, though nobody hears it yet"),
  )
  var rig = idle_loop()
  patch(edit rig, chain)
  tab = open_rig(rig)
  expect problems(tab) == [title]
  expect routes(tab, "Loop") == ["Channel → Channel 2 → Channel"]
  expect tab.count(css(".looping")) == 2 and tab.count(css(".trouble")) == 0
}

test "the largest tangle of loops doesn't hang the page" {
  set_time_limit(120s)
  tab = open_rig(tangle())
  expect routes(tab, "Twice").size == 8 * 4 * 6 and routes(tab, "Loop").size > 0
  expect tab.is_visible("There may be more paths than these 6.")
}

test "a problem is traced under the pointer, and stays traced until the rig changes" {
  tab = open_example("The howl")
  tab.click("Undo")
  tab.hover(css("[data-kind=Echo]"))
  expect lit_wires(tab) == ["Mic → Teammates", "Team chat → Mic"]
  tab.hover("Examples")
  expect lit_wires(tab) == []

  tab.click("Trace: Teammates hear an echo of Team chat")
  tab.hover("Examples")
  expect lit_wires(tab) == ["Mic → Teammates", "Team chat → Mic"]
  tab.click("Redo")
  expect lit_wires(tab) == []
}

test "a silence that a mute causes shows the blocked path, and what's muted on it" {
  tab = open_rig(cooled_mic())
  toggle_mute(tab, "Return cable")
  expect problems(tab) == ["You can't hear Music", "You can't hear Alerts"]
  expect tab.texts(css(".problem:first-child p"))
    == ["Music → Monitor → Return cable → Headset → You", "Return cable is muted."]
  expect scenes(tab) == ["Live 2 problems", "Be right back 0 problems"]
  tab.click("Trace: You can't hear Music")
  expect lit_wires(tab).size == 4 and lit_wires(tab).has("Headset → You")

  choose_scene(tab, "Be right back")
  tab.press("ctrl+z")
  expect scenes(tab) == ["Live 0 problems", "Be right back 0 problems"]
  expect tab.texts(css(".verdict h3")) == ["Ready to go live"]
}

test "a silence names each mute on its path, and doesn't blame them for a missing wire" {
  tab = open_example("Ready to go live")
  for name in ["Monitor", "Return cable"] { toggle_mute(tab, name) }
  wish(tab, "Music: Recording", "Wanted")
  expect tab.texts(css(".problem:first-child p")) == [
    "Music → Monitor → Return cable → Headset → You",
    "Monitor and Return cable are muted.",
    "Even with every mute off, it wouldn't get to the recording.",
  ]
}

test "a second path is a double where the first is open, and a leak where it's muted" {
  tab = open_rig(cooled_mic())
  tab.click("Mic")
  tab.click("Plug Mic into Capture card")
  by_card: List<Text> = [
    "Voice → Mic → Capture card → Stream mix → Recording",
    "Voice → Mic → Capture card → Stream mix → Viewers",
  ]
  expect problems(tab) == ["Viewers and the recording hear Voice twice"]
  expect routes(tab, "Twice").sorted()
    == by_card.map(it => it.replace("Capture card", "Aux cable")) + by_card
  choose_scene(tab, "Be right back")
  expect problems(tab).size == 1 and routes(tab, "Leak").sorted() == by_card
}

test "a private sound that only a mute holds back is still a problem" {
  tab = open_tab("/")
  others = problems(tab)[1..]
  toggle_mute(tab, "Family call")
  expect tab.texts(css("[data-cell^='Family call:'] b")) == ["Missing", "Silent", "Muted", "Muted"]
  expect problems(tab)[0]
    == "Only a mute keeps Family call, which is private, from viewers and the recording"
  expect problems(tab)[1..] == others + ["You can't hear Family call"]
  expect routes(tab, "Muted leak") == [
    "Family call → Desktop → Capture card → Stream mix → Viewers",
    "Family call → Desktop → Capture card → Stream mix → Recording",
  ]
  expect tab.is_visible("6 problems to fix")
}

test "a loop that only a mute stops is still a problem" {
  tab = open_example("The howl")
  toggle_mute(tab, "Return cable")
  expect Set.of(tab.texts(css(".cell b"))).keys().sorted() == ["Hears", "Missing", "Silent"]
  expect problems(tab)
    == ["Only a mute stops this loop", "You can't hear Music", "You can't hear Alerts"]
  expect tab.texts(css("[data-kind='Muted loop'] p"))
    == ["Desktop → Capture card → Stream mix → Return cable → Desktop", "Return cable is muted."]
  expect tab.is_visible("3 problems to fix") and tab.count(css(".looping")) == 0
}
