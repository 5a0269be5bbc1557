import ./drawn_rigs { random_rigs, rigs_with_scenes }
import ./examples { Example, named }
import ./fixed_rigs { cooled_mic, tangle }
import ./follower { expect_to_build }
import ./spellings { respelled }

fn lines_of(rig: Rig) -> List<Text> {
  stages_of(rig).flat_map(stage => [stage.title] + stage.steps)
}

test "the checklist has every cable, wire and wish of a tidy rig" {
  expect as_text(stages_of(Example.tidy.rig()), ["Send Voice only to Mic."]) == """
    Between the computers
    [ ] Connect Return cable from the Streaming PC to the Gaming PC.
    [ ] Connect Capture card from the Gaming PC to the Streaming PC.
    [ ] Connect Aux cable from the Gaming PC to the Streaming PC.

    On the Gaming PC
    [ ] Set up 3 channels in the mixer: Mic, Desktop and Headset.
    [x] Send Voice only to Mic.
    [ ] Send Game only to Desktop.
    [ ] Send Team chat only to Desktop.
    [ ] Send Mic only to Aux cable and the chat app's microphone input.
    [ ] Send Desktop only to Capture card and your headphones.
    [ ] Send Headset only to your headphones.
    [ ] Send Return cable only to Headset.

    On the Streaming PC
    [ ] Set up 3 channels in the mixer: Monitor, Media and Stream mix.
    [ ] Send Music only to Monitor and Media.
    [ ] Send Alerts only to Monitor and Stream mix.
    [ ] Send Capture card only to Stream mix.
    [ ] Send Aux cable only to Stream mix.
    [ ] Send Monitor only to Return cable.
    [ ] Send Media only to the stream's audio track.
    [ ] Send Stream mix only to the stream's audio track and the recording's audio track.

    Sound check
    [ ] In your headphones, listen for Game, Team chat, Music and Alerts.
    [ ] In the chat app's microphone input, listen for Voice.
    [ ] In the chat app's microphone input, make sure that Game, Team chat, Music and Alerts can't be heard.
    [ ] In the stream's audio track, listen for Voice, Game, Team chat, Music and Alerts.
    [ ] In the recording's audio track, listen for Voice, Game, Team chat and Alerts.
    [ ] In the recording's audio track, make sure that Music can't be heard.

    """
}

test "gear that isn't wired needs no setting up" {
  stages = stages_of(Example.unwired.rig())
  expect stages.map(stage => stage.title)
    == ["On the Gaming PC", "On the Streaming PC", "Sound check"]
  expect stages[1].steps == ["Send Music nowhere.", "Send Alerts nowhere."]
  expect stages_of(Rig()) == []
}

test "following the checklist builds every wire and mute of the plan, and no other" (seed: u32) {
  for rig in random_rigs(seed, 10) + rigs_with_scenes(seed, 3) {
    expect_to_build(rig, lines_of(rig))
  }
}

test "the checklist builds the largest tangle" { expect_to_build(tangle(), lines_of(tangle())) }

test "a name that would read as other wires is in quotes" {
  name = each("Mic and Desktop", "Mic, Desktop", "Your headphones")
  var rig = Example.tidy.rig()
  rig.rename(named(rig, "Headset"), name)
  rig.rename(named(rig, "Music"), "Game and Alerts")
  rig.rename(named(rig, "Monitor"), "Band")
  lines = lines_of(rig)
  expect lines.has("Send Return cable only to “{name}”.")
  expect lines.has("Set up 3 channels in the mixer: Mic, Desktop and “{name}”.")
  expect lines.has(
    "In the recording's audio track, make sure that “Game and Alerts” can't be heard."
  )
  expect lines.has("Send Alerts only to Band and Stream mix.")
  expect lines.has("Send “Game and Alerts” only to Band and Media.")
}

test "such a name is in quotes however it's spelled" (seed: u32) {
  var rig = Example.tidy.rig()
  channel = named(rig, "Headset")
  for name in ["Mic and Desktop", "Your headphones"] {
    rig.rename(channel, respelled(name, seed))
    expect lines_of(rig).has("Send Return cable only to “{rig.name(channel)}”.")
  }
}

test "the wiring is given once, and then each scene's mutes and sound check" {
  stages = stages_of(cooled_mic())
  expect stages[..3] == stages_of(Example.tidy.rig())[..3]
  [playing, away] = stages[3..] else panic("expected two scenes")
  expect playing.title == "Mutes and sound check for Live"
    and playing.steps[0] == "Unmute Aux cable."
  expect playing.steps.has(
    "In the stream's audio track, listen for Voice, Game, Team chat, Music and Alerts."
  )
  expect away.title == "Mutes and sound check for Be right back"
    and away.steps[0] == "Mute Aux cable."
  expect away.steps.has("In the stream's audio track, make sure that Voice can't be heard.")
}
