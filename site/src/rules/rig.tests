import json
import ./drawn_rigs { hard_wired_rigs, random_rigs }
import ./model
import ./report { diagnose_scenes }
import ./spellings { respelled }
import ./steps { contexts_of, stages_of }

// Voice → Channel → You, all on the gaming PC.
fn small_rig() -> Rig {
  var rig = Rig()
  rig.add_sound(:voice, :gaming)
  rig.add_channel(:gaming_mixer)
  rig.connect(Wire { from: :sound(0), to: :channel(0) })
  rig.connect(Wire { from: :channel(0), to: :listener(:you) })
  rig
}

test "sound only changes computers by a cable, with a mixer channel at each end" {
  var rig = small_rig()
  rig.add_channel(:cable_to_streaming)
  rig.add_channel(:streaming_mixer)
  for from in rig.gear.nodes() {
    for to in rig.gear.nodes() { rig.connect(Wire { from, to }) }
  }

  var wires = List<Text>()
  for wire in rig.wires { wires.push("{rig.name(wire.from)} > {rig.name(wire.to)}") }
  expect wires == [
    "Voice > Channel", "Channel > You", "Channel > Cable", "Channel > Teammates",
    "Cable > Channel 2", "Channel 2 > Viewers", "Channel 2 > Recording",
  ]
}

test "a new channel doesn't inherit the wires of a removed one" {
  var rig = small_rig()
  rig.remove(:channel(0))
  expect rig.add_channel(:gaming_mixer) == Node.channel(0)
  expect rig.wires.is_empty() and rig.gear.sounds.size == 1
}

test "moving to the other computer unplugs just what moved" {
  var rig = small_rig()
  rig.move_to(:sound(0), :gaming)
  expect rig == small_rig()
  rig.move_to(:listener(:you), :streaming)
  expect rig.wires == [Wire { from: :sound(0), to: :channel(0) }]
}

test "a rig holds 8 sounds and 16 channels" {
  var rig = Rig()
  for _ in 0..8 { expect rig.add_sound(:game, :gaming) is not none }
  for _ in 0..16 { expect rig.add_channel(:gaming_mixer) is not none }
  expect rig.add_sound(:game, :gaming) is none
  expect rig.add_channel(:cable_to_gaming) is none
  expect rig.name(:sound(7)) == "Game 8"
}

test "a name is trimmed, and can't be blank, long or taken" {
  var rig = small_rig()
  expect rig.rename(:channel(0), " ") fails NameError.blank
  expect rig.rename(:channel(0), "x".repeat(25)) fails NameError.too_long
  expect rig.rename(:channel(0), "voice") fails NameError.taken
  expect rig == small_rig()
  rig.rename(:sound(0), " VOICE ")
  expect rig.name(:sound(0)) == "VOICE"
}

test "a name is taken just if another reads the same, however each is spelled" (
  first: u32,
  second: u32,
) {
  names = ["Stream mix", "Streammix", "Café", "Cafe", "Мой голос", "Écoute 2"]
  for name in names {
    for other in names {
      var rig = small_rig()
      rig.rename(:sound(0), respelled(name, first))
      if other == name {
        expect rig.rename(:channel(0), respelled(other, second)) fails NameError.taken
      } else {
        expect rig.rename(:channel(0), respelled(other, second)) succeeds
      }
    }
  }
}

test "a new channel's name doesn't read like another" (seed: u32) {
  var rig = small_rig()
  rig.rename(:sound(0), respelled("Channel 2", seed))
  rig.add_channel(:gaming_mixer)
  expect rig.name(:channel(1)) == "Channel 3"
}

test "a plan that was exported with names that only look alike still opens" {
  text = json.encode(small_rig()).replace("Voice", "É").replace("Channel", "é")
  expect Rig.from_file(text)?.wires == small_rig().wires
}

test "being private overrides a wish, without forgetting it" {
  var rig = small_rig()
  rig.set_private(0, true)
  expect Listener.all.map(it => rig.gear.sounds[0].wish(rig.scenes[0].wishes[0], it))
    == [:either, :hear, :not_hear, :not_hear]
  rig.set_private(0, false)
  expect rig == small_rig()
}

test "a rig reads back from JSON, unless it has an impossible wire or a shared name" {
  text = json.encode(small_rig())
  expect Rig.from_file(text) == small_rig()
  expect Rig.from_file(text.replace("Channel", "Voice")) is none
  expect json.try_decode<Rig>(text.replace(`"listener":"you"`, `"listener":"viewers"`)) is none
}

test "an edit leaves the other sounds, the other wires and every private mark alone" (seed: u32) {
  for rig in random_rigs(seed, 2) {
    for node in rig.gear.nodes() {
      var edited = copy rig
      edited.rename(node, "Renamed")
      edited.add_sound(:game, :gaming)
      edited.add_channel(:gaming_mixer)
      if node is :sound(id) { edited.set_wish(0, id, :viewers, :hear) }
      expect edited.wires == rig.wires

      for computer in Computer.all { edited.move_to(node, computer) }
      expect rig.gear.sounds.all(
        (id, sound) => edited.gear.sounds[id].is_private == sound.is_private
      )

      edited.remove(node)
      expect rig.gear.sounds.all(
        (id, sound) => edited.gear.sounds.get(id)
          == if node == :sound(id) { none } else { some(sound) }
      )
      is_fixed = node is :listener(:viewers | :recording)
      expect edited.wires
        == rig.wires.filter(wire => is_fixed or wire.from != node and wire.to != node)
    }
  }
}

test "any rig reads back from its file" (seed: u32) {
  for rig in random_rigs(seed, 3) + hard_wired_rigs(seed, 3) {
    expect Rig.from_file(json.encode(rig)) == rig
  }
}

test "a hard-wired thing keeps its mark through any edit, and a new thing has none" (seed: u32) {
  rig = hard_wired_rigs(seed, 1)[0]
  hard_wired = model.hard_wired(rig)
  for node in hard_wired {
    var edited = copy rig
    edited.rename(node, "Renamed")
    for computer in Computer.all { edited.move_to(node, computer) }
    if node is :sound(id) { edited.set_private(id, true) }
    edited.set_muted(0, node, true)
    expect model.hard_wired(edited) == hard_wired

    edited.remove(node)
    edited.add_sound(:game, :gaming)
    edited.add_channel(:cable_to_streaming)
    expect model.hard_wired(edited) == hard_wired.filter(other => other != node)
  }
}

test "hard-wiring changes no report, no step of the checklist and no tick" (seed: u32) {
  set_time_limit(120s)
  rig = hard_wired_rigs(seed, 1)[0]
  var plain = copy rig
  for node in rig.gear.nodes() { plain.set_hard_wired(node, false) }
  expect model.hard_wired(plain) == [] and plain.wires == rig.wires and plain.scenes == rig.scenes
  expect stages_of(plain) == stages_of(rig) and contexts_of(plain) == contexts_of(rig)

  // A report has a copy of each sound, which says if it's hard-wired.
  var reports = diagnose_scenes(rig)
  for edit report in reports {
    for edit it in report.hearings { it.sound.is_hard_wired = false }
    for edit problem in report.problems {
      for edit it in problem.hearings { it.sound.is_hard_wired = false }
    }
  }

  expect reports == diagnose_scenes(plain)
}
