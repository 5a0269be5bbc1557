import json
import ./examples { Example, named }
import ./names { NameError }
import ./rig { Rig }

// Live, and Be right back, which mutes Aux cable and doesn't want Voice on the stream.
fn two_scenes() -> Rig {
  var rig = Example.tidy.rig()
  rig.add_scene(0, 1)
  rig.rename_scene(1, "Be right back")
  rig.set_wish(1, 0, :viewers, :not_hear)
  rig.set_muted(1, named(rig, "Aux cable"), true)
  rig
}

test "a new scene is a copy, with a name of its own, and there can be six" {
  var rig = two_scenes()
  expect not rig.add_scene(0, 1)
  for id in 2..6 { expect rig.add_scene(1, id) }
  expect not rig.add_scene(1, 6)
  expect rig.scenes.map(it => it.name).join(", ")
    == "Live, Be right back, Scene, Scene 2, Scene 3, Scene 4"
  expect rig.scenes[5] == Scene { ..rig.scenes[1], id: 5, name: "Scene 4" }
  expect rig.scenes[0] == Example.tidy.rig().scenes[0]
  expect Rig.from_file(json.encode(rig)) == rig
}

test "any scene can be removed, unless it's the only one" {
  var rig = two_scenes()
  for _ in 0..2 { rig.remove_scene(0) }
  expect rig.scenes == [two_scenes().scenes[1]]
}

test "a scene's name can't be blank, long or another scene's, but can be a thing's" {
  var rig = two_scenes()
  expect rig.rename_scene(0, "\u{200b}") fails NameError.blank
  expect rig.rename_scene(0, "x".repeat(25)) fails NameError.too_long
  expect rig.rename_scene(0, "be  right back") fails NameError.taken
  expect rig == two_scenes()
  rig.rename_scene(0, " Game ")
  rig.rename_scene(1, "BE RIGHT BACK")
  expect rig.scenes.map(it => it.name) == ["Game", "BE RIGHT BACK"]
}

test "new things don't inherit the mutes or wishes of removed ones, in any scene" {
  var rig = two_scenes()
  (voice, cable) = (named(rig, "Voice"), named(rig, "Aux cable"))
  rig.set_muted(0, voice, true)
  rig.remove(voice)
  rig.remove(cable)
  expect rig.add_sound(:voice, :gaming) == voice
  expect rig.add_channel(:cable_to_streaming) == cable
  expect rig.scenes.all(it => it.mutes.is_empty() and it.wishes[0] == usual_wishes(:voice))
}

test "moving a sound, renaming it and making it private leave the scenes alone" {
  var rig = two_scenes()
  rig.set_muted(0, :sound(0), true)
  scenes = rig.scenes
  rig.move_to(:sound(0), :streaming)
  rig.rename(:sound(0), "Me")
  rig.set_private(0, true)
  rig.set_muted(0, :listener(:you), true)
  expect rig.scenes == scenes
}

test "a file is refused if a scene doesn't fit its gear, or can't be told from another" {
  (good, bad) = each(
    (`"mutes":[{"channel":5}]`, `"mutes":[{"channel":15}]`),
    (`"mutes":[{"channel":5}]`, `"mutes":[{"sound":7}]`),
    (`"mutes":[{"channel":5}]`, `"mutes":[{"listener":"you"}]`),
    (`"wishes":[[0,`, `"wishes":[[7,`),
    (`"id":1`, `"id":0`),
    ("Live", "be  right back"),
    ("Live", "\u{200b}"),
  )
  text = json.encode(two_scenes())
  expect text.contains(good) and Rig.from_file(text.replace(good, bad)) is none
}

test "a file needs one to six scenes" {
  count = each(0..=7)
  scenes = List.filled_by(count, id => Scene { ..first_scene(), id, name: "Part {id}" })
  text = json.encode(Rig()).replace(json.encode(Rig().scenes), json.encode(scenes))
  expect Rig.from_file(text)?.scenes == if 1 <= count <= 6 { some(scenes) } else { none }
}
