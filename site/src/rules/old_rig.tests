import ./examples { Example, named }
import ./fixed_rigs { export_before_hard_wiring, export_before_scenes }
import ./model
import ./rig { Rig }

test "an old export opens as one scene, Live, with the wishes that it had" {
  expect Rig.from_file(export_before_scenes) == Example.first_night.rig()

  shy = Rig.from_file(export_before_scenes.replace(`"you":"either"`, `"you":"not_hear"`))
    else panic("refused")
  expect shy.scenes is [only] and only.name == "Live" and only.wishes[0].you == :not_hear
}

test "an old export is still refused if it has an impossible wire, or a repeated one" {
  wire = each(`{"from":{"sound":0},"to":{"channel":8}}`, `{"from":{"sound":0},"to":{"channel":0}}`)
  expect Rig.from_file(export_before_scenes.replace(`"wires":[`, `"wires":[` + "{wire},")) is none
}

test "an export with scenes, from before things could be hard-wired, opens as it was" {
  var rig = Example.hot_mic.rig()
  rig.set_muted(0, named(rig, "Game"), true)
  expect Rig.from_file(export_before_hard_wiring) == rig
}

test "nothing is hard-wired in an old export or an example" {
  for text in [export_before_scenes, export_before_hard_wiring] {
    expect model.hard_wired(Rig.from_file(text) else panic("refused")) == []
  }

  for example in Example.all { expect model.hard_wired(example.rig()) == [] }
}
