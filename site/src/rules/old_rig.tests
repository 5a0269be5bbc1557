import ./examples { Example }
import ./rig { Rig }
import ./test_rigs { old_export }

test "an old export opens as one scene, Live, with the wishes that it had" {
  expect Rig.from_file(old_export) == Example.first_night.rig()

  shy = Rig.from_file(old_export.replace(`"you":"either"`, `"you":"not_hear"`))
    else panic("refused")
  expect shy.scenes is [only] and only.name == "Live" and only.wishes[0].you == :not_hear
}

test "an old export is still refused if it has an impossible wire, or a repeated one" {
  wire = each(`{"from":{"sound":0},"to":{"channel":8}}`, `{"from":{"sound":0},"to":{"channel":0}}`)
  expect Rig.from_file(old_export.replace(`"wires":[`, `"wires":[` + "{wire},")) is none
}
