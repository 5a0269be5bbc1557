// The answers for some drawn plans, each recorded as a checksum, so that no suggestion changes by
// accident. If one is meant to, read the answer that the failure prints, and record its checksum.
import json
import ./drawn_rigs { hard_wired_rigs, random_rigs, rigs_with_scenes }
import ./gear { Wire }
import ./suggestion { missing_channel, suggest }

fn spelled(rig: Rig, wires: [Wire]) -> Text {
  wires.map(wire => rig.spell([wire.from, wire.to])).join(", ")
}

fn answer_for(rig: Rig) -> Text {
  missing = "Missing: {missing_channel(rig)?.name else "nothing"}."
  found = suggest(rig) else return "No suggestion. {missing}"
  changes = "Unplug: {spelled(rig, found.unplug)}. Plug in: {spelled(rig, found.plug)}."
  "{changes} {missing} Afterward: {spelled(rig, found.rig.wires)}. {json.encode(found.rig.scenes)}"
}

fn checksum(text: Str) -> u32 {
  var sum: u32 = 0
  for byte in text.bytes { sum = sum *% 31 +% u32(byte) }
  sum
}

// Returns a line for each plan whose answer isn't the recorded one.
fn changed_answers(rigs: [Rig], recorded: [u32]) -> List<Text> {
  var changed = List<Text>()
  for number, rig in rigs {
    answer = answer_for(rig)
    if checksum(answer) != recorded[number] {
      changed.push("Plan {number} now has the checksum {checksum(answer)}. {answer}")
    }
  }

  changed
}

test "plans with one scene and no mutes get their recorded suggestions" {
  set_time_limit(120s)
  expect changed_answers(random_rigs(0, 60), for_one_scene) == []
}

test "plans with scenes and mutes get their recorded suggestions" {
  set_time_limit(120s)
  expect changed_answers(rigs_with_scenes(0, 40), for_scenes) == []
}

test "plans with hard-wired things get their recorded suggestions" {
  set_time_limit(120s)
  expect changed_answers(hard_wired_rigs(0, 40), for_hard_wiring) == []
}

const for_one_scene: List<u32> = [
  421716158, 707964533, 284819980, 2633748673, 2982148877, 3555165171, 1382172030, 202226913,
  4111652126, 1521892793, 2740268792, 2740268792, 3115865187, 1521892793, 2740268792, 2740268792,
  3560788723, 467944768, 4212098068, 3026655051, 640578105, 3963555630, 1629034800, 3372811427,
  941084143, 2740268792, 78959544, 2249229377, 426960426, 144914255, 4168403668, 657562398,
  3811089161, 4082782854, 2840886036, 3385071014, 271178147, 156688172, 3786674459, 1607615089,
  2692435156, 3987149301, 2197244528, 3914991453, 1899050093, 421716158, 126521870, 2124163518,
  126057803, 2917579889, 3631134285, 233215532, 421716158, 1223394825, 861724990, 1305334651,
  421716158, 2740268792, 3135365749, 2740268792,
]

const for_scenes: List<u32> = [
  421716158, 2782379026, 3401125740, 2845797549, 1938810681, 2969868066, 1105729800, 2192152352,
  1363518916, 1521892793, 2740268792, 3964637472, 3144985925, 2740268792, 2740268792, 2740268792,
  3587130216, 1609165609, 676221230, 120140166, 4052483440, 320393862, 2495889143, 3177286215,
  199937566, 2740268792, 1262734491, 4276081061, 3576095286, 3705620877, 83749583, 1817123559,
  3501378313, 3187386962, 2752593784, 3784676609, 4167924373, 2835411374, 660962164, 3528290948,
]

const for_hard_wiring: List<u32> = [
  2740268792, 2568497118, 3401125740, 3499090593, 769340012, 3548499449, 1105729800, 2192152352,
  2740268792, 2740268792, 2740268792, 3964637472, 2680808757, 2740268792, 2740268792, 2740268792,
  392671142, 1609165609, 2740268792, 2740268792, 2740268792, 364950404, 2740268792, 147956517,
  1588570951, 2740268792, 1262734491, 2740268792, 4088941689, 100352253, 2740268792, 2740268792,
  1483458047, 2740268792, 2752593784, 2740268792, 2943463065, 861988956, 1784487218, 2629037838,
]
