// The suggestion that she has asked for. It lapses as soon as the rig changes, since it was only
// checked against the private sounds of that rig.
import ../rules/gear { Place }
import ../rules/report { Report, are_all_clear, diagnose_scenes }
import ../rules/suggestion { MuteChanges, Suggestion, missing_channel, suggest }
import ./focus
import ./plan

pub data Advice {
  suggestion: Suggestion?,
  // What would still be wrong in each scene, and where one more channel would let that be mended.
  afterward: List<Report>,
  missing: Place?,
  revision: Int,
}

var latest: Advice? = none

pub live current: Advice? = if @latest?.revision == plan.revision { @latest } else { none }
pub live preview: Suggestion? = if @current is some(it) { it.suggestion } else { none }

// What the suggestion would mute and unmute in the scene that's shown.
pub live mute_preview: MuteChanges? = @preview.map(it => it.mutes[plan.shown])

pub action ask() {
  restart if running

  focus.clear()

  // A hard search can take a second, so the page first gets a moment to say that it's searching.
  await sleep(50ms)
  found = suggest(plan.rig)
  afterward = diagnose_scenes(found?.rig else plan.rig)
  missing = if not are_all_clear(afterward) { missing_channel(plan.rig) } else { none }
  @latest = Advice { suggestion: found, afterward, missing, revision: plan.revision }
}

pub fn accept() {
  if @preview is some(it) { plan.replace_with(it.rig) }
}

pub fn add_missing_channel() {
  some(Advice { missing: some(place), .. }) = @current else return
  plan.change(rig => { rig.add_channel(place) })
  ask()
}

pub fn dismiss() {
  ask.stop()
  @latest = none
}

// Selecting something means that she has gone back to wiring by hand.
task give_way {
  run while focus.selected is not none

  dismiss()
}
