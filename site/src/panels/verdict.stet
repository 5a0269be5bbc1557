// The verdict on the plan, and the suggested fix when she asks for one.
import icons { Icon }
import ../naming { ClickBeforeSaving }
import ../rules/gear { Node, Wire }
import ../rules/report { are_all_clear, total_problems }
import ../rules/suggestion { MuteChanges, has_hard_wired_danger }
import ../state/advice { Advice }
import ../state/plan
import ../rules/words
import ./route_line { RouteLine }

pub view Verdict() {
  live count = plan.report.problem_count()
  live is_ready = are_all_clear(plan.reports)

  <div class="verdict" id="verdict" class.clear={@is_ready} tabindex="-1" aria-live="polite">
    if advice.current is some(current) {
      <Proposal current={current}/>
    } else if advice.ask.running {
      <h3><span class="spinner"></span>"Trying other wirings…"</h3>
    } else if plan.rig.gear.sounds.is_empty() and @is_ready {
      <p>"There are no sounds to trace yet."</p>
    } else if @is_ready {
      <h3><Icon name={icons.circle_check}/>"Ready to go live"</h3>
      <p>"Everyone hears what they should, once, with no echoes or loops."</p>
    } else {
      <div class="row">
        if @count > 0 {
          <h3>"{@count.with_noun("problem", "problems")} to fix"</h3>
        } else {
          <h3>{words.where_problems_are(plan.rig, plan.reports)}</h3>
        }
        <button class="primary end" on.click={advice.ask()}>
          <Icon name={icons.wand_sparkles}/>"Suggest a fix"
        </button>
      </div>
    }
  </div>
}

view Proposal(current: Advice) {
  if current.suggestion is some(it) {
    changes = it.change_count().with_noun("change", "changes")
    left = total_problems(current.afterward)
    <h3>
      if left == 0 {
        "{changes} would fix everything"
      } else {
        "{changes} would leave {left.with_noun("problem", "problems")}"
      }
    </h3>
    <div class="changes">
      <Changes title="Unplug" wires={it.unplug} class="unplug"/>
      <Changes title="Plug in" wires={it.plug} class="plug-in"/>
    </div>
    <MuteList changes={it.mutes}/>
    for at, report in current.afterward key at {
      for problem in report.problems key (problem.fault, problem.id) {
        <p class="left warning">
          "Afterward, in "
          <bdi>{plan.rig.scenes[at].name}</bdi>
          ": {words.problem_title(plan.rig, problem)}."
        </p>
      }
    }
    if plan.rig.scenes.size > 1 {
      <p class="muted">"Choose any scene to preview this on its board."</p>
    }
    if plan.rig.gear.sounds.any((_, sound) => sound.is_private) {
      <p class="muted">
        <Icon name={icons.lock}/>" No private sound would reach the viewers or the recording."
      </p>
    }
  } else {
    <h3>"No better wiring was found"</h3>
    if has_hard_wired_danger(plan.rig) {
      <p>
        "A loop or a private leak is hard-wired all the way, and a suggestion never leaves one in place. Unplug it yourself, or clear a mark on it."
      </p>
    } else if current.missing is none {
      <p>"Try adding channels or cables, or set some cells to “Either way”."</p>
    }
  }
  if not are_all_clear(current.afterward) and words.what_is_hard_wired(plan.rig) is some(sentence) {
    <p class="hard-wiring"><Icon name={icons.pin}/>" {sentence}"</p>
  }
  if current.missing is some(place) {
    <p>"With one more {words.channel_at(place)}, everything could be fixed."</p>
  }
  <Answers current={current}/>
}

// Saving a scene's name withdraws the suggestion, and these buttons with it.
view Answers(current: Advice) {
  <ClickBeforeSaving class="row" then_focus="verdict">
    if current.suggestion is not none {
      <button class="primary" on.click={advice.accept()}>"Apply"</button>
    }
    if current.missing is some(place) {
      <button class.primary={current.suggestion is none} on.click={advice.add_missing_channel()}>
        if place.is_cable() { "Add that cable" } else { "Add that channel" }
      </button>
    }
    <button class="ghost" on.click={advice.dismiss()}>"Not now"</button>
  </ClickBeforeSaving>
}

view Changes(title: Str, wires: List<Wire>, ...div) {
  if wires.is_empty() { return }

  <div ...>
    <h4>{title}</h4>
    <ul>
      for wire in wires key wire { <li><RouteLine route={[wire.from, wire.to]}/></li> }
    </ul>
  </div>
}

view MuteList(changes: List<MuteChanges>) {
  <ul class="mutes">
    for at, it in changes key at {
      for node in it.mute.keys() key node { <MuteLine verb="Mute" node={node} at={at}/> }
      for node in it.unmute.keys() key node { <MuteLine verb="Unmute" node={node} at={at}/> }
    }
  </ul>
}

view MuteLine(verb: Str, node: Node, at: Int) {
  <li>"{verb} "<b>{plan.rig.name(node)}</b>" in "<b>{plan.rig.scenes[at].name}</b></li>
}
