// The list of what's wrong, with the paths that are to blame.
import icons { Icon }
import ../rules/hearing { Fault, Hearing, max_paths }
import ../rules/highlight { Highlight }
import ../rules/paths { Route }
import ../state/focus
import ../state/plan
import ../rules/words
import ./route_line { RouteLine }

pub view Problems() {
  <ul class="problems">
    for feedback in plan.report.feedback key feedback.route {
      <Card
        row={plan.rig.spell(feedback.route)}
        badge="Loop"
        is_urgent={true}
        title={words.feedback_title(feedback)}
        lit={highlight.along([feedback.route], feedback.sounds)}
      >
        <RouteLine route={feedback.route}/>
      </Card>
    }
    for route in plan.report.muted_loops key route {
      <Card
        row={plan.rig.spell(route)}
        badge="Muted loop"
        is_urgent={true}
        title="Only a mute stops this loop"
        lit={highlight.along([route], plan.rig.gear.sounds.keys())}
      >
        <PathLine route={route}/>
      </Card>
    }
    for problem in plan.report.problems key (problem.fault, problem.id) {
      <Card
        row="{problem.fault.name} {problem.id}"
        badge={problem.fault.label}
        is_urgent={problem.fault is :private_leak | :muted_leak}
        title={words.problem_title(plan.rig, problem)}
        lit={highlight.of_problem(plan.rig, plan.scene, problem)}
      >
        for hearing in problem.hearings key hearing.listener {
          <PathList hearing={hearing} fault={problem.fault}/>
        }
        if problem.fault == :silence
            and words.how_far_it_gets(plan.rig, plan.scene, problem) is some(sentence) {
          <p class="muted">{sentence}</p>
        }
      </Card>
    }
  </ul>
}

view Card(row: Str, badge: Str, is_urgent: Bool, title: Str, lit: Highlight, children: view()) {
  fn show_on_board() {
    focus.toggle_pin(row, lit)
    if focus.pinned_row == row { Window.scroll_into_view("board") }
  }

  <li
    class="problem"
    data-kind={badge}
    on.pointerenter={focus.hover(lit)}
    on.pointerleave={focus.stop_hovering()}
  >
    <header>
      <span class="badge" class.danger={is_urgent} class.warning={not is_urgent}>{badge}</span>
      <h3>{title}</h3>
      <button
        class="ghost icon small"
        aria-label="Trace: {title}"
        data-tip="Trace it on the board"
        aria-pressed={focus.pinned_row == row}
        on.click={show_on_board()}
      >
        <Icon name={icons.route}/>
      </button>
    </header>
    children()
  </li>
}

view PathList(hearing: Hearing, fault: Fault) {
  live routes = hearing.routes_behind(fault)

  <div class="routes">
    for route in @routes key route { <PathLine route={route}/> }
    if @routes.size >= max_paths {
      <p class="muted">"There may be more paths than these {max_paths}."</p>
    }
  </div>
}

view PathLine(route: Route) {
  <RouteLine route={route} mutes={plan.scene.mutes}/>
  if words.what_is_muted(plan.rig, plan.scene, route) is some(sentence) {
    <p class="muted">{sentence}</p>
  }
}
