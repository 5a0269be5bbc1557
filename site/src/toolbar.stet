// The buttons that act on the whole plan.
import icons { Icon }
import widgets/menus
import widgets/toasts
import ./rules/examples { Example }
import ./rules/rig { Rig }
import ./state/focus
import ./state/plan

fn load(rig: Rig, title: Str) {
  if rig == plan.rig { return toasts.show("“{title}” is already open.") }
  focus.clear()
  plan.replace_with(rig)
  toasts.show("Opened “{title}”. Undo brings back what you had.")
}

pub view Toolbar() {
  <div class="row toolbar">
    <button
      class="ghost icon"
      aria-label="Undo"
      data-tip="Undo"
      disabled={not plan.can_undo}
      on.click={plan.step_back()}
    >
      <Icon name={icons.undo_2}/>
    </button>
    <button
      class="ghost icon"
      aria-label="Redo"
      data-tip="Redo"
      disabled={not plan.can_redo}
      on.click={plan.step_forward()}
    >
      <Icon name={icons.redo_2}/>
    </button>
    <menus.Menu class="ghost">
      view label() { <Icon name={icons.library}/>"Examples" }
      for example in Example.all {
        <menus.MenuItem aria-label={example.title} on.click={load(example.rig(), example.title)}>
          <span class="two-lines">
            {example.title}<small class="muted">{example.summary}</small>
          </span>
        </menus.MenuItem>
      }
    </menus.Menu>
  </div>
}
