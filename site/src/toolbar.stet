// The buttons that act on the whole plan.
import browser
import icons { Icon }
import json
import uploads
import widgets/menus
import widgets/toasts
import ./rules/examples { Example }
import ./rules/rig { Rig }
import ./state/focus
import ./state/plan
import ./state/shelf

fn load(rig: Rig, title: Str) {
  if rig == plan.rig { return toasts.show("“{title}” is already open.") }
  focus.clear()
  shelf.keep(plan.rig, title)
  plan.replace_with(rig)
  plan.show(rig.scenes[0].id)
  toasts.show("Opened “{title}”. Undo brings back what you had.")
}

action open_file(file: File) {
  queue if running

  name = Files.name(file)
  if await Files.read_text(file) is some(text) and Rig.from_file(text) is some(opened) {
    load(opened, name)
  } else {
    toasts.show("“{name}” isn't a Sound Slots plan.", kind: :error)
  }
}

fn download() {
  Files.download(File([json.encode(plan.rig)], "sound-slots.json"))
}

pub view Toolbar() {
  <div class="row toolbar">
    <button
      class="ghost icon"
      aria-label="Undo"
      data-tip="Undo"
      disabled={not plan.can_undo}
      on.click={plan.step_back()}
    >
      <Icon name={icons.undo_2}/>
    </button>
    <button
      class="ghost icon"
      aria-label="Redo"
      data-tip="Redo"
      disabled={not plan.can_redo}
      on.click={plan.step_forward()}
    >
      <Icon name={icons.redo_2}/>
    </button>
    <menus.Menu class="ghost">
      view label() { <Icon name={icons.library}/>"Examples" }
      for example in Example.all {
        <menus.MenuItem aria-label={example.title} on.click={load(example.rig(), example.title)}>
          <span class="two-lines">
            {example.title}<small class="muted">{example.summary}</small>
          </span>
        </menus.MenuItem>
      }
      <EarlierPlans/>
    </menus.Menu>
    <uploads.FileButton
      class="ghost"
      accept=".json"
      multiple={false}
      on.files={for file in value { open_file(file) }}
    >
      <Icon name={icons.folder_open}/>"Open"
    </uploads.FileButton>
    <button class="ghost" on.click={download()}><Icon name={icons.download}/>"Export"</button>
  </div>
}

view EarlierPlans() {
  if shelf.plans.is_empty() { return }

  <div class="shelf" role="group" aria-label="Your earlier plans">
    <small class="muted" aria-hidden="true">"Your earlier plans"</small>
    for i, it in shelf.plans key i {
      title = "Before “{it.replaced_by}”"
      sounds = it.rig.gear.sounds.size.with_noun("sound", "sounds")
      wires = it.rig.wires.size.with_noun("wire", "wires")
      <menus.MenuItem aria-label={title} on.click={load(it.rig, "Earlier plan")}>
        <span class="two-lines">{title}<small class="muted">"{sounds} and {wires}"</small></span>
      </menus.MenuItem>
    }
  </div>
}
