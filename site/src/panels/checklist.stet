// The setup checklist, to tick off, copy or print.
import icons { Icon }
import json { Json }
import storage
import widgets/toasts
import ../rules/report { total_problems }
import ../rules/steps { Context, as_text, contexts_of, stages_of, tick_name }
import ../state/plan

// A tick goes by its name and its context, so a step is unticked if either changes. `steps` has the
// ticks' names, and is called that in what's been saved.
data Ticks is Json { steps: List<Text> = [], contexts: Map<Text, Context> = Map() }

// Older saves have only the words, and were ticked with nothing muted.
fn Ticks.has(self, name: Str, context: Context?) -> Bool {
  if not @steps.has(name) { return false }
  if @contexts.has(name) {
    @contexts.get(name) == context
  } else {
    context is not some(:through_mutes(_, _))
  }
}

live ticks = storage.slot("ticks", Ticks {})

live stages = stages_of(plan.rig)
live tick_names = @stages.flat_map(stage => stage.steps.map(step => tick_name(stage.scene, step)))
live contexts = contexts_of(plan.rig)
live done_names = @tick_names.filter(name => @ticks.value.has(name, @contexts.get(name)))

live caution: Text? = match total_problems(plan.reports) {
  0 => none
  count => "This plan still has {count.with_noun("problem", "problems")}, and so will a setup that follows it."
}

fn tick(name: Str, is_done: Bool) {
  names = @tick_names.filter(other => if other == name { is_done } else { @done_names.has(other) })
  @ticks.set(Ticks { steps: names, contexts: @contexts })
}

action copy_checklist() {
  skip if running

  list = as_text(@stages, @done_names)
  if await Clipboard.write(if @caution is some(caution) { "{caution}\n\n{list}" } else { list }) {
    toasts.show("The checklist was copied.", kind: :success)
  } else {
    toasts.show("This browser wouldn't copy it.", kind: :error)
  }
}

pub view Checklist() {
  if @tick_names.is_empty() {
    <p class="empty">"There's nothing to set up yet."</p>
    return
  }

  if @caution is some(caution) { <p class="alert warning">{caution}</p> }
  <div class="row tools">
    <progress aria-label="Steps done" max={@tick_names.size} value={@done_names.size}></progress>
    <span>"{@done_names.size} of {@tick_names.size} done"</span>
    <button
      class="ghost small end"
      disabled={@done_names.is_empty()}
      on.click={@ticks.set(Ticks {})}
    >
      "Untick all"
    </button>
    <button class="ghost small" on.click={copy_checklist()}>
      <Icon name={icons.copy_icon}/>"Copy"
    </button>
    <button class="ghost small" on.click={Window.print()}>
      <Icon name={icons.printer}/>"Print"
    </button>
  </div>
  for at, stage in @stages key at {
    <section>
      <h3>{stage.title}</h3>
      for i, step in stage.steps key i {
        name = tick_name(stage.scene, step)
        <label>
          <input type="checkbox" checked={@done_names.has(name)} on.change={tick(name, checked)}/>
          <span>{step}</span>
        </label>
      }
    </section>
  }
}
