// The scenes to choose from, each with its number of problems, and the ways to change them.
import icons { Icon }
import widgets/tabs
import widgets/toasts
import ./naming { NameField }
import ./rules/scene { max_scenes }
import ./state/plan

fn add_scene() {
  if plan.rig.scenes.size == max_scenes {
    return toasts.show("A plan can have up to {max_scenes} scenes.")
  }

  // With a random id, it can't inherit the ticks of a scene that was removed or is in another plan.
  (copy_of, id) = (plan.shown, Random.below(1 << 48))
  plan.change(rig => { rig.add_scene(copy_of, id) })
  plan.show(id)
}

fn remove_scene() {
  at = plan.shown
  plan.change(rig => rig.remove_scene(at))

  // The button is about to be disabled, which would leave the keyboard nowhere.
  if plan.rig.scenes.size == 1 { Window.focus("scene-bar") }
}

pub view SceneBar() {
  <div class="scene-bar" id="scene-bar" tabindex="-1">
    <tabs.Tabs
      id="scenes"
      class="scenes"
      aria-label="Scenes"
      items={plan.rig.scenes.map(it => it.id)}
      selected={plan.scene.id}
      on.select={plan.show(value)}
    >
      view label(id) {
        if plan.rig.scenes.find_where(it => it.id == id) is some(at) {
          count = plan.reports[at].problem_count()
          <bdi>{plan.rig.scenes[at].name}</bdi>
          " "
          <span class="badge" class.success={count == 0} class.warning={count > 0}>
            {count.with_noun("problem", "problems")}
          </span>
        }
      }
    </tabs.Tabs>
    <div class="row tools">
      <div class="input name">
        <Icon name={icons.pencil}/>
        <NameField named={:scene(plan.scene.id)} name={plan.scene.name}/>
      </div>
      <button class="ghost small" aria-label="Add a scene" on.click={add_scene()}>
        <Icon name={icons.plus}/>"Scene"
      </button>
      <button
        class="ghost small"
        aria-label="Remove scene"
        disabled={plan.rig.scenes.size == 1}
        on.click={remove_scene()}
      >
        <Icon name={icons.trash_2}/><span class="wide-only">"Remove scene"</span>
      </button>
    </div>
  </div>
}
