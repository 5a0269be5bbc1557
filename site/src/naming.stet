// The fields that she types names in, and when what she has typed is saved.
//
// A press takes the focus from a field, which hands in its name. But a new name, or its refusal,
// can move almost anything on the page, and the press would then lift over something else. So
// during a press the name waits, and is saved as the press lifts, just before the click.
//
// To keep a press from being lost:
// - For a new kind of name, add a case to `Named` and a row to `Field`, and draw a `NameField`.
// - An ordinary button needs nothing, since the page passes every press to `notice_press`.
// - A button that saving a name would take away goes inside `ClickBeforeSaving`.
// - A drag has no click, so it calls `notice_grab` as it starts, and `notice_drop` before it acts.
import widgets/toasts
import ./rules/gear { Node }
import ./rules/rig { Rig }
import ./rules/scene { SceneId }
import ./rules/words
import ./state/plan

pub type Named = thing(Node) | scene(SceneId)

// The page has at most one field of each kind.
table Field | id: Literal  | label: Str {
  thing     | "name"       | "Name"
  scene     | "scene-name" | "Scene name"
}

fn Named.field(self) -> Field {
  match self {
    :thing(_) => :thing
    :scene(_) => :scene
  }
}

// `name` is the one that's saved now.
pub view NameField(named: Named, name: Text, ...input) {
  <Draft named={named} name={name} key={(named, name)} .../>
}

// Its key makes it start over whenever the saved name changes, as it does after an undo.
view Draft(named: Named, name: Text, ...input) {
  var typed = name

  // Escape closes a thing's field, and a scene's stays open.
  <input
    id={named.field().id}
    aria-label={named.field().label}
    value={edit @typed}
    on.change={if not hand_in(named, @typed) { @typed = name }}
    on.keydown.escape={if named is :scene(_) { @typed = name }}
    ...
  />
}

// A press in here leaves the focus in the field until its click has been handled. The focus then
// goes to the element that has the id `then_focus`, and that saves the name.
pub view ClickBeforeSaving(then_focus: Str, children: view(), ...div) {
  <div role="presentation" on.mousedown.prevent={} on.click={Window.focus(then_focus)} ...>
    children()
  </div>
}

pub fn notice_press(event: PointerEvent) {
  if event.button == 0 { hold_until_lift() }
}

// A finger that drags, unlike a mouse, leaves the focus in a field. So each is asked for its name.
pub fn notice_grab() {
  hold_until_lift()
  for field in Field.all { Window.report_change(field.id) }
}

// A drop is handled before the window hears of the lift, and the name has to come first.
pub fn notice_drop() { stop_holding() }

var is_holding = false
var waiting: List<(Named, Text)> = []

action hold_until_lift() {
  restart if running

  @is_holding = true

  // A tap's mousedown comes after its pointerup, and a disabled button gets no mouseup.
  await Window.wait_for(["pointerup", "mouseup", "pointercancel", "contextmenu"])
  stop_holding()
}

fn stop_holding() {
  @is_holding = false
  save_waiting()
}

// Returns false if the name will stay as it is.
fn hand_in(named: Named, typed: Str) -> Bool {
  var trial = copy plan.rig
  rename(edit trial, named, typed) catch _ {}
  is_new = trial != plan.rig
  @waiting.push((named, typed))
  if not @is_holding { save_waiting() }
  is_new
}

fn save_waiting() {
  for (named, typed) in replace(edit @waiting, []) {
    plan.change(rig => {
      rename(edit rig, named, typed) catch error {
        toasts.show(words.refusal(error), kind: :warning)
      }
    })
  }
}

fn rename(edit rig: Rig, named: Named, typed: Str) {
  match named {
    :thing(node) => rig.rename(node, typed)
    :scene(id) => if rig.scenes.find_where(it => it.id == id) is some(at) {
      rig.rename_scene(at, typed)
    }
  }
}
