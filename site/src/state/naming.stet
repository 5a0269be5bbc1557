// Saves the names that she types. A new name, or its refusal, can move almost anything on the page.
// So during a press it waits, and is saved as the press lifts, just before the click.
import widgets/toasts
import ../rules/gear { Node }
import ../rules/rig { Rig }
import ../rules/scene { SceneId }
import ../rules/words
import ./plan

pub type Named = thing(Node) | scene(SceneId)

var is_pressing = false
var waiting: List<(Named, Text)> = []

// Returns false if the name will stay as it is.
pub fn submit(named: Named, typed: Str) -> Bool {
  var trial = copy plan.rig
  rename(edit trial, named, typed) catch _ {}
  is_new = trial != plan.rig
  @waiting.push((named, typed))
  if not @is_pressing { save_waiting() }
  is_new
}

pub action begin_press() {
  restart if running

  @is_pressing = true

  // A tap's mousedown comes after its pointerup, and a disabled button gets no mouseup.
  await Window.wait_for(["pointerup", "mouseup", "pointercancel", "contextmenu"])
  end_press()
}

pub fn end_press() {
  @is_pressing = false
  save_waiting()
}

fn save_waiting() {
  for (named, typed) in replace(edit @waiting, []) {
    plan.change(rig => {
      rename(edit rig, named, typed) catch error {
        toasts.show(words.refusal(error), kind: :warning)
      }
    })
  }
}

fn rename(edit rig: Rig, named: Named, typed: Str) {
  match named {
    :thing(node) => rig.rename(node, typed)
    :scene(id) => if rig.scenes.find_where(it => it.id == id) is some(at) {
      rig.rename_scene(at, typed)
    }
  }
}
