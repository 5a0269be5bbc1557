// The rig that's being planned. It's kept in the browser, and every change to it can be undone.
import storage
import extra/undo
import ../rules/examples { Example }
import ../rules/report { diagnose_scenes }
import ../rules/rig { Rig }
import ../rules/scene { SceneId }

var history = undo.History<Rig>.new(max_steps: 200)

// This counts the changes, so that whatever was pointing at an earlier rig can tell.
pub var revision = 0

// Choosing a scene isn't a change to the plan.
var chosen: SceneId? = none

live saved = storage.slot("rig", Example.first_night.rig(), on.outside_change: follow_other_tab())

pub live rig = @saved.value
pub live reports = diagnose_scenes(@rig)

// The position of the scene that's shown. An undo can take away the one that was chosen.
pub live shown = @rig.scenes.find_where(it => @chosen == it.id) else 0
pub live scene = @rig.scenes[@shown]
pub live report = @reports[@shown]

pub live is_unreadable = @saved.is_unreadable
pub live can_undo = @history.can_undo()
pub live can_redo = @history.can_redo()

pub fn show(id: SceneId) { @chosen = id }

pub fn change(make_change: fn(edit Rig)) {
  var next = copy @rig
  make_change(edit next)
  replace_with(next)
}

pub fn replace_with(next: Rig) {
  if next == @rig { return }
  @history.record(@rig)
  save(next)
}

pub fn step_back() {
  var next = copy @rig
  if @history.undo(edit next) { save(next) }
}

pub fn step_forward() {
  var next = copy @rig
  if @history.redo(edit next) { save(next) }
}

fn save(next: Rig) {
  @saved.set(next)
  @revision += 1
}

// An undo would now erase the other tab's work.
fn follow_other_tab() {
  @history.clear()
  @revision += 1
}
