import widgets/shortcuts
import widgets/tabs
import widgets/toasts
import widgets/tooltips
import ./board/board { Board }
import ./board/inspector { Inspector }
import ./naming
import ./panels/sidebar { Sidebar }
import ./scene_bar { SceneBar }
import ./state/focus
import ./state/plan
import ./toolbar { Toolbar }

type Shortcut = undo | redo | deselect

const commands = [
  shortcuts.Command { id: Shortcut.undo, label: "Undo", keys: "mod+z" },
  shortcuts.Command { id: Shortcut.redo, label: "Redo", keys: "mod+shift+z" },
  shortcuts.Command { id: Shortcut.deselect, label: "Deselect", keys: "escape" },
]

fn run(shortcut: Shortcut) {
  match shortcut {
    :undo => plan.step_back()
    :redo => plan.step_forward()
    :deselect => focus.clear()
  }
}

view Page() {
  var keys = shortcuts.Listener()

  <div
    class="page dark"
    on.keydown={if @keys.press(event, commands) is some(shortcut) { run(shortcut) }}
    on.mousedown={naming.notice_press(event)}
  >
    <header>
      <img src="/icon.svg" alt="" width="40" height="40"/>
      <hgroup>
        <h1>"Streamer's Sound Slots"</h1>
        <p>"See who hears what, before you go live. Press a sound to follow it."</p>
      </hgroup>
      <Toolbar/>
    </header>
    if plan.is_unreadable {
      <p class="alert warning" role="alert">
        "Your saved plan couldn't be read, so this is an example."
      </p>
    }
    <main>
      <SceneBar/>
      <tabs.Panel id="scenes" class="halves">
        <section class="desk" aria-label="Patch board">
          <Board/>
          <Inspector/>
        </section>
        <Sidebar/>
      </tabs.Panel>
    </main>
    <toasts.ToastList/>
    <tooltips.Tooltips/>
  </div>
}
