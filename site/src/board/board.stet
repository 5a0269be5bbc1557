// The patch board: the two computers, the cables between them, and every wire.
import ../rules/highlight { along }
import ../state/advice
import ../state/focus
import ../state/plan
import ./dragging
import ./layout { lay_out }
import ./nodes { NodeBox }
import ./wires { Wires }
import ./zones { ZoneBox }

const narrow_window = "(width < 840px)"

var is_narrow = Window.matches_media(narrow_window)

task follow_window {
  loop {
    await Window.wait_for(["resize"])
    @is_narrow = Window.matches_media(narrow_window)
  }
}

pub view Board() {
  live rig = plan.rig
  live layout = lay_out(@rig.gear, @is_narrow)
  live loops = along(plan.report.feedback.map(it => it.route), []).wires

  <div
    class="board"
    id="board"
    style.height="{@layout.height}px"
    on.pointermove={dragging.follow(event)}
    on.pointerup={dragging.release(@layout, event)}
    on.pointercancel={dragging.cancel()}
  >
    for i, zone in @layout.zones key i { <ZoneBox zone={zone}/> }
    <Wires
      rig={@rig}
      scene={plan.scene}
      layout={@layout}
      loops={@loops}
      highlight={focus.highlight}
      preview={advice.preview}
    />
    for spot in @layout.spots() { <NodeBox rig={@rig} spot={spot}/> }
  </div>
}
