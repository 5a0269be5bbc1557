// The patch board: the two computers, the cables between them, and every wire.
import icons { Icon }
import ../state/focus
import ../state/plan
import ./dragging
import ./layout { Zone, lay_out }
import ./nodes { NodeBox }
import ./wires { Wires }

pub view Board() {
  live rig = plan.rig
  live layout = lay_out(@rig.gear)

  <div
    class="board"
    id="board"
    style.height="{@layout.height}px"
    on.pointermove={dragging.follow(event)}
    on.pointerup={dragging.release(@layout, event)}
    on.pointercancel={dragging.cancel()}
  >
    for i, zone in @layout.zones key i { <ZoneBox zone={zone}/> }
    <Wires rig={@rig} layout={@layout} highlight={focus.highlight}/>
    for spot in @layout.spots() { <NodeBox rig={@rig} spot={spot}/> }
  </div>
}

view ZoneBox(zone: Zone) {
  <div
    class="zone"
    class.computer={zone.computer is not none}
    style.height="{zone.height}px"
    on.click={if event.target_is_self { focus.clear() }}
  >
    if zone.computer is some(computer) {
      <h2><Icon name={icons.monitor}/>{computer.label}</h2>
    } else {
      <h2><Icon name={icons.cable}/>"Cables"</h2>
    }
  </div>
}
