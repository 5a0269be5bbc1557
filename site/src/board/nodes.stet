// Draws one sound, channel, cable or listener on the board.
import icons { Icon }
import ../rules/report { sounds_in }
import ../rules/rig { Rig }
import ../symbols { node_class, node_icon }
import ./layout { Spot, board_width, node_width }

fn percent(width: F64) -> F64 { width * 100.0 / board_width }

pub view NodeBox(rig: Rig, spot: Spot) {
  name = rig.gear.name_of(spot.node) else return

  <div
    class="node {node_class(spot.node)}"
    class.cable={spot.is_cable}
    data-node={name}
    style.left="{percent(spot.left)}%"
    style.width="{percent(node_width)}%"
    style.top="{spot.middle}px"
  >
    <button class="plain face" aria-label={name}>
      <Icon name={node_icon(rig.gear, spot.node)}/>
      <span class="name">{name}</span>
      if spot.node is :sound(id) {
        if rig.gear.sounds.get(id)?.is_private == true { <Icon name={icons.lock} class="lock"/> }
      } else {
        <span class="lamps">
          for id in sounds_in(rig, spot.node) { <i class="sound-{id}"></i> }
        </span>
      }
    </button>
    if spot.node is not :sound(_) { <span class="socket in"></span> }
    if spot.node is not :listener(_) { <span class="socket out"></span> }
  </div>
}
