// Draws one sound, channel, cable or listener on the board.
import icons { Icon }
import ../rules/gear { Node, Wire }
import ../rules/report { sounds_through }
import ../rules/rig { Rig }
import ../state/advice
import ../state/focus
import ../state/plan
import ../symbols { node_class, node_icon }
import ./dragging
import ./label { Label }
import ./layout { Spot, board_width, node_width }

fn percent(width: F64) -> F64 { width * 100.0 / board_width }

table describe_state(is_muted: Bool, is_hard_wired: Bool) -> Text? {
  true  | true  => "Muted, hard-wired"
  true  | false => "Muted"
  false | true  => "Hard-wired"
  false | false => none
}

pub view NodeBox(rig: Rig, spot: Spot) {
  name = rig.gear.name_of(spot.node) else return
  is_selected = focus.selected == spot.node
  is_muted = plan.scene.mutes.has(spot.node)
  is_hard_wired = rig.gear.is_hard_wired(spot.node)

  <div
    class="node {node_class(spot.node)}"
    class.cable={spot.is_cable}
    class.is-muted={is_muted}
    class.dim={not is_selected and focus.highlight is some(it) and not it.touches(spot.node)}
    data-node={name}
    style.left="{percent(spot.left)}%"
    style.width="{percent(node_width)}%"
    style.top="{spot.middle}px"
  >
    <button
      class="plain face"
      aria-label={name}
      aria-description={describe_state(is_muted, is_hard_wired)}
      aria-pressed={is_selected}
      on.click={focus.toggle(spot.node)}
    >
      <Icon name={node_icon(rig.gear, spot.node)}/>
      <Label name={name}/>
      if spot.node is :sound(id) {
        if rig.gear.sounds.get(id)?.is_private == true { <Icon name={icons.lock} class="lock"/> }
      } else {
        <span class="lamps">
          for id in sounds_through(rig, plan.scene, spot.node) { <i class="sound-{id}"></i> }
        </span>
      }
      <MuteTag node={spot.node}/>
      if is_hard_wired {
        <span class="hard-wired"><Icon name={icons.pin} class="pin"/></span>
      }
      if spot.node is :listener(listener) and plan.report.troubles(listener) {
        <span class="trouble">"!"</span>
      }
    </button>
    if spot.node is not :sound(_) {
      <span class="socket in" role="presentation" on.click={focus.select(spot.node)}></span>
    }
    if spot.node is not :listener(_) {
      // The empty handler makes the socket follow the pointer beyond its own edges. A tap ends
      // without a click, which would go to whatever selecting this has put under the finger.
      <span
        class="socket out"
        on.pointerdown={dragging.start(spot.node, event)}
        on.pointermove={}
        on.touchend.prevent={}
      ></span>
    }
    if focus.selected is some(other) {
      <PlugButton wire={Wire { from: other, to: spot.node }} class="in"/>
      <PlugButton wire={Wire { from: spot.node, to: other }} class="out"/>
    }
  </div>
}

view MuteTag(node: Node) {
  if advice.mute_preview is some(it) and it.mute.has(node) {
    <span class="mute-tag to-mute"><Icon name={icons.volume_x}/>"To mute"</span>
  } else if advice.mute_preview is some(it) and it.unmute.has(node) {
    <span class="mute-tag to-unmute"><Icon name={icons.volume_2}/>"To unmute"</span>
  } else if plan.scene.mutes.has(node) {
    <span class="mute-tag"><Icon name={icons.volume_x}/>"Muted"</span>
  }
}

view PlugButton(wire: Wire, ...button) {
  if not plan.rig.gear.allows(wire) { return }
  is_plugged = plan.rig.wires.has(wire)
  (from, to) = (plan.rig.name(wire.from), plan.rig.name(wire.to))
  label = if is_plugged { "Unplug {from} from {to}" } else { "Plug {from} into {to}" }

  <button
    class="plain plug"
    class.plugged={is_plugged}
    aria-label={label}
    data-tip={label}
    on.click={plan.change(rig => rig.toggle(wire))}
    ...
  >
    <Icon name={if is_plugged { icons.minus } else { icons.plus }}/>
  </button>
}
