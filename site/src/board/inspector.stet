// The bar under the board, which has the settings of whatever is selected.
import icons { Icon }
import ../naming { NameField }
import ../rules/gear { Computer, Node }
import ../state/focus
import ../state/plan
import ../rules/words
import ./dragging

pub view Inspector() {
  // The open bar floats over the board, where it would hide the place to drop a wire.
  live shown: Node? = if dragging.drag is none { focus.selected } else { none }

  <div class="inspector" class.open={@shown is not none} tabindex="-1">
    if @shown is some(node) {
      <div class="row">
        <Settings node={node} key={node}/>
        <button class="ghost icon end" aria-label="Done" data-tip="Done" on.click={focus.clear()}>
          <Icon name={icons.x}/>
        </button>
      </div>
      <p>"{describe(node)} Press + on the board to plug in a wire, or − to unplug it."</p>
    } else {
      <p>
        <b>"Press anything on the board"</b>
        " to trace it, mute it or change its wires, or drag from a bright socket to add a wire. Each color is one sound. This is only a plan, so nothing plays."
      </p>
    }
  </div>
}

fn describe(node: Node) -> Text {
  match node {
    :listener(listener) => "This is {words.device_of(listener)}."
    else => words.what_it_can_feed(plan.rig, node)
  }
}

const private_tip = "Keep it from the viewers and the recording"
const hard_wired_tip = "Suggestions won't change what it feeds"

view Settings(node: Node) {
  fn remove() {
    plan.change(rig => rig.remove(node))
    focus.clear()
  }

  if node is :listener(listener) {
    <b>{listener.label}</b>
    if not listener.is_public {
      <ComputerChoice node={node} current={plan.rig.gear.computer_of(listener)}/>
    }
    return
  }

  <NameField named={:thing(node)} name={plan.rig.name(node)} class="name"/>
  if node is :sound(id) and plan.rig.gear.sounds.get(id) is some(sound) {
    <ComputerChoice node={node} current={sound.computer}/>
    // The pointer finds the tip on the label, and the keyboard on the switch.
    <label data-tip={private_tip}>
      <input
        type="checkbox"
        role="switch"
        data-tip={private_tip}
        checked={sound.is_private}
        on.change={plan.change(rig => rig.set_private(id, checked))}
      />
      "Private"
    </label>
  }
  <label>
    <input
      type="checkbox"
      role="switch"
      checked={plan.scene.mutes.has(node)}
      on.change={plan.change(rig => rig.set_muted(plan.shown, node, checked))}
    />
    "Mute in {plan.scene.name}"
  </label>
  <label data-tip={hard_wired_tip}>
    <input
      type="checkbox"
      role="switch"
      data-tip={hard_wired_tip}
      checked={plan.rig.gear.is_hard_wired(node)}
      on.change={plan.change(rig => rig.set_hard_wired(node, checked))}
    />
    <span>"Hard-wired "<Icon name={icons.pin}/></span>
  </label>
  <button class="ghost" on.click={remove()}><Icon name={icons.trash_2}/>"Remove"</button>
}

view ComputerChoice(node: Node, current: Computer) {
  <div class="segmented" role="group" aria-label="Computer">
    for computer in Computer.all {
      <button
        aria-label="On the {computer.label}"
        aria-pressed={computer == current}
        on.click={plan.change(rig => rig.move_to(node, computer))}
      >
        {computer.label}
      </button>
    }
  </div>
}
