// The background of each computer and of the cables, with the buttons that add to it.
import icons { Icon }
import widgets/menus
import widgets/toasts
import ../rules/gear { Computer, Node, Place, SoundKind, max_channels, max_sounds }
import ../state/focus
import ../state/plan
import ../symbols { sound_icon }
import ./layout { Zone }

fn add_sound(kind: SoundKind, computer: Computer) {
  var added: Node? = none
  plan.change(rig => added = rig.add_sound(kind, computer))
  focus.select(added else return toasts.show("A plan can have up to {max_sounds} sounds."))
}

fn add_channel(place: Place) {
  var added: Node? = none
  plan.change(rig => added = rig.add_channel(place))
  focus.select(
    added else return toasts.show("A plan can have up to {max_channels} channels and cables.")
  )
}

pub view ZoneBox(zone: Zone) {
  <div
    class="zone {zone.computer?.name else "cables"}"
    class.heading-below={zone.heading == :below}
    role="presentation"
    style.height="{zone.height}px"
    on.click={if event.target_is_self { focus.clear() }}
  >
    if zone.computer is some(computer) {
      <h2><Icon name={icons.monitor}/>{computer.label}</h2>
      <SoundMenu computer={computer}/>
      <AddButton place={computer.mixer()} aria-label="Add a channel to the {computer.label}">
        "Channel"
      </AddButton>
    } else {
      <h2><Icon name={icons.cable}/>"Cables"</h2>
      <div>
        <AddButton place={:cable_to_gaming} aria-label="Add a cable to Gaming">
          "To Gaming"
        </AddButton>
        <AddButton place={:cable_to_streaming} aria-label="Add a cable to Streaming">
          "To Streaming"
        </AddButton>
      </div>
    }
  </div>
}

view SoundMenu(computer: Computer) {
  <menus.Menu class="ghost small" aria-label="Add a sound to the {computer.label}">
    view label() { <Icon name={icons.plus}/>"Sound" }
    for kind in SoundKind.all {
      <menus.MenuItem on.click={add_sound(kind, computer)}>
        <Icon name={sound_icon(kind)}/>{kind.label}
      </menus.MenuItem>
    }
  </menus.Menu>
}

view AddButton(place: Place, children: view(), ...button) {
  <button class="ghost small" on.click={add_channel(place)} ...>
    <Icon name={icons.plus}/>children()
  </button>
}
