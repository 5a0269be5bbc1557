// The icon and the color that stand for each node, wherever it's drawn.
import icons { Drawing }
import ./rules/gear { Gear, Listener, Node, SoundKind }

pub table sound_icon(kind: SoundKind) -> Drawing {
  :voice  => icons.mic
  :game   => icons.gamepad_2
  :music  => icons.music
  :chat   => icons.messages_square
  :alerts => icons.bell
  :call   => icons.phone
  :other  => icons.audio_lines
}

pub table listener_icon(listener: Listener) -> Drawing {
  :you       => icons.headphones
  :teammates => icons.users
  :viewers   => icons.radio
  :recording => icons.disc
}

pub fn node_icon(gear: Gear, node: Node) -> Drawing {
  match node {
    :sound(id) => sound_icon(gear.sounds.get(id)?.kind else :other)
    :listener(listener) => listener_icon(listener)
    :channel(_) => match gear.place_of(node) {
      some(:cable_to_streaming) => icons.arrow_down
      some(:cable_to_gaming) => icons.arrow_up
      else => icons.sliders_vertical
    }
  }
}

pub fn node_class(node: Node) -> HtmlName {
  match node {
    :sound(id) => "sound sound-{id}"
    :channel(_) => "channel"
    :listener(_) => "listener"
  }
}
