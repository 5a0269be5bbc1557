// A plan as it was saved before there were scenes, when each sound had its own wishes.
import json { Json }
import ./gear { Channel, ChannelId, Computer, Gear, Name, Sound, SoundId, SoundKind, Wire, Wishes }

pub data SoundV1 {
  name: Name,
  kind: SoundKind,
  computer: Computer,
  wishes: Wishes,
  is_private: Bool,
}

pub data GearV1 {
  sounds: Map<SoundId, SoundV1> = Map(),
  channels: Map<ChannelId, Channel> = Map(),
  headphones: Computer = :gaming,
  chat_app: Computer = :gaming,
}

pub GearV1 is Json

pub type RigV1 { pub readonly gear: GearV1, pub readonly wires: List<Wire> }
  claim every wire in @wires { @gear.without_wishes().allows(wire) }
  // allow(slow-guard): the gear allows a few hundred wires at most, so a repeat is soon found.
  claim every at, wire in @wires { not @wires[..at].has(wire) }

pub RigV1 is Json

pub fn GearV1.without_wishes(self) -> Gear {
  var sounds = Map<SoundId, Sound>()
  for id, it in @sounds {
    sounds[id] = Sound {
      name: it.name,
      kind: it.kind,
      computer: it.computer,
      is_private: it.is_private,
    }
  }

  Gear { sounds, channels: @channels, headphones: @headphones, chat_app: @chat_app }
}

pub fn GearV1.wishes(self) -> Map<SoundId, Wishes> {
  Map.of(@sounds.keys(), id => (id, @sounds[id].wishes))
}
