// A part of the evening, such as a break. Scenes share the gear and the wires.
import json { Json }
import ./gear { Gear, Name, Node, SoundId, SoundKind, Wire, Wishes }

pub const max_scenes = 6

// Unlike a scene's name and position, its id never changes.
pub type SceneId = Int
pub const first_scene_id = 0

pub data Scene {
  key id: SceneId,
  name: Name,
  wishes: Map<SoundId, Wishes>,
  mutes: Set<Node> = Set(),
}

pub Scene is Json

pub fn first_scene(take wishes: Map<SoundId, Wishes> = Map()) -> Scene {
  Scene { id: first_scene_id, name: "Live", wishes }
}

// There are one to six, each with an id of its own.
pub spec fn can_share_a_rig(scenes: [Scene]) -> Bool {
  1 <= scenes.size <= max_scenes and every later in 0..scenes.size {
    every earlier in 0..later { scenes[earlier].id != scenes[later].id }
  }
}

// The scene has wishes for just this gear's sounds, and only mutes what's there to mute.
pub fn Scene.fits(self, gear: Gear) -> Bool {
  gear.sounds.all((id, _) => @wishes.has(id))
    and @wishes.all((id, _) => gear.sounds.has(id))
    and @mutes.all(node => gear.can_mute(node))
}

// A muted thing keeps its wires, but passes nothing on.
pub spec fn unmuted(scene: Scene, wires: [Wire]) -> [Wire] {
  wires.filter(wire => not scene.mutes.has(wire.from))
}

// The wires that can carry sound in this scene.
pub fn Scene.open_wires(self, wires: [Wire]) -> List<Wire> {
  claim result == unmuted(self, wires)

  wires.filter(wire => not @mutes.has(wire.from))
}

pub spec fn is_blocked(scene: Scene, route: [Node]) -> Bool {
  any node in route { scene.mutes.has(node) }
}

table usual_wishes(kind: SoundKind) -> Wishes {
  :voice => Wishes { you: :either, teammates: :hear, viewers: :hear, recording: :hear }
  :music => Wishes { you: :hear, viewers: :hear }
  :call  => Wishes { you: :hear }
  else   => Wishes { you: :hear, viewers: :hear, recording: :hear }
}

// `after` has all that `before` said about this gear, and no more mutes.
pub spec fn carries_over(before: Scene, after: Scene, gear: Gear) -> Bool {
  after.id == before.id
    and after.name == before.name
    and (every id, wishes in before.wishes {
      not gear.sounds.has(id) or after.wishes.get(id) == wishes
    })
    and every node: Node {
      after.mutes.has(node) == (before.mutes.has(node) and gear.can_mute(node))
    }
}

// Forgets what the gear no longer has, and gives its new sounds the usual wishes.
pub fn Scene.fitted_to(self, gear: Gear) -> Scene {
  claim result.fits(gear) and carries_over(self, result, gear)

  var wishes = Map<SoundId, Wishes>()
  for id, sound in gear.sounds {
    invariant every kept, it in wishes { not @wishes.has(kept) or @wishes.get(kept) == it }

    wishes[id] = @wishes.get(id) else usual_wishes(sound.kind)
  }

  Scene { ..self, wishes, mutes: @mutes.filter(node => gear.can_mute(node)) }
}
