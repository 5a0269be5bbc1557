// The ways that a search tries to get a sound to a listener. With nothing hard-wired, they go
// through one channel, or through two and a cable. Hard-wired things can call for longer ways.
import ./gear { Listener }
import ./rig { Rig }
import ./sketch { Link, Pin, Sketch, pin_of }

// How many trails to follow from each sound. It's more than any rig has with nothing hard-wired.
const trail_budget = 500

// The wires that would take a sound to a listener, whether or not they're plugged in yet.
pub type Hookup = List<Link>

pub type Hookups { by_ends: Map<(Pin, Pin), List<Hookup>> }

pub fn Hookups.new(rig: Rig) -> Hookups {
  ways = Ways(rig)
  var by_ends = Map<(Pin, Pin), List<Hookup>>()
  for sound in rig.gear.sounds.keys().map(id => pin_of(:sound(id))) {
    for trail in ways.trails_from(sound) {
      for listener in Listener.all.map(it => pin_of(:listener(it))) {
        if ways.can_extend(trail, listener) {
          by_ends.get_or_insert((sound, listener), []).push(links_along(trail + [listener]))
        }
      }
    }
  }

  Hookups { by_ends }
}

// The shortest come first.
pub fn Hookups.between(self, sound: Pin, listener: Pin) -> [Hookup] {
  if @by_ends.get((sound, listener)) is some(hookups) { hookups[..] } else { [] }
}

fn links_along(pins: [Pin]) -> Hookup {
  List.filled_by(pins.size - 1, at => (pins[at], pins[at + 1]))
}

// The wires that may be plugged in, and those that are there to stay.
type Ways { free: Sketch, hard: Sketch, channels: List<Pin>, free_mixer: List<Pin> }

fn Ways.new(rig: Rig) -> Ways {
  gear = rig.gear
  channels = gear.nodes().filter(node => node is :channel(_))
  free_mixer = channels.filter(node => gear.is_mixer_channel(node) and not gear.is_hard_wired(node))
  Ways {
    free: Sketch(gear.possible_wires().filter(wire => not gear.is_hard_wired(wire.from))),
    hard: Sketch(rig.hard_wires()),
    channels: channels.map(pin_of),
    free_mixer: free_mixer.map(pin_of),
  }
}

fn Ways.trails_from(self, sound: Pin) -> List<List<Pin>> {
  var trails: List<List<Pin>> = [[sound]], at = 0
  while at < trails.size < trail_budget {
    trail = copy trails[at]
    trails += @channels.filter(next => @can_extend(trail, next)).map(next => trail + [next])
    at += 1
  }

  trails
}

fn Ways.can_extend(self, trail: [Pin], next: Pin) -> Bool {
  (earlier, here) = (trail[..trail.size - 1], trail[trail.size - 1])
  if earlier.has(next) { return false }
  if @hard.has(here, next) { return true }

  // There's no call to go round to a free channel that could have been plugged into sooner.
  @free.has(here, next) and not (@free_mixer.has(next) and earlier.any(it => @free.has(it, next)))
}
