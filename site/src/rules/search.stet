// Looks for better wiring. It's a search with a budget, so it may miss an answer. Nothing here is
// trusted, since suggestion.stet checks whatever it proposes.
import ./gear { Gear, Wire }
import ./hearing { trace_sound }
import ./rig { Rig }
import ./scene { Scene }
import ./sketch { Flaw, Link, Pin, Sketch, pin_of }

// How many wirings to judge when mending all the flaws at once, and when mending one.
const whole_budget = 12_000
const single_budget = 600

// How many more to judge after an answer is found, in the hope of a shorter one.
const polish_budget = 2500

type Search { gear: Gear, scene: Scene, allowed: Sketch, mixer: List<Pin>, cables: List<Pin> }

fn Search.new(rig: Rig) -> Search {
  gear = rig.gear
  nodes = gear.nodes()
  Search {
    gear,
    scene: rig.scenes[0],
    allowed: Sketch(gear.possible_wires()),
    mixer: nodes.filter(node => gear.is_mixer_channel(node)).map(pin_of),
    cables: nodes.filter(node => gear.is_cable(node)).map(pin_of),
  }
}

// Returns wires with as few flaws as could be found, and as like the rig's as possible.
pub fn better_wires(rig: Rig) -> List<Wire> {
  search = Search(rig)
  start = Sketch(rig.wires)
  flawless = search.mend(start, [], whole_budget) else search.wire_afresh()
  better = flawless else search.mend_each(search.mend_urgent(rig))
  search.without_needless_changes(start, better).wires()
}

pub fn can_be_flawless(rig: Rig) -> Bool { Search(rig).wire_afresh() is not none }

fn Search.wire_afresh(self) -> Sketch? { @mend(Sketch([]), [], whole_budget) }

type Attempt { changes: List<Link>, next_flaw: Flaw?, cost: Int }

fn is_cheaper(a: Attempt, b: Attempt) -> Bool { a.cost < b.cost }

fn Search.attempt(self, start: Sketch, take changes: List<Link>, tolerated: [Flaw]) -> Attempt {
  flaws = start.toggled(changes).flaws(@gear, @scene).filter(flaw => not tolerated.has(flaw))

  // A flaw costs about as many changes as the longest way of mending it.
  Attempt { cost: changes.size + 4 * flaws.size, next_flaw: flaws.first(), changes }
}

// Takes the cheapest attempt so far, and tries each way of mending its first flaw. Of the attempts
// that are left with only tolerated flaws, the one with the fewest changes wins.
fn Search.mend(self, start: Sketch, tolerated: [Flaw], budget: Int) -> Sketch? {
  var attempts = Heap.of([@attempt(start, [], tolerated)], is_cheaper)
  var seen = Set<Sketch>(), tries_left = budget
  var best: Sketch? = none, fewest_changes = Int.max_value()
  while attempts.pop(is_cheaper) is some(attempt) {
    if attempt.changes.size >= fewest_changes { continue }
    current = start.toggled(attempt.changes)
    flaw = attempt.next_flaw else {
      (best, fewest_changes) = (current, attempt.changes.size)
      tries_left = min(tries_left, polish_budget)
      continue
    }

    if tries_left <= 0 { continue }
    for remedy in @remedies(current, flaw) {
      changes = attempt.changes + remedy
      if changes.size >= fewest_changes or remedy.any(link => attempt.changes.has(link)) {
        continue
      }

      tries_left -= 1
      if seen.add(current.toggled(remedy)) {
        attempts.push(@attempt(start, changes, tolerated), is_cheaper)
      }
    }
  }

  best
}

// Each remedy is some links to toggle.
fn Search.remedies(self, current: Sketch, flaw: Flaw) -> List<List<Link>> {
  if flaw.kind != :missing { return links_behind(current, flaw).map(link => [link]) }
  @routes(flaw.from, flaw.to).map(route => route.filter(((from, to)) => not current.has(from, to)))
}

// The direct ways from a sound to a listener: through one channel, or through two and a cable.
fn Search.routes(self, sound: Pin, listener: Pin) -> List<List<Link>> {
  var routes = List<List<Link>>()
  for first in @mixer.filter(pin => @allowed.has(sound, pin)) {
    if @allowed.has(first, listener) { routes.push([(sound, first), (first, listener)]) }
    for cable in @cables.filter(pin => @allowed.has(first, pin)) {
      for last in @mixer.filter(pin => @allowed.has(cable, pin) and @allowed.has(pin, listener)) {
        routes.push([(sound, first), (first, cable), (cable, last), (last, listener)])
      }
    }
  }

  routes
}

// The links on the way from the flaw's start to its end.
fn links_behind(current: Sketch, flaw: Flaw) -> List<Link> {
  reach = current.reach()
  current.links().filter(((from, to)) => {
    (from == flaw.from or reach.has(flaw.from, from)) and (to == flaw.to or reach.has(to, flaw.to))
  })
}

// Feedback and private leaks are worse than a silence, so those are cut whatever it costs. But a
// silence that this causes only stays if no way is found to do without it.
fn Search.mend_urgent(self, rig: Rig) -> Sketch {
  start = Sketch(rig.wires)
  var current = start
  while current.flaws(@gear, @scene).first_where(flaw => @is_urgent(flaw)) is some(flaw) {
    current = current.toggled(links_behind(current, flaw)[..1])
  }

  known = start.flaws(@gear, @scene).filter(flaw => not @is_urgent(flaw) and is_reported(rig, flaw))
  for silence in current.flaws(@gear, @scene).filter(flaw => not known.has(flaw)) {
    flaws = current.flaws(@gear, @scene)
    if not flaws.has(silence) { continue }
    others = flaws.filter(other => other != silence) + copy known
    current =
      @mend(start, others, single_budget) else @mend(current, others, single_budget) else current
  }

  current
}

// Where there's a loop, a sketch finds echoes and doubles that she hasn't been told of.
fn is_reported(rig: Rig, flaw: Flaw) -> Bool {
  match (flaw.kind, sketch.node_at(flaw.from), sketch.node_at(flaw.to)) {
    (:echo, :sound(id), :listener(listener)) =>
      trace_sound(rig, rig.scenes[0], id, listener).has(:echo)
    (:doubled, :sound(id), :listener(listener)) =>
      trace_sound(rig, rig.scenes[0], id, listener).has(:twice)
    else => true
  }
}

// Mends the flaws that can be mended without causing others.
fn Search.mend_each(self, take current: Sketch) -> Sketch {
  for flaw in current.flaws(@gear, @scene) {
    others = current.flaws(@gear, @scene).filter(other => other != flaw)
    if @mend(current, others, single_budget) is some(mended) { current = mended }
  }

  current
}

fn Search.is_urgent(self, flaw: Flaw) -> Bool {
  match (sketch.node_at(flaw.from), sketch.node_at(flaw.to)) {
    (:sound(id), :listener(listener)) => @gear.sounds[id].is_private and listener.is_public
    else => flaw.kind == :feedback
  }
}

// Takes back each change that isn't mending anything.
fn Search.without_needless_changes(self, start: Sketch, take better: Sketch) -> Sketch {
  var is_settled = false
  while not is_settled {
    is_settled = true
    flaws = better.flaws(@gear, @scene)
    for (from, to) in better.toggled(start.links()).links() {
      undone = better.toggled([(from, to)])
      if undone.flaws(@gear, @scene).all(flaw => flaws.has(flaw)) {
        (better, is_settled) = (undone, false)
      }
    }
  }

  better
}
