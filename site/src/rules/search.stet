// Looks for better wires and mutes. It has a budget, so it may miss an answer. Nothing here is
// trusted, since suggestion.stet checks whatever it proposes.
import ./hearing { Fault, trace_sound }
import ./rig { Rig }
import ./routes { Routes }
import ./scene { Scene }
import ./sketch {
  Flaw, FlawSet, Goals, Link, Pin, Sketch, mute_link, pin_of, positions_in, without,
}

// Each budget is a number of wirings to judge, and README.md gives them under Limits.

// For a whole fix. Half goes to changing her wiring, and half to starting from bare gear.
const whole_fix_budget = 24_000

// For a wiring that has no new flaw, before settling for a silence. It's halved in the same way.
const harmless_budget = 24_000

// For one flaw, and then to share among that flaw's scenes if it's in several.
const one_flaw_budget = 600
const flaw_scenes_budget = 240

// The most that's spent once an answer is found, in the hope of a shorter one.
const polish_budget = 2500

// How many times to start over when rebuilding. The first few times treat a flaw's scenes alike,
// which leaves far fewer ways to try.
const rebuilds = 8
const rebuilds_with_scenes_alike = 3

type Search { rig: Rig, goals: Goals, routes: Routes, hard_wired: List<Pin> }

fn Search.new(rig: Rig) -> Search {
  gear = rig.gear
  Search {
    rig,
    goals: Goals(rig),
    routes: Routes(rig),
    hard_wired: gear.nodes().filter(node => gear.is_hard_wired(node)).map(pin_of),
  }
}

// Returns wires and mutes with as few flaws as could be found, and as like the rig's as possible.
// Every loop and private leak must have a wire that can be unplugged.
pub fn better_sketch(rig: Rig) -> Sketch {
  search = Search(rig)
  start = Sketch(rig.wires, rig.scenes)
  flawless = search.mend(start, [], whole_fix_budget / 2) else search.wire_afresh(start)
  search.seen_through(start, flawless else search.mend_partly(start))
}

// One mend can open the way to another. So this does what she would by applying the answer and
// asking again, until that finds nothing. Each round but the last takes a flaw away, so it ends.
fn Search.seen_through(self, start: Sketch, take better: Sketch) -> Sketch {
  var asked_about = start
  loop {
    current = @without_needless_changes(start, better)
    if current == asked_about { return current }

    // Wiring afresh has failed already, and would again from the same beginning.
    has_new_beginning = @stripped(current) != @stripped(asked_about)
    flawless = @mend(current, [], whole_fix_budget / 2)
      else (if has_new_beginning { @wire_afresh(current) } else { none })
    better = flawless else @mend_each(current)
    asked_about = current
  }
}

pub fn can_be_flawless(rig: Rig) -> Bool {
  Search(rig).wire_afresh(Sketch(rig.wires, rig.scenes)) is not none
}

// With one scene it unplugs instead, since a mute can come off by accident.
fn Search.may_mute(self) -> Bool { @rig.scenes.size > 1 }

// Just the hard wires. Several scenes also start with everything muted, and open what they need.
// One scene keeps her mutes on hard-wired things, as it has no other way to quiet those.
fn Search.stripped(self, current: Sketch) -> Sketch {
  mutes = if @may_mute() {
    Set.of(@rig.gear.nodes().filter(node => @rig.gear.can_mute(node)))
  } else {
    current.mutes(0).filter(node => @rig.gear.is_hard_wired(node))
  }

  Sketch(@rig.hard_wires(), @rig.scenes.map(scene => Scene { ..scene, mutes }))
}

fn Search.flaws_beyond(self, current: Sketch, tolerated: FlawSet) -> List<Flaw> {
  without(current.flaws(@goals), tolerated)
}

fn Search.wire_afresh(self, current: Sketch) -> Sketch? {
  strategy: Strategy = if @may_mute() { :unmuting } else { :rewiring }
  @mend(@stripped(current), [], whole_fix_budget / 2, strategy: strategy)
}

// `unmuting` suits a start in which everything is muted, and `rewiring` suits any other.
type Strategy = rewiring | unmuting

// About how many changes it would take to mend these flaws.
fn Strategy.estimate(self, flaws: [Flaw]) -> Int {
  in_all_scenes = flaws.sum(flaw => flaw.scenes.count_ones())
  match self {
    // That's the longest way of mending a flaw, and half again for each other scene that has it.
    :rewiring => 2 * (flaws.size + in_all_scenes)
    // A whole route has to be unmuted too, in each scene.
    :unmuting => 12 * in_all_scenes
  }
}

fn Strategy.next_flaw(self, flaws: [Flaw]) -> Flaw? {
  match self {
    :rewiring => flaws.first()
    // From silence, any flaw but a missing sound is a dead end, so it's best to meet that at once.
    :unmuting => flaws.first_where(flaw => flaw.kind != :missing) else flaws.first()
  }
}

type Attempt { changes: List<Link>, next_flaw: Flaw?, cost: Int }

// `flaws` are those that the changes leave to be mended.
fn Attempt.new(take changes: List<Link>, flaws: [Flaw], strategy: Strategy) -> Attempt {
  cost = changes.size + strategy.estimate(flaws)
  Attempt { changes, next_flaw: strategy.next_flaw(flaws), cost }
}

fn is_cheaper(a: Attempt, b: Attempt) -> Bool { a.cost < b.cost }

// Takes the cheapest attempt so far, and tries each way of mending its next flaw. Of the attempts
// that are left with only tolerated flaws, the one with the fewest changes wins.
fn Search.mend(
  self,
  start: Sketch,
  to_tolerate: [Flaw],
  budget: Int,
  strategy: Strategy = :rewiring,
) -> Sketch? {
  tolerated = FlawSet(to_tolerate)
  var attempts = Heap.of([Attempt([], @flaws_beyond(start, tolerated), strategy)], is_cheaper)
  var seen = Set<Sketch>(), tries_left = budget
  var best: Sketch? = none, fewest_changes = Int.max_value()
  while attempts.pop(is_cheaper) is some(attempt) {
    if attempt.changes.size >= fewest_changes { continue }
    current = start.toggled(attempt.changes)
    flaw = attempt.next_flaw else {
      (best, fewest_changes) = (current, attempt.changes.size)
      tries_left = min(tries_left, polish_budget)
      continue
    }

    if tries_left <= 0 { continue }
    for remedy in @remedies(current, flaw) {
      changes = attempt.changes + remedy
      if changes.size >= fewest_changes or remedy.any(link => attempt.changes.has(link)) {
        continue
      }

      tries_left -= 1
      next = current.toggled(remedy)
      if seen.has(next) { continue }
      attempts.push(Attempt(changes, @flaws_beyond(next, tolerated), strategy), is_cheaper)
      seen.put(next)
    }
  }

  best
}

// Each remedy is some links to toggle. Mutes are tried in all of the flaw's scenes at once, and in
// just the first.
fn Search.remedies(self, current: Sketch, flaw: Flaw) -> List<List<Link>> {
  scenes = positions_in(flaw.scenes)
  groups: List<List<Int>> = if scenes.size > 1 { [scenes, [scenes[0]]] } else { [scenes] }
  if flaw.kind == :missing { return @openings(current, flaw, groups) }
  if @is_urgent(flaw) { return @cuts(links_behind(current, flaw)) }

  wires = links_behind(current, flaw, at: scenes[0])
  var remedies = @cuts(wires)
  if @may_mute() {
    for pin in senders(wires) { remedies += groups.map(group => mutes_of([pin], group)) }
  }

  remedies
}

// The ways to unplug one of these wires.
fn Search.cuts(self, wires: [Link]) -> List<List<Link>> {
  wires.filter(((from, _)) => not @hard_wired.has(Pin(from))).map(link => [link])
}

// The ways to unmute something on a sound's way to a listener, or to open a route.
fn Search.openings(self, current: Sketch, flaw: Flaw, groups: [List<Int>]) -> List<List<Link>> {
  var openings = List<List<Link>>()
  has_mutes = current.has_mutes()
  if has_mutes {
    for pin in senders(links_behind(current, flaw)) {
      openings.append(opened(current, [], [pin], groups))
    }
  }

  for route in @routes.between(flaw.from, flaw.to) {
    plugs = route.filter(((from, to)) => not current.has(from, to))
    if has_mutes {
      openings.append(opened(current, plugs, senders(route), groups))
    } else {
      openings.push(plugs)
    }
  }

  openings
}

// For each group of scenes that needs its own, the plugs together with the unmuting of the pins.
fn opened(current: Sketch, plugs: [Link], pins: [Pin], groups: [List<Int>]) -> List<List<Link>> {
  var openings = List<List<Link>>()
  for group in groups {
    var links: List<Link> = plugs
    for pin in pins {
      for at in group {
        if current.is_muted(at, pin) { links.push(mute_link(at, pin)) }
      }
    }

    if not links.is_empty() and not openings.has(links) { openings.push(links) }
  }

  openings
}

fn senders(wires: [Link]) -> List<Pin> {
  var pins = List<Pin>()
  for (from, _) in wires {
    if not pins.has(Pin(from)) { pins.push(from) }
  }

  pins
}

fn mutes_of(pins: [Pin], scenes: [Int]) -> List<Link> {
  pins.flat_map(pin => scenes.map(at => mute_link(at, pin)))
}

// The wires on the way from the flaw's start to its end, in a scene or else with every mute off.
fn links_behind(current: Sketch, flaw: Flaw, at: Int? = none) -> List<Link> {
  reach = current.reach(at)
  current.links().filter(((from, to)) => {
    reach.has(from, to)
      and (from == flaw.from or reach.has(flaw.from, from))
      and (to == flaw.to or reach.has(to, flaw.to))
  })
}

// Mends what it can. If ending the loops and private leaks makes a silence, any wiring that has
// only the flaws that she already had is better, however many changes it takes.
fn Search.mend_partly(self, start: Sketch) -> Sketch {
  known =
    start.flaws(@goals).filter(flaw => not @is_urgent(flaw)).map(flaw => as_reported(@rig, flaw))
  mended = @mend_each(@mend_urgent(start, known))
  if @flaws_beyond(mended, FlawSet(known)).is_empty() { return mended }

  harmless =
    @mend(start, known, harmless_budget / 2) else @rebuild(start, known, harmless_budget / 2)
  if harmless is some(it) { @mend_each(it) } else { mended }
}

// `setbacks` counts how often no route would do, from each sound to each listener.
type Rebuilding {
  start: Sketch,
  tolerated: FlawSet,
  setbacks: Map<(Pin, Pin), Int> = Map(),
  keeps_scenes_alike: Bool = true,
  tries_left: Int = 0,
}

// Looks for any wiring that has only tolerated flaws. An early choice can spoil all that follow, so
// it starts over several times, and begins with the sounds that gave the most trouble.
fn Search.rebuild(self, start: Sketch, to_tolerate: [Flaw], budget: Int) -> Sketch? {
  var work = Rebuilding { start, tolerated: FlawSet(to_tolerate) }
  for number in 0..rebuilds {
    work.keeps_scenes_alike = number < rebuilds_with_scenes_alike
    work.tries_left = budget / rebuilds
    if @build_on(@stripped(start), edit work) is some(built) { return built }
  }

  none
}

// Opens one route after another, and prefers those that are most like hers. That can't mend any
// flaw but a missing sound, so any other is a dead end.
fn Search.build_on(self, current: Sketch, edit work: Rebuilding) -> Sketch? {
  flaws = @flaws_beyond(current, work.tolerated)
  if flaws.any(flaw => flaw.kind != :missing) { return none }
  flaw = flaws.max_by(it => work.setbacks.get((it.from, it.to)) else 0) else return current

  var openings = if work.keeps_scenes_alike {
    @openings(current, flaw, [positions_in(flaw.scenes)])
  } else {
    @remedies(current, flaw)
  }

  openings.sort_by(links => {
    links.count(((from, to)) => current.has(from, to) == work.start.has(from, to))
  })

  for opening in openings {
    if work.tries_left == 0 { return none }
    work.tries_left -= 1
    if @build_on(current.toggled(opening), edit work) is some(built) { return built }
  }

  work.setbacks.get_or_insert((flaw.from, flaw.to), 0) += 1
  none
}

// Feedback and private leaks are worse than a silence, so those are cut whatever it costs. Then it
// tries to mend each silence that this caused.
fn Search.mend_urgent(self, start: Sketch, known: [Flaw]) -> Sketch {
  var current = start
  while current.flaws(@goals).first_where(flaw => @is_urgent(flaw)) is some(flaw) {
    current = current.toggled(@urgent_cut(current, flaw))
  }

  for (silence, budget) in portions(@flaws_beyond(current, FlawSet(known))) {
    // Mending one silence may have mended another.
    flaws = current.flaws(@goals)
    if not flaws.any(flaw => flaw.overlaps(silence)) { continue }
    others = without(flaws, FlawSet([silence])) + known
    current = @mend(start, others, budget) else @mend(current, others, budget) else current
  }

  current
}

// Hard-wired things leave fewer ways to mend a silence, so then it pays to avoid making one.
fn Search.urgent_cut(self, current: Sketch, flaw: Flaw) -> List<Link> {
  cuts = @cuts(links_behind(current, flaw))
  if @hard_wired.is_empty() { return cuts[0] }

  known = @silences(current)
  cuts.first_where(cut => @silences(current.toggled(cut)) == known) else cuts[0]
}

fn Search.silences(self, current: Sketch) -> List<Flaw> {
  current.flaws(@goals).filter(flaw => flaw.kind == :missing)
}

// Where there's a loop, a sketch finds echoes and doubles that she hasn't been told of.
fn as_reported(rig: Rig, take flaw: Flaw) -> Flaw {
  if flaw.kind is not :echo | :doubled { return flaw }
  (:sound(id), :listener(listener)) = (sketch.node_at(flaw.from), sketch.node_at(flaw.to))
    else panic("only feedback is between channels")
  fault: Fault = if flaw.kind == :echo { :echo } else { :twice }
  for at in positions_in(flaw.scenes) {
    if not trace_sound(rig, rig.scenes[at], id, listener).has(fault) {
      flaw.scenes ^= sketch.bit(at)
    }
  }

  flaw
}

// Each flaw with its budget. One that's in several scenes may only be mendable in some, so it comes
// again for each of them, with a smaller budget.
fn portions(flaws: [Flaw]) -> List<(Flaw, Int)> {
  var found = List<(Flaw, Int)>()
  for flaw in flaws {
    found.push((flaw, one_flaw_budget))
    scenes = positions_in(flaw.scenes)
    if scenes.size == 1 { continue }
    for at in scenes {
      found.push((Flaw { ..flaw, scenes: sketch.bit(at) }, flaw_scenes_budget / scenes.size))
    }
  }

  found
}

// Mends the flaws that can be mended without causing others.
fn Search.mend_each(self, take current: Sketch) -> Sketch {
  for (flaw, budget) in portions(current.flaws(@goals)) {
    others = @flaws_beyond(current, FlawSet([flaw]))
    if @mend(current, others, budget) is some(mended) { current = mended }
  }

  current
}

fn Search.is_urgent(self, flaw: Flaw) -> Bool {
  match (sketch.node_at(flaw.from), sketch.node_at(flaw.to)) {
    (:sound(id), :listener(listener)) => @rig.gear.sounds[id].is_private and listener.is_public
    else => flaw.kind == :feedback
  }
}

// Takes back each change that isn't mending anything.
fn Search.without_needless_changes(self, start: Sketch, take better: Sketch) -> Sketch {
  var is_settled = false
  while not is_settled {
    is_settled = true
    flaws = FlawSet(better.flaws(@goals))
    changed = better.toggled(start.mute_links() + start.links())
    for link in changed.mute_links() + changed.links() {
      undone = better.toggled([link])
      if @flaws_beyond(undone, flaws).is_empty() { (better, is_settled) = (undone, false) }
    }
  }

  better
}
