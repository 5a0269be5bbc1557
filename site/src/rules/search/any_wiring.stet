// The other way of searching, which takes the first wiring that has only tolerated flaws, however
// many changes it needs. It builds from bare gear, one sound's way to one listener at a time.
part of search

// How many times to start building. The first few treat a flaw's scenes alike, which leaves far
// fewer ways to try.
const starts = 8
const starts_with_scenes_alike = 3

// `setbacks` counts how often no hookup would do, from each sound to each listener.
type Building {
  start: Sketch,
  tolerated: FlawSet,
  setbacks: Map<(Pin, Pin), Int> = Map(),
  keeps_scenes_alike: Bool = true,
  tries_left: Int = 0,
}

// An early choice can spoil all that follow, so this starts over several times, and begins with the
// sounds that gave the most trouble.
fn Search.any_wiring(self, start: Sketch, to_tolerate: [Flaw], budget: Int) -> Sketch? {
  var work = Building { start, tolerated: FlawSet(to_tolerate) }
  for number in 0..starts {
    work.keeps_scenes_alike = number < starts_with_scenes_alike
    work.tries_left = budget / starts
    if @build_on(@bare_gear(start), edit work) is some(built) { return built }
  }

  none
}

// Opens one hookup after another, and prefers those that are most like hers. That can't mend any
// flaw but a missing sound, so any other is a dead end.
fn Search.build_on(self, current: Sketch, edit work: Building) -> Sketch? {
  flaws = @flaws_beyond(current, work.tolerated)
  if flaws.any(flaw => flaw.kind != :missing) { return none }
  flaw = flaws.max_by(it => work.setbacks.get((it.from, it.to)) else 0) else return current

  var openings = if work.keeps_scenes_alike {
    @openings(current, flaw, [positions_in(flaw.scenes)])
  } else {
    @remedies(current, flaw)
  }

  openings.sort_by(links => {
    links.count(((from, to)) => current.has(from, to) == work.start.has(from, to))
  })

  for opening in openings {
    if work.tries_left == 0 { return none }
    work.tries_left -= 1
    if @build_on(current.toggled(opening), edit work) is some(built) { return built }
  }

  work.setbacks.get_or_insert((flaw.from, flaw.to), 0) += 1
  none
}
