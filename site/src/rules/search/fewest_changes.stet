// The main way of searching, which looks for the fewest changes that leave only tolerated flaws.
part of search

// The most wirings to judge once an answer is found, in the hope of a shorter one.
const polish_budget = 2500

// Takes the cheapest attempt so far, and tries each way of mending its next flaw. Of the attempts
// that are left with only tolerated flaws, the one with the fewest changes wins.
fn Search.fewest_changes(
  self,
  start: Sketch,
  to_tolerate: [Flaw],
  budget: Int,
  strategy: Strategy = :rewiring,
) -> Sketch? {
  tolerated = FlawSet(to_tolerate)
  var attempts = Heap.of([Attempt([], @flaws_beyond(start, tolerated), strategy)], is_cheaper)
  var seen = Set<Sketch>(), tries_left = budget
  var best: Sketch? = none, size_of_best = Int.max_value()
  while attempts.pop(is_cheaper) is some(attempt) {
    if attempt.changes.size >= size_of_best { continue }
    current = start.toggled(attempt.changes)
    flaw = attempt.next_flaw else {
      (best, size_of_best) = (current, attempt.changes.size)
      tries_left = min(tries_left, polish_budget)
      continue
    }

    if tries_left <= 0 { continue }
    for remedy in @remedies(current, flaw) {
      changes = attempt.changes + remedy
      if changes.size >= size_of_best or remedy.any(link => attempt.changes.has(link)) { continue }

      tries_left -= 1
      next = current.toggled(remedy)
      if seen.has(next) { continue }
      attempts.push(Attempt(changes, @flaws_beyond(next, tolerated), strategy), is_cheaper)
      seen.put(next)
    }
  }

  best
}

type Attempt { changes: List<Link>, next_flaw: Flaw?, cost: Int }

// `flaws` are those that the changes leave to be mended.
fn Attempt.new(take changes: List<Link>, flaws: [Flaw], strategy: Strategy) -> Attempt {
  cost = changes.size + strategy.estimate(flaws)
  Attempt { changes, next_flaw: strategy.next_flaw(flaws), cost }
}

fn is_cheaper(a: Attempt, b: Attempt) -> Bool { a.cost < b.cost }

// `unmuting` suits a start in which everything is muted, and `rewiring` suits any other.
type Strategy = rewiring | unmuting

// About how many changes it would take to mend these flaws.
fn Strategy.estimate(self, flaws: [Flaw]) -> Int {
  in_all_scenes = flaws.sum(flaw => flaw.scenes.count_ones())
  match self {
    // That's the longest way of mending a flaw, and half again for each other scene that has it.
    :rewiring => 2 * (flaws.size + in_all_scenes)
    // A whole hookup has to be unmuted too, in each scene.
    :unmuting => 12 * in_all_scenes
  }
}

fn Strategy.next_flaw(self, flaws: [Flaw]) -> Flaw? {
  match self {
    :rewiring => flaws.first()
    // From silence, any flaw but a missing sound is a dead end, so it's best to meet that at once.
    :unmuting => flaws.first_where(flaw => flaw.kind != :missing) else flaws.first()
  }
}
