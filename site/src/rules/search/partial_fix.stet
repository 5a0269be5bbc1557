// What the search falls back on when it finds no whole fix.
part of search

// A loop or a private leak is worse than a silence, so those are ended whatever it costs. But any
// wiring that has only the flaws that she already had is better than a new silence, however many
// changes it takes.
fn Search.partial_fix(self, start: Sketch) -> Sketch {
  known =
    start.flaws(@goals).filter(flaw => not @is_urgent(flaw)).map(flaw => as_reported(@rig, flaw))
  cut = @cut_urgent_flaws(start)
  mended = @mend_one_at_a_time(@undo_silences(start, cut, known))
  if @flaws_beyond(mended, FlawSet(known)).is_empty() { return mended }

  harmless = @fewest_changes(start, known, harmless_budget / 2)
    else @any_wiring(start, known, harmless_budget / 2)
  if harmless is some(it) { @mend_one_at_a_time(it) } else { mended }
}

fn Search.cut_urgent_flaws(self, take current: Sketch) -> Sketch {
  while current.flaws(@goals).first_where(flaw => @is_urgent(flaw)) is some(flaw) {
    current = current.toggled(@urgent_cut(current, flaw))
  }

  current
}

// Hard-wired things leave fewer ways to mend a silence, so then it pays to avoid making one.
fn Search.urgent_cut(self, current: Sketch, flaw: Flaw) -> List<Link> {
  cuts = @cuts(links_behind(current, flaw))
  if @hard_wired.is_empty() { return cuts[0] }

  known = @silences(current)
  cuts.first_where(cut => @silences(current.toggled(cut)) == known) else cuts[0]
}

fn Search.silences(self, current: Sketch) -> List<Flaw> {
  current.flaws(@goals).filter(flaw => flaw.kind == :missing)
}

// Tries to mend each silence that the cuts made, by cutting her wiring in some other way, or else
// by changing the one that's cut.
fn Search.undo_silences(self, start: Sketch, take current: Sketch, known: [Flaw]) -> Sketch {
  for (silence, budget) in portions(@flaws_beyond(current, FlawSet(known))) {
    // Mending one silence may have mended another.
    flaws = current.flaws(@goals)
    if not flaws.any(flaw => flaw.overlaps(silence)) { continue }
    others = without(flaws, FlawSet([silence])) + known
    current = @fewest_changes(start, others, budget)
      else @fewest_changes(current, others, budget)
      else current
  }

  current
}

// Mends the flaws that can be mended without causing others.
fn Search.mend_one_at_a_time(self, take current: Sketch) -> Sketch {
  for (flaw, budget) in portions(current.flaws(@goals)) {
    others = @flaws_beyond(current, FlawSet([flaw]))
    if @fewest_changes(current, others, budget) is some(mended) { current = mended }
  }

  current
}

// Each flaw with its budget. One that's in several scenes may only be mendable in some, so it comes
// again for each of them, with a smaller budget.
fn portions(flaws: [Flaw]) -> List<(Flaw, Int)> {
  var found = List<(Flaw, Int)>()
  for flaw in flaws {
    found.push((flaw, one_flaw_budget))
    scenes = positions_in(flaw.scenes)
    if scenes.size == 1 { continue }
    for at in scenes {
      found.push((Flaw { ..flaw, scenes: sketch.bit(at) }, flaw_scenes_budget / scenes.size))
    }
  }

  found
}

// Where there's a loop, a sketch finds echoes and doubles that she hasn't been told of.
fn as_reported(rig: Rig, take flaw: Flaw) -> Flaw {
  if flaw.kind is not :echo | :doubled { return flaw }
  (:sound(id), :listener(listener)) = (sketch.node_at(flaw.from), sketch.node_at(flaw.to))
    else panic("only feedback is between channels")
  fault: Fault = if flaw.kind == :echo { :echo } else { :twice }
  for at in positions_in(flaw.scenes) {
    if not trace_sound(rig, rig.scenes[at], id, listener).has(fault) {
      flaw.scenes ^= sketch.bit(at)
    }
  }

  flaw
}
