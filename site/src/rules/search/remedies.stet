// The changes that might mend one flaw, which both ways of searching choose among. None touches a
// wire that leaves a hard-wired thing.
part of search

// Each remedy is some links to toggle. Mutes are tried in all of the flaw's scenes at once, and in
// just the first.
fn Search.remedies(self, current: Sketch, flaw: Flaw) -> List<List<Link>> {
  scenes = positions_in(flaw.scenes)
  groups: List<List<Int>> = if scenes.size > 1 { [scenes, [scenes[0]]] } else { [scenes] }
  if flaw.kind == :missing { return @openings(current, flaw, groups) }
  if @is_urgent(flaw) { return @cuts(links_behind(current, flaw)) }

  wires = links_behind(current, flaw, at: scenes[0])
  var remedies = @cuts(wires)
  if @may_mute() {
    for pin in senders(wires) { remedies += groups.map(group => mutes_of([pin], group)) }
  }

  remedies
}

// The ways to unplug one of these wires.
fn Search.cuts(self, wires: [Link]) -> List<List<Link>> {
  wires.filter(((from, _)) => not @hard_wired.has(Pin(from))).map(link => [link])
}

// The ways to unmute something on a sound's way to a listener, or to open a hookup.
fn Search.openings(self, current: Sketch, flaw: Flaw, groups: [List<Int>]) -> List<List<Link>> {
  var openings = List<List<Link>>()
  has_mutes = current.has_mutes()
  if has_mutes {
    for pin in senders(links_behind(current, flaw)) {
      openings.append(opened(current, [], [pin], groups))
    }
  }

  for hookup in @hookups.between(flaw.from, flaw.to) {
    plugs = hookup.filter(((from, to)) => not current.has(from, to))
    if has_mutes {
      openings.append(opened(current, plugs, senders(hookup), groups))
    } else {
      openings.push(plugs)
    }
  }

  openings
}

// For each group of scenes that needs its own, the plugs together with the unmuting of the pins.
fn opened(current: Sketch, plugs: [Link], pins: [Pin], groups: [List<Int>]) -> List<List<Link>> {
  var openings = List<List<Link>>()
  for group in groups {
    var links: List<Link> = plugs
    for pin in pins {
      for at in group {
        if current.is_muted(at, pin) { links.push(mute_link(at, pin)) }
      }
    }

    if not links.is_empty() and not openings.has(links) { openings.push(links) }
  }

  openings
}

fn senders(wires: [Link]) -> List<Pin> {
  var pins = List<Pin>()
  for (from, _) in wires {
    if not pins.has(Pin(from)) { pins.push(from) }
  }

  pins
}

fn mutes_of(pins: [Pin], scenes: [Int]) -> List<Link> {
  pins.flat_map(pin => scenes.map(at => mute_link(at, pin)))
}

// The wires on the way from the flaw's start to its end, in a scene or else with every mute off.
fn links_behind(current: Sketch, flaw: Flaw, at: Int? = none) -> List<Link> {
  reach = current.reach(at)
  current.links().filter(((from, to)) => {
    reach.has(from, to)
      and (from == flaw.from or reach.has(flaw.from, from))
      and (to == flaw.to or reach.has(to, flaw.to))
  })
}
