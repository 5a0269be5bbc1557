// Looks for better wires and mutes. It has a budget, so it may miss an answer. Nothing here is
// trusted, since suggestion.stet checks whatever it proposes.
//
// `better_sketch` goes in this order:
// 1. It looks for a whole fix, by changing her wiring, and then by starting from bare gear.
// 2. If it finds none, it makes a partial fix (search/partial_fix.stet). That cuts the loops and
//    private leaks, tries to undo any silence that this made, and mends the other flaws one at a
//    time. If a new silence is still there, it looks for any wiring that has no new flaw.
// 3. It takes back each change that isn't needed (search/pruning.stet).
// 4. It goes round again from its own answer, until that changes nothing.
//
// All the searching is by search/fewest_changes.stet, apart from the last try in step 2, which is
// by search/any_wiring.stet. Both get the changes to try from search/remedies.stet.
import ./hearing { Fault, trace_sound }
import ./hookups { Hookups }
import ./rig { Rig }
import ./scene { Scene }
import ./sketch {
  Flaw, FlawSet, Goals, Link, Pin, Sketch, mute_link, pin_of, positions_in, without,
}

part search/any_wiring, search/fewest_changes, search/partial_fix, search/pruning, search/remedies

// Each budget is a number of wirings to judge, and README.md gives them under Limits.

// For a whole fix. Half goes to changing her wiring, and half to starting from bare gear.
const whole_fix_budget = 24_000

// For a wiring that has no new flaw, before settling for a silence. It's halved in the same way.
const harmless_budget = 24_000

// For one flaw, and then to share among that flaw's scenes if it's in several.
const one_flaw_budget = 600
const flaw_scenes_budget = 240

// Returns wires and mutes with as few flaws as could be found, and as like the rig's as possible.
// Every loop and private leak must have a wire that can be unplugged.
pub fn better_sketch(rig: Rig) -> Sketch {
  search = Search(rig)
  start = Sketch(rig.wires, rig.scenes)
  better = search.whole_fix_from_wiring(start)
    else search.whole_fix_from_bare_gear(start)
    else search.partial_fix(start)
  search.repeat_until_settled(start, better)
}

pub fn can_be_flawless(rig: Rig) -> Bool {
  Search(rig).whole_fix_from_bare_gear(Sketch(rig.wires, rig.scenes)) is not none
}

type Search { rig: Rig, goals: Goals, hookups: Hookups, hard_wired: List<Pin> }

fn Search.new(rig: Rig) -> Search {
  gear = rig.gear
  Search {
    rig,
    goals: Goals(rig),
    hookups: Hookups(rig),
    hard_wired: gear.nodes().filter(node => gear.is_hard_wired(node)).map(pin_of),
  }
}

fn Search.whole_fix_from_wiring(self, current: Sketch) -> Sketch? {
  @fewest_changes(current, [], whole_fix_budget / 2)
}

fn Search.whole_fix_from_bare_gear(self, current: Sketch) -> Sketch? {
  strategy: Strategy = if @may_mute() { :unmuting } else { :rewiring }
  @fewest_changes(@bare_gear(current), [], whole_fix_budget / 2, strategy: strategy)
}

// One mend can open the way to another. So this does what she would by applying the answer and
// asking again, until that finds nothing. Each round but the last takes a flaw away, so it ends.
fn Search.repeat_until_settled(self, start: Sketch, take better: Sketch) -> Sketch {
  var asked_about = start
  loop {
    current = @without_needless_changes(start, better)
    if current == asked_about { return current }

    // Starting from bare gear has failed already, and would again from the same beginning. There's
    // nothing urgent left to cut, so all that's left of a partial fix is to mend one at a time.
    has_new_beginning = @bare_gear(current) != @bare_gear(asked_about)
    better = @whole_fix_from_wiring(current)
      else (if has_new_beginning { @whole_fix_from_bare_gear(current) } else { none })
      else @mend_one_at_a_time(current)
    asked_about = current
  }
}

// Her wiring can be so far from any answer that changing it a little at a time never gets there. So
// both ways of searching can start from just the hard wires, where the work is to add what's
// missing. Several scenes also start with everything muted, and open what they need. One scene
// keeps her mutes on hard-wired things, as it has no other way to quiet those.
fn Search.bare_gear(self, current: Sketch) -> Sketch {
  mutes = if @may_mute() {
    Set.of(@rig.gear.nodes().filter(node => @rig.gear.can_mute(node)))
  } else {
    current.mutes(0).filter(node => @rig.gear.is_hard_wired(node))
  }

  Sketch(@rig.hard_wires(), @rig.scenes.map(scene => Scene { ..scene, mutes }))
}

// With one scene it unplugs instead, since a mute can come off by accident.
fn Search.may_mute(self) -> Bool { @rig.scenes.size > 1 }

fn Search.flaws_beyond(self, current: Sketch, tolerated: FlawSet) -> List<Flaw> {
  without(current.flaws(@goals), tolerated)
}

// A loop or a private leak, which no suggestion may leave.
fn Search.is_urgent(self, flaw: Flaw) -> Bool {
  match (sketch.node_at(flaw.from), sketch.node_at(flaw.to)) {
    (:sound(id), :listener(listener)) => @rig.gear.sounds[id].is_secret_from(listener)
    else => flaw.kind == :feedback
  }
}
