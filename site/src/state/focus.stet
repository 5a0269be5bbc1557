// What she's working on, and so what the board lights up.
import ../rules/gear { Node }
import ../rules/highlight { Highlight, around }
import ./plan

// A highlight that a row of the report asked for. It lapses when the rig or the scene changes.
data Tracing { row: Text, highlight: Highlight, stamp: Stamp }
data Stamp { revision: Int, scene: Int }

live stamp = Stamp { revision: plan.revision, scene: plan.shown }

fn unless_lapsed(tracing: Tracing?, now: Stamp) -> Tracing? {
  if tracing?.stamp == now { tracing } else { none }
}

var chosen: Node? = none
var pinned: Tracing? = none
var hovered: Tracing? = none
var tabbed_to: Tracing? = none

// An undo can take away the node that was chosen.
pub live selected: Node? = plan.rig.gear.nodes().first_where(node => @chosen == node)

live current_pin = unless_lapsed(@pinned, @stamp)
live glance = unless_lapsed(@hovered, @stamp) else unless_lapsed(@tabbed_to, @stamp)

pub live pinned_row: Text? = @current_pin?.row

pub live highlight: Highlight? = (@glance else @current_pin)?.highlight
  else @selected.map(node => around(plan.rig, plan.scene, node))

pub fn clear() {
  (@chosen, @pinned, @hovered, @tabbed_to) = (none, none, none, none)
}

pub fn select(node: Node) {
  clear()
  @chosen = node
}

pub fn toggle(node: Node) {
  if @selected == node { clear() } else { select(node) }
}

pub fn toggle_pin(row: Str, lit: Highlight) {
  was_pinned = @pinned_row == row
  clear()
  if not was_pinned { @pinned = Tracing { row, highlight: lit, stamp: @stamp } }
}

pub fn hover(lit: Highlight) {
  @hovered = Tracing { row: "", highlight: lit, stamp: @stamp }
}

pub fn stop_hovering() { @hovered = none }

// The keyboard takes over from a pointer that was left resting on something.
pub fn tab_to(lit: Highlight) {
  stop_hovering()
  @tabbed_to = Tracing { row: "", highlight: lit, stamp: @stamp }
}

pub fn tab_away() { @tabbed_to = none }
