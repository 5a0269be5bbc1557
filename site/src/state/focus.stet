// What she's working on, and so what the board lights up.
import ../rules/gear { Node }
import ../rules/highlight { Highlight, around }
import ./plan

var chosen: Node? = none

// An undo can take away the node that was chosen.
pub live selected: Node? = if @chosen is some(node) and plan.rig.gear.nodes().has(node) {
  node
} else {
  none
}

pub live highlight: Highlight? = @selected.map(node => around(plan.rig, node))

pub fn select(node: Node) { @chosen = node }

pub fn toggle(node: Node) {
  if @selected == node { clear() } else { select(node) }
}

pub fn clear() { @chosen = none }
