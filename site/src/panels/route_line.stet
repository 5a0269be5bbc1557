// Spells out a path, a loop or a wire.
import ../rules/gear { Node }
import ../rules/paths { Route }
import ../state/plan
import ../symbols { node_class }

pub view RouteLine(route: Route, mutes: Set<Node> = Set()) {
  <p class="route">
    for i, node in route key i {
      if i > 0 { " → " }
      <span class={node_class(node)} class.is-muted={mutes.has(node)}>{plan.rig.name(node)}</span>
    }
  </p>
}
