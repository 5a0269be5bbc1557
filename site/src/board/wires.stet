// Draws the wires. Each has a colored strand for every sound that it carries.
import ../rules/gear { SoundId, Wire }
import ../rules/highlight { Highlight }
import ../rules/report { sounds_through }
import ../rules/rig { Rig }
import ../rules/scene { Scene }
import ../rules/suggestion { Suggestion }
import ./curves { Point, alongside, s_bend }
import ./dragging
import ./layout { Layout, board_width }

const strand_gap = 3.2

pub view Wires(
  rig: Rig,
  scene: Scene,
  layout: Layout,
  loops: List<Wire>,
  highlight: Highlight?,
  preview: Suggestion?,
) {
  live carried = Map.of(rig.gear.nodes(), node => (node, sounds_through(rig, scene, node)))

  <svg
    class.previewing={preview is not none}
    viewBox="0 0 {board_width} {layout.height}"
    preserveAspectRatio="none"
    aria-hidden="true"
  >
    for wire in rig.wires key wire {
      course = layout.course_of(wire) else continue
      sounds = @carried.get(wire.from) else continue
      is_lit = highlight is some(it) and it.wires.has(wire)
      <g
        class="wire"
        class.looping={loops.has(wire)}
        class.lit={is_lit}
        class.dim={highlight is not none and not is_lit}
        data-wire={rig.spell([wire.from, wire.to])}
      >
        <Strands
          course={course}
          sounds={sounds}
          bright={if is_lit and highlight is some(it) { it.sounds } else { sounds }}
        />
      </g>
    }
    if preview is some(it) {
      <Proposed wires={it.unplug} layout={layout} class="to-unplug"/>
      <Proposed wires={it.plug} layout={layout} class="to-plug"/>
    }
    if dragging.drag is some(drag) and layout.spot_of(drag.from) is some(spot) {
      <polyline class="loose" points={alongside(s_bend(spot.output(), drag.at), 0.0)}/>
    }
  </svg>
}

view Strands(course: List<Point>, sounds: List<SoundId>, bright: List<SoundId>) {
  live center = alongside(course, 0.0)

  <polyline class="sleeve" points={@center} stroke-width={F64(sounds.size) * strand_gap + 4.0}/>
  if sounds.is_empty() { <polyline class="idle" points={@center}/> }
  for at, id in sounds key id {
    offset = (F64(at) - F64(sounds.size - 1) / 2.0) * strand_gap
    <polyline
      class="strand sound-{id}"
      class.dim={not bright.has(id)}
      points={alongside(course, offset)}
    />
  }
}

view Proposed(wires: List<Wire>, layout: Layout, ...g) {
  <g ...>
    for wire in wires key wire {
      course = layout.course_of(wire) else continue
      <polyline points={alongside(course, 0.0)}/>
    }
  </g>
}
