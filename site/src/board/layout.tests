import ../rules/examples { Example }
import ../rules/fixed_rigs { tangle }

test "every node has a spot of its own, and every wire runs from socket to socket" {
  gear = each(Example.first_night.rig().gear, tangle().gear, Gear {})
  layout = lay_out(gear, each(false, true))
  expect layout.spots().size == gear.nodes().size
  for spot in layout.spots() {
    expect layout.node_at(spot.input()) == spot.node and layout.node_at(spot.output()) == spot.node
  }

  for wire in gear.possible_wires() {
    course = layout.course_of(wire) else panic("no course")
    expect course.first() == layout.spot_of(wire.from)?.output()
    expect course.last() == layout.spot_of(wire.to)?.input()
    expect course.all(point => 0.0 < point.x < board_width and 0.0 < point.y < layout.height)
  }
}
