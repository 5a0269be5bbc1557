// The shapes of wires. A curve is kept as points, so that strands can be laid along either side.
pub data Point { x: F64, y: F64 }

pub type Side = left | right

const segments = 28

pub fn s_bend(start: Point, end: Point) -> List<Point> {
  halfway = (start.x + end.x) / 2.0
  bezier(start, end, halfway)
}

// A longer turn swings wider, which keeps wires that share a socket apart.
pub fn u_turn(start: Point, end: Point, side: Side) -> List<Point> {
  swing = min(16.0 + (end.y - start.y).abs() * 0.42, 170.0)
  bezier(start, end, if side == :right { start.x + swing } else { start.x - swing })
}

// A cubic curve that's level at both ends, with both control points at `control_x`.
fn bezier(start: Point, end: Point, control_x: F64) -> List<Point> {
  List.filled_by(segments + 1, i => {
    t = F64(i) / F64(segments)
    Point {
      x: blend(start.x, control_x, control_x, end.x, t),
      y: blend(start.y, start.y, end.y, end.y, t),
    }
  })
}

fn blend(a: F64, b: F64, c: F64, d: F64, t: F64) -> F64 {
  s = 1.0 - t
  s * s * s * a + 3.0 * s * s * t * b + 3.0 * s * t * t * c + t * t * t * d
}

// Returns an SVG polyline's points, for a line that runs `offset` to one side of the course.
pub fn alongside(course: [Point], offset: F64) -> Text {
  List
    .filled_by(course.size, i => {
      (before, after) = (course[max(i - 1, 0)], course[min(i + 1, course.size - 1)])
      (dx, dy) = (after.x - before.x, after.y - before.y)
      scale = offset / max((dx * dx + dy * dy).sqrt(), 0.001)
      "{(course[i].x - dy * scale).to_fixed(1)},{(course[i].y + dx * scale).to_fixed(1)}"
    })
    .join(" ")
}

expect alongside([Point { x: 1.0, y: 5.0 }, Point { x: 9.0, y: 5.0 }], 2.0) == "1.0,7.0 9.0,7.0"
