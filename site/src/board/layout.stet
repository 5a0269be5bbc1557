// Where everything goes on the board. Heights are pixels, and widths stretch to fit the window.
import ../rules/gear { Computer, Gear, Listener, Node, Wire }
import ./curves { Point, s_bend, u_turn }

pub const board_width = 840.0
pub const node_width = 168.0

const row_height = 56.0
const heading_height = 44.0
const zone_padding = 8.0
const sound_column = 16.0
const channel_column = 336.0
const listener_column = 656.0

// A cable is drawn flowing from right to left, so that sound snakes down the board and back up.
pub data Spot { key node: Node, left: F64, middle: F64, is_cable: Bool }

pub fn Spot.input(self) -> Point {
  Point { x: if @is_cable { @left + node_width } else { @left }, y: @middle }
}

pub fn Spot.output(self) -> Point {
  Point { x: if @is_cable { @left } else { @left + node_width }, y: @middle }
}

pub type Heading = above | beside | below

// The zone that has no computer holds the cables.
pub data Zone { computer: Computer?, heading: Heading, top: F64, height: F64, spots: List<Spot> }

pub data Layout { zones: List<Zone>, height: F64 }

// On a narrow board the cables' wires have no room to miss the streaming PC's heading, so it goes
// at the foot.
pub fn lay_out(gear: Gear, is_narrow: Bool) -> Layout {
  gaming = zone(Computer.gaming, :above, 0.0, columns_of(gear, :gaming))
  cables = zone(none, :beside, gaming.height, [(channel_column, gear.cables())])
  heading: Heading = if is_narrow { :below } else { :above }
  streaming =
    zone(Computer.streaming, heading, cables.top + cables.height, columns_of(gear, :streaming))
  Layout { height: streaming.top + streaming.height, zones: [gaming, cables, streaming] }
}

type Column = (F64, List<Node>)

fn columns_of(gear: Gear, computer: Computer) -> List<Column> {
  sounds = gear.sounds.keys().filter(id => gear.sounds[id].computer == computer)
  listeners = Listener.all.filter(listener => gear.computer_of(listener) == computer)
  [
    (sound_column, sounds.map(id => Node.sound(id))),
    (channel_column, gear.mixer_channels(computer)),
    (listener_column, listeners.map(listener => Node.listener(listener))),
  ]
}

// Spreads each column's nodes evenly over the height that the fullest one needs.
fn zone(computer: Computer?, heading: Heading, top: F64, columns: [Column]) -> Zone {
  rows = max(columns.map(((_, nodes)) => nodes.size).max() else 0, 1)
  above = if heading == :above { heading_height } else { zone_padding }
  below = if heading == :below { heading_height } else { zone_padding }
  room = F64(rows) * row_height

  var spots = List<Spot>()
  for (left, nodes) in columns {
    for row, node in nodes {
      middle = top + above + room * (F64(row) + 0.5) / F64(nodes.size)
      spots.push(Spot { node, left, middle, is_cable: computer is none })
    }
  }

  Zone { computer, heading, top, height: above + room + below, spots }
}

pub fn Layout.spots(self) -> List<Spot> { @zones.flat_map(it => it.spots) }

pub fn Layout.spot_of(self, node: Node) -> Spot? { @spots().first_where(spot => spot.node == node) }

// A drop counts a little way to either side of a node, where its sockets stick out.
pub fn Layout.node_at(self, point: Point) -> Node? {
  slack = 20.0
  @spots()
    .first_where(spot => {
      spot.left - slack <= point.x <= spot.left + node_width + slack
        and (point.y - spot.middle).abs() < row_height / 2.0
    })?.node
}

pub fn Layout.course_of(self, wire: Wire) -> List<Point>? {
  (from, to) = (try @spot_of(wire.from), try @spot_of(wire.to))
  (start, end) = (from.output(), to.input())
  if to.is_cable { return u_turn(start, end, :right) }
  if from.is_cable { return u_turn(start, end, :left) }
  if start.x < end.x { return s_bend(start, end) }

  // A wire between two channels of one mixer doubles back through the gap beside the first.
  lane = start.y + (if end.y > start.y { row_height } else { -row_height }) / 2.0
  u_turn(start, Point { x: start.x, y: lane }, :right)
    + u_turn(Point { x: end.x, y: lane }, end, :left)
}
