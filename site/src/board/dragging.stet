// The wire that's being dragged out of a socket.
import page
import widgets/toasts
import ../naming
import ../rules/gear { Node, Wire }
import ../rules/words
import ../state/focus
import ../state/plan
import ./curves { Point }
import ./layout { Layout, board_width }

pub data Drag { from: Node, pointer: Int, at: Point }

// `x` and `y` are in the window's pixels.
data Press { from: Node, pointer: Int, x: F64, y: F64 }

// How many pixels a press may slip, and still be a tap or a click.
const slip = 15.0

// A press only selects its node once it becomes a drag or lifts. By then the name field has
// handed in what was typed in it.
var pressed: Press? = none
var held: Drag? = none

// Whatever ends the selection, such as Escape, calls off the drag too.
pub live drag: Drag? = if @held is some(it) and focus.selected == it.from { it } else { none }

pub fn start(from: Node, event: PointerEvent) {
  if event.button != 0 { return }
  naming.notice_grab()
  @pressed = Press { from, pointer: event.id, x: event.client_x, y: event.client_y }
}

pub fn follow(event: PointerEvent) {
  if @pressed is some(press) and press.pointer == event.id {
    if (event.client_x - press.x).hypot(event.client_y - press.y) <= slip { return }
    focus.select(press.from)
    @held = Drag { from: press.from, pointer: press.pointer, at: point_of(event) else return }
    @pressed = none
  } else if @drag is some(drag) and drag.pointer == event.id {
    @held = Drag { ..drag, at: point_of(event) else return }
  }
}

pub fn release(layout: Layout, event: PointerEvent) {
  naming.notice_drop()
  if @pressed is some(press) { focus.select(press.from) }
  if @drag is some(drag) and drag.pointer == event.id and point_of(event) is some(point) {
    if layout.node_at(point) is some(to) and to != drag.from and is_in_sight(event) {
      plug_in(Wire { from: drag.from, to })
    }
  }

  cancel()
}

pub fn cancel() { (@pressed, @held) = (none, none) }

fn plug_in(wire: Wire) {
  if plan.rig.gear.allows(wire) {
    plan.change(rig => rig.connect(wire))

    // The plug buttons would otherwise cover the socket that she wants to drag from next.
    focus.clear()
  } else {
    toasts.show(words.what_it_can_feed(plan.rig, wire.from), kind: :warning)
  }
}

fn point_of(event: PointerEvent) -> Point? {
  box = try page.rect("#board")
  Point { x: (event.client_x - box.x) * board_width / box.width, y: event.client_y - box.y }
}

// The board goes on beyond the desk and the window, where it has been scrolled away.
fn is_in_sight(event: PointerEvent) -> Bool {
  desk = page.rect(".desk") else panic("the board is on the desk")
  (_, window_height) = Window.size()
  max(desk.y, 0.0) <= event.client_y <= min(desk.y + desk.height, F64(window_height))
}
