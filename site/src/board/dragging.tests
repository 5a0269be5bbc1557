import test_tabs { BrowserTab, css, open_tab, wait }
import ../helpers { desktop, has_wire, open_example, open_page, phone, problems, socket }

with test_tabs

fn selected(tab: BrowserTab) -> List<Text> { tab.texts(css(".face[aria-pressed=true] .name")) }

type Gesture = tap | shaky_tap | shaky_click

// A shaky press lands low on its target, and slides a little further down before it lifts.
fn perform(tab: BrowserTab, target: Str, how: Gesture) {
  box = tab.bounding_box(target)
  (x, y) = (box.width / 2.0, box.height - 1.0)
  match how {
    :tap => tab.tap(target)
    :shaky_tap => {
      tab.finger_down(target, x, y)
      tab.finger_move(target, x, y + 9.0)
      tab.finger_up()
    }
    :shaky_click => {
      tab.point_at(target, x, y)
      tab.pointer_down()
      tab.point_at(target, x, y + 9.0)
      tab.pointer_up()
    }
  }
}

test "wires are dragged from sockets, and an impossible one is explained" {
  tab = open_tab("/")
  tab.resize(1440, 1000)
  tab.drag(socket("Headset"), "Teammates")
  tab.drag(socket("Game"), "Mic")
  expect has_wire(tab, "Headset → Teammates") and has_wire(tab, "Game → Mic")
  tab.drag(socket("Game"), "Viewers")
  expect tab.is_visible("Game can feed channels on the Gaming PC.")
  expect tab.count(css(".wire")) == 23
}

test "a press on a socket only draws a wire once it has moved 15 pixels" {
  (distance, loose_wires) = each((14.0, 0), (16.0, 1))
  tab = open_page(device: desktop(1440, 1000))
  (start, board) = (tab.bounding_box(socket("Game")), tab.bounding_box(css("#board")))
  (x, y) = (start.x + start.width / 2.0 - board.x, start.y + start.height / 2.0 - board.y)
  tab.point_at(css("#board"), x, y)
  tab.pointer_down()
  tab.point_at(css("#board"), x + distance, y)
  expect tab.count(css(".loose")) == loose_wires
  tab.pointer_up()
  expect tab.count(css(".loose")) == 0 and selected(tab) == ["Game"] and tab.is_disabled("Undo")
}

test "a drag from a channel to the other computer says what the channel can feed" {
  tab = open_page(device: desktop(1440, 1000))
  tab.drag(socket("Mic"), "Viewers")
  expect tab.is_visible(
    "Mic can feed channels and listeners on the Gaming PC, and cables that leave it."
  )
  expect tab.is_disabled("Undo")
}

test "Escape calls off a drag" {
  tab = open_tab("/")
  tab.point_at(socket("Game"), 7.0, 7.0)
  tab.pointer_down()
  tab.point_at("Mic", 60.0, 20.0)
  expect tab.count(css(".loose")) == 1
  tab.press("escape")
  tab.pointer_up()
  expect tab.count(css(".loose")) == 0 and not has_wire(tab, "Game → Mic")
}

test "a wire that's let go over the page's title isn't plugged into a channel behind it" {
  tab = open_tab("/")
  tab.resize(1280, 500)
  tab.scroll_by(css(".desk"), 0.0, 120.0)
  wait(1s)
  tab.point_at(socket("Family call"), 7.0, 7.0)
  tab.pointer_down()
  tab.point_at(css(".page > header"), 340.0, 20.0)
  expect tab.count(css(".loose")) == 1
  tab.pointer_up()
  expect not has_wire(tab, "Family call → Mic")
}

test "a drop plugs a wire in just if its channel is in sight" {
  set_time_limit(120s)
  (scroll, showing) = each((30.0, 3), (120.0, 2))
  tab = open_example("Start from scratch")
  tab.resize(1280, 500)
  tab.scroll_by("Desktop", 0.0, scroll)
  wait(1s)
  top = max(tab.bounding_box(css(".desk")).y, 0.0)
  start = tab.bounding_box(socket("Team chat"))
  var in_sight = List<Text>()
  for channel in ["Mic", "Desktop", "Headset"] {
    end = tab.bounding_box(channel)
    if end.y + 20.0 > top { in_sight.push(channel) }
    tab.point_at(socket("Team chat"), 7.0, 7.0)
    tab.pointer_down()
    tab.point_at(socket("Team chat"), end.x + 60.0 - start.x, end.y + 20.0 - start.y)
    tab.pointer_up()
    tab.press("escape")
    expect has_wire(tab, "Team chat → {channel}") == in_sight.has(channel)
  }

  expect in_sight.size == showing
}

test "a tap on a socket doesn't press Remove, which opens under the finger" {
  tab = open_page(device: phone(412, 915))
  tab.tap(socket("Music"))
  expect selected(tab) == ["Music"] and tab.count(css(".node.sound")) == 6
  expect problems(tab).size == 5 and tab.is_disabled("Undo")
}

test "a tap on a socket doesn't press Private, but the next tap can" {
  tab = open_page(device: phone(390, 664))
  tab.scroll_by(css("h1"), 0.0, 36.0)
  wait(1s)
  tab.tap(socket("Family call"))
  expect selected(tab) == ["Family call"] and tab.is_checked("Private")
  tab.tap("Private")
  expect not tab.is_checked("Private")
}

test "a press on any part of a thing, anywhere on the screen, selects it and does nothing else" {
  set_time_limit(120s)
  (width, height) = each((320, 568), (390, 664), (412, 915))
  how = each(Gesture.tap, Gesture.shaky_tap, Gesture.shaky_click)
  tab = open_page(device: phone(width, height))
  var tried = 0
  for _ in 0..3 {
    for name in tab.texts(css(".face .name")) {
      parts: List<Str> = if how == :tap { [".out", ".in", ".face"] } else { [".out"] }
      for part in parts {
        target = css("[data-node='{name}'] {part}")
        if tab.count(target) == 0 { continue }
        box = tab.bounding_box(target)

        // What the settings bar would cover is the most at risk.
        if not F64(height - 300) < box.y < F64(height - 20) - box.height { continue }
        perform(tab, target, how)
        expect selected(tab) == [name] and tab.is_disabled("Undo") and tab.count(css(".toast")) == 0
        tab.press("escape")
        tried += 1
      }
    }

    tab.scroll_by("Headset", 0.0, 75.0)
    wait(1s)
  }

  expect tried >= 10
}
