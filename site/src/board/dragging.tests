import test_tabs { BrowserTab, css, wait }
import ../helpers { open_phone, problems, socket }

with test_tabs

fn selected(tab: BrowserTab) -> List<Text> { tab.texts(css(".face[aria-pressed=true] .name")) }

test "a tap on a socket doesn't press Remove, which opens under the finger" {
  tab = open_phone(412, 915)
  tab.tap(socket("Music"))
  expect selected(tab) == ["Music"] and tab.count(css(".node.sound")) == 6
  expect problems(tab).size == 5 and tab.is_disabled("Undo")
}

test "a tap on a socket doesn't press Private, but the next tap can" {
  tab = open_phone(390, 664)
  tab.scroll_by(css("h1"), 0.0, 36.0)
  wait(1s)
  tab.tap(socket("Family call"))
  expect selected(tab) == ["Family call"] and tab.is_checked("Private")
  tab.tap("Private")
  expect not tab.is_checked("Private")
}
