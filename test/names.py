#!/usr/bin/env python3
"""Checks what can be read of the names on the board. A page test can't see where text is cut off."""
import random, sys

from chromium import open_site

# What can be read in each box, without its spaces. A "…" stands for what an ellipsis hides.
READINGS = """(() => {
  const read = face => {
    const texts = document.createTreeWalker(face, NodeFilter.SHOW_TEXT);
    let reading = "";
    for (let text; text = texts.nextNode();) {
      if (text.parentElement.closest(".mute-tag, .trouble")) continue;
      for (const { segment, index } of new Intl.Segmenter().segment(text.data)) {
        const range = new Range();
        range.setStart(text, index);
        range.setEnd(text, index + segment.length);
        if (segment.trim()) reading += shown(segment, range.getBoundingClientRect(), text, face);
      }
    }
    return reading.replace(/…+/g, "…");
  };
  const shown = (letter, box, text, face) => {
    const middle = (box.top + box.bottom) / 2;
    if (box.height == 0) return "";
    for (let it = text.parentElement; face.contains(it); it = it.parentElement) {
      const style = getComputedStyle(it), frame = it.getBoundingClientRect();
      if (style.overflow == "visible" && it != face) continue;
      if (middle < frame.top || middle > frame.bottom) return "";
      const hasEllipsis = style.textOverflow == "ellipsis" && it.scrollWidth > it.clientWidth;
      const ellipsis = hasEllipsis ? parseFloat(style.fontSize) : 0;
      const [left, right] = style.direction == "rtl" ? [ellipsis, 0] : [0, ellipsis];
      if (box.left < frame.left + left - 1 || box.right > frame.right - right + 1) {
        return hasEllipsis ? "…" : "";
      }
    }
    return letter;
  };
  const faces = [...document.querySelectorAll(".face")];
  return Object.fromEntries(faces.map(face => [face.ariaLabel, read(face)]));
})()"""

LOCKS = "[...document.querySelectorAll('.face .lock')].filter(it => it.checkVisibility()).length"


def choose(tab, name):
    tab.click(f".face[aria-label='{name}']")
    tab.wait_for(f"[aria-label='{name}'][aria-pressed=true]")


def rename(tab, name, new_name):
    choose(tab, name)
    tab.run("document.querySelector('#name').select(), true")
    tab.call("Input.insertText", text=new_name)
    tab.run("document.querySelector('#name').blur(), true")
    tab.wait_for(f".face[aria-label='{new_name}']")


def readings(tab, width, height):
    tab.call("Emulation.setDeviceMetricsOverride",
             width=width, height=height, deviceScaleFactor=1, mobile=width < 500)
    return tab.run(READINGS)


def two_calls(tab):
    rename(tab, "Family call", "Discord call family")
    rename(tab, "Team chat", "Discord call mods")
    tab.click(".inspector [role=switch]")
    tab.wait_for("[aria-label='Discord call mods'] .lock")
    for size in [(1280, 720), (390, 844)]:
        seen = readings(tab, *size)
        for name in ["Discord call family", "Discord call mods"]:
            if seen[name] != name.replace(" ", ""):
                yield f"At {size}, “{name}” reads “{seen[name]}”."
        if tab.run(LOCKS) != 2:
            yield f"At {size}, a lock is missing."


def drawn_name(draw):
    letters = draw.choice(["abcdefghijklmnopqrstuvwxyz", "WM", "il", "אבגדהוזח", "🎵🎮🎤"])
    spaces = " " * draw.choice([0, len(letters) // 4 + 1])
    length = draw.choice([draw.randint(4, 24), 24])
    return " ".join("".join(draw.choices(letters + spaces, k=length - 1)).split()) + letters[0]


def is_honest(reading, name):
    whole = name.replace(" ", "")
    start, cut, end = reading.partition("…")
    if not cut:
        return reading == whole
    return start and end and whole.startswith(start) and whole[len(start):].endswith(end)


def any_names(tab):
    draw = random.Random(0)
    for _ in range(4):
        for name in list(tab.run(READINGS)):
            new_name = drawn_name(draw)
            if name not in ["You", "Teammates", "Viewers", "Recording"]:
                rename(tab, name, new_name)
        for width in [320, 360, 390, 600, 680, 900, 1120, 1280, 1600]:
            for name, reading in readings(tab, width, 800).items():
                if not is_honest(reading, name):
                    yield f"At {width} wide, “{name}” reads “{reading}”."


with open_site() as tab:
    faults = [*two_calls(tab), *any_names(tab)]

if faults:
    sys.exit("\n".join(faults))
