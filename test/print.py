#!/usr/bin/env python3
"""Checks that what's printed can be read on white paper. A page test can't see a text's color."""
import sys

from chromium import open_site

# Lists the texts whose contrast with white is under 4.5, as WCAG works it out.
FAINT_TEXTS = """(() => {
  for (const it of document.getAnimations()) if (it instanceof CSSTransition) it.finish();
  const paper = new OffscreenCanvas(1, 1).getContext("2d");
  const linear = c => c <= 0.04045 ? c / 12.92 : ((c + 0.055) / 1.055) ** 2.4;
  const contrast = color => {
    for (const ink of ["white", color]) { paper.fillStyle = ink; paper.fillRect(0, 0, 1, 1); }
    const [r, g, b] = [...paper.getImageData(0, 0, 1, 1).data].map(c => linear(c / 255));
    return 1.05 / (0.2126 * r + 0.7152 * g + 0.0722 * b + 0.05);
  };
  const hasText = it => [...it.childNodes].some(node => node instanceof Text && node.data.trim());
  return [...document.querySelectorAll("body *")]
    .filter(it => hasText(it) && it.checkVisibility() && contrast(getComputedStyle(it).color) < 4.5)
    .map(it => it.textContent.trim());
})()"""


def faint_texts(tab):
    # The first plan has six sounds, and two more bring out the last two colors.
    for sound in [6, 7]:
        tab.click("[aria-label='Add a sound to the Gaming PC']")
        tab.click("[role=menuitem]")
        tab.wait_for(f".matrix .sound-{sound}")

    tab.click(".verdict button")
    tab.wait_for(".changes")
    tab.call("Emulation.setEmulatedMedia", media="print")
    faint = tab.run(FAINT_TEXTS)
    tab.click("aside [role=tab]:last-of-type")
    tab.wait_for("aside section label")
    return faint + tab.run(FAINT_TEXTS)


with open_site() as tab:
    faint = faint_texts(tab)

if faint:
    sys.exit(f"These are too faint on paper: {', '.join(sorted(set(faint)))}")
