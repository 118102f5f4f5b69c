#!/usr/bin/env python3
"""Looks at the built site's pixels in Chromium, with forced colors, which a page test can't set."""
import os
import sys

sys.dont_write_bytecode = True
from chromium import open_site

# This is WCAG's least contrast for text.
READABLE = 4.5

# A button fades from one color to the next, and has less contrast on the way.
LET_COLORS_SETTLE = """
  while (document.getAnimations().some(it => it.transitionProperty?.endsWith("color"))) {
    await frame();
  }
"""

# An element's background is its commonest shade, and its contrast is the greatest against that.
MEASURE = """
  const bytes = Uint8Array.from(atob(picture), it => it.charCodeAt(0));
  const bitmap = await createImageBitmap(new Blob([bytes]));
  const pen = new OffscreenCanvas(bitmap.width, bitmap.height).getContext("2d");
  pen.drawImage(bitmap, 0, 0);
  return all(selector).map(element => {
    const {x, y, width, height} = element.getBoundingClientRect();
    const pixels = pen.getImageData(x + 2, y + 2, width - 4, height - 4).data, counts = new Map();
    for (let i = 0; i < pixels.length; i += 4) {
      const [red, green, blue] = [0, 1, 2].map(part => (pixels[i + part] / 255) ** 2.2);
      const shade = 0.05 + 0.2126 * red + 0.7152 * green + 0.0722 * blue;
      counts.set(shade, (counts.get(shade) ?? 0) + 1);
    }
    const shades = [...counts.keys()].sort((a, b) => counts.get(b) - counts.get(a));
    const contrast = Math.max(...shades.flatMap(it => [it / shades[0], shades[0] / it]));
    return {text: element.textContent, background: shades[0], contrast};
  });
"""


def readable(tab, selector):
    """Checks that each match can be read, and returns what was measured."""
    tab.run_in_game(LET_COLORS_SETTLE)
    picture = tab.call("Page.captureScreenshot")["data"]
    found = tab.run_in_game(f"const picture = {picture!r}, selector = {selector!r}; {MEASURE}")
    assert found, f"Nothing matches {selector}."
    for it in found:
        assert it["contrast"] >= READABLE, f"This can't be read: {it}"
    return found


def the_highlight_can_be_read(tab, site):
    tab.visit(f"{site}/?sheet=doodle")
    tab.wait_for_game()
    tab.call("Input.insertText", text="fle")
    for word in ["flea", "fled"]:
        tab.press("ArrowDown")
        assert [it["text"] for it in readable(tab, ".finder [aria-selected=true] span")] == [word]
        readable(tab, ".finder span")


def check_controls(tab):
    """Every control's words and every little path show, and the highlight is like no other."""
    readable(tab, ":is(header, .desk) button:enabled, .finder span, .finder svg")
    [highlight] = readable(tab, ".finder [aria-selected=true]")
    for other in readable(tab, ".finder [aria-selected=false]"):
        darker, lighter = sorted(it["background"] for it in [highlight, other])
        assert lighter / darker >= 3, f"{highlight} doesn't stand out from {other}."


def every_control_can_be_read_whatever_is_chosen(tab, site):
    tab.visit(f"{site}/?sheet=hatchling-1")
    tab.run_in_game("button('Solution').click()")
    tab.press("ArrowDown")
    check_controls(tab)
    place = tab.run_in_game("return all('[role=option] span')[0].getBoundingClientRect().toJSON()")
    tab.call("Input.dispatchMouseEvent", type="mouseMoved", x=place["x"], y=place["y"])
    check_controls(tab)
    tab.press("ArrowDown")
    check_controls(tab)


def main():
    with open_site(os.environ["SITE"]) as (tab, site):
        window = {"width": 1280, "height": 900, "deviceScaleFactor": 1, "mobile": False}
        tab.call("Emulation.setDeviceMetricsOverride", **window)
        for theme in ["light", "dark"]:
            print(f"In a {theme} theme")
            media = {"forced-colors": "active", "prefers-color-scheme": theme}
            features = [{"name": name, "value": value} for name, value in media.items()]
            tab.call("Emulation.setEmulatedMedia", features=features)
            the_highlight_can_be_read(tab, site)
            every_control_can_be_read_whatever_is_chosen(tab, site)


if __name__ == "__main__":
    main()
