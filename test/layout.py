#!/usr/bin/env -S python3 -B
"""In each supported window and font, every button can be pressed, and no panel is in the way."""
import random

from chromium import open_tab

FIND_FAULTS = """(() => {
  const all = selector => [...document.querySelectorAll(selector)];
  const box = thing => thing.getBoundingClientRect();
  const overlap = (a, b) =>
    Math.min(a.right, b.right) - Math.max(a.left, b.left) > 0.1 &&
    Math.min(a.bottom, b.bottom) - Math.max(a.top, b.top) > 0.1;
  const holds = (outer, inner, margin = 0) =>
    outer.left + margin <= inner.left && inner.right <= outer.right - margin &&
    outer.top <= inner.top && inner.bottom <= outer.bottom;
  const screen = new DOMRect(0, 0, innerWidth, innerHeight);
  const rem = parseFloat(getComputedStyle(document.documentElement).fontSize);

  const buttons = all("nav button, .zoom button");
  const things = [...buttons, ...all(".panel, .hint").filter(panel => panel.checkVisibility())];
  const name = thing => thing.ariaLabel ?? thing.textContent.slice(0, 20);
  const faults = buttons.length == 9 ? [] : [`there are ${buttons.length} buttons`];
  for (const [k, thing] of things.entries()) {
    if (!holds(screen, box(thing)))
      faults.push(`${name(thing)} is off the screen`);
    for (const other of things.slice(0, k))
      if (overlap(box(thing), box(other))) faults.push(`${name(thing)} overlaps ${name(other)}`);
  }

  // The picture keeps whoever it was sent to show in the clearing.
  const clearing = box(document.querySelector(".clearing"));
  if (rem == 16) {
    if (Math.min(clearing.width, clearing.height) < 100) faults.push("the clearing is too small");
    if (!holds(screen, clearing)) faults.push("the clearing is off the screen");
    for (const thing of things)
      if (overlap(box(thing), clearing)) faults.push(`${name(thing)} covers the clearing`);
  }

  const title = document.querySelector("header");
  if (rem == 16 && title.scrollHeight > title.clientHeight) faults.push("the title is cut off");

  for (const button of buttons) {
    const { x, y, width, height } = box(button);
    if (!button.contains(document.elementFromPoint(x + width / 2, y + height / 2)))
      faults.push(`a press misses ${name(button)}`);
    if (Math.min(width, height) < 24) faults.push(`${name(button)} is too small`);
    if (!button.textContent) continue;
    const contents = new Range();
    contents.selectNodeContents(button);
    if (!holds(box(button), box(contents), 1)) faults.push(`${name(button)} has no room`);
    if (parseFloat(getComputedStyle(button).fontSize) < rem * 2 / 3)
      faults.push(`${name(button)} is in small print`);
  }

  return { faults, rem, hasTouch: matchMedia("(pointer: coarse)").matches };
})()"""


def is_pressed(tab, label):
    return tab.run(f"{tab.button(label)}.ariaPressed") == "true"


def check_that_band_starts_the_band(tab):
    for screen in [(768, 1024, 16, True), (960, 950, 24, False), (800, 600, 24, False),
                   (390, 664, 24, True)]:
        tab.set_screen(*screen)
        tab.open("#fisherman")
        tab.press("Roundabout")
        tab.press("Band")
        assert is_pressed(tab, "Band") and is_pressed(tab, "Roundabout"), screen


def supported_windows(draw):
    """The smallest windows, the ticket's, and others that are mostly small."""
    yield 320, 454, 16
    for font_size in range(16, 25):
        for width, height in [(360, 560), (667, 320), (561, 560)]:
            yield width, height, font_size
        for _ in range(40 if font_size == 16 else 8):
            width, height = draw.choice([(360, 560), (667, 320)])
            width, height = (side + int(draw.random() ** 2 * 1000) for side in (width, height))
            yield width, height, font_size
    yield from [(768, 1024, 16), (960, 950, 24), (800, 600, 24), (390, 664, 24)]


def check_every_window(tab, draw):
    for has_touch in [False, True]:
        for width, height, font_size in supported_windows(draw):
            tab.set_screen(width, height, font_size, has_touch)
            found = tab.run(FIND_FAULTS)
            wanted = {"faults": [], "rem": font_size, "hasTouch": has_touch}
            assert found == wanted, f"at {width} by {height}: {found}"


def check_with_each_panel(tab):
    draw = random.Random(1)
    tab.set_screen(1280, 800)
    tab.open("#fisherman")

    # The title is longest once everyone has come, which would take too long to wait for here.
    tab.run("""document.querySelector("header").append(Object.assign(document.createElement("p"), {
      className: "thread", textContent: "All who knew him are here. It’s his finest catch.",
    }))""")
    check_every_window(tab, draw)
    for labels in [["Close"], ["His life"] + ["A memory"] * 8, ["Close"]]:
        tab.set_screen(1280, 800)
        for label in labels:
            tab.press(label)
        check_every_window(tab, draw)


with open_tab() as tab:
    check_with_each_panel(tab)
    check_that_band_starts_the_band(tab)
