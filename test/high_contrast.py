#!/usr/bin/env -S python3 -B
"""With forced colors, every button can be read, and a chosen one stands out."""
from chromium import middle_of, open_tab

# Gives each button's colors. What lies behind a panel could be any color, so that's taken as gray.
READ_BUTTONS = """(() => {
  document.getAnimations().filter(one => one instanceof CSSTransition).forEach(one => one.finish());
  const pen = new OffscreenCanvas(1, 1).getContext("2d", { willReadFrequently: true });
  const lay = color => {
    pen.fillStyle = color;
    pen.fillRect(0, 0, 1, 1);
    return [...pen.getImageData(0, 0, 1, 1).data].slice(0, 3);
  };
  const ground = element => {
    if (element.matches("main")) return lay("gray");
    ground(element.parentElement);
    return lay(getComputedStyle(element).backgroundColor);
  };
  return [...document.querySelectorAll("button")].map(button => ({
    words: button.ariaLabel ?? button.textContent,
    isEntry: button.matches("li *"),
    isZoom: button.matches(".zoom *"),
    isChosen: [button.ariaCurrent, button.ariaPressed, button.ariaExpanded].includes("true"),
    panel: ground(button.parentElement),
    ground: ground(button),
    ink: lay(getComputedStyle(button).color),
  }));
})()"""


def contrast(one, other):
    """The ratio that WCAG defines, from 1 to 21."""
    def luminance(color):
        linear = [c / 3294.6 if c <= 10 else ((c / 255 + 0.055) / 1.055) ** 2.4 for c in color]
        return 0.2126 * linear[0] + 0.7152 * linear[1] + 0.0722 * linear[2]

    darker, lighter = sorted([luminance(one), luminance(other)])
    return (lighter + 0.05) / (darker + 0.05)


def check_his_life(tab, theme):
    chosen, other = [button for button in tab.run(READ_BUTTONS) if button["isEntry"]]
    assert chosen["words"].startswith("Naa Dedei") and chosen["isChosen"] and not other["isChosen"]
    for entry in [chosen, other]:
        assert contrast(entry["ink"], entry["ground"]) >= 7, (theme, entry)
    assert contrast(chosen["ground"], other["ground"]) >= 3, (theme, chosen, other)


def check_every_button(tab, theme):
    """The pointer rests on each button in turn, since that changes its colors."""
    for box in tab.run("""[...document.querySelectorAll("button")]
          .map(button => button.getBoundingClientRect().toJSON())"""):
        tab.send("Input.dispatchMouseEvent", type="mouseMoved", **middle_of(box))
        for button in tab.run(READ_BUTTONS):
            assert contrast(button["ink"], button["ground"]) >= 7, (theme, button)
            is_marked = contrast(button["ground"], button["panel"]) >= 3
            assert is_marked == button["isChosen"] or button["isZoom"], (theme, button)


with open_tab() as tab:
    tab.set_screen(1280, 800)
    for theme in ["light", "dark"]:
        tab.send("Emulation.setEmulatedMedia", features=[
            {"name": "forced-colors", "value": "active"},
            {"name": "prefers-color-scheme", "value": theme},
        ])
        tab.open("#person=5")
        tab.press("Naa Dedei")
        tab.press("His life")
        tab.press("Band")
        tab.press("Fish")
        check_every_button(tab, theme)
        check_his_life(tab, theme)
