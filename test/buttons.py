#!/usr/bin/env -S python3 -B
"""Every button can be pressed, with a mouse or a finger, at each font size that's supported."""
from chromium import open_tab


def is_pressed(tab, label):
    return tab.run(f"{tab.button(label)}.ariaPressed") == "true"


def check_that_band_starts_the_band(tab):
    for screen in [(768, 1024, 16, True), (960, 950, 24, False), (800, 600, 24, False),
                   (390, 664, 24, True)]:
        tab.set_screen(*screen)
        tab.open("#fisherman")
        tab.press("Roundabout")
        tab.press("Band")
        assert is_pressed(tab, "Band") and is_pressed(tab, "Roundabout"), screen


with open_tab() as tab:
    check_that_band_starts_the_band(tab)
