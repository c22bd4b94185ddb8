#!/usr/bin/env -S python3 -B
"""With a larger font in the browser's settings, nothing is cut off at the side."""
from support.chromium import open_site

ELEVEN_DRAWS = ["draw"] * 11


def save_of(moves, tundra=2):
    return {"journal": {"tundra": tundra, "moves": moves}, "earlier_best": 2500}


def go_home_can_be_clicked(tab):
    for font, widths in [(24, [375, 620, 1024, 1093, 1280]), (20, [620, 1024, 1093])]:
        tab.set_font(font)
        for width in widths:
            tab.resize(width, 700)
            tab.open_save(save_of(ELEVEN_DRAWS))
            assert tab.evaluate("getComputedStyle(document.documentElement).fontSize") == f"{font}px"
            tab.click("Go home")
            news = tab.text(".notice strong")
            assert news == "The colony grows from 18 to 33", f"font {font}, width {width}: {news}"


with open_site() as tab:
    go_home_can_be_clicked(tab)
