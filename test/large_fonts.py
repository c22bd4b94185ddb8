#!/usr/bin/env -S python3 -B
"""With a larger font in the browser's settings, nothing is cut off at the side.

The arguments are the fonts to try, in pixels. slow/every_font.sh tries them all.
"""
import pathlib
import sys
from support.chromium import open_site

CUT_OFF = (pathlib.Path(__file__).parent / "support/cut_off.js").read_text()
ELEVEN_DRAWS = ["draw"] * 11

# The layout is tightest just above a width at which it changes. These are those widths at the
# usual font, as the top of site/style.css names them. Each is tried both as it is and grown with
# the font.
CHANGES = [319, 339, 374, 600, 768, 1020]


def save_of(moves, tundra=2):
    return {"journal": {"tundra": tundra, "moves": moves}, "earlier_best": 2500}


def boom():
    """The ten winters' moves of a game on tundra 1751 that has every find, and 15,792 lemmings."""
    draws = [11, 20, 9, 17, 9, 30, 29, 14, 7, 2]
    finds = {0: "cloudberry", 1: "root", 2: "larder", 3: "snowdrift"}
    winters, moves = [], []
    for year, count in enumerate(draws):
        moves = moves + ["draw"] * count + ([{"buy": finds[year]}] if year in finds else [])
        winters.append(moves)
        moves = moves + ["go_home", "leave_spring", {"follow": "dig" if year < 5 else "breed"}]
    return winters


def screens():
    """Each screen's name, its save, the controls to click, and a heading that shows it's there."""
    winters = boom()
    spring, summer = ["go_home"], ["go_home", "leave_spring"]
    return [
        ("a new game", save_of([]), [], "Winter 1"),
        ("a damaged save", save_of(["fly"]), [], "Winter 1"),
        ("a risk", save_of(ELEVEN_DRAWS), [], "Winter 1"),
        ("a spring", save_of(ELEVEN_DRAWS + spring), [], "Spring 1"),
        ("a disaster", save_of(["draw"] * 12), [], "Spring 1"),
        ("a summer", save_of(ELEVEN_DRAWS + summer), [], "Summer 1"),
        ("a purchase", save_of(winters[1], 1751), [], "Winter 2"),
        ("a long winter", save_of(winters[6], 1751), [], "Winter 7"),
        ("a boom's spring", save_of(winters[8] + spring, 1751), [], "Spring 9"),
        ("a boom's summer", save_of(winters[8] + summer, 1751), ["Send some away"], "Summer 9"),
        ("the last winter", save_of(winters[9], 1751), [], "Winter 10"),
        ("the last spring", save_of(winters[9] + spring, 1751), [], "Spring 10"),
        ("the result", save_of(winters[9] + summer, 1751), [], "A legend of the north"),
        ("the question", save_of([]), ["Go home"], "Go home with nothing drawn?"),
        ("the rules", save_of([]), ["How to play", "Keys"], "How to play"),
        ("giving up", save_of(ELEVEN_DRAWS), ["New game"], "Start a new game"),
    ]


def widths_for(font):
    edges = {edge * size // 16 + step for edge in CHANGES for size in (16, font) for step in (0, 1)}
    return sorted(width for width in edges | {375, 480, 620, 1024, 1093, 1280, 1920} if width >= 375)


def nothing_is_cut_off(tab, fonts):
    faults = {}
    for name, save, clicks, heading in screens():
        tab.set_font(16)
        tab.resize(1280, 800)
        tab.open_save(save)
        for label in clicks:
            tab.click(label)
        assert (tab.text("dialog h2") or tab.text(".turn h2")) == heading, name
        for font in fonts:
            tab.set_font(font)
            for width in widths_for(font):
                tab.resize(width, 700)
                for fault in tab.evaluate(CUT_OFF):
                    faults.setdefault(f"{name}: {fault}", []).append(f"{font} at {width}")
    assert not faults, "\n".join(f"{fault} ({', '.join(at[:4])})" for fault, at in faults.items())


def a_failed_save_covers_nothing(tab):
    tab.set_font(24)
    tab.resize(375, 667)
    tab.open_save(save_of([]))
    tab.evaluate("Storage.prototype.setItem = () => { throw new DOMException('Storage is full') }")
    tab.click("Draw")
    assert tab.text("[role=alert]").startswith("Your game isn't being saved.")
    assert tab.evaluate(CUT_OFF) == []
    tab.load()  # This brings the storage back.


def go_home_can_be_clicked(tab):
    for font, widths in [(24, [375, 620, 1024, 1093, 1280]), (20, [620, 1024, 1093])]:
        tab.set_font(font)
        for width in widths:
            tab.resize(width, 700)
            tab.open_save(save_of(ELEVEN_DRAWS))
            assert tab.evaluate("getComputedStyle(document.documentElement).fontSize") == f"{font}px"
            assert tab.evaluate(CUT_OFF) == [], f"font {font}, width {width}"
            tab.click("Go home")
            news = tab.text(".notice strong")
            assert news == "The colony grows from 18 to 33", f"font {font}, width {width}: {news}"


with open_site() as tab:
    nothing_is_cut_off(tab, [int(font) for font in sys.argv[1:]] or [16, 24])
    a_failed_save_covers_nothing(tab)
    go_home_can_be_clicked(tab)
