#!/usr/bin/env python3
"""Takes pictures of the board in Chromium, and checks the colors that a player sees in them."""
import math
import os
import re
import struct
import subprocess
import zlib

os.chdir(os.path.join(os.path.dirname(os.path.abspath(__file__)), "..", ".."))

ALARM = (0xFF, 0x33, 0x55)
BRASS = (0xE2, 0xB6, 0x59)


class Photo:
    """An exhibit's board after some steps, which may use the helpers in knots.tests."""

    def __init__(self, exhibit, side, steps):
        name = f"colors-{exhibit}"
        line = (
            f'tab = open_tab("/?puzzle={exhibit}"); tab.set_reduced_motion(true); {steps}; '
            f'wait(1s); tab.screenshot("{name}"); tab.bounding_box(css(".board"))'
        )
        run = subprocess.run(["stet", "eval", "site/src/knots.stet", line], capture_output=True, text=True)
        box = re.search(r"BoundingBox \{ x: ([\d.]+), y: ([\d.]+), width: ([\d.]+)", run.stdout)
        assert box, run.stdout + run.stderr
        self.left, self.top, width = map(float, box.groups())
        self.scale = width / (side * 100 + 104)
        self.rows = read_png(f"tmp/screenshots/{name}.png")

    def color_at(self, x, y):
        """The point is in the drawing's units, where a cell is 100 wide and the margin is 52."""
        column, row = int(self.left + (x + 52) * self.scale), int(self.top + (y + 52) * self.scale)
        return tuple(self.rows[row][3 * column : 3 * column + 3])


def read_png(path):
    """Returns the picture's rows, with a red, a green and a blue byte for each pixel."""
    with open(path, "rb") as file:
        png = file.read()
    width, height, depth, kind, _, _, interlace = struct.unpack(">IIBBBBB", png[16:29])
    assert (depth, kind, interlace) == (8, 2, 0), "a screenshot is plain 8-bit RGB"

    packed, at = b"", 8
    while at < len(png):
        size, tag = struct.unpack(">I4s", png[at : at + 8])
        if tag == b"IDAT":
            packed += png[at + 8 : at + 8 + size]
        at += size + 12

    # Each row begins with its filter, which guesses a byte from those left, above and above left.
    filters = [
        lambda a, b, c: 0,
        lambda a, b, c: a,
        lambda a, b, c: b,
        lambda a, b, c: (a + b) // 2,
        lambda a, b, c: min((a, b, c), key=lambda it: abs(a + b - c - it)),
    ]
    data, stride = zlib.decompress(packed), 3 * width + 1
    rows, above = [], bytes(3 * width + 3)
    for start in range(0, height * stride, stride):
        guess, row = filters[data[start]], bytearray(3)
        for i, byte in enumerate(data[start + 1 : start + stride]):
            row.append((byte + guess(row[i], above[i + 3], above[i])) % 256)
        rows.append(row[3:])
        above = row
    return rows


def middle_of(cell):
    return (ord(cell[0]) - ord("A")) * 100 + 50, (int(cell[1]) - 1) * 100 + 50


def check_shades():
    photo = Photo(1, 4, 'tab.press_in("C2, blank", "b"); tab.press_in("B1, blank", "w")')

    # A little left of its middle, a cell is clear of any glass or arrow.
    def face(cell):
        x, y = middle_of(cell)
        return photo.color_at(x - 16, y)

    assert face("C2") == face("D1") and max(face("C2")) < 40, f"black looks like {face('C2')}"
    assert face("B1") == face("A1") and min(face("B1")) > 215, f"white looks like {face('B1')}"
    assert all(70 < it < 185 for it in face("C1")), f"blank looks like {face('C1')}"


def check_trial_shades():
    photo = Photo(1, 4, 'tab.press("s"); tab.press_in("C2, blank", "b"); tab.press_in("B1, blank", "w")')

    def color(cell, right, down):
        x, y = middle_of(cell)
        return photo.color_at(x + right, y + down)

    # Inside its diamond and out, a trial shade looks like a given. The diamond is the other shade.
    for tried, same, other in [("C2", "D1", "A1"), ("B1", "A1", "D1")]:
        assert color(tried, -16, 0) == color(tried, -34, -14) == color(same, -16, 0), f"{tried} has the wrong face"
        assert color(tried, -20, -7) == color(other, -16, 0), f"{tried} has no diamond"


def check_circle():
    photo = Photo(13, 7, "draw_circle_of_six(tab)")

    # A bead or a rope may cover part of a side, so each side is tried in two places.
    def red_sides(cell):
        x, y = middle_of(cell)
        return sum(
            any(photo.color_at(x + 44 * dx + along * dy, y + 44 * dy + along * dx) == ALARM for along in (-28, 28))
            for dx, dy in [(1, 0), (0, 1), (-1, 0), (0, -1)]
        )

    cells = [column + row for column in "ABCDEFG" for row in "1234567"]
    outlined = [cell for cell in cells if red_sides(cell) == 4]
    assert outlined == ["C4", "D3", "E5", "E6", "F5", "F6"], f"the cells outlined in red are {outlined}"

    # The circle runs by Pearl's number and Lemon's, and none of its red is on their discs.
    for name, x, y in [("Pearl", 500, 400), ("Lemon", 200, 300)]:
        disc = [photo.color_at(x + dx, y + dy) for dx in range(-17, 18) for dy in range(-17, 18) if math.hypot(dx, dy) < 17]
        assert ALARM not in disc, f"the circle covers {name}'s number"

    # Each rope curves from one cell to the other, toward a point that was worked out by hand.
    for front, pull, back in [
        ("E5", (500, 450), "F5"),
        ("D3", (406, 394), "F5"),
        ("D3", (300, 300), "C4"),
        ("C4", (306, 494), "E6"),
        ("E6", (500, 550), "F6"),
        ("E5", (448, 552), "F6"),
    ]:
        for t in (0.15, 0.25, 0.75, 0.85):
            sides = [photo.color_at(*it) for it in beside_curve(middle_of(front), pull, middle_of(back), t)]
            assert ALARM in sides, f"the rope from {front} to {back} looks like {sides}"


def check_chosen_name():
    photo = Photo(18, 7, 'tab.press_in(css(".number-badge[data-gem=lime]"), "enter")')
    assert BRASS in [photo.color_at(x, 100) for x in range(228, 234)], "Lime's number has no focus ring"

    # The name is lime on ink. A white edge or a brass ring across it would be at least as red as green.
    name = [photo.color_at(x, y) for x in range(178, 223) for y in range(46, 66)]
    assert any(green > 200 for _, green, _ in name), "Lime's name isn't above its number"
    assert all(red < green for red, green, _ in name), "something is drawn over Lime's name"


def beside_curve(start, pull, end, t):
    """The points on each side of a rope, past its white dashes and within its glow."""
    x, y = ((1 - t) ** 2 * a + 2 * t * (1 - t) * b + t * t * c for a, b, c in zip(start, pull, end))
    dx, dy = ((1 - t) * (b - a) + t * (c - b) for a, b, c in zip(start, pull, end))
    step = 4 / math.hypot(dx, dy)
    return [(x - dy * step, y + dx * step), (x + dy * step, y - dx * step)]


check_shades()
check_trial_shades()
check_circle()
check_chosen_name()
