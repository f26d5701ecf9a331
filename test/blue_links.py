#!/usr/bin/env python3
"""Looks for blue in pictures of Present, since a page test can only read a canvas's colors."""
import json
import re
import struct
import subprocess
import sys
import zlib

# In each case, @ is where the link goes. One without it has to stay gray.
EVERYDAY = [
    "text @",
    "list @",
    "divider @",
    "space height 30 @",
    "row @\n image\n image",
    'column @\n field\n button "Go" primary',
    "text",
]

# Labels with little or nothing to color, and contents that could hide what's around them.
LABELS = ['"Go"', '"1"', '""', '" "', '"."', '"😀"', '"1️⃣"']
CONTENTS = ["", "\n text", "\n image height 20", '\n tag "New" primary grow']

# The link sticks out of a part with a max, and the image is drawn over it.
COVERED = ["row gap 0\n column max 1\n  row nostack\n   avatar\n   link @\n image height 40"]

MARGIN = 6  # How far outside a part its blue may be. The parts are 16 px apart.
ENOUGH = 20  # Fewer blue pixels than this would be missed.


def every_kind():
    with open("site/src/kinds.stet", encoding="utf-8") as file:
        kinds = re.findall(r"^  (\w+) +\| (true|false) ", file.read(), re.MULTILINE)
    assert kinds, "the table of kinds wasn't found"

    for kind, holds in kinds:
        # The second is tiny, and the third is flagged.
        yield from (f"{kind} {option} @" for option in ["primary", "width 1", "width 350"])
        if holds == "true":
            yield from (f"{kind} pad 0 @{inside}" for inside in CONTENTS)
        else:
            yield from (f"{kind} {label} height 1 @" for label in LABELS)
        yield f"column gap 0\n image height 8\n {kind} height 1 @\n image height 8"


def present(cases, link):
    """Gives each case's box and its number of blue pixels, on a phone's screen at full size."""
    outline = "screen A\n" + "\n".join(cases).replace("@", link)
    steps = [
        f"tab = open_with({json.dumps(outline, ensure_ascii=False)})",
        'tab.click("Phone")',
        'tab.click("Present")',
        'tab.resize(480, 300 + tab.bounding_box(css("#main")).height.to_int_clamped(0, 8000))',
        'tab.screenshot("blue-links")',
        'boxes = tab.bounding_boxes(css("#main > .drawing > .part > .part"))',
        'for it in boxes { Console.print("box {it.x} {it.y} {it.width} {it.height}") }',
    ]
    printed = subprocess.check_output(
        ["stet", "eval", "site/src/sketch.stet", "--for", "2m", "-v"],
        input="; ".join(steps),
        encoding="utf-8",
    )
    found = re.findall(r"box ([\d.]+) ([\d.]+) ([\d.]+) ([\d.]+)", printed)
    assert len(found) == len(cases), printed
    boxes = [[float(number) for number in box] for box in found]
    rows = read_png("tmp/screenshots/blue-links.png")
    return [(box, count_blue(rows, *map(round, box))) for box in boxes]


def count_blue(rows, x, y, width, height):
    assert y + height + MARGIN < len(rows), "the cases don't fit in the picture"
    return sum(
        blue - max(red, green) > 60
        for row in rows[y - MARGIN : y + height + MARGIN]
        for red, green, blue in row[x - MARGIN : x + width + MARGIN]
    )


def read_png(path):
    with open(path, "rb") as file:
        data = file.read()
    width, height, depth, color = struct.unpack(">IIBB", data[16:26])
    step = {(8, 2): 3, (8, 6): 4}[depth, color]

    packed, at = b"", 8
    while at < len(data):
        size, name = struct.unpack(">I4s", data[at : at + 8])
        if name == b"IDAT":
            packed += data[at + 8 : at + 8 + size]
        at += size + 12

    filtered, stride = zlib.decompress(packed), 1 + width * step
    rows, above = [], bytes(step + width * step)
    for start in range(0, height * stride, stride):
        # Most rows only say that they're the same as the one above.
        if rows and filtered[start] in (2, 4) and not any(filtered[start + 1 : start + stride]):
            rows.append(rows[-1])
            continue

        # A row begins with a pixel of zeros, for the first real one to be predicted from.
        row = bytearray(step) + filtered[start + 1 : start + stride]
        for i in range(step, len(row)):
            guess = predict(filtered[start], row[i - step], above[i], above[i - step])
            row[i] = (row[i] + guess) % 256
        rows.append(list(zip(row[step::step], row[step + 1 :: step], row[step + 2 :: step])))
        above = row
    return rows


def predict(method, left, up, corner):
    if method < 4:
        return (0, left, up, (left + up) // 2)[method]
    if up == corner:
        return left  # The next line would say the same, but slowly.
    return min(left, up, corner, key=lambda near: abs(left + up - corner - near))


def faults_in(cases):
    plain, linked = present(cases, ""), present(cases, "-> A")
    for case, (plain_box, plain_blue), (box, blue) in zip(cases, plain, linked):
        if box != plain_box:
            yield f"{case!r} moves from {plain_box} to {box} when there are links"
        if plain_blue or ("@" not in case and blue):
            yield f"{case!r} shows blue without a link"
        if "@" in case and blue < ENOUGH:
            yield f"{case!r} has a link, but only {blue} blue pixels"


# A picture can be at most 8000 px tall, so it takes two.
all_cases = EVERYDAY + COVERED + list(every_kind())
half = len(all_cases) // 2
faults = [*faults_in(all_cases[:half]), *faults_in(all_cases[half:])]
sys.exit("\n".join(faults) or 0)
