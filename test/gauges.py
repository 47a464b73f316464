#!/usr/bin/env python3
# Checks the pixels that Chromium paints for the two gauges, which a page test can't read.
import re
import struct
import subprocess
import sys
import zlib

# Each is a limit and a window's width. The gauges are longest in a window just under 1160 px.
CASES = [(0, 1280), (1, 1280), (2, 1280), (600, 1280), (99_999, 1280), (0, 1150), (4, 1150)]

# Sets both limits on a blank day of one's own, takes a picture, and prints where the bars are.
STEPS = (
    'tab = open_editor(); tab.resize({1}, 800); tab.type("Water allowance (ML)", "{0}"); '
    'tab.type("Waiting limit (min)", "{0}"); tab.click("Done"); test_tabs.wait(1s); '
    'tab.screenshot("gauges-{0}-{1}"); tab.bounding_boxes(css("#totals .track"))\n'
)


# Returns each pixel's level of green, by rows. That's enough to tell the page's shades apart.
def read_greens(path):
    with open(path, "rb") as file:
        png = file.read()
    width, height, depth, kind = struct.unpack(">IIBB", png[16:26])
    assert depth == 8 and kind in (2, 6), "expected an 8-bit color picture"
    at, packed = 8, b""
    while at < len(png):
        size, name = struct.unpack(">I4s", png[at : at + 8])
        if name == b"IDAT":
            packed += png[at + 8 : at + 8 + size]
        at += size + 12

    data, step = zlib.decompress(packed), 3 if kind == 2 else 4
    stride, rows = 1 + width * step, [[0] * width]
    for start in range(0, height * stride, stride):
        row, left, corner = [], 0, 0
        for byte, up in zip(data[start + 2 : start + stride : step], rows[-1]):
            paeth = min((left, up, corner), key=lambda near: abs(left + up - corner - near))
            left = (byte + (0, left, up, (left + up) // 2, paeth)[data[start]]) % 256
            corner = up
            row.append(left)
        rows.append(row)
    return rows[1:]


# Across its middle, an empty gauge is the panel, a plain bar and the panel, with one thin dark mark.
def faults(row, left, width, limit):
    mark = left + round(width * limit / max(1, limit + limit // 4))
    panel, bar = row[left - 8], row[left + width // 2]
    if min(row[mark - 2 : mark + 2]) > 64:
        yield "has no sharp mark at its limit"
    for x in range(left - 8, left + width + 8):
        is_edge = min(abs(x - left), abs(x - left - width)) <= 1 or abs(x - mark) <= 2
        if not is_edge and row[x] != (bar if left < x < left + width else panel):
            yield f"is smeared at {x - left} px from its left end"
            return


found = []
for limit, window in CASES:
    command = ["stet", "eval", "site/src/day_editor.stet"]
    steps = STEPS.format(limit, window)
    run = subprocess.run(command, input=steps, capture_output=True, text=True)
    bars = re.findall(r"x: ([\d.]+), y: ([\d.]+), width: ([\d.]+)", run.stdout)
    assert len(bars) == 2, run.stdout + run.stderr
    rows = read_greens(f"tmp/screenshots/gauges-{limit}-{window}.png")
    for name, bar in zip(["water", "waiting"], bars):
        left, top, width = (round(float(figure)) for figure in bar)
        for fault in faults(rows[top + 5], left, width, limit):
            found.append(f"At 0 of {limit} and {window} px, the {name} gauge {fault}.")

sys.exit("\n".join(found) or None)
