#!/usr/bin/env python3
"""Has a browser measure the labels, since the other tests only know the program's own estimates."""
import html
import json
import os
import re
import shutil
import subprocess
import sys
import unicodedata

from fields import run, write_field

# Latin, Greek, Cyrillic, and common punctuation and signs.
RANGES = ["!~", "¡¬", "®ž", "ΑΡ", "Σώ", "Ёџ", "–—", "‘”", "†•", "‰‰", "™™", "←↓", "∞∞", "≤≥"]
CHARACTERS = [chr(code) for first, last in RANGES for code in range(ord(first), ord(last) + 1)]

# Lists each line of a label that isn't wholly inside the area that the label is cut off at, and each
# heading whose share isn't in one piece, from left to right.
MEASURE = """
const cut = [];
const lines = document.querySelectorAll(".stop text:not([text-anchor])");
for (const line of lines) {
  const box = line.getBBox();
  const area = line.closest(".label").viewBox.baseVal;
  const fits = box.x >= area.x && box.x + box.width <= area.x + area.width
    && box.y >= area.y && box.y + box.height <= area.y + area.height;
  if (!fits) cut.push(line.textContent);
}
const garbled = [];
for (const share of document.querySelectorAll(".stop tspan")) {
  const boxes = [...share.textContent].map((_, at) => share.getExtentOfChar(at));
  const follows = (box, at) => Math.abs(boxes[at].x + boxes[at].width - box.x) < 1;
  if (!boxes.slice(1).every(follows)) garbled.push(share.parentNode.textContent);
}
const pen = document.createElement("canvas").getContext("2d");
pen.font = "1000px " + document.querySelector("svg").getAttribute("font-family");
const has_font = Math.round(pen.measureText("Wi").width / 10) == 117;
document.body.textContent = JSON.stringify({cut, garbled, lines: lines.length, has_font});
"""


def skip(reason):
    with open(os.environ["SKIP_FILE"], "w") as file:
        file.write(reason)
    sys.exit(0)


def draw_chain(texts):
    """Draws one chain of papers, each with one of the texts as its authors and its title."""
    papers = ((number, number, text, text) for number, text in enumerate(texts))
    citations = ((number, number - 1) for number in range(1, len(texts)))
    write_field(["id", "year", "authors", "title"], papers, citations)
    run("--svg a.svg")
    with open("a.svg", encoding="utf-8") as svg:
        return svg.read()


def measure(svg):
    browser = shutil.which("chromium") or skip("Chromium isn't installed")
    with open("page.html", "w", encoding="utf-8") as page:
        page.write(f"<!doctype html><meta charset=utf-8><body>{svg}<script>{MEASURE}</script>")
    # Chromium's sandbox doesn't start as root, and the page is this script's own.
    options = "--headless --no-sandbox --user-data-dir=profile --dump-dom page.html"
    page = subprocess.run([browser, *options.split()], capture_output=True, check=True, timeout=100)
    return json.loads(html.unescape(re.search("<body>(.*)</body>", page.stdout.decode(), re.S)[1]))


# A character's effect on the order of its neighbors depends on its class, so try each pair of those.
classes = {unicodedata.bidirectional(chr(code)): chr(code) for code in range(0x2069, 0x1F, -1)}
pairs = [first + second for first in classes.values() for second in classes.values()]
measured = measure(draw_chain(["Smith", "محمد علي", *pairs]))
assert not measured["garbled"], ascii(measured["garbled"])

# No mix of characters is underestimated by more than a line of the worst one.
measured = measure(draw_chain([character * 200 for character in CHARACTERS]))
if not measured["has_font"]:
    skip("no font here has Helvetica's widths")
assert measured["lines"] == 3 * len(CHARACTERS), measured["lines"]
assert not measured["cut"], sorted({line[0] for line in measured["cut"]})
