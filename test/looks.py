#!/usr/bin/env python3
# Draws a puzzle and its key in a browser, and finds each shape's ink by drawing the page again
# without it. Every shape has to stand out, even in black and white, and stay where it belongs.
import base64
import collections
import copy
import json
import os
import pathlib
import re
import shutil
import subprocess
import sys
import xml.etree.ElementTree as xml

from pages import cell, group, make, placing

PAGE_MARGIN = 10

# Out of 255 shades of gray, how far a shape has to differ from what's under it.
LINE_CONTRAST, MARK_CONTRAST = 60, 110

# For each layer of marks, how much of a square's width or height one has to take up.
LEAST_SPAN = {"numbers": 0.3, "highlights": 0.6, "arrows": 0.4, "crosses": 0.1}

Ink = collections.namedtuple("Ink", "left top right bottom contrast")

# Prints an Ink for how each picture differs from the first.
COMPARE = """<script>onload = () => {
  const [whole, ...others] = document.images, {width, height} = whole
  const pen = new OffscreenCanvas(width, height).getContext("2d", {willReadFrequently: true})
  const paint = image => {
    pen.clearRect(0, 0, width, height)
    pen.drawImage(image, 0, 0)
    return pen.getImageData(0, 0, width, height).data
  }
  const gray = (pixels, at) => 0.3 * pixels[4 * at] + 0.59 * pixels[4 * at + 1] + 0.11 * pixels[4 * at + 2]
  const full = paint(whole)
  document.body.textContent = JSON.stringify(others.map(image => {
    const without = paint(image)
    let left = width, top = height, right = 0, bottom = 0, contrast = 0
    for (let at = 0; at < width * height; at++) {
      const change = Math.abs(gray(full, at) - gray(without, at))
      if (change < 16) continue
      const x = at % width, y = Math.floor(at / width)
      left = Math.min(left, x), right = Math.max(right, x + 1)
      top = Math.min(top, y), bottom = Math.max(bottom, y + 1)
      contrast = Math.max(contrast, change)
    }
    return [left, top, right, bottom, contrast]
  }))
}</script>"""


def picture(page, hidden=None):
    shown = copy.deepcopy(page)
    for shape, twin in zip(page.iter(), shown.iter()):
        if shape is hidden:
            twin.set("display", "none")
    return f"<img src='data:image/svg+xml;base64,{base64.b64encode(xml.tostring(shown)).decode()}'>"


def measure(browser, page, shapes):
    html = pathlib.Path("compare.html").resolve()
    html.write_text(COMPARE + picture(page) + "".join(picture(page, shape) for shape in shapes))

    # The browser only opens this script's own file, and its sandbox can't start in a container.
    options = ["--headless", "--no-sandbox", "--disable-gpu", f"--user-data-dir={html.parent}/profile"]
    command = [browser, *options, "--dump-dom", html.as_uri()]
    dom = subprocess.run(command, capture_output=True, text=True, check=True, timeout=120).stdout
    return [Ink(*ink) for ink in json.loads(re.search(r"<body>(.*)</body>", dom, re.S)[1])]


# Returns the column and the row that the other tests read a mark as being in.
def cell_of(mark):
    place = mark.get("transform") or f"{mark.get('x') or mark.get('cx')} {mark.get('y') or mark.get('cy')}"
    return [cell(coordinate) for coordinate in re.findall(r"\d+", place)[:2]]


# Returns the names of the layers that it checked.
def check_shapes(browser, page):
    left, top, scale = placing(page)
    pitch = 100 * scale
    width, height = int(page.get("width")), int(page.get("height"))

    layers = {shape: layer.get("id") for layer in page.findall(".//*[@id]") for shape in layer}
    layers |= {line: "heading" for line in page.findall("{*}text")}
    for (shape, layer), ink in zip(layers.items(), measure(browser, page, layers), strict=True):
        what = (layer, shape.attrib, shape.text, ink)
        assert ink.contrast >= (LINE_CONTRAST if layer in ["boxes", "grid"] else MARK_CONTRAST), what
        assert PAGE_MARGIN <= ink.left and ink.right <= width - PAGE_MARGIN, what
        assert PAGE_MARGIN <= ink.top and ink.bottom <= height - PAGE_MARGIN, what
        if layer in LEAST_SPAN:
            column, row = cell_of(shape)
            x, y = left + (column + 1) * pitch, top + (row + 1) * pitch
            assert x < ink.left and ink.right < x + pitch and y < ink.top and ink.bottom < y + pitch, what
            assert max(ink.right - ink.left, ink.bottom - ink.top) >= LEAST_SPAN[layer] * pitch, what

    return set(layers.values())


# The given box has to be darker than any other, and wider for its outline.
def check_given_box(browser, page, column, row):
    boxes = list(group(page, "boxes"))
    inks = measure(browser, page, boxes)
    given = inks.pop([cell_of(box) for box in boxes].index([column, row]))
    assert given.contrast >= max(ink.contrast for ink in inks) + LINE_CONTRAST, given
    assert given.right - given.left >= max(ink.right - ink.left for ink in inks) + 2, given


def check_pages(browser, made, key_says):
    assert key_says in "".join(made.key.itertext())
    on_both = {"heading", "boxes", "grid", "numbers", "caption"}
    assert check_shapes(browser, made.puzzle) == on_both | ({"arrows"} if made.given_line else set())
    assert check_shapes(browser, made.key) == on_both | {"highlights", "arrows", "crosses"}


browser = shutil.which("chromium") or shutil.which("chromium-browser") or shutil.which("google-chrome")
if not browser:
    pathlib.Path(os.environ["SKIP_FILE"]).write_text("there's no Chromium to draw the pages")
    sys.exit()

# Two numbers on a diagonal take the longest caption.
check_pages(browser, make(6, "hard", seed=0), key_says="their diagonal")

helped = make(6, "hard", seed=11, given="left3")
check_pages(browser, helped, key_says="The given arrow")
for page in [helped.puzzle, helped.key]:
    check_given_box(browser, page, column=-1, row=2)  # That's left3.
