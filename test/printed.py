#!/usr/bin/env python3
"""Prints pages from Chromium on upright paper, and measures which part of the page is on each sheet."""
import collections
import re
import sys
import zlib

sys.dont_write_bytecode = True
from browser import chromium
from program import save_page

PAPERS = {"Letter": (8.5, 11), "A4": (8.27, 11.69)}  # in inches
MARGIN_INCHES = 0.4
SMALLEST_POINTS = 5.5  # for the type of the table and the answers, which is 16 pixels on screen

# In the page's own pixels. Chromium rounds a sheet to whole pixels of the paper, each about two of these.
Box = collections.namedtuple("Box", "left top right bottom")
ROUNDING = 2

TEXTS = """[...document.querySelectorAll('text')].map(text => {
    const { left, top, right, bottom } = text.getBoundingClientRect()
    return [text.textContent, [left, top, right, bottom]]
})"""


def sheets(pdf, width, height):
    """The part of the page on each sheet. Chromium clips to the margins, and then places the page's background."""
    opening = rf"\S+ 0 0 \S+ 0 \S+ cm q (\S+) (\S+) (\S+) (\S+) re W\* n q (\S+) 0 0 (\S+) (\S+) (\S+) cm [^Q]* 0 0 {width} {height} re f"
    for number in re.findall(rb"/Contents (\d+) 0 R", pdf):
        stream = re.search(rb"\n%b 0 obj.*?stream\n(.*)" % number, pdf, re.DOTALL)[1]
        drawing = " ".join(zlib.decompressobj().decompress(stream).decode("latin-1").split())
        found = re.match(opening, drawing)
        assert found, f"a sheet has none of the page: {drawing[:200]}"
        x, y, across, down, x_scale, y_scale, page_x, page_y = map(float, found.groups())
        left, top = (x - page_x) / x_scale, (y - page_y) / y_scale
        yield Box(left, top, left + across / x_scale, top + down / y_scale)


def is_on(sheet, box):
    return (
        sheet.left <= box.left and box.right <= sheet.right
        and sheet.top - ROUNDING <= box.top and box.bottom <= sheet.bottom + ROUNDING
    )


def check_printing(tab, arguments, habits=None):
    """All of the page is on the paper, large enough to read, and no line is split between two sheets."""
    print(*arguments, f"{len(habits)} pupils" if habits else "")
    tab.open(save_page(arguments, habits))
    width, height = tab.evaluate("(({ width, height }) => [width, height])(document.rootElement.viewBox.baseVal)")
    on_screen = tab.evaluate("(({ width, height }) => [width, height])(document.rootElement.getBoundingClientRect())")
    assert on_screen == [width, height]

    texts = tab.evaluate(TEXTS)
    for paper, inches in PAPERS.items():
        printed = list(sheets(tab.print(inches), width, height))
        for text, box in texts:
            assert any(is_on(sheet, Box(*box)) for sheet in printed), (paper, text, box, printed)
        for sheet in printed:
            assert round(sheet.left) <= 0 and round(sheet.right) >= width, (paper, sheet)
            assert any(is_on(sheet, Box(*box)) for _, box in texts), (paper, "a sheet is blank")
            printed_points = (inches[0] - 2 * MARGIN_INCHES) * 72
            assert 16 * printed_points / (sheet.right - sheet.left) >= SMALLEST_POINTS, (paper, sheet)
        assert round(printed[0].top) <= 0 and round(printed[-1].bottom) >= height, (paper, printed)
        assert all(abs(b.top - a.bottom) <= ROUNDING for a, b in zip(printed, printed[1:])), (paper, printed)


def crowd(size):
    return {f"Pupil No.{n}": f"follows sulks {n}; tricks spare {n}" for n in range(1, size + 1)}


with chromium() as tab:
    check_printing(tab, ["--top", "3"])
    check_printing(tab, [])
    check_printing(tab, [], crowd(32))

    # Between them, these end the first sheet in the table, below it and among the exercises.
    for size in range(2, 33):
        check_printing(tab, ["--seed", str(size), "--evenings", "1"], crowd(size))
