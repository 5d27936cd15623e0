#!/usr/bin/env python3
"""Measures where Chromium draws each character, on pages whose names are written from right to left."""
import sys

sys.dont_write_bytecode = True
from browser import chromium, make_page

ROGUE = "follows always; tricks always"

# For each text element, each of its characters that takes up room, with the x of its middle.
LINES = """[...document.querySelectorAll('text')].map(text => {
    const drawn = [], nodes = document.createTreeWalker(text, NodeFilter.SHOW_TEXT), range = new Range()
    while (nodes.nextNode()) {
        for (const { 0: character, index } of nodes.currentNode.data.matchAll(/[^\\s\\p{Cf}]/gu)) {
            range.setStart(nodes.currentNode, index)
            range.setEnd(nodes.currentNode, index + character.length)
            const { left, right } = range.getBoundingClientRect()
            drawn.push([character, (left + right) / 2])
        }
    }
    return drawn
})"""


def check_answer_7(tab, first, second):
    tab.open(make_page(habits={first: ROGUE, second: ROGUE}))
    seen = ["".join(character for character, _ in sorted(line, key=lambda it: it[1])) for line in tab.evaluate(LINES)]
    assert f"{first[::-1]}112yardsand{second[::-1]}144yards." in seen, [it for it in seen if "144" in it]


with chromium() as tab:
    check_answer_7(tab, "محمد", "فاطمة")
    check_answer_7(tab, "דוד", "שרה")
