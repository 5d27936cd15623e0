#!/usr/bin/env python3
"""Measures where Chromium draws each character, on pages whose names are written from right to left."""
import random
import re
import sys
import unicodedata

sys.dont_write_bytecode = True
from browser import chromium
from program import save_page

ROGUE = "follows always; tricks always"

# Letters of several scripts, and what else may come with a pasted name: digits,
# punctuation, direction marks, halves of embeddings, overrides and isolates, and paragraph separators.
LETTERS = "אבגדשمحفطܐހߊ𞤀𐤀ﺏﬠЖλ花"
EXTRAS = "1١۱!(-\u200e\u200f\u061c\u202a\u202b\u202c\u202d\u202e\u2066\u2067\u2068\u2069\u2028\u2029"

# For each text element, each of its characters that takes up room, with the x of its middle.
LINES = """[...document.querySelectorAll('text')].map(text => {
    const drawn = [], nodes = document.createTreeWalker(text, NodeFilter.SHOW_TEXT), range = new Range()
    while (nodes.nextNode()) {
        for (const { 0: character, index } of nodes.currentNode.data.matchAll(/[^\\s\\p{Cf}]/gu)) {
            range.setStart(nodes.currentNode, index)
            range.setEnd(nodes.currentNode, index + character.length)
            const { left, right } = range.getBoundingClientRect()
            drawn.push([character, (left + right) / 2])
        }
    }
    return drawn
})"""


def check_answer_7(tab, first, second):
    tab.open(save_page(habits={first: ROGUE, second: ROGUE}))
    seen = ["".join(character for character, _ in sorted(line, key=lambda it: it[1])) for line in tab.evaluate(LINES)]
    assert f"{first[::-1]}112yardsand{second[::-1]}144yards." in seen, [it for it in seen if "144" in it]


def visible(name):
    return "".join(it for it in name if not it.isspace() and unicodedata.category(it) != "Cf")


def check_every_line(tab, seed, names):
    """Each name is in one piece, and the names and all the other characters go from left to right."""
    print(seed, ascii(names))
    habits = dict(zip(names, [ROGUE, ROGUE, "follows never; tricks always"]))
    tab.open(save_page(["--seed", str(seed), "--evenings", "2"], habits))
    pieces = {visible(piece) for name in names for piece in (name, name.split(" ")[-1])}
    tokens = "|".join([*map(re.escape, sorted(pieces, key=len, reverse=True)), "."])
    for line in tab.evaluate(LINES):
        text = "".join(character for character, _ in line)
        if text.startswith("Follows"):
            continue  # A habit has two lines in one element, and no name.
        spans = [[x for _, x in line[slice(*token.span())]] for token in re.finditer(tokens, text)]
        assert all(max(a) <= min(b) for a, b in zip(spans, spans[1:])), text
        assert not set(LETTERS) & set(re.sub(tokens.removesuffix("|."), "", text)), text


def any_names(rng):
    """Each has a letter of its own, so that no name is part of another."""
    def word(letter):
        characters = [letter, letter, *rng.choices(EXTRAS, k=rng.randrange(4))]
        return "".join(rng.sample(characters, len(characters)))

    return [" ".join(word(letter) for _ in range(rng.randint(1, 3))) for letter in rng.sample(LETTERS, rng.randint(2, 3))]


with chromium() as tab:
    check_answer_7(tab, "محمد", "فاطمة")
    check_answer_7(tab, "דוד", "שרה")
    for seed in range(10):
        check_every_line(tab, seed, ["محمد ف ط ف ط ف ط ف ط حمد", "א ב ג ד א ב ג ד א ב ג דש"])
    for seed in range(150):
        check_every_line(tab, seed, any_names(random.Random(seed)))
