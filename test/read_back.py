#!/usr/bin/env python3
"""Reads finished pages as a pupil would, and checks that their parts agree.

It plays the animation, measures the riders' places on Figure 2 at each second of the clock, and
works out from those alone what Figure 1, the key and the answers ought to say.
"""
import functools
import math
import os
import re
import subprocess
import xml.etree.ElementTree as ElementTree

SVG = "{http://www.w3.org/2000/svg}"
LANE_ENDS = [0, 39, 80, 126, 169, 214, 261, 304, 350, 403]  # in yards
PIXELS_PER_YARD = 4


def numbers(text):
    return [float(number) for number in re.findall(r"-?[\d.]+", text)]


def points(text):
    flat = numbers(text)
    return list(zip(flat[::2], flat[1::2]))


def words(element):
    return " ".join("".join(text.itertext()) for text in element.iter(SVG + "text"))


def times(count):
    return {1: "once", 2: "twice"}.get(count, f"{count} times")


@functools.cache
def track(group):
    animation = group[0]
    key_times = numbers(animation.get("keyTimes"))
    values = [numbers(value) for value in animation.get("values").split(";")]
    assert len(key_times) == len(values) and key_times == sorted(key_times)
    assert key_times[0] == 0 and key_times[-1] == 1
    return key_times, values


def value_at(group, time):
    """A value that's changing has a key at every second, so the latest key is enough."""
    return [value for key, value in zip(*track(group)) if key <= time][-1]


def line_at(parent, time):
    (line,) = [words(group) for group in parent.findall(SVG + "g") if value_at(group, time) == [1]]
    return line


class Page:
    def __init__(self, arguments):
        self.root = ElementTree.fromstring(subprocess.check_output([os.environ["PROGRAM"], *arguments]))
        self.text = words(self.root)
        self.clock = [
            next(key for key, value in zip(*track(group)) if value == [1]) for group in self.one("clock")
        ]
        self.commentaries = self.all("commentary")
        self.names = [line_at(it, 0).split()[0] for it in self.commentaries]
        self.doings = [[line_at(it, time) for time in self.clock] for it in self.commentaries]
        self.pixels = [[value_at(it[0], time) for time in self.clock] for it in self.all("rider")]

        curve = points(self.one("way-home").get("d"))
        self.milestones = {}
        for lane, (begin, end) in enumerate(zip(LANE_ENDS, LANE_ENDS[1:])):
            for yard in range(begin, end + 4 if end == LANE_ENDS[-1] else end):
                t = (yard - begin) / (end - begin)
                self.milestones[yard] = [
                    (1 - t) ** 2 * a + 2 * t * (1 - t) * b + t * t * c
                    for a, b, c in zip(*curve[2 * lane : 2 * lane + 3])
                ]
        ends = points(self.one("wrong-branches").get("d"))
        self.branches = list(zip(LANE_ENDS[1:], ends[::2], ends[1::2]))
        self.shore = points(self.one("pond").get("d"))[::3]
        self.places = [[self.place(at) for at in rider] for rider in self.pixels]

    def one(self, name):
        (element,) = self.root.findall(f".//*[@id='{name}']")
        return element

    def all(self, name):
        return self.root.findall(f".//*[@class='{name}']")

    def place(self, at):
        """Yards along the way home, and yards down a slipway."""
        for yard, stone in self.milestones.items():
            if math.dist(at, stone) < 0.2:
                return yard, 0
        yard, fork, end = min(self.branches, key=lambda branch: math.dist(at, branch[2]))
        along = sum((a - f) * (e - f) for a, f, e in zip(at, fork, end)) / math.dist(fork, end)
        return yard, round(along / PIXELS_PER_YARD)

    def is_in_pond(self, at):
        return all(
            (b[0] - a[0]) * (at[1] - a[1]) > (b[1] - a[1]) * (at[0] - a[0])
            for a, b in zip(self.shore, self.shore[1:])
        )

    def expect(self, phrase):
        assert phrase in self.text, phrase


def check_figure_1(page):
    visibility = int(re.search(r"see beyond (\d+) yards", page.text)[1])
    fading = page.one("dots")[0]
    moving = fading[1]
    scaling = moving[1]
    for second, time in enumerate(page.clock):
        line = line_at(page.one("sighting"), time)
        me = page.names.index(line.split()[0])
        (my_yard, my_slip), (yard, slip) = page.places[me][second], page.places[1 - me][second]
        doings = [page.doings[rider][second] for rider in (me, 1 - me)]
        gap = yard + slip - my_yard - my_slip
        is_same_way = yard == my_yard if my_slip else yard >= my_yard
        is_turned_away = any("going back" in it or "in the pond" in it for it in doings)
        sees_dots = is_same_way and not is_turned_away and 0 < gap <= visibility

        assert (value_at(fading, time)[0] > 0) == sees_dots == ("dots" in line), second
        is_duck_shown = any(value_at(group, time) == [1] for group in page.one("duck-met"))
        assert is_duck_shown == any("in the pond" in it for it in doings) == ("duck" in line), second
        if sees_dots:
            assert round(440 / value_at(scaling, time)[0]) - 5 == gap, second
            is_bobbing = value_at(scaling[1], time) == [1]
            assert is_bobbing == ("signpost" not in doings[1]) == ("still" not in line), second
            swing = value_at(moving, time)[0] - 170
            assert (swing < 0, swing > 0) == ("left" in line, "right" in line), second


def check_the_lead(page):
    leads = [(a[0] - a[1]) - (b[0] - b[1]) for a, b in zip(*page.places)]
    reversals, leader = [], 1
    for second, lead in enumerate(leads):
        if lead * leader < 0:
            leader = -leader
            reversals.append(second)

    keys = [re.match(r"(\w) .*?, (\d+) s\.", words(key)) for key in page.all("key")]
    assert [int(key[2]) for key in keys] == reversals
    assert [key[1] for key in keys] == [words(arrow) for arrow in page.all("arrow")]
    page.expect(f"the lead changes hands {times(len(reversals))}.")
    if leads[-1] == 0:
        page.expect("this is no help, as it was a dead heat.")
    else:
        page.expect(f"so {page.names[leads[-1] < 0]} won. The margin was {abs(leads[-1])} yard")


def check_the_pond(page):
    splashes, detours = [], []
    for rider, name in enumerate(page.names):
        pixels, slips = page.pixels[rider], [slip for _, slip in page.places[rider]]
        detours.append(f"{name} {sum(abs(b - a) for a, b in zip(slips, slips[1:]))} yards")
        entries = [second for second in range(1, len(slips)) if slips[second - 1] < slips[second] == 20]
        splashes += [(second, rider) for second in entries]
        assert (f"Why is {name} wet?" in page.text) == bool(entries)
        for second, doing in enumerate(page.doings[rider]):
            if "in the pond" in doing:
                assert page.is_in_pond(pixels[second])
            if "by hand" in doing:
                assert pixels[second + 1] == pixels[second] and not page.is_in_pond(pixels[second])

    splashes.sort()
    page.expect(" and ".join(detours) + ".")
    assert [(numbers(it.get("transform")), words(it)) for it in page.all("splash")] == [
        (page.pixels[rider][second], f"Splash ({page.names[rider]})") for second, rider in splashes
    ]
    if not splashes:
        return page.expect("Why is nobody wet?")

    second, victim = splashes[0]
    page.expect(f"{page.names[victim]} finds it in {second} seconds.")
    page.expect(f"the duck is interrupted {times(len(splashes))}.")
    bank = (page.places[victim][second][0], 12)
    seconds_stood = page.places[1 - victim].count(bank) - 1
    page.expect(f"{page.names[1 - victim]} turns the pedals for {seconds_stood} second")


def check_the_table(page, evenings):
    rows = [
        [int(text.text.replace(",", "")) for text in row.findall(SVG + "text")[3:]]
        for row in page.all("standing")
    ]
    won, _, lost, ducked_others, got_wet, scores = zip(*rows)
    assert all(sum(row[:3]) == 14 * evenings and row[5] == 2 * row[0] + row[1] for row in rows)
    assert sum(won) == sum(lost) and sum(ducked_others) == sum(got_wet)
    assert len(rows) == 8 and list(scores) == sorted(scores, reverse=True)


# Seed 165 is the default, 892 has four splashes and 74 has none.
leagues = [(165, 20), (892, 20), (74, 20)] + [(seed, 1 + seed % 3) for seed in range(40)]
for seed, evenings in leagues:
    print(f"--seed {seed} --evenings {evenings}")
    page = Page(["--seed", str(seed), "--evenings", str(evenings)])
    check_figure_1(page)
    check_the_lead(page)
    check_the_pond(page)
    check_the_table(page, evenings)
