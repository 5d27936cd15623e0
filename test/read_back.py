#!/usr/bin/env python3
"""Reads finished pages as a pupil would, and checks that their parts agree.

It plays the animation, measures the riders' places on Figure 2 at each second of the clock, and
works out from those what Figure 1, the commentary, the arrows, the key and the answers ought to say.
It also compares each page with the results for the same options, and with what --top leaves of both.
"""
import functools
import math
import random
import re
import string
import sys
import xml.etree.ElementTree as ElementTree

sys.dont_write_bytecode = True
from program import run, with_class

SVG = "{http://www.w3.org/2000/svg}"
LANE_ENDS = [0, 39, 80, 126, 169, 214, 261, 304, 350, 403]  # in yards
PIXELS_PER_YARD = 4
BANK_YARDS, WATER_YARDS = 12, 20  # down a slipway
COLORS = ["mustard", "teal"]  # of the riders from the gate and the shed
USUAL_NAMES = [
    "Trusting Tim", "Wary Wendy", "Once Bitten Brian", "Forgiving Fergus",
    "Tit-for-Tat Tessa", "Sly Sylvia", "Cynical Cyril", "Rotten Roderick",
]


def numbers(text):
    return [float(number) for number in re.findall(r"-?[\d.]+", text)]


def points(text):
    flat = numbers(text)
    return list(zip(flat[::2], flat[1::2]))


def words(element):
    return " ".join("".join(text.itertext()) for text in element.iter(SVG + "text"))


def paints(element):
    """The mustards and teals in a drawing, by name. Inks and papers have too little color to count."""
    found = set()
    for part in element.iter():
        for paint in (part.get("fill", ""), part.get("stroke", "")):
            if re.fullmatch(r"#\w{6}", paint):
                red, _, blue = bytes.fromhex(paint[1:])
                if abs(red - blue) > 64:
                    found.add("mustard" if red > blue else "teal")
    return found


def next_turning(yard):
    return min(end for end in LANE_ENDS[1:] if end >= yard)


def times(count):
    return {1: "once", 2: "twice"}.get(count, f"{count} times")


@functools.cache
def track(group):
    animation = group[0]
    key_times = numbers(animation.get("keyTimes"))
    values = [numbers(value) for value in animation.get("values").split(";")]
    assert len(key_times) == len(values) and key_times == sorted(key_times)
    assert key_times[0] == 0 and key_times[-1] == 1
    return key_times, values


def value_at(group, time):
    """A value that's changing has a key at every second, so the latest key is enough."""
    return [value for key, value in zip(*track(group)) if key <= time][-1]


def line_at(parent, time):
    (line,) = [words(group) for group in parent.findall(SVG + "g") if value_at(group, time) == [1]]
    return line


class Page:
    def __init__(self, arguments):
        self.source = run(arguments)
        self.root = ElementTree.fromstring(self.source)
        self.text = words(self.root)
        self.visibility = int(re.search(r"see beyond (\d+) yards", self.text)[1])
        self.clock = [
            next(key for key, value in zip(*track(group)) if value == [1]) for group in self.one("clock")
        ]
        self.commentaries = self.all("commentary")
        self.names = [line_at(it, 0).split()[0] for it in self.commentaries]
        self.doings = [[line_at(it, time) for time in self.clock] for it in self.commentaries]
        self.pixels = [[value_at(it[0], time) for time in self.clock] for it in self.all("rider")]

        curve = points(self.one("way-home").get("d"))
        self.milestones = {}
        for lane, (begin, end) in enumerate(zip(LANE_ENDS, LANE_ENDS[1:])):
            for yard in range(begin, end + 4 if end == LANE_ENDS[-1] else end):
                t = (yard - begin) / (end - begin)
                self.milestones[yard] = [
                    (1 - t) ** 2 * a + 2 * t * (1 - t) * b + t * t * c
                    for a, b, c in zip(*curve[2 * lane : 2 * lane + 3])
                ]
        ends = points(self.one("wrong-branches").get("d"))
        self.branches = list(zip(LANE_ENDS[1:], ends[::2], ends[1::2]))
        self.shore = points(self.one("pond").get("d"))[::3]
        self.places = [[self.place(at) for at in rider] for rider in self.pixels]
        self.leads = [(a[0] - a[1]) - (b[0] - b[1]) for a, b in zip(*self.places)]

        signs = [it for it in self.one("figure-2").findall(SVG + "text") if it.get("transform")]
        self.turning_names = {
            yard: min(signs, key=lambda sign: math.dist(fork, numbers(sign.get("transform")))).text
            for yard, fork, _ in self.branches
        }

    def one(self, name):
        (element,) = self.root.findall(f".//*[@id='{name}']")
        return element

    def all(self, name):
        return self.root.findall(f".//*[@class='{name}']")

    def above_the_table(self):
        return self.source[self.source.index("<g") : self.source.index("Table 1. ")]

    def place(self, at):
        """Yards along the way home, and yards down a slipway."""
        for yard, stone in self.milestones.items():
            if math.dist(at, stone) < 0.2:
                return yard, 0
        return self.place_on_branch(at)

    def place_on_branch(self, at):
        yard, fork, end = min(self.branches, key=lambda branch: math.dist(at, branch[2]))
        along = sum((a - f) * (e - f) for a, f, e in zip(at, fork, end)) / math.dist(fork, end)
        return yard, round(along / PIXELS_PER_YARD)

    def yard_beside(self, at, turning):
        """The yard of the lane up to this turning that something is drawn next to."""
        yard = min(range(turning + 1), key=lambda yard: math.dist(at, self.milestones[yard]))
        assert math.dist(at, self.milestones[yard]) < 25
        return yard

    def gropes_at(self, rider, turning):
        """Whether they get off and feel their way right up to this turning's signpost."""
        return any(
            place == (turning, 0) and "signpost" in doing
            for place, doing in zip(self.places[rider], self.doings[rider])
        )

    def yards_to_dots(self, me, second):
        """How far off the rival's reflectors are, if this rider can see them."""
        (my_yard, my_slip), (yard, slip) = self.places[me][second], self.places[1 - me][second]
        gap = yard + slip - my_yard - my_slip
        is_same_way = yard == my_yard if my_slip else yard >= my_yard
        is_turned_away = any("going back" in it[second] or "in the pond" in it[second] for it in self.doings)
        return gap if is_same_way and not is_turned_away and 0 < gap <= self.visibility else None

    def follower(self, second):
        """Whoever is being fooled, or else sees dots, or else is farther from home."""
        fooled = [me for me in (0, 1) if re.search("confidence|in the pond", self.doings[me][second])]
        seeing = [me for me in (0, 1) if self.yards_to_dots(me, second) is not None]
        return [*fooled, *seeing, 0 if self.leads[second] < 0 else 1][0]

    def bearing(self, me, second):
        """1 if the rival has gone right at the turning ahead, -1 if left, and otherwise 0."""
        (my_yard, my_slip), rival = self.places[me][second], self.places[1 - me][second]
        if my_slip or my_yard > LANE_ENDS[-2] or rival <= (next_turning(my_yard), 0):
            return 0
        turning = next_turning(my_yard)
        (ax, ay), (bx, by) = self.milestones[turning - 1], self.milestones[turning]
        x, y = self.milestones[turning + 1]
        if rival[1]:
            x, y = next(end for yard, _, end in self.branches if yard == turning)
        return 1 if (bx - ax) * (y - by) > (by - ay) * (x - bx) else -1

    def reversals(self):
        """Each second at which the lead changes hands, with the rider who loses it."""
        leader = 0
        for second, lead in enumerate(self.leads):
            if lead != 0 and (lead < 0) != leader:
                yield second, leader
                leader = 1 - leader

    def is_in_pond(self, at):
        return all(
            (b[0] - a[0]) * (at[1] - a[1]) > (b[1] - a[1]) * (at[0] - a[0])
            for a, b in zip(self.shore, self.shore[1:])
        )

    def expect(self, phrase):
        assert phrase in self.text, phrase


def check_the_timing(page):
    """Every part of the replay keeps one time, and a viewer that can't animate sees one second of it."""
    assert [words(group) for group in page.one("clock")] == [f"{n} s" for n in range(len(page.clock))]
    assert page.clock == sorted(set(page.clock))

    # The fixed artwork's own little loops have no keyTimes.
    groups = [it for it in page.root.iter(SVG + "g") if len(it) and it[0].get("keyTimes")]
    assert len({(group[0].get("dur"), group[0].get("repeatCount")) for group in groups}) == 1

    (still,) = [time for time, group in zip(page.clock, page.one("clock")) if group.get("opacity") == "1"]
    for group in groups:
        # The clock already says 0 s during the opening pause, so only later keys can be told by it.
        assert {key for key in track(group)[0] if page.clock[1] <= key < 1} <= set(page.clock)
        assert numbers(group.get(group[0].get("attributeName"))) == value_at(group, still)


def check_figure_1(page):
    fading = page.one("dots")[0]
    moving = fading[1]
    scaling = moving[1]
    markers = [it for it in page.one("figure-1")[-1] if it.get("opacity")]
    for second, time in enumerate(page.clock):
        line = line_at(page.one("sighting"), time)
        me = page.names.index(line.split()[0])
        assert me == page.follower(second), second
        assert [paints(it) for it in markers if value_at(it, time) == [1]] == [{COLORS[me]}], second

        gap = page.yards_to_dots(me, second)
        doings = [page.doings[rider][second] for rider in (me, 1 - me)]
        assert (value_at(fading, time)[0] > 0) == (gap is not None) == ("dots" in line), second
        is_duck_shown = any(value_at(group, time) == [1] for group in page.one("duck-met"))
        assert is_duck_shown == any("in the pond" in it for it in doings) == ("duck" in line), second
        if gap is not None:
            assert round(440 / value_at(scaling, time)[0]) - 5 == gap, second
            is_bobbing = "signpost" not in doings[1]
            shown = [it for it in scaling[1:] if value_at(it, time) == [1]]
            assert [it.find(f"{SVG}use/{SVG}animate") is not None for it in shown] == [is_bobbing], second
            assert is_bobbing == ("still" not in line), second
            swing = value_at(moving, time)[0] - 170
            assert (swing < 0, swing > 0) == ("left" in line, "right" in line), second
            assert (swing > 0) - (swing < 0) == page.bearing(me, second), second


def check_the_commentary(page):
    """What a rider is said to be doing is what they're drawn doing."""
    for rider, sprite in enumerate(page.all("rider")):
        places, pixels = page.places[rider], page.pixels[rider]
        *signs, bicycle, _name_tag = sprite[0][1:]
        for second in range(1, len(places)):
            doing, time = page.doings[rider][second], page.clock[second]
            (yard, slip), (last_yard, last_slip) = places[second], places[second - 1]
            is_ducking = (yard, WATER_YARDS) in places
            is_as_said = {
                "is riding home.": slip == 0 and yard - last_yard + last_slip == 4,
                "is following the dots.": slip == 0
                and yard - last_yard == 4
                and page.yards_to_dots(rider, second - 1) is not None,
                "is feeling for the signpost.": slip == 0 and yard - last_yard <= 1,
                "is slipping down to the bank.": last_slip < slip and not is_ducking,
                "is turning the pedals by hand.": slip == BANK_YARDS and not is_ducking,
                "is riding on with confidence.": last_slip < slip < WATER_YARDS and is_ducking,
                "is in the pond.": slip == WATER_YARDS,
                "is going back to the lane.": yard == last_yard and 0 < last_slip >= slip,
                "is home.": yard >= LANE_ENDS[-1],
            }
            assert is_as_said[doing.removeprefix(page.names[rider] + " ")], (doing, second)
            assert ("is home" in doing) == (yard >= LANE_ENDS[-1]), second

            # A trickster has a dashed ring, and a wet rider has ripples.
            rings = [it[1].get("stroke-dasharray") is not None for it in signs if value_at(it, time) == [1]]
            assert rings == [True] * ("by hand" in doing) + [False] * ("in the pond" in doing), second

            step = [b - a for a, b in zip(pixels[second - 1], pixels[second])]
            if any(step):
                angle = math.radians(value_at(bicycle, time)[0])
                assert step[0] * math.cos(angle) + step[1] * math.sin(angle) > 0, second


def check_what_was_known(page):
    """A rider follows or gropes at just the turnings that the introduction says they don't know."""
    from_gate, from_shed = re.findall(r"knowing only (.*?)\.", page.text)
    for rider, known in enumerate([from_gate, from_shed]):
        lost_at = {
            next_turning(yard)
            for (yard, _), doing in zip(page.places[rider], page.doings[rider][1:])
            if "signpost" in doing or "following" in doing or "confidence" in doing
        }
        for turning, name in page.turning_names.items():
            if page.places[rider][-1][0] > turning:
                assert (name in known) == (turning not in lost_at), name


def check_the_colors(page):
    for rider, (name, color) in enumerate(zip(page.names, COLORS)):
        page.expect(f"{name} ({color}) set off from the {['school gate', 'bike shed'][rider]}")
        assert page.places[rider][0] == ([14, 0][rider], 0)
        assert words(page.all("rider")[rider]) == name
        assert paints(page.all("rider")[rider]) == paints(page.commentaries[rider]) == {color}


def check_the_lead(page):
    count = len(list(page.reversals()))
    page.expect(f"the lead changes hands {times(count)}." if count else "the lead never changes hands.")
    assert ("Key to the arrows" in page.text) == (count > 0)
    assert not re.search(r"(?<![\d,])0 times", page.text)
    lead = page.leads[-1]
    if lead == 0:
        page.expect("this is no help, as it was a dead heat.")
    else:
        page.expect(f"so {page.names[lead < 0]} won. The margin was {abs(lead)} yard")


def check_the_arrows(page):
    reversals, arrows, keys = list(page.reversals()), page.all("arrow"), page.all("key")
    assert len(reversals) == len(arrows) == len(keys)
    for letter, (second, loser), arrow, key in zip(string.ascii_uppercase, reversals, arrows, keys):
        yard, slip = page.places[loser][second]
        turning = next_turning(yard)
        shaft = points(arrow[0].get("d"))
        tail, tip = shaft[0], shaft[-1]
        assert points(arrow[1].get("transform"))[0] == tip and points(arrow[2].get("transform")) == [tail]

        if slip == 0:
            rider = 1 - loser
            name, other = page.names[rider], page.names[loser]
            is_lost = page.gropes_at(rider, turning)
            deed = f"Both are lost, but {name}" if is_lost else f"{name} knows the way, and passes {other}"
            assert turning - 20 < page.yard_beside(tail, turning) < page.yard_beside(tip, turning), letter
        else:
            rider = loser
            name, other = page.names[rider], page.names[1 - rider]
            is_ducked = (turning, WATER_YARDS) in page.places[rider]
            deed = f"{name} follows the dots past {other}" if is_ducked else f"{name} gives up the lead"
            (tail_yard, tail_slip), (tip_yard, tip_slip) = map(page.place_on_branch, (tail, tip))
            assert tail_yard == tip_yard == turning and tail_slip < tip_slip, letter
            assert (tip_slip > BANK_YARDS) == is_ducked, letter
            if is_ducked:
                place = page.turning_names[turning]
                assert f"{place} ({letter})" in page.text or (
                    f"At {place}, {name} did not know the way, and followed {other}’s reflectors ({letter})"
                ) in page.text

        assert words(arrow) == letter
        assert words(key).startswith(f"{letter} {page.turning_names[turning]}, {second} s. {deed}"), letter
        assert paints(arrow) == paints(key) == {COLORS[rider]}, letter


def check_the_pond(page):
    splashes, detours = [], []
    for rider, name in enumerate(page.names):
        pixels, slips = page.pixels[rider], [slip for _, slip in page.places[rider]]
        detours.append(f"{name} {sum(abs(b - a) for a, b in zip(slips, slips[1:]))} yards")
        entries = [second for second in range(1, len(slips)) if slips[second - 1] < slips[second] == WATER_YARDS]
        splashes += [(second, rider) for second in entries]
        assert (f"Why is {name} wet?" in page.text) == bool(entries)
        for second, doing in enumerate(page.doings[rider]):
            if "in the pond" in doing:
                assert page.is_in_pond(pixels[second])
            if "by hand" in doing:
                assert pixels[second + 1] == pixels[second] and not page.is_in_pond(pixels[second])

    splashes.sort()
    page.expect(" and ".join(detours) + ".")
    assert [(numbers(it.get("transform")), words(it)) for it in page.all("splash")] == [
        (page.pixels[rider][second], f"Splash ({page.names[rider]})") for second, rider in splashes
    ]
    if not splashes:
        return page.expect("Why is nobody wet?")

    second, victim = splashes[0]
    page.expect(f"{page.names[victim]} finds it in {second} seconds.")
    page.expect(f"the duck is interrupted {times(len(splashes))}.")
    bank = (page.places[victim][second][0], BANK_YARDS)
    seconds_stood = page.places[1 - victim].count(bank) - 1
    page.expect(f"{page.names[1 - victim]} turns the pedals for {seconds_stood} second")


def check_the_table(page, evenings, size):
    rows = [
        [int(text.text.replace(",", "")) for text in row.findall(SVG + "text")[3:]]
        for row in page.all("standing")
    ]
    won, _, lost, ducked_others, got_wet, scores = zip(*rows)
    assert all(sum(row[:3]) == 2 * (size - 1) * evenings and row[5] == 2 * row[0] + row[1] for row in rows)
    assert sum(won) == sum(lost) and sum(ducked_others) == sum(got_wet)
    assert len(rows) == size and list(scores) == sorted(scores, reverse=True)


def check_the_totals(rows, duckings):
    for _, name, _, _, _, ducked_others, got_wet, _ in rows:
        totals = [sum(int(it[3]) for it in duckings if it[role] == name.split()[-1]) for role in (1, 2)]
        assert totals == [int(ducked_others), int(got_wet)], name


def check_the_results(page, results, names):
    """The results repeat Table 1 and the replay, and the duckings add up to the table's two columns."""
    lines = [line.split("\t") for line in results.removesuffix("\n").split("\n")]
    rows, duckings, replay = lines[: len(names)], lines[len(names) : -1], lines[-1]
    table = [["".join(cell.itertext()) for cell in row] for row in page.all("standing")]
    assert rows == [row[:2] + [cell.replace(",", "") for cell in row[3:]] for row in table]
    assert sorted(row[1] for row in rows) == sorted(names)

    short_names = [name.split()[-1] for name in names]
    pairs = [(short_names.index(trickster), short_names.index(victim)) for _, trickster, victim, _ in duckings]
    assert pairs == sorted(set(pairs)) and all(it[0] == "ducked" and int(it[3]) > 0 for it in duckings)
    check_the_totals(rows, duckings)

    evening = re.search(r"On evening ([\d,]+), nobody", page.text)[1].replace(",", "")
    assert replay == ["replay", evening, *page.names, str(len(list(page.reversals())))]


def check_the_top(page, results, names, arguments, top):
    """Works out the shortened page and results from the whole ones."""
    arguments = arguments + ["--top", str(top)]
    short, short_results = Page(arguments), run(arguments + ["--results"])
    lines = [line.split("\t") for line in results.splitlines()]
    rows = [row for row in lines[: len(names)] if int(row[0]) <= top]
    left_out = len(names) - len(rows)
    if left_out == 0:
        assert (short.source, short_results) == (page.source, results)
        return

    listed = [row[1].split()[-1] for row in rows]
    duckings = [it for it in lines[len(names) : -1] if it[1] in listed or it[2] in listed]
    assert short_results == "".join("\t".join(line) + "\n" for line in rows + duckings + lines[-1:])
    check_the_totals(rows, duckings)

    assert short.above_the_table() == page.above_the_table()
    assert [words(it) for it in short.all("standing")] == [words(it) for it in page.all("standing")[: len(rows)]]
    short.expect(f"a dead heat one. {left_out} other{'s' * (left_out > 1)} also rode. Exercises")
    assert set(re.findall(r"(\S+) trusts (?:no|every)body", short.text)) <= set(listed)
    assert int(short.root.get("height")) < int(page.root.get("height"))


def check_league(seed, evenings, habits=None):
    """`habits` has those of a class by name, or is None for the usual eight."""
    arguments = ["--seed", str(seed), "--evenings", str(evenings), *with_class(habits)]
    print(*arguments, habits or "")
    names = list(habits or USUAL_NAMES)
    page = Page(arguments)
    check_the_timing(page)
    check_figure_1(page)
    check_the_commentary(page)
    check_what_was_known(page)
    check_the_colors(page)
    check_the_lead(page)
    check_the_arrows(page)
    check_the_pond(page)
    check_the_table(page, evenings, len(names))
    results = run(arguments + ["--results"])
    check_the_results(page, results, names)
    check_the_top(page, results, names, arguments, 1 + seed % len(names))


def any_class(seed, size):
    rng = random.Random(seed)
    names = ["Smith & <Sons>", "Patient Zoë", "WWWWWWWWWWW WWWWWWWWWWWW", "Moody O'Brien", "山田 花子"]
    names += [f"Pupil No.{number}" for number in range(len(names), size)]
    follows = ["always", "never", "until 1", "until 3", "sulks 1", "sulks 2", "quits"]
    tricks = ["always", "never", "after 1", "after 2", "spare 1", "spare 3", "quits"]
    return {
        name: f"follows {rng.choice(follows)}; tricks {rng.choice(tricks)}" for name in rng.sample(names, size)
    }


# Seed 165 is the default, 892 has four splashes and 74 has none.
for seed, evenings in [(165, 20), (892, 20), (74, 20)] + [(seed, 1 + seed % 3) for seed in range(40)]:
    check_league(seed, evenings)

for seed in range(20):
    check_league(seed, 1 + seed % 7, any_class(seed, 2 + seed % 4))

# The largest class has numbers in the thousands, and in the last one the lead never changes hands.
check_league(1, 40, any_class(1, 32))
check_league(1, 1, dict.fromkeys(["Zed", "Amy"], "follows never; tricks never"))
