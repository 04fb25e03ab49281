#!/usr/bin/env python3
"""Solves printed sheets from their pictures alone, and compares that with the answers and hints."""
import math
import os
import re
import subprocess
import xml.etree.ElementTree as ElementTree
from collections import namedtuple

SVG = "{http://www.w3.org/2000/svg}"
SHEET_MAP, ANSWER_MAP = (26.5, 47, 157), (21, 35, 138)  # Each map's left, top and width.

Map = namedtuple("Map", "size start finish fallen standing names")


def numbers(text):
    return [float(number) for number in re.findall(r"-?[\d.]+", text)]


def texts(root):
    return [(text.text, *numbers(text.get("transform"))[:2]) for text in root.iter(SVG + "text")]


def read_map(path, left, top, width):
    root = ElementTree.parse(path).getroot()
    size = sum(len(words) == 1 and top - 3 < y < top for words, _, y in texts(root))
    pitch = width / size

    def square_at(x, y):
        return int((x - left) // pitch), int((y - top) // pitch)

    def on_map(y):
        return top < y < top + width

    # A square is named by the labels that are printed above it and to its left.
    labels = {square_at(x, y): words for words, x, y in texts(root) if len(words) <= 2}
    names = {(x, y): labels[x, -1] + labels[-1, y] for x in range(size) for y in range(size)}

    # A fallen thing is on a burst of twelve points, and a standing one is on a line of ground.
    fallen, standing = [], []
    for group in root.findall(SVG + "g"):
        for shape in group.iter(SVG + "path"):
            commands, values = re.sub(r"[^A-Z]", "", shape.get("d")), numbers(shape.get("d"))
            squares = {square_at(x, y) for x, y in zip(values[::2], values[1::2])}
            if not on_map(values[1]):
                continue
            if group.get("class") == "pink" and commands == "M" + "L" * 23 + "Z":
                assert len(squares) == 1
                fallen += squares
            elif commands == "ML" and abs((values[2] - values[0]) / pitch - 0.72) < 0.01:
                assert len(squares) == 1
                standing += squares

    # The order of the elements in the file mustn't follow the route.
    for things in fallen, standing:
        assert things == sorted(things, key=lambda square: square[::-1]), (path, things)

    marks = [
        (words, square_at(x, y))
        for words, x, y in texts(root)
        if on_map(y) and left < x < left + width
    ]

    def riders_beside(label):
        middle = dict(marks)[label]
        pinks, blues = ([at for words, at in marks if words == rider] for rider in "PB")
        [pair] = [
            (pink, blue)
            for pink in pinks
            for blue in blues
            if math.dist(pink, blue) == 2 and math.dist(pink, middle) == math.dist(blue, middle) == 1
        ]
        return pair

    return Map(size, riders_beside("START"), riders_beside("END"), set(fallen), set(standing), names)


def swept(anchor, along, out):
    """The squares that a line two squares long touches, as it turns between these directions."""
    angles = [math.radians(degrees) for degrees in range(0, 91, 3)]
    return {
        tuple(
            round(anchor[axis] + step / 20 * (along[axis] * math.cos(a) + out[axis] * math.sin(a)))
            for axis in (0, 1)
        )
        for a in angles
        for step in range(21)
    }


def all_routes(shown):
    size, start, finish, fallen, standing, _ = shown
    sweeps = {}

    def extend(stops, positions, hit):
        swinger, anchor = stops[-2:]
        if {swinger, anchor} == set(finish):
            if fallen <= hit:
                yield stops[2:]
            return
        along = swinger[0] - anchor[0], swinger[1] - anchor[1]
        for out in (along[1], -along[0]), (-along[1], along[0]):
            landing = anchor[0] + out[0], anchor[1] + out[1]
            position = frozenset((anchor, landing))
            if not all(0 <= n < size for n in landing) or position in positions:
                continue
            if (anchor, along, out) not in sweeps:
                sweeps[anchor, along, out] = swept(anchor, along, out) & (fallen | standing)
            victims = sweeps[anchor, along, out]
            if not victims & standing:
                yield from extend(stops + [landing], positions | {position}, hit | victims)

    return list(extend(list(start), {frozenset(start)}, set()))


def accidents(stops, fallen):
    """Replays the trip, and yields each casualty's swing, rider and square as it falls."""
    upright = set(fallen)
    for number, (swinger, anchor, landing) in enumerate(zip(stops, stops[1:], stops[2:]), 1):
        along, out = ((end[0] - anchor[0], end[1] - anchor[1]) for end in (swinger, landing))

        def when_reached(square):
            offset = square[0] - anchor[0], square[1] - anchor[1]
            x, y = (offset[0] * axis[0] + offset[1] * axis[1] for axis in (along, out))
            return math.atan2(y, x), math.hypot(x, y)

        for square in sorted(upright & swept(anchor, along, out), key=when_reached):
            upright.remove(square)
            yield str(number), "Pinkerton" if number % 2 else "Bluett", square


def read_answer(path):
    lines = sorted(texts(ElementTree.parse(path).getroot()), key=lambda line: (line[2], line[1]))
    landings = [words for words, x, _ in lines if x > 160 and re.fullmatch(r"[A-M]\d+", words)]
    report = " ".join(words for words, _, y in lines if y > 175)
    return landings, re.findall(r"(\d+) (Pinkerton|Bluett) ([A-M]\d+) ", report), report


def read_tracks(path, names):
    """The ink and the two ends of each track on a sheet's map, in the order that they're drawn."""
    left, top, width = SHEET_MAP
    pitch = width / math.isqrt(len(names))
    for group in ElementTree.parse(path).getroot().findall(SVG + "g"):
        for shape in group.iter(SVG + "path"):
            if re.sub(r"[^A-Z]", "", shape.get("d")) != "MC" or shape.get("stroke") == "#ffffff":
                continue
            values = numbers(shape.get("d"))
            ends = [((x - left) // pitch, (y - top) // pitch) for x, y in (values[:2], values[-2:])]
            if ends[0] in names and ends[0] != ends[1]:
                yield group.get("class"), names[ends[0]], names[ends[1]]


def midway(pair):
    return tuple((a + b) // 2 for a, b in zip(*pair))


class SolvedCase:
    """What the program prints for a case, and the one route that its sheet allows."""

    def __init__(self, grade, look, number):
        self.command = [os.environ["PROGRAM"], "--grade", grade, "--case", str(number)]
        self.look = look
        self.sheet, self.answer, self.hint_page = self.run("--hint-page")
        self.hints = self.run("--hint", "all")
        self.map = read_map(self.sheet, *SHEET_MAP)
        routes = all_routes(self.map)
        assert len(routes) == 1, (self.sheet, routes)

        # The two crossings that the riders start on, and then each landing. `stops` has their names.
        self.trip = [*self.map.start, *routes[0]]
        self.stops = [self.map.names[stop] for stop in self.trip]

    def run(self, *options):
        result = subprocess.run([*self.command, *options], check=True, capture_output=True, text=True)
        return result.stdout.splitlines()


def check_answer(solved):
    """The answer page has the same map, the route and a true report."""
    answer, shown, names = solved.answer, solved.map, solved.map.names
    assert read_map(answer, *ANSWER_MAP) == shown, answer
    landings, casualties, report = read_answer(answer)
    assert landings == solved.stops[2:], (answer, solved.stops)

    replayed = accidents(solved.trip, shown.fallen)
    assert casualties == [(swing, rider, names[at]) for swing, rider, at in replayed], answer
    assert len(casualties) == len(shown.fallen), answer
    assert f"left {names[midway(shown.start)]} in the care" in report, answer
    assert f"reached {names[midway(shown.finish)]} in {len(landings)} swings" in report, answer


def check_sheet_gives_nothing_away(solved):
    """Nothing is tucked into the sheet's file beside the picture, and it has no track or square's name."""
    sheet = solved.sheet
    assert "<!--" not in open(sheet).read(), sheet
    root = ElementTree.parse(sheet).getroot()
    tags = {element.tag.removeprefix(SVG) for element in root.iter()}
    assert tags == set("svg style title defs pattern rect g path text".split()), (sheet, tags)
    assert not re.search(r"\b[A-M]\d", " ".join(root.itertext())), sheet
    assert not list(read_tracks(sheet, solved.map.names)), sheet


NUDGE = r"From (START|END), swing (\d+) \((\w+)\): look (\d+) ahead\.(?: Watch (.+)\.)?"


def check_hints(solved):
    """The hints give every swing of the route, for reasons that the sheet bears out."""
    lines, stops, shown = solved.hints, solved.stops, solved.map
    fallen, standing = ({shown.names[at] for at in things} for things in (shown.fallen, shown.standing))
    assert lines[-1] == "Solved.", lines
    drawn, looks = {"START": 0, "END": 0}, []
    for hint in re.split(r"\n(?! )", "\n".join(lines[1:-1])):
        nudge, *reasons, conclusion = hint.split("\n")
        end, number, rider, look, watch = re.fullmatch(NUDGE, nudge).groups()
        drawn[end] += 1
        looks.append(int(look))
        index = drawn[end] - 1 if end == "START" else len(stops) - 2 - drawn[end]
        assert (int(number), rider) == (drawn[end], ["Pinkerton", "Bluett"][index % 2]), hint
        motion = f"goes to {stops[index + 2]}" if end == "START" else f"came from {stops[index]}"
        assert conclusion == f"  So {rider} {motion}.", hint

        things = re.findall(r"(hits|misses|cuts off) the .+ at (\w+)\.", hint)
        assert all(at in (standing if verb == "hits" else fallen) for verb, at in things), hint
        named = sorted({at for _, at in things}, key=lambda at: (int(at[1:]), at[0]))
        assert (watch or "") == ", ".join(named), hint
        assert all(reason.partition(":")[0].count(",") < int(look) for reason in reasons), hint

    assert sum(drawn.values()) == len(stops) - 2 and max(looks) == solved.look, lines


def check_hint_page(solved):
    """The hint page has the harder nudges, and names no square outside them."""
    nudges = [line for line in solved.hints if re.fullmatch(NUDGE, line) and "look 1 " not in line]
    lines = [words for words, _, _ in texts(ElementTree.parse(solved.hint_page).getroot())]
    assert lines[-len(nudges) :] == nudges, solved.hint_page
    assert not re.search(r"\b[A-M]\d", " ".join(lines[: -len(nudges)])), solved.hint_page


def check_head_start(solved):
    """A head start is on the same map, and has the route's first swings and says how many."""
    started, *others = solved.run("--hint-page", "--head-start", "6", "--out", "club")
    assert read_map(started, *SHEET_MAP) == solved.map, started
    for path, again in zip([solved.answer, solved.hint_page], others, strict=True):
        assert open(path, "rb").read() == open(again, "rb").read(), again

    said = re.search(r"The first (?:swing is|([2-6]) swings are) drawn for you\.", open(started).read())
    count, stops = int(said[1] or 1), solved.stops
    opening = [(["pink", "blue"][i % 2], stops[i], stops[i + 2]) for i in range(count)]
    assert list(read_tracks(started, solved.map.names)) == opening, started

    # What's left still takes the grade's look.
    rest = solved.run("--hint", "all", "--start", ",".join(stops[2 : 2 + count]))
    assert any(f"look {solved.look} ahead" in line for line in rest), started


for grade, look in ("easy", 2), ("medium", 4), ("hard", 6), ("fiendish", 8):
    for number in 0, 1, 2, 999_999_999_999:
        solved = SolvedCase(grade, look, number)
        check_answer(solved)
        check_sheet_gives_nothing_away(solved)
        check_hints(solved)
        check_hint_page(solved)
        check_head_start(solved)
