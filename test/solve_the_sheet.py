#!/usr/bin/env python3
"""Solves printed sheets from their pictures alone, and compares that with the answer pages."""
import math
import os
import re
import subprocess
import xml.etree.ElementTree as ElementTree

SVG = "{http://www.w3.org/2000/svg}"
LEFT, TOP, WIDTH = 22, 47, 166  # Where the map is on a puzzle sheet.


def numbers(text):
    return [float(number) for number in re.findall(r"-?[\d.]+", text)]


def name(square):
    return f"{chr(65 + square[0])}{square[1] + 1}"


def texts(root):
    return [(text.text, *numbers(text.get("transform"))[:2]) for text in root.iter(SVG + "text")]


def read_sheet(path):
    root = ElementTree.parse(path).getroot()
    size = sum(len(words) == 1 and TOP - 3 < y < TOP for words, _, y in texts(root))
    pitch = WIDTH / size

    def square_at(x, y):
        return int((x - LEFT) // pitch), int((y - TOP) // pitch)

    def on_map(y):
        return TOP < y < TOP + WIDTH

    # A fallen thing is on a burst of twelve points, and a standing one is on a line of ground.
    fallen, standing = set(), set()
    for plate in root.findall(SVG + "g"):
        for shape in plate.iter(SVG + "path"):
            commands, values = re.sub(r"[^A-Z]", "", shape.get("d")), numbers(shape.get("d"))
            squares = {square_at(x, y) for x, y in zip(values[::2], values[1::2])}
            if not on_map(values[1]):
                continue
            if plate.get("id") == "pink" and commands == "M" + "L" * 23 + "Z":
                assert len(squares) == 1
                fallen |= squares
            elif commands == "ML" and abs((values[2] - values[0]) / pitch - 0.72) < 0.01:
                assert len(squares) == 1
                standing |= squares

    marks = [(words, square_at(x, y)) for words, x, y in texts(root) if on_map(y) and x > LEFT]

    def riders_beside(label):
        middle = dict(marks)[label]
        pinks, blues = ([at for words, at in marks if words == rider] for rider in "PB")
        [pair] = [
            (pink, blue)
            for pink in pinks
            for blue in blues
            if math.dist(pink, blue) == 2 and math.dist(pink, middle) == math.dist(blue, middle) == 1
        ]
        return pair

    return size, riders_beside("START"), riders_beside("END"), fallen, standing


def swept(anchor, along, out):
    """The squares that a line two squares long touches, as it turns between these directions."""
    angles = [math.radians(degrees) for degrees in range(0, 91, 3)]
    return {
        tuple(
            round(anchor[axis] + step / 20 * (along[axis] * math.cos(a) + out[axis] * math.sin(a)))
            for axis in (0, 1)
        )
        for a in angles
        for step in range(21)
    }


def all_routes(size, start, finish, fallen, standing):
    sweeps = {}

    def extend(stops, positions, hit):
        swinger, anchor = stops[-2:]
        if {swinger, anchor} == set(finish):
            if fallen <= hit:
                yield stops[2:]
            return
        along = swinger[0] - anchor[0], swinger[1] - anchor[1]
        for out in (along[1], -along[0]), (-along[1], along[0]):
            landing = anchor[0] + out[0], anchor[1] + out[1]
            position = frozenset((anchor, landing))
            if not all(0 <= n < size for n in landing) or position in positions:
                continue
            if (anchor, along, out) not in sweeps:
                sweeps[anchor, along, out] = swept(anchor, along, out) & (fallen | standing)
            victims = sweeps[anchor, along, out]
            if not victims & standing:
                yield from extend(stops + [landing], positions | {position}, hit | victims)

    return list(extend(list(start), {frozenset(start)}, set()))


def read_answer(path):
    lines = texts(ElementTree.parse(path).getroot())
    squares = [line for line in lines if re.fullmatch(r"[A-M]\d+", line[0])]
    squares.sort(key=lambda line: line[2])
    landings = [words for words, x, _ in squares if x > 160]
    casualties = [words for words, x, _ in squares if x < 160]
    return landings, casualties


def run(*options):
    command = [os.environ["PROGRAM"], *options]
    return subprocess.run(command, check=True, capture_output=True, text=True).stdout.split()


for grade in "easy", "medium", "hard", "fiendish":
    for case in 0, 1, 2, 999_999_999_999:
        sheet, answer = run("--grade", grade, "--case", str(case))
        size, start, finish, fallen, standing = read_sheet(sheet)
        landings, casualties = read_answer(answer)
        routes = [list(map(name, route)) for route in all_routes(size, start, finish, fallen, standing)]
        assert routes == [landings], (sheet, routes, landings)
        assert sorted(casualties) == sorted(map(name, fallen)), (sheet, casualties)

# A random case can be printed again from its number.
first = run()
number = re.fullmatch(r"\./sofa-medium-(\d+)\.svg", first[0])[1]
for path, again in zip(first, run("--case", number, "--out", "again"), strict=True):
    assert open(path, "rb").read() == open(again, "rb").read(), path
