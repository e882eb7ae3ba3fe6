#!/usr/bin/env python3
"""Runs the built program, and checks the spec's rules against the saved SVG's own numbers."""
import bisect
import json
import math
import os
import re
import subprocess
import xml.etree.ElementTree as tree

SVG = "{http://www.w3.org/2000/svg}"


def with_class(root, name):
    return [node for node in root.iter() if name in node.get("class", "").split()]


def number(text):
    value = float(text)
    assert math.isfinite(value), text
    return value


def corners(polygon):
    return [tuple(map(number, pair.split(","))) for pair in polygon.get("points").split()]


class Animation:
    """The first child of a group, read as a browser would play it."""

    def __init__(self, group):
        self.times = [number(time) for time in group[0].get("keyTimes").split(";")]
        self.values = [number(value) for value in group[0].get("values").split(";")]
        self.jumps = group[0].get("calcMode") == "discrete"
        assert len(self.times) == len(self.values) and self.times == sorted(self.times)
        assert self.times[0] == 0 and (self.times[-1] <= 1 if self.jumps else self.times[-1] == 1)

    def at(self, time):
        key = bisect.bisect_right(self.times, time) - 1
        if self.jumps or key + 1 == len(self.times):
            return self.values[key]
        share = (time - self.times[key]) / (self.times[key + 1] - self.times[key])
        return self.values[key] + share * (self.values[key + 1] - self.values[key])


def place(polygon, degrees, down):
    cos, sin = math.cos(math.radians(degrees)), math.sin(math.radians(degrees))
    return [(x * cos - y * sin, x * sin + y * cos + down) for x, y in polygon]


def depth(polygon, x, y):
    """How far inside the polygon a point is, or 0."""
    is_inside, least = False, math.inf
    for (ax, ay), (bx, by) in zip(polygon, polygon[1:] + polygon[:1]):
        dx, dy = bx - ax, by - ay
        is_inside ^= (ay > y) != (by > y) and x < ax + dx * (y - ay) / dy
        share = min(1, max(0, ((x - ax) * dx + (y - ay) * dy) / (dx * dx + dy * dy)))
        least = min(least, math.hypot(x - ax - dx * share, y - ay - dy * share))
    return least if is_inside else 0


def overlap(a, b):
    for axis in (0, 1):
        first, second = [p[axis] for p in a], [p[axis] for p in b]
        if max(first) < min(second) or max(second) < min(first):
            return 0
    return max([depth(a, *point) for point in b] + [depth(b, *point) for point in a])


def check(verdict, design, length):
    with open("design.json", "w") as file:
        json.dump(design, file)
    command = [os.environ["PROGRAM"], "design.json", "--from", "0", "--length", str(length)]
    report = subprocess.run(command, check=True, capture_output=True, text=True).stdout
    assert report.startswith(f"The clock {verdict}.\n"), report

    root = tree.parse("clock.svg").getroot()
    wheel, catch = with_class(root, "wheel")[0], with_class(root, "catch")[0]
    mount = next(group for group in root.iter(SVG + "g") if catch in list(group))
    pivot = number(re.fullmatch(r"translate\(0 (.*)\)", mount.get("transform"))[1])
    teeth = [corners(polygon) for polygon in wheel.iter(SVG + "polygon")]
    pieces = [corners(polygon) for polygon in catch.iter(SVG + "polygon")]
    wheel_angle, catch_angle = Animation(wheel), Animation(catch)
    hand = Animation(with_class(root, "hand")[0])
    counts = [
        (Animation(group), int(group[1].text))
        for group in root.iter(SVG + "g")
        if len(group) == 2 and group[1].get("class") == "count"
    ]

    # The report's "clockwise" has to be the picture's. SVG turns things clockwise for a positive angle.
    pendulum = with_class(root, "pendulum")[0]
    rod = float(re.fullmatch(r"rotate\((.*)\)", pendulum[1].get("transform"))[1])
    assert Animation(pendulum).values == catch_angle.values, design
    assert abs(-rod - design.get("catch", {}).get("tilt_degrees", 0)) < 1e-4, design
    entry, exit = map(corners, with_class(catch, "pallet"))
    assert max(x for x, _ in entry) < 0 < min(x for x, _ in exit), design

    def passed(time):
        """How many teeth's tips are past the faces' ends, from some arbitrary start."""
        total = 0
        for side, pallet in zip((-1, 1), map(corners, with_class(catch, "pallet"))):
            # The end of a face is its corner that's nearest to the line through the wheel's center.
            end = math.hypot(*min(pallet, key=lambda p: math.atan2(abs(p[0]), p[1])))
            for tooth in teeth:
                x, y = tooth[2]
                radius = math.hypot(x, y)
                gate = side * math.acos((pivot**2 + radius**2 - end**2) / (2 * -pivot * radius))
                tip = math.degrees(math.atan2(x, -y) - gate) + wheel_angle.at(time)
                total += math.floor(tip / 360)
        return total

    # The worst sink is likeliest between two keys, where the picture takes its shortcuts.
    middles = [(a + b) / 2 for a, b in zip(wheel_angle.times, wheel_angle.times[1:])]
    for time in middles:
        placed = [place(tooth, wheel_angle.at(time), 0) for tooth in teeth]
        for piece in pieces:
            block = place(piece, catch_angle.at(time), pivot)
            sink = max(overlap(block, tooth) for tooth in placed)
            assert sink <= design.get("tolerance_mm", 0.01), (design, time, sink)

    # A release is noted at the end of its step, so the hand may be up to a step behind the wheel.
    step = 0.002 / length
    for time in middles:
        [count] = [count for shown, count in counts if shown.at(time) == 1]
        assert abs(hand.at(time) - count * 180 / len(teeth) % 360) < 1e-4, (design, time)
        earliest, latest = passed(max(0, time - step)), passed(min(1, time + step))
        assert earliest <= passed(0) + count <= latest, (design, time, count)

    logged = [float(time) for time in re.findall(r"([\d.]+) s +tooth \d+ passed", report)]
    pointers = [node for node in with_class(root, "skip") if node.tag == SVG + "path"]
    assert len(pointers) == sum(time <= length for time in logged), design
    assert bool(logged) == (verdict == "skips"), design


def faces(**face):
    return {"catch": {"entry": face, "exit": face}}


check("ticks evenly", {"tolerance_mm": 0.001}, 4)
check("ticks evenly", faces(recoil_degrees=20), 4)
check("limps", {"catch": {"tilt_degrees": 0.6}}, 4)
check("skips", {"wheel": {"worn": [{"tooth": 2, "shorter_mm": 1}]}}, 6)
check("skips", faces(depth_degrees=-1), 3)
check("stops", faces(width_mm=2.1), 4)
