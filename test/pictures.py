#!/usr/bin/env python3
"""Runs the built program, and checks the spec's rules against the saved SVG's own numbers."""
import bisect
import concurrent.futures
import json
import math
import os
import re
import subprocess
import tempfile
import xml.etree.ElementTree as tree

FOLDER = os.getcwd()
SVG = "{http://www.w3.org/2000/svg}"


def with_class(root, name):
    return [node for node in root.iter() if name in node.get("class", "").split()]


def number(text):
    value = float(text)
    assert math.isfinite(value), text
    return value


def corners(polygon):
    return [tuple(map(number, pair.split(","))) for pair in polygon.get("points").split()]


class Animation:
    """The first child of a group, read as a browser would play it."""

    def __init__(self, group):
        self.times = [number(time) for time in group[0].get("keyTimes").split(";")]
        self.values = [number(value) for value in group[0].get("values").split(";")]
        self.jumps = group[0].get("calcMode") == "discrete"
        assert len(self.times) == len(self.values) and self.times == sorted(self.times)
        assert self.times[0] == 0 and (self.times[-1] <= 1 if self.jumps else self.times[-1] == 1)

    def at(self, time):
        key = bisect.bisect_right(self.times, time) - 1
        if self.jumps or key + 1 == len(self.times):
            return self.values[key]
        share = (time - self.times[key]) / (self.times[key + 1] - self.times[key])
        return self.values[key] + share * (self.values[key + 1] - self.values[key])


def place(polygon, degrees, down):
    cos, sin = math.cos(math.radians(degrees)), math.sin(math.radians(degrees))
    return [(x * cos - y * sin, x * sin + y * cos + down) for x, y in polygon]


def depth(polygon, x, y):
    """How far inside the polygon a point is, which is negative if it's outside."""
    is_inside, least = False, math.inf
    for (ax, ay), (bx, by) in zip(polygon, polygon[1:] + polygon[:1]):
        dx, dy = bx - ax, by - ay
        is_inside ^= (ay > y) != (by > y) and x < ax + dx * (y - ay) / dy
        share = min(1, max(0, ((x - ax) * dx + (y - ay) * dy) / (dx * dx + dy * dy)))
        least = min(least, math.hypot(x - ax - dx * share, y - ay - dy * share))
    return least if is_inside else -least


def box(polygon):
    xs, ys = zip(*polygon)
    return min(xs), min(ys), max(xs), max(ys)


def boxes_meet(a, b):
    return a[0] <= b[2] and b[0] <= a[2] and a[1] <= b[3] and b[1] <= a[3]


def overlap(a, b):
    """How deep any corner of one polygon is in the other."""
    deepest = 0
    for solid, points in ((a, b), (b, a)):
        bounds = box(solid)
        for point in points:
            if boxes_meet(bounds, point + point):
                deepest = max(deepest, depth(solid, *point))
    return deepest


class Picture:
    """What the program saves and prints for a design. Times are shares of the film, from 0 to 1."""

    def __init__(self, design, *options):
        with open("design.json", "w") as file:
            json.dump(design, file)
        command = [os.environ["PROGRAM"], "design.json", *options]
        self.report = subprocess.run(command, check=True, capture_output=True, text=True).stdout
        self.design, self.root = design, tree.parse("clock.svg").getroot()

        wheel, catch = self.first("wheel"), self.first("catch")
        mount = next(group for group in self.root.iter(SVG + "g") if catch in list(group))
        self.pivot = number(re.fullmatch(r"translate\(0 (.*)\)", mount.get("transform"))[1])
        self.rim = number(self.first("rim").get("r")) + number(self.first("rim").get("stroke-width")) / 2
        self.teeth = [corners(polygon) for polygon in wheel.iter(SVG + "polygon")]
        self.pieces = [corners(polygon) for polygon in catch.iter(SVG + "polygon")]
        self.pallets = [corners(polygon) for polygon in with_class(catch, "pallet")]
        self.wheel, self.catch = Animation(wheel), Animation(catch)

        note = re.fullmatch(r"(.*) s to .* s of the run, (.*) times slower", self.first("note").text)
        self.start = number(note[1])
        self.length = number(wheel[0].get("dur").removesuffix("s")) / number(note[2])

        # The worst sink is likeliest between two keys, where the picture takes its shortcuts.
        self.middles = [(a + b) / 2 for a, b in zip(self.wheel.times, self.wheel.times[1:])]

    def first(self, name):
        return with_class(self.root, name)[0]

    def passed(self, time, degrees_more=0):
        """How many teeth's tips are past the faces' ends, from some arbitrary start."""
        total, wheel = 0, self.wheel.at(min(1, max(0, time))) + degrees_more
        for side, pallet in zip((-1, 1), self.pallets):
            # Teeth leave the entry pallet at its nearest to the pivot, and the exit at its furthest.
            end = abs(max(side * math.hypot(*corner) for corner in pallet))
            for tooth in self.teeth:
                x, y = tooth[2]
                radius = math.hypot(x, y)
                gate = side * math.acos((self.pivot**2 + radius**2 - end**2) / (2 * -self.pivot * radius))
                total += math.floor((math.degrees(math.atan2(x, -y) - gate) + wheel) / 360)
        return total

    def check_tilt(self):
        """The report's "clockwise" has to be the picture's, where it's a positive angle."""
        pendulum = self.first("pendulum")
        rod = number(re.fullmatch(r"rotate\((.*)\)", pendulum[1].get("transform"))[1])
        assert Animation(pendulum).values == self.catch.values
        assert abs(-rod - self.design.get("catch", {}).get("tilt_degrees", 0)) < 1e-4
        entry, exit = self.pallets
        assert max(x for x, _ in entry) < 0 < min(x for x, _ in exit)

    def check_sink(self):
        boxes = [(box(tooth), tooth) for tooth in self.teeth]
        for time in self.middles + self.wheel.times:
            for piece in self.pieces:
                # The piece as the wheel sees it, which saves turning every tooth.
                block = place(place(piece, self.catch.at(time), self.pivot), -self.wheel.at(time), 0)
                bounds = box(block)
                sinks = [overlap(block, tooth) for other, tooth in boxes if boxes_meet(bounds, other)]
                sink = max([self.rim + depth(block, 0, 0)] + sinks)
                assert sink <= self.design.get("tolerance_mm", 0.01), (time, sink)

    def check_hand(self, origin):
        """`origin` is what `passed` would have been at the start of the run."""
        hand = Animation(self.first("hand"))
        counts = [
            (Animation(group), int(group[1].text))
            for group in self.root.iter(SVG + "g")
            if len(group) == 2 and group[1].get("class") == "count"
        ]

        # Releases are timed to the microsecond, and the outlines are rounded to 0.00001 mm.
        instant, rounding = 1e-6 / self.length, math.degrees(0.00003 / self.rim)
        around_moves = [move + way * 2 * instant for move in hand.times[1:] for way in (-1, 1)]
        for time in self.middles + [time for time in around_moves if 0 <= time <= 1]:
            [count] = [count for shown, count in counts if shown.at(time) == 1]
            assert abs(hand.at(time) - count * 180 / len(self.teeth) % 360) < 1e-4, time
            least, most = self.passed(time - instant, -rounding), self.passed(time + instant, rounding)
            assert least <= origin + count <= most, (time, count)

    def check_skips(self):
        logged = [float(time) for time in re.findall(r"([\d.]+) s +tooth \d+ passed", self.report)]
        pointers = [node for node in with_class(self.root, "skip") if node.tag == SVG + "path"]
        assert len(pointers) == sum(self.start <= time <= self.start + self.length for time in logged)
        assert len(logged) == int(re.search(r"teeth skipped +(\d+)", self.report)[1])
        assert bool(logged) == self.report.startswith("The clock skips.")


def check(verdict, design, opening_seconds):
    """Checks the first seconds of a run, and the picture that's saved with no options."""
    os.chdir(tempfile.mkdtemp(dir=FOLDER))
    whole = Picture(design, "--from", "0", "--length", "1000000")
    assert whole.report.startswith(f"The clock {verdict}.\n"), whole.report[:500]
    origin = whole.passed(0)
    assert whole.passed(1) - origin == int(re.search(r"teeth released +(\d+)", whole.report)[1])

    for options in (["--from", "0", "--length", str(opening_seconds)], []):
        picture = Picture(design, *options)
        picture.check_tilt()
        picture.check_sink()
        picture.check_skips()

        # A picture leaves out the wheel's earlier turns, which the film of the whole run still has.
        turns = round((whole.wheel.at(picture.start / whole.length) - picture.wheel.at(0)) / 360)
        picture.check_hand(origin - turns * 2 * len(picture.teeth))


def faces(**face):
    return {"catch": {"entry": face, "exit": face}}


# Other wheels, teeth and spans.
MANTEL = {
    "wheel": {"teeth": 15, "radius_mm": 6, "inertia_grams": 2},
    "tooth": {"height_mm": 1.3, "tip_mm": 0.06, "root_mm": 0.7, "lean_degrees": 24},
    "catch": {"span_teeth": 3.5, **faces(width_mm=0.7, depth_degrees=2.5, lift_degrees=4)["catch"]},
    "pendulum": {"length_mm": 110, "bob_grams": 100, "quality": 300, "start_degrees": 6},
    "drive_newtons": 0.004,
    "tolerance_mm": 0.002,
}
TOWER = {
    "wheel": {"teeth": 96, "radius_mm": 190, "inertia_grams": 900},
    "tooth": {"height_mm": 9, "tip_mm": 0.8, "root_mm": 4.5, "lean_degrees": 30},
    "catch": {
        "span_teeth": 12.5,
        **faces(width_mm=3.8, depth_degrees=1, lift_degrees=1.4, recoil_degrees=15)["catch"],
    },
    "pendulum": {"length_mm": 4000, "bob_grams": 8000, "quality": 200, "start_degrees": 2.2},
    "drive_newtons": 1.2,
    "tolerance_mm": 0.1,
}
WIDE = {
    "wheel": {"teeth": 44, "radius_mm": 45, "inertia_grams": 30},
    "tooth": {"height_mm": 6, "tip_mm": 0.4, "root_mm": 0.8, "lean_degrees": 4},
    "catch": {"span_teeth": 14.5, **faces(width_mm=2.2, depth_degrees=0.5, lift_degrees=0.8)["catch"]},
    "pendulum": {"length_mm": 1500, "bob_grams": 3000, "quality": 250, "start_degrees": 1.3},
    "drive_newtons": 0.13,
    "tolerance_mm": 0.001,
}

CASES = [
    ("ticks evenly", {"tolerance_mm": 0.001}, 4),
    ("ticks evenly", faces(recoil_degrees=20), 4),
    ("limps", {"catch": {"tilt_degrees": 0.6}}, 4),
    ("skips", {"wheel": {"worn": [{"tooth": 2, "shorter_mm": 1}]}}, 6),
    ("skips", faces(depth_degrees=-1), 3),
    ("stops", faces(width_mm=2.1), 4),
    ("ticks evenly", MANTEL, 2),
    ("limps", {**MANTEL, "catch": {**MANTEL["catch"], "tilt_degrees": -0.5}}, 2),
    ("ticks evenly", TOWER, 8),
    ("skips", {**TOWER, "wheel": {**TOWER["wheel"], "worn": [{"tooth": 90, "shorter_mm": 4.5}]}}, 8),
    ("ticks evenly", WIDE, 5),
    ("stops", {**WIDE, "drive_newtons": 0.005}, 5),
]

if __name__ == "__main__":
    with concurrent.futures.ProcessPoolExecutor(4) as pool:
        for case, job in [(case, pool.submit(check, *case)) for case in CASES]:
            print(case, flush=True)
            job.result()
