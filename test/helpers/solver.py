"""Solves a printed puzzle from the picture alone, as a pupil would, and marks its key.

It has its own geometry and its own hint rule, so that a slip in the program's isn't repeated here.
"""

import collections
import itertools
import math
import re
import xml.etree.ElementTree as ElementTree
from fractions import Fraction

from .reading import KEY_HEADING

SVG = "{http://www.w3.org/2000/svg}"
SQUARE_MM = 10
ROUNDING_MM = Fraction(1, 100)
RADIUS = Fraction(1, 2)
MARGIN = Fraction(1, 4)
LETTERS = "ABCDEFGH"

# This solver relies on these, so a pupil has to be told them.
RULES = [
    "Rule a line from the shooter to a lettered dot",
    "That dot is bounce 1.",
    "The shot is as thin as your line, and stops at the first marble that it touches.",
    "a shot leaves it at the angle at which it came in.",
]


def groups(node, name):
    return [group for group in node.iter(SVG + "g") if group.get("class") == name]


def numbers(node, *names):
    return [Fraction(node.get(name)) for name in names]


def texts(node):
    return [text.text for text in node.iter(SVG + "text")]


def expect_on_a4(page, width, height):
    assert (page.get("width"), page.get("height")) == (f"{width}mm", f"{height}mm")
    assert page.get("viewBox") == f"0 0 {width} {height}"
    for shape in page.iter():
        radius = float(shape.get("r", 0))
        for x, y in (("x", "y"), ("x1", "y1"), ("x2", "y2"), ("cx", "cy")):
            if x in shape.attrib:
                assert radius < float(shape.get(x)) < width - radius, "it's off the page"
                assert radius < float(shape.get(y)) < height - radius, "it's off the page"


def look(node):
    """Returns how a shape is drawn, leaving out where it is and what it says."""
    places = {"x", "y", "x1", "y1", "x2", "y2", "cx", "cy"}
    style = tuple(item for item in node.items() if item[0] not in places)
    return node.tag, style, tuple(map(look, node))


def expect_nothing_stands_out(sheet):
    """The yard holds nothing but the puzzle, and no aim, blocker or choice stands out."""
    [yard] = groups(sheet, "yard")
    parts = " ".join(part.get("class", part.tag.removeprefix(SVG)) for part in yard)
    assert re.fullmatch("grid rect floor grid( blocker)+ target shooter( aim)+", parts), parts

    choices = [text for text in sheet.findall(SVG + "text") if len(text.text) == 1]
    for alike in (groups(yard, "aim"), groups(yard, "blocker"), choices):
        assert len(set(map(look, alike))) == 1, "one of them stands out"


def hints(page):
    return [text for text in page.iter(SVG + "text") if text.text.startswith("Hint")]


def expect_room_for_hint(sheet):
    """It's the next line of the instructions, in their type, and its tails end above the paper and the letters."""
    [hint], [yard] = hints(sheet), groups(sheet, "yard")
    first, second = ([text for text in sheet.findall(SVG + "text") if rule in text.text][0] for rule in RULES[1:3])
    assert look(hint) == look(second) and hint.get("x") == second.get("x")
    [a], [b], [c, size] = numbers(first, "y"), numbers(second, "y"), numbers(hint, "y", "font-size")
    assert c - b == b - a

    tops = [min(numbers(line, "y1", "y2")) for line in yard.iter(SVG + "line")]
    for circle in yard.iter(SVG + "circle"):
        y, radius, outline = numbers(circle, "cy", "r", "stroke-width")
        tops.append(y - radius - outline / 2)
    assert c + size * Fraction(3, 10) < min(tops), "the hint covers something"


class Picture:
    """Measures a drawing in squares, from the bottom left corner of the yard that `floor` shows."""

    def __init__(self, node, floor, square):
        left, top, width, height = numbers(floor, "x", "y", "width", "height")
        self.node, self.square, self.origin = node, square, (left, top + height)
        self.size = (width / square, height / square)

    def point(self, x, y):
        return ((x - self.origin[0]) / self.square, (self.origin[1] - y) / self.square)

    def center(self, group):
        return self.point(*numbers(group.find(SVG + "circle"), "cx", "cy"))

    def centers(self, name):
        return [self.center(group) for group in groups(self.node, name)]

    def ends(self, line):
        return self.point(*numbers(line, "x1", "y1")), self.point(*numbers(line, "x2", "y2"))

    def path(self):
        [path] = groups(self.node, "path")
        assert all(float(line.get("stroke-width")) >= 0.2 for line in path), "it's too thin to print"
        return [end for line in path for end in self.ends(line)]

    def expect_marbles_to_scale(self):
        for marble in groups(self.node, "target") + groups(self.node, "blocker"):
            radius = max(Fraction(circle.get("r")) for circle in marble)
            assert abs(radius - RADIUS * self.square) < ROUNDING_MM, "a marble isn't one square wide"
            assert all(circle.get("stroke") == "none" for circle in marble), "an outline enlarges it"

    def expect_walls(self):
        """The walls are a slab under the floor, which shows equally on all four sides."""
        slab = self.node.find(SVG + "rect")
        x, y, width, height = numbers(slab, "x", "y", "width", "height")
        (left, top), (right, bottom) = self.point(x, y), self.point(x + width, y + height)
        shown = [-left, -bottom, right - self.size[0], top - self.size[1]]
        assert min(shown) > 0.1 and max(shown) - min(shown) < 0.05, "a wall is missing or out of place"
        assert slab.get("fill") not in ("none", "white", groups(self.node, "floor")[0][0].get("fill"))

    def is_inside(self, point):
        return all(0 < value < side for value, side in zip(point, self.size))

    def read_label(self, stem, dot, disc, text):
        """Returns a label's text, the point that it marks, and the center of its disc."""
        point, center = (self.point(*numbers(circle, "cx", "cy")) for circle in (dot, disc))
        assert self.ends(stem) == (point, center), "a label isn't joined to its dot"
        assert math.dist(numbers(text, "x", "y"), numbers(disc, "cx", "cy")) < float(disc.get("r"))
        return text.text, point, center


def roll(size, start, aim, bounces):
    """Returns the start of a shot, and each point at which it meets a wall."""
    points, step = [start], [aim[0] - start[0], aim[1] - start[1]]
    for _ in range(bounces + 1):
        here = points[-1]
        time, axis = min((((size[i] if step[i] > 0 else 0) - here[i]) / step[i], i) for i in (0, 1))
        points.append((here[0] + step[0] * time, here[1] + step[1] * time))
        step[axis] = -step[axis]
    return points


def approach(start, end, spot):
    """Returns the point of a leg that's nearest to a spot, and the square of its distance."""
    dx, dy = end[0] - start[0], end[1] - start[1]
    part = ((spot[0] - start[0]) * dx + (spot[1] - start[1]) * dy) / (dx * dx + dy * dy)
    part = min(max(part, 0), 1)
    x, y = start[0] + part * dx, start[1] + part * dy
    return (x, y), (x - spot[0]) ** 2 + (y - spot[1]) ** 2


def first_marble(points, marbles):
    """Returns the marble that a shot touches first, and the path into it."""
    for leg, (start, end) in enumerate(zip(points, points[1:])):
        hits = []
        for marble in marbles:
            nearest, gap = approach(start, end, marble)
            assert not (RADIUS - MARGIN) ** 2 < gap < (RADIUS + MARGIN) ** 2, "too close to judge"
            if gap < RADIUS**2:
                touch = math.dist(start, nearest) - math.sqrt(RADIUS**2 - gap)
                hits.append((touch, marble, points[: leg + 1] + [nearest]))
        if hits:
            return min(hits)[1:]
    return None, points


def expect_near(drawn, exact):
    assert len(drawn) == len(exact), (drawn, exact)
    assert all(math.dist(a, b) < 0.05 for a, b in zip(drawn, exact)), (drawn, exact)


def expect_path(picture, points):
    expect_near(picture.path(), [end for leg in zip(points, points[1:]) for end in leg])


def read_step(words):
    across, side, along, way = re.fullmatch(r"(\d) (left|right) for (\d) (up|down)", words).groups()
    return int(across) * (1 if side == "right" else -1), int(along) * (1 if way == "up" else -1)


def expect_true_examples(sheet):
    """Each worked bounce is what a shot does at the wall that it names, and one is drawn."""
    examples = {}
    for line in filter(re.compile(r"\d").search, texts(groups(sheet, "legend")[0])):
        parts = re.fullmatch(r"At the (\w+) wall, (.*) becomes (.*)\.", line)
        assert parts, f"an example doesn't say which wall it's true of: {line}"
        coming, going = examples[parts[1]] = read_step(parts[2]), read_step(parts[3])
        foot = {"left": (0, 10), "right": (20, 10), "bottom": (10, 0), "top": (10, 20)}[parts[1]]
        start = tuple(Fraction(end - step) for end, step in zip(foot, coming))
        _, bounce, end = roll((20, 20), start, foot, 1)
        onward = (foot[0] + going[0], foot[1] + going[1])
        assert bounce == foot and approach(bounce, end, onward)[1] == 0, f"it's untrue: {line}"
    assert examples.keys() & {"left", "right"} and examples.keys() & {"bottom", "top"}

    # The diagram's wall is below its grid, and its arrow's two barbs are on the way out.
    [diagram] = groups(sheet, "diagram")
    columns = sorted({Fraction(line.get("x1")) for line in groups(diagram, "grid")[0]})
    picture = Picture(diagram, diagram.find(SVG + "rect"), columns[1] - columns[0])
    solid = [line for line in diagram.findall(SVG + "line") if line.get("stroke-dasharray") == "none"]
    (foot, start), (same_foot, end), *barbs = map(picture.ends, solid)
    assert foot == same_foot and foot[1] == picture.size[1] and [tip for tip, _ in barbs] == [end] * 2
    steps = tuple((b[0] - a[0], b[1] - a[1]) for a, b in [(start, foot), (foot, end)])
    assert steps == examples["bottom"], "the diagram isn't the example"
    assert texts(diagram) == [str(abs(length)) for x, y in steps for length in (y, x)]


class Solution:
    def __init__(self, sheet):
        expect_on_a4(sheet, 210, 297)
        assert not groups(sheet, "path"), "the sheet shows a path"
        expect_nothing_stands_out(sheet)
        expect_true_examples(sheet)
        assert all(rule in " ".join(texts(sheet)) for rule in RULES), "a rule isn't stated"
        [yard] = groups(sheet, "yard")
        picture = Picture(yard, groups(yard, "floor")[0][0], SQUARE_MM)
        for marble in groups(yard, "target") + groups(yard, "blocker"):
            assert max(Fraction(circle.get("r")) for circle in marble) == RADIUS * SQUARE_MM
        picture.expect_marbles_to_scale()
        picture.expect_walls()

        self.size = picture.size
        self.bounces = int(re.search(r"exactly (\d+) bounce", " ".join(texts(sheet)))[1])
        [self.shooter], [self.target] = picture.centers("shooter"), picture.centers("target")
        self.blockers = picture.centers("blocker")
        self.aims = [picture.read_label(*mark) for mark in groups(yard, "aim")]
        self.expect_layout(picture)
        self.expect_lettering(sheet, picture)

        self.paths, self.struck, winners, rivals = {}, {}, [], 0
        for letter, aim, _ in self.aims:
            points = roll(self.size, self.shooter, aim, self.bounces)
            assert points[1] == aim
            assert sum(map(math.dist, points, points[1:])) < 10.001 * math.dist(self.shooter, aim)
            for corner in itertools.product((0, self.size[0]), (0, self.size[1])):
                assert all(approach(*leg, corner)[1] >= RADIUS**2 for leg in zip(points, points[1:]))

            marble, path = first_marble(points, [self.target] + self.blockers)
            self.paths[letter], self.struck[letter] = path, marble
            if marble == self.target and len(path) == self.bounces + 2:
                winners.append(letter)
            else:
                assert marble in self.blockers and len(path) > 2, f"{letter} isn't spoiled"
                passes = [approach(*leg, self.target)[1] < RADIUS**2 for leg in zip(points, points[1:])]
                rivals += passes == [False] * self.bounces + [True]

        [self.answer] = winners
        assert rivals >= 1

    def expect_on_grid(self):
        for letter, aim, _ in self.aims:
            bounces = roll(self.size, self.shooter, aim, self.bounces)[1:-1]
            assert all(value.denominator == 1 for point in bounces for value in point), f"{letter} is off the grid"

    def expect_hint(self, sheet):
        """The hint is true, leaves a choice of aims, and is as exact as NOTES.md allows."""
        width, height = self.size
        walls = {
            letter: "top" if y == height else "right" if x == width else "bottom" if y == 0 else "left"
            for letter, (x, y), _ in self.aims
        }
        [hint] = hints(sheet)
        named = re.split(", | or ", re.fullmatch(r"Hint: the first bounce is on the (.*) wall\.", hint.text)[1])
        assert walls[self.answer] in named, "the hint is false"
        assert sum(wall in named for wall in walls.values()) >= 2, "the hint gives the answer away"
        assert len(named) < 4, "the hint says nothing"

        counts = collections.Counter(walls.values())  # This goes clockwise, as the letters do.
        rising = sorted(counts, key=counts.get)
        lone = list(counts.values()).count(1)
        pool = rising[: 2 if lone == 1 else lone]
        if lone == 4:
            pool = ["top", "right"] if walls[self.answer] in ("top", "right") else ["bottom", "left"]
        assert named == ([wall for wall in counts if wall in pool] if walls[self.answer] in pool else [walls[self.answer]])

    def expect_layout(self, picture):
        pieces, aims = [self.shooter, self.target] + self.blockers, [aim for _, aim, _ in self.aims]
        assert all(value.denominator == 1 for point in pieces + aims for value in point)
        assert all(map(picture.is_inside, pieces))
        assert all(math.dist(*pair) > 1 for pair in itertools.combinations(pieces, 2)), "marbles touch"
        assert math.dist(self.shooter, self.target) >= 3, "the target is too near the shooter"
        assert all(x != self.shooter[0] and y != self.shooter[1] for x, y in aims), "it's square on"

        # The floor hides the paper's lines, so a pupil counts squares by those drawn over it.
        width, height = map(int, self.size)
        upright = {((x, 0), (x, height)) for x in range(width + 1)}
        level = {((0, y), (width, y)) for y in range(height + 1)}
        assert set(map(picture.ends, groups(picture.node, "grid")[-1])) == upright | level

    def expect_lettering(self, sheet, picture):
        letters = list(LETTERS[: len(self.aims)])
        assert [letter for letter, _, _ in self.aims] == letters
        assert not any(picture.is_inside(label) for _, _, label in self.aims), "a letter is in the way"

        # Seen from the middle, each aim is a greater turn clockwise from the top left corner.
        x, y = self.size[0] / 2, self.size[1] / 2
        turns = [(math.atan2(y, -x) - math.atan2(b - y, a - x)) % math.tau for _, (a, b), _ in self.aims]
        assert all(a < b for a, b in zip(turns, turns[1:])), "the letters don't go clockwise"

        words = texts(sheet)
        assert words[words.index("Circle your answer:") + 1 : -1] == letters

        # Each picture in the legend comes just before its name.
        [legend] = groups(sheet, "legend")
        named = {piece.get("class"): name.text for piece, name in zip(legend[0:6:2], legend[1:6:2])}
        assert named == {"shooter": "shooter", "target": "target", "blocker": "blocking marble"}
        across = [float(shape.get("x") or shape[0].get("cx")) for shape in legend[:6]]
        assert across == sorted(across), "a picture is beside the wrong name"

    def expect_yard(self, node, letter):
        floor = groups(node, "floor")[0][0]
        picture = Picture(node, floor, Fraction(floor.get("width")) / self.size[0])
        expect_near(picture.centers("target") + picture.centers("blocker"), [self.target] + self.blockers)
        expect_near(picture.centers("shooter"), [self.shooter])
        picture.expect_marbles_to_scale()
        picture.expect_walls()
        expect_path(picture, self.paths[letter])
        return picture

    def expect_bounce_marks(self, picture, path):
        """The first bounce is marked with the answer's letter, and each later one with its number."""
        shapes = [shape for shape in picture.node if shape.tag != SVG + "g"][-4 * self.bounces :]
        marks = [picture.read_label(*shapes[at : at + 4]) for at in range(0, len(shapes), 4)]
        names = [self.answer] + [str(number) for number in range(2, self.bounces + 1)]
        assert [name for name, _, _ in marks] == names == texts(picture.node), "a bounce is misnamed"
        expect_near([point for _, point, _ in marks], path[1:-1])

    def expect_mirrors(self, node):
        copies = groups(node, "copy")[::-1]
        walls = copies[0].find(SVG + "rect")
        picture = Picture(node, walls, Fraction(walls.get("width")) / self.size[0])

        # Unfold the path by flipping the rest of it, and the yard, over each wall in turn.
        path = self.paths[self.answer]
        yard = [(self.size[0] / 2, self.size[1] / 2), self.target] + self.blockers
        assert len(copies) == self.bounces + 1
        for leg, copy in enumerate(copies):
            if leg > 0:
                axis = 0 if path[leg][0] % self.size[0] == 0 else 1
                path = path[:leg] + [flipped(point, axis, path[leg][axis]) for point in path[leg:]]
                yard = [flipped(point, axis, path[leg][axis]) for point in yard]
            x, y, width, height = numbers(copy.find(SVG + "rect"), "x", "y", "width", "height")
            marbles = map(picture.center, groups(copy, "target") + groups(copy, "blocker"))
            expect_near([picture.point(x + width / 2, y + height / 2), *marbles], yard)

        assert all(approach(path[0], path[-1], point)[1] == 0 for point in path), "it isn't straight"
        expect_near(picture.centers("shooter"), [self.shooter])
        picture.expect_marbles_to_scale()
        expect_path(picture, path)
        self.expect_bounce_marks(picture, path)

    def mark(self, key):
        expect_on_a4(key, 297, 210)
        assert KEY_HEADING + self.answer in texts(key)
        [bouncing], [unfolded] = groups(key, "bouncing"), groups(key, "unfolded")
        self.expect_bounce_marks(self.expect_yard(bouncing, self.answer), self.paths[self.answer])
        self.expect_mirrors(unfolded)
        assert leg_colors(bouncing) == leg_colors(unfolded), "a leg changes color"
        assert len(set(leg_colors(bouncing))) == self.bounces + 1

        lines = texts(groups(key, "bounces")[0])
        assert [self.read_bounce(line) for line in lines] == self.paths[self.answer][1:-1]
        later = [f"Bounce {number}" for number in range(2, self.bounces + 1)]
        assert [line.split(":")[0] for line in lines] == [f"Bounce 1 (aim {self.answer})"] + later

        wrong = [letter for letter in self.paths if letter != self.answer]
        assert len(groups(key, "wrong")) == len(wrong)
        for letter, node in zip(wrong, groups(key, "wrong")):
            assert texts(node)[0].startswith(f"{letter}: {len(self.paths[letter]) - 2} bounce")
            ringed = self.expect_yard(node, letter).center(node)
            expect_near([ringed], [self.struck[letter]])

    def read_bounce(self, line):
        wall, length, start = re.search(r": (\w+) wall, ([\d /]+) squares? from the (\w+)$", line).groups()
        assert start == ("bottom" if wall in ("left", "right") else "left")
        along, (width, height) = sum(map(Fraction, length.split())), self.size
        return {"left": (0, along), "right": (width, along), "bottom": (along, 0), "top": (along, height)}[wall]


def leg_colors(node):
    return [line.get("stroke") for line in groups(node, "path")[0]]


def flipped(point, axis, mirror):
    return tuple(2 * mirror - value if i == axis else value for i, value in enumerate(point))


def solve(options, sheet_svg, key_svg):
    """Checks a sheet and its key against the options that should be in their footers."""
    try:
        sheet, key = ElementTree.fromstring(sheet_svg), ElementTree.fromstring(key_svg)
        assert texts(sheet)[-1] == texts(key)[-1] == f"bank-shot {options}", "a footer is wrong"
        _, bounces, aims, width, height = map(int, re.findall(r"\d+", options))
        solution = Solution(sheet)
        assert (solution.size, solution.bounces, len(solution.paths)) == ((width, height), bounces, aims)
        if "--on-grid" in options:
            solution.expect_on_grid()
        if "--hint" in options:
            solution.expect_hint(sheet)
            expect_room_for_hint(sheet)
        else:
            assert not hints(sheet), "no hint was asked for"
        solution.mark(key)
        return solution
    except Exception:
        print("failed with", options)
        raise
