"""Reads what a page says, from the text of its SVG."""

import re

KEY_HEADING = "Bank Shot key: aim "
PIECE = re.compile(r"""<g class='(floor|shooter|target|blocker|aim)'>.*? c?x="(.*?)" c?y="(.*?)" """, re.S)


def answer_on(key):
    return re.search(rf">{KEY_HEADING}(\w)<", key)[1]


def footer_options(page):
    """The footer is the last thing on a page."""
    return re.search(r">bank-shot ([^<]*)</text>\n</svg>", page)[1]


def seed_on(page):
    return int(re.match(r"--seed (\d+) ", footer_options(page))[1])


def describe(sheet, key):
    """Returns the answer, and where each piece and aim is, in millimeters from the floor's corner.

    The digests of known puzzles are made from this, so its wording can't change.
    """
    (_, left, top), *pieces = PIECE.findall(sheet.partition("<g class='legend'>")[0])
    layout = [f"{name} {float(x) - float(left):g} {float(y) - float(top):g}" for name, x, y in pieces]
    return ", ".join([answer_on(key), *layout])
