#!/usr/bin/env python3
"""Makes class sets, solves every sheet from its picture, and checks the rules across each set."""

import collections
import itertools
import math
import os
import re
import resource
import xml.etree.ElementTree as ElementTree
from pathlib import Path

from helpers.checks import check
from helpers.program import closed_pipe, make_puzzle, run, run_in_shell, start
from helpers.reading import footer_options, seed_on
from helpers.solver import SVG, expect_on_a4, groups, solve, texts


def contents(folder):
    return {file.name: file.read_text() for file in Path(folder).iterdir()}


def placings(solution):
    """Returns the shooter, the target and the winning aim, in each way that the yard fits onto itself."""
    [aim] = [point for letter, point, _ in solution.aims if letter == solution.answer]
    points, (width, height) = (solution.shooter, solution.target, aim), solution.size
    found = set()
    for _ in range(4):
        points, width, height = tuple((height - y, x) for x, y in points), height, width
        if (width, height) == solution.size:
            found |= {points, tuple((width - x, y) for x, y in points)}
    return frozenset(found)


def answer_is_farthest(solution):
    room = {letter: min((x - a) ** 2 + (y - b) ** 2 for a, b in solution.blockers) for letter, (x, y), _ in solution.aims}
    return room.pop(solution.answer) > max(room.values())


def box(shape):
    """Returns a shape's left, top, right and bottom. A letter is taken to be wider than Helvetica's average."""
    x, y = float(shape.get("x")), float(shape.get("y"))
    if shape.tag == SVG + "rect":
        return x, y, x + float(shape.get("width")), y + float(shape.get("height"))
    size = float(shape.get("font-size"))
    return x, y - size, x + 0.55 * size * len(shape.text), y + 0.3 * size


def expect_nothing_covered(answers):
    """No words are under a later shape, or within 5 mm of the paper's right or bottom edge."""
    shapes = [(shape.text, box(shape)) for shape in answers.iter() if "x" in shape.attrib]
    assert all(right < 205 and bottom < 292 for _, (_, _, right, bottom) in shapes), "the list doesn't fit"
    for (words, a), (_, b) in itertools.combinations(shapes, 2):
        assert not (words and a[0] < b[2] and b[0] < a[2] and a[1] < b[3] and b[1] < a[3]), f"{words} is covered"


def expect_folder(folder, levels):
    files, solutions = contents(folder), []
    bounces = []
    for first, last, count in re.findall(r"Sheets? (\d+)(?: to (\d+))?: (\d)", levels):
        bounces += [int(count)] * (int(last or first) - int(first) + 1)
    numbers = range(1, len(bounces) + 1)
    pages = [f"{kind}-{number:02}.svg" for number in numbers for kind in ("sheet", "key")]
    assert sorted(files) == sorted([*pages, "sheets.html", "answers.svg"])

    answers, set_options = ElementTree.fromstring(files["answers.svg"]), footer_options(files["answers.svg"])
    expect_on_a4(answers, 210, 297)
    expect_nothing_covered(answers)
    shared = re.search(r"--aims .*?(?= --set)", set_options)[0]
    for number, count, row in zip(numbers, bounces, groups(answers, "answer"), strict=True):
        sheet, key = (files[f"{kind}-{number:02}.svg"] for kind in ("sheet", "key"))
        seed = seed_on(sheet)
        solution = solve(f"--seed {seed} --bounces {count} {shared}", sheet, key)
        assert texts(row) == [f"Sheet {number}", f"{count} bounce" + "s" * (count > 1), solution.answer, f"seed {seed}"]
        assert seed != seed_on(files["answers.svg"]), "the set's own seed is on a sheet"
        solutions.append(solution)

        unnumbered, labels = re.subn(f"<text .*>Sheet {number}</text>\n", "", sheet + key)
        assert labels == 2 and "".join(make_puzzle(footer_options(sheet))) == unnumbered

    assert re.findall(r"<svg .*?</svg>\n", files["sheets.html"], re.S) == [files[name] for name in pages[::2]]

    cap = math.ceil(len(solutions) / len(solutions[0].aims)) + 1
    assert len(set(map(placings, solutions))) == len(solutions), "a winning shot is repeated"
    assert max(collections.Counter(each.answer for each in solutions).values()) <= cap, "a letter wins too often"
    assert sum(map(answer_is_farthest, solutions)) <= cap, "the farthest aim wins too often"

    assert run(set_options.replace("FOLDER", f"{folder}-again")).stdout == levels
    assert contents(f"{folder}-again") == files, "the footer makes another set"


def expect_set(options, levels):
    result = run(options)
    assert (result.returncode, result.stdout, result.stderr) == (0, levels, ""), result
    expect_folder(re.search(r"--dir (\S+)", options)[1], levels)


def expect_failure(options, code, words):
    """The time is the processor's, since other scripts run beside this one."""
    before, started = sorted(Path().rglob("*")), resource.getrusage(resource.RUSAGE_CHILDREN).ru_utime
    result = run(options)
    assert resource.getrusage(resource.RUSAGE_CHILDREN).ru_utime - started < 10, f"{options} is too slow"
    assert (result.returncode, result.stdout) == (code, "") and words in result.stderr, result
    assert sorted(Path().rglob("*")) == before, f"{options} wrote something"


@check
def a_usual_set_is_made_and_its_folder_is_then_refused():
    expect_set("--set 30 --dir class --seed 7", "Sheets 1 to 30: 2 bounces\n")
    expect_failure("--set 10 --dir class --seed 8", 2, "must be empty")


@check
def the_largest_sets_are_made_with_the_easiest_and_the_hardest_puzzles():
    expect_set("--set 40 --dir starters --bounces 1 --aims 2 --seed 0", "Sheets 1 to 40: 1 bounce\n")
    expect_set(
        "--set 40 --dir largest --bounces 5 --aims 8 --width 16 --height 16 --seed 1 --hint", "Sheets 1 to 40: 5 bounces\n"
    )


@check
def a_square_yard_repeats_no_shot_even_when_turned():
    # This yard has only 30 winning shots, so a set of 20 soon meets each one turned.
    expect_set("--set 20 --dir square --bounces 1 --width 8 --height 8 --on-grid --seed 1", "Sheets 1 to 20: 1 bounce\n")


@check
def a_sets_footer_with_hint_makes_a_copy_that_differs_only_in_hints_and_footers():
    levels = (
        "Sheets 1 to 7: 1 bounce\nSheets 8 to 14: 2 bounces\nSheets 15 to 20: 3 bounces\n"
        "Sheets 21 to 26: 4 bounces\nSheets 27 to 32: 5 bounces\n"
    )
    expect_set("--set 32 --dir ladder --bounces 1 --up-to 5 --on-grid --seed 18446744073709551615", levels)
    plain = contents("ladder")

    expect_set(footer_options(plain["answers.svg"]).replace("FOLDER", "helped --hint"), levels)
    hinted = contents("helped")
    assert "--hint" in hinted["answers.svg"]
    assert {name: re.sub(" --hint|<text .*>Hint: .*\n", "", page) for name, page in hinted.items()} == plain


@check
def a_search_that_fails_leaves_its_folder_free():
    expect_failure(
        "--set 40 --dir club --on-grid --bounces 5 --aims 8 --width 8 --height 8 --seed 1",
        1,
        "too few fair layouts, so try a lower --set, fewer --bounces or --aims",
    )
    expect_set("--set 4 --dir club --up-to 4 --seed 1", "Sheets 1 to 2: 2 bounces\nSheet 3: 3 bounces\nSheet 4: 4 bounces\n")


@check
def a_seed_can_miss_a_set_that_the_next_one_finds():
    options = "--on-grid --width 11 --height 14 --set 40 --bounces 1 --up-to 5 --dir class"
    expect_failure(f"{options} --seed 5007", 1, "too few")
    expect_set(
        f"{options} --seed 5008",
        "Sheets 1 to 8: 1 bounce\nSheets 9 to 16: 2 bounces\nSheets 17 to 24: 3 bounces\n"
        "Sheets 25 to 32: 4 bounces\nSheets 33 to 40: 5 bounces\n",
    )


@check
def hopeless_searches_give_up_in_time():
    expect_failure("--on-grid --bounces 5 --width 11 --height 13 --seed 1", 1, "no fair layout")

    # These are about the slowest ways to fail.
    expect_failure("--set 40 --dir slow --bounces 5 --aims 8 --width 9 --height 9 --seed 1", 1, "too few")
    expect_failure("--on-grid --bounces 5 --width 15 --height 15 --seed 1", 1, "no fair layout")


@check
def a_set_with_more_levels_than_sheets_is_refused():
    expect_failure("--set 3 --dir short --up-to 5 --seed 1", 2, "for each level")


@check
def a_broken_link_is_not_a_new_folder():
    os.symlink("nowhere", "broken")
    expect_failure("--set 2 --dir broken", 2, "must be empty")


@check
def a_folder_below_a_file_is_reported():
    Path("file").write_text("last week's")
    expect_failure("--set 2 --dir file/below", 3, "the set is incomplete")


@check
def a_set_is_whole_even_if_its_levels_cannot_be_printed():
    result = run("--set 30 --seed 1 --dir unprinted", stdout=open("/dev/full", "w"))
    assert result.returncode == 0 and "the set is saved, but its levels couldn't be printed" in result.stderr, result
    expect_folder("unprinted", "Sheets 1 to 30: 2 bounces\n")

    # That goes for any way to lose them, except that a closed pipe ends it quietly, as usual.
    for at, (redirection, code, has_message) in enumerate(
        [(">&-", 0, True), ("1</dev/null", 0, True), (">/dev/full 2>&1", 0, False), ("", 141, False)]
    ):
        result = run_in_shell(f"--set 2 --seed 1 --dir lost-{at}", redirection, stdout=closed_pipe())
        assert result.returncode == code and ("the set is saved" in result.stderr if has_message else not result.stderr), result
        expect_folder(f"lost-{at}", "Sheets 1 to 2: 2 bounces\n")


@check
def of_several_runs_into_one_folder_one_saves_its_set_and_the_rest_add_nothing():
    os.mkdir("race")
    racers = [start(f"--set {8 + seed} --dir race --seed {seed}") for seed in range(4)]
    results = [(*racer.communicate(), racer.returncode) for racer in racers]
    [levels] = [printed for printed, _, code in results if code == 0]
    refusal = run("--set 2 --dir race").stderr
    assert all(result in [(levels, "", 0), ("", refusal, 2)] for result in results), results
    expect_folder("race", levels)
