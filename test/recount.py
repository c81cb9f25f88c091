#!/usr/bin/env python3
"""Reads the keyboard that the built program draws, and checks what's printed beside it.

The other tests run vector code a lane at a time. This one runs the real instructions, and compares
them with a count that's written from README.md's rules.
"""
import heapq
import random
import re
import tempfile
from collections import Counter
from fractions import Fraction
from itertools import combinations, permutations
from pathlib import Path

from common import run

CHARACTERS = "abcdefghijklmnopqrstuvwxyz .,'?-"
FINGERS = ["index", "middle", "ring", "little"]
ALPHABETICAL = {c: (i // 8, i % 8 // 2, i % 2) for i, c in enumerate(CHARACTERS)}


def number(digits):
    return int(digits.replace(",", ""))


def drawn_strokes(output):
    """Returns each character's row, finger and whether it's held."""
    rows = [line.split("│")[1:-1] for line in output.splitlines() if "│" in line]
    assert [len(keys) for keys in rows] == [4, 4, 4, 4]
    strokes = {}
    for row, keys in enumerate(rows):
        for finger, key in enumerate(keys):
            for is_held, label in enumerate(key.split()):
                character = label.lower().replace("␣", " ")
                assert character not in strokes, f"{label} can be typed in two ways"
                strokes[character] = (row, finger, is_held)
    assert sorted(strokes) == sorted(CHARACTERS)
    return strokes


def penalty(strokes, text):
    total = 0
    for first, second in zip(text, text[1:]):
        (from_row, from_finger, _), (row, finger, _) = strokes[first], strokes[second]
        total += (0, 1, 4, 8)[abs(row - from_row)]
        if finger == from_finger:
            total += 2 if row == from_row else 8
        elif finger > from_finger:
            total += 1
    return total


def score(strokes, text):
    effort = 0
    for character in text:
        row, finger, is_held = strokes[character]
        effort += (2, 0, 1, 3)[row] + (0, 0, 1, 2)[finger] + 4 * is_held
    return effort + penalty(strokes, text)


def progress(output):
    """Returns each generation that's shown, with its best score."""
    return [tuple(map(number, row)) for row in re.findall(r"^ *([\d,]+) +([\d,]+)$", output, re.M)]


def check_scores(output):
    """Checks that the best never gets worse, and returns the winner's and the alphabetical score."""
    bests = [best for _, best in progress(output)]
    winner, alphabetical = map(number, re.search(r"scores ([\d,]+), against ([\d,]+)", output).groups())
    assert bests == sorted(bests, reverse=True) and bests[-1] == winner <= alphabetical
    return winner, alphabetical


def reason(strokes, pair):
    (from_row, from_finger, _), (row, finger, _) = strokes[pair[0]], strokes[pair[1]]
    if row == from_row:
        return "the same key twice" if finger == from_finger else "a roll toward the little finger"
    rows = ("1 row", "2 rows", "3 rows")[abs(row - from_row) - 1]
    return f"the {FINGERS[finger]} finger moves {rows}" if finger == from_finger else f"a jump of {rows}"


def check_words(output, strokes, text):
    uses = Counter(re.findall(r"[a-z](?:[a-z']*[a-z])?", text))
    rates = {word: Fraction(cost, len(word)) for word in uses if (cost := penalty(strokes, word)) > 0}
    expected = ["clumsiest words uses penalty per stroke worst pair" if rates else "No word is clumsy on it."]
    for word in heapq.nsmallest(10, rates, key=lambda word: (-rates[word], -uses[word], word)):
        shown = word if len(word) <= 24 else word[:24] + "…"
        rate = int(10 * rates[word] + Fraction(1, 2)) / 10
        worst = max((word[at : at + 2] for at in range(len(word) - 1)), key=lambda pair: penalty(strokes, pair))
        expected.append(f"{shown} {uses[word]:,} {penalty(strokes, word):,} {rate} {worst}: {reason(strokes, worst)}")
    assert [" ".join(line.split()) for line in output.split("\n\n")[-1].splitlines()] == expected


def check_run(text, *options):
    print(f"{len(text)} strokes, with {' '.join(options)}")
    output = run("-", *options, text=text)
    assert output.startswith(f"Read {sum(map(str.isalpha, text)):,} letter")
    strokes = drawn_strokes(output)
    assert check_scores(output) == (score(strokes, text), score(ALPHABETICAL, text))
    check_words(output, strokes, text)


def check_long_run(line, repeats):
    """Each repeat after the first adds the same to a score, so only two have to be counted."""
    output = run("-", "-s", "1", text=f"{line}\n" * repeats)
    print(output)

    def long_score(strokes):
        once, twice = score(strokes, line), score(strokes, f"{line} {line}")
        return once + (repeats - 1) * (twice - once)

    assert [generation for generation, _ in progress(output)] == list(range(0, 251, 25))
    assert check_scores(output) == (long_score(drawn_strokes(output)), long_score(ALPHABETICAL))


def layout_file(strokes):
    in_order = sorted(strokes, key=strokes.get)
    return ("{}{} {}{} {}{} {}{}\n" * 4).format(*(character.replace(" ", "_") for character in in_order))


def best_allowed(mine, text, free, moves):
    """Tries every way to rearrange that many of the free characters."""
    return min(
        score({**mine, **dict(zip(chosen, strokes))}, text)
        for chosen in combinations(free, moves)
        for strokes in permutations(map(mine.get, chosen))
    )


def check_limited_run(text, free_count, moves, rng, *options):
    mine = dict(zip(rng.sample(CHARACTERS, 32), ALPHABETICAL.values()))
    free = rng.sample(CHARACTERS, free_count)
    pinned = "".join(c for c in CHARACTERS if c not in free).replace(" ", "_")
    with tempfile.TemporaryDirectory() as folder:
        file = Path(folder, "mine.keys")
        file.write_text(layout_file(mine))
        limits = ["--pin", pinned, "--moves", str(moves), *options]
        output = run("-", "--from", file, "--save", file, *limits, "-g", "2000", "-s", "1", text=text)
        print(output)
        strokes = drawn_strokes(output)
        assert file.read_text() == layout_file(strokes)

    assert check_scores(output) == (score(strokes, text), score(mine, text))
    assert score(strokes, text) == best_allowed(mine, text, free, moves)
    moved = [c for c in CHARACTERS if strokes[c] != mine[c]]
    assert re.findall(r"^(.) from ", output.replace("␣", " "), re.M) == moved
    assert len(moved) <= moves and set(moved) <= set(free)
    assert all(c in text or mine[c] in map(strokes.get, text) for c in moved)
    check_words(output, strokes, text)


def check_fresh_starts(text, interval):
    """Each row has to be the last of a shorter run, which ends before any fresh start that follows."""
    options = ["-s", "1", "--restart", str(interval)]
    check_run(text, "-g", "1000", *options)
    for generation, best in progress(run("-", "-g", "1000", *options, text=text)):
        output = run("-", "-g", str(generation), *options, text=text)
        assert check_scores(output) == (best, score(ALPHABETICAL, text))
        assert score(drawn_strokes(output), text) == best
        counts = re.search(r"\n\nStarted afresh (\S+) times?\.\nThe best of (\S+) layouts", output).groups()
        starts = len(range(interval, generation, interval))
        assert tuple(map(number, counts)) == (starts, 32 * (1 + generation + starts))


def random_text(size, rng):
    """Starts with a letter, and has no space at its end or after another."""
    characters = ["e"]
    while len(characters) < size:
        character = rng.choice(CHARACTERS)
        if character != " " or (characters[-1] != " " and len(characters) < size - 1):
            characters.append(character)
    return "".join(characters)


rng = random.Random(1)
# These lengths fall around the reader's blocks of 64 bytes, and give digests of many sizes.
for edge in range(0, 1600, 64):
    for size in range(max(edge - 1, 1), edge + 3):
        check_run(random_text(size, rng), "-g", "3", "-s", str(size))

check_run("ay" * 5000, "-g", "0", "-s", "1")  # Two pairs with the worst penalty, and counts over a byte.
check_run(random_text(125_000, rng), "-s", "1")  # A whole run, at the size in SPEC.md.
check_run(random_text(1_250_000, rng), "-g", "10", "-s", "1")
check_long_run("the quick brown fox jumps over the lazy dog.", 3_500_000)  # It starts above a billion.

for free_count, moves in [(32, 2), (32, 3), (18, 4), (12, 5), (9, 6), (7, 7)]:
    for text in ["six big boxes", "the quick brown fox jumps over the lazy dog.", random_text(100, rng)]:
        check_limited_run(text, free_count, moves, rng)

check_limited_run("six big boxes", 12, 5, rng, "--restart", "1999")  # The winner is from before it.
check_limited_run("six big boxes", 32, 3, rng, "--restart", "30")
for interval in [1, 7, 100, 333, 999]:
    check_fresh_starts(random_text(1000, rng), interval)

# With many beginnings, a run gets past the score at which this seed sticks.
stuck, _ = check_scores(run("-s", "1", "-g", "20000"))
assert check_scores(run("-s", "1", "-g", "20000", "--restart", "1000"))[0] < stuck

# A run with no options makes up its sample, and breeds something far better than the alphabet.
output = run("-s", "1")
drawn_strokes(output)
winner, alphabetical = check_scores(output)
assert "The best of 8,032 layouts" in output and winner < alphabetical / 2
assert run("-s", "1") == output
