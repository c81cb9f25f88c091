#!/usr/bin/env python3
"""Checks that a seed still gives the very run that it gave before the program was tuned.

Each fingerprint is of all that the untuned program printed.
"""
import hashlib
import random

from common import printed, run

LETTERS = "eeeeeeeeeeeetttttttttaaaaaaaaoooooooiiiiiiinnnnnnnsssssshhhhhhrrrrrrddddllllcccuuummwwffggyyppbvkjxqz"
ODD_WORDS = ["café", "Straße", "naïve", "don’t", "it's", "'tis", "1984", "well-known", "“so”", "—", "key\u00adboard"]
GAPS = [" "] * 40 + [", "] * 3 + [". ", ". ", "? ", "; ", "\n", "\n", "\r\n", ".\n\n"]


def prose(word_count):
    """Makes up writing in which a word's share falls off with its rank, as in English."""
    rng = random.Random(1)

    def pick(items):
        return items[int(rng.random() * len(items))]

    words = ["".join(pick(LETTERS) for _ in range(2 + int(rng.random() * rank**0.25))) for rank in range(20_000)]
    words[50:50] = ODD_WORDS
    text = []
    for _ in range(word_count):
        word = words[int(len(words) ** rng.random())]
        text += [word.capitalize() if rng.random() < 0.1 else word, pick(GAPS)]
    return "".join(text)


def check(fingerprint, text, options):
    output = run(*options.split(), text=text)
    found = hashlib.sha256(output.encode()).hexdigest()[:12]
    assert found == fingerprint, f"{options} printed {found}:\n{output}"


book = prose(300_000)
check("db366ea09824", book, "- -s 1 -g 5000")
check("ae0f3c46b601", book, "- -s 2 -g 3001 -p 7")
check("15150dbd31fe", book * 8, "- -s 3 -g 50")
check("40c2ed235fc0", book[:50_000], "- -s 4 -g 200 -p 1000")
check("46796666c3ed", "".join(book.split()), "- -s 5 -g 50")  # There's no white space to cut it at.
check("e106b4cce2be", "Съешь ещё этих булок, said Zoë. 東京\n" * 20_000, "- -s 6 -g 500")
check("ebfa801f4a1c", "a", "- -s 7 -g 3000")  # There are fewer scores than the population has room for.
check("ed4b13e2a41c", "", "-s 8 -g 2000")

assert run("-s", "1") == printed("default_run")
