#!/usr/bin/env python3
"""Checks that a long --words file doesn't slow down the reading of each name."""

import os
import random

from helpers import cpu_seconds, write_table

WORDS = 200_000
NAMES = 10_000

SYLLABLES = [chr(code_point) for code_point in range(ord("가"), ord("힣") + 1)]


def survey_seconds(words, archive):
    return cpu_seconds("--table", "table.txt", "--words", words, archive)


def check(kind, draw_word):
    words = [draw_word() for _ in range(WORDS)]
    with open(f"{kind}.txt", "w", encoding="utf-8") as file:
        file.write("\n".join(words))

    os.mkdir(kind)
    for number in range(NAMES):
        open(f"{kind}/{rng.choice(words)} {draw_word()} {number}.hwp", "w").close()

    # This compares the program with itself, so it holds on a slow or busy machine too.
    apart = survey_seconds(f"{kind}.txt", "empty") + survey_seconds("nothing.txt", kind)
    together = survey_seconds(f"{kind}.txt", kind)
    assert together < 3 * apart + 0.2, f"{kind}: {together:.2f} s together, {apart:.2f} s apart"


def syllables(count):
    return "".join(rng.choices(SYLLABLES, k=count))


write_table()
open("nothing.txt", "w").close()
os.mkdir("empty")
rng = random.Random(949)

check("members", lambda: rng.choice("김김김이이박최정") + syllables(2))
check("same start", lambda: "총학생회" + syllables(2))
check("many sizes", lambda: "회" + syllables(rng.randint(1, 12)))
check("repeats", lambda: rng.choice(["회의", "회의록", "회계"]))
