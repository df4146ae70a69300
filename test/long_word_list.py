#!/usr/bin/env python3
"""Checks that a long --words file doesn't slow down the reading of each name."""

import os
import random
import resource
import subprocess

WORDS = 200_000
NAMES = 10_000

SYLLABLES = [chr(code_point) for code_point in range(ord("가"), ord("힣") + 1)]


def cpu_seconds(words, archive):
    command = [os.environ["PROGRAM"], "--table", "table.txt", "--words", words, archive]
    before = resource.getrusage(resource.RUSAGE_CHILDREN)
    subprocess.run(command, stdout=subprocess.DEVNULL, check=True)
    after = resource.getrusage(resource.RUSAGE_CHILDREN)
    return after.ru_utime + after.ru_stime - before.ru_utime - before.ru_stime


def check(kind, draw_word):
    words = [draw_word() for _ in range(WORDS)]
    with open(f"{kind}.txt", "w", encoding="utf-8") as file:
        file.write("\n".join(words))

    os.mkdir(kind)
    for number in range(NAMES):
        open(f"{kind}/{rng.choice(words)} {draw_word()} {number}.hwp", "w").close()

    # This compares the program with itself, so it holds on a slow or busy machine too.
    apart = cpu_seconds(f"{kind}.txt", "empty") + cpu_seconds("nothing.txt", kind)
    together = cpu_seconds(f"{kind}.txt", kind)
    assert together < 3 * apart + 0.2, f"{kind}: {together:.2f} s together, {apart:.2f} s apart"


def syllables(count):
    return "".join(rng.choices(SYLLABLES, k=count))


with open("table.txt", "w") as table:
    table.write("0xC8B8 0xD68C\n")
open("nothing.txt", "w").close()
os.mkdir("empty")
rng = random.Random(949)

check("members", lambda: rng.choice("김김김이이박최정") + syllables(2))
check("same start", lambda: "총학생회" + syllables(2))
check("many sizes", lambda: "회" + syllables(rng.randint(1, 12)))
check("repeats", lambda: rng.choice(["회의", "회의록", "회계"]))
