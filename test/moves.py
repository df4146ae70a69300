#!/usr/bin/env python3
"""Moves a folder or a file during both listings of a survey, on a real file system."""

import os
import re
import signal
import subprocess
import time

from helpers import PROGRAM, skip, write_table

COMMAND = [PROGRAM, "--table", "table.txt", "club"]
ROWS = 101_003
TRIES = 20


def step(process):
    """Lets the survey run for a moment. Returns which folder of a/ it then has open, if any."""
    process.send_signal(signal.SIGCONT)
    time.sleep(0.001)
    process.send_signal(signal.SIGSTOP)
    if process.returncode is not None:
        return None

    os.waitid(os.P_PID, process.pid, os.WSTOPPED | os.WEXITED | os.WNOWAIT)
    if process.poll() is not None:
        return None

    handles = f"/proc/{process.pid}/fd"
    for handle in os.listdir(handles):
        if found := re.search(r"/club/a/(\d+)$", os.readlink(f"{handles}/{handle}")):
            return int(found[1])
    return None


def survey_with_moves(places):
    """Makes one move as a/ is first listed, and one as it's listed again, and then moves back.
    Returns None if the survey was too quick for that."""
    moves, last = 0, None
    with open("out", "w") as out, open("err", "w") as err:
        process = subprocess.Popen(COMMAND, stdout=out, stderr=err)
        try:
            while moves < 2 and process.poll() is None:
                folder = step(process)
                if folder is None:
                    continue
                if last is None or folder < last:
                    time.sleep(0.05)  # The disk's clock has to tick after the survey begins.
                    os.rename(places[moves], places[moves + 1])
                    moves += 1
                last = folder
        finally:
            process.send_signal(signal.SIGCONT)
            process.wait()

    os.rename(places[moves], places[0])
    return (process.returncode, open("out").readlines(), open("err").read()) if moves == 2 else None


def expect_reported(places, folder):
    result = next(filter(None, (survey_with_moves(places) for _ in range(TRIES))), None)
    if result is None:
        skip("this machine is too busy to stop a survey in each of its listings")

    code, rows, messages = result
    assert code == 1, (places, code, len(rows))
    assert f"namesurvey: couldn't list all of $'{folder}': " in messages, (places, messages)


write_table()

for folder in range(1000):
    os.makedirs(f"club/a/{folder:03}")
    for file in range(100):
        open(f"club/a/{folder:03}/{file}", "w").close()
os.mkdir("club/z")
open("club/z/회의록.hwp", "w").close()

expect_reported(["club/z", "club/y", "club/x"], ".")
expect_reported(["club/z", "club/y", "club/z"], ".")
expect_reported(["club/z/회의록.hwp", "outside", "club/a/000/back"], "z")

# An archive that has only just stopped changing is whole.
still = subprocess.run(COMMAND, capture_output=True)
assert (still.returncode, still.stderr, len(still.stdout.splitlines())) == (0, b"", ROWS)
