#!/usr/bin/env python3
"""Surveys an archive with folders that the real kernel won't list."""

import ctypes
import os
import subprocess

from helpers import PROGRAM, skip, write_table

PR_CAPBSET_DROP = 24
CAP_DAC_OVERRIDE = 1
CAP_DAC_READ_SEARCH = 2

MODES = {b"listable": 0o400, b"open": 0o700, b"searchable": 0o100, b"\xc8\xb8": 0}


def modes_bind_children():
    """Root ignores modes, so this takes that right away from the programs that the script runs."""
    if os.geteuid() == 0:
        for capability in [CAP_DAC_OVERRIDE, CAP_DAC_READ_SEARCH]:
            ctypes.CDLL(None).prctl(PR_CAPBSET_DROP, capability, 0, 0, 0)
    return subprocess.run(["ls", "club/searchable"], capture_output=True).returncode != 0


def expect(top, code, catalog, messages):
    command = [PROGRAM, "--table", "table.txt", top]
    run = subprocess.run(command, capture_output=True, encoding="utf-8")
    assert run.returncode == code, run
    assert run.stdout.splitlines() == catalog, run
    assert run.stderr.splitlines() == [f"namesurvey: {message}" for message in messages], run


def check():
    # In a folder that can be listed but not entered, `sub` isn't known to be a folder.
    catalog = [
        "clear       ascii                   listable/",
        "clear       ascii                   listable/file",
        "clear       ascii                   listable/sub",
        "clear       ascii                   open/",
        "clear       ascii                   open/file",
        "clear       ascii                   open/sub/",
        "clear       ascii                   searchable/",
        "clear       legacy                  회/",
    ]
    gaps = ["listable/sub", "searchable", r"\xc8\xb8"]
    expect("club", 1, catalog, [f"couldn't list all of $'{gap}': access is denied" for gap in gaps])

    # A top that can't be listed doesn't pass for an empty archive.
    expect("club/searchable", 2, [], ['"club/searchable": access is denied'])


write_table()

for folder, mode in MODES.items():
    os.makedirs(b"club/" + folder + b"/sub")
    open(b"club/" + folder + b"/file", "w").close()
    os.chmod(b"club/" + folder, mode)

try:
    if not modes_bind_children():
        skip("this machine lets the script list a folder whatever its mode")
    check()
finally:
    for folder in MODES:
        os.chmod(b"club/" + folder, 0o700)
