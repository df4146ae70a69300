#!/usr/bin/env python3
"""Plans, applies and undoes renames on a real file system."""

import os
import signal
import subprocess
import time
import unicodedata

from helpers import PROGRAM, cpu_seconds, write_table


def run(*arguments):
    return subprocess.run([PROGRAM, *arguments], capture_output=True, encoding="utf-8")


def expect(option, folder, renamed, done, failures=()):
    result = run(option, "plan", folder)
    counts = f"{renamed} renamed, {done} already done, {len(failures)} failed\n"
    assert (result.returncode, result.stdout) == (1 if failures else 0, counts), result.stderr[:999]
    assert result.stderr.splitlines() == [f"namesurvey: couldn't rename {why}" for why in failures]


def write_plan(text):
    with open("plan", "w", encoding="utf-8") as file:
        file.write(text)


def draft_plan(folder):
    result = run("--table", "table.txt", "--plan", folder)
    assert result.returncode == 0, result.stderr
    write_plan(result.stdout)


def places(top):
    """Returns the folder and name of each inode below `top`."""
    found = {}
    for _, folders, files, handle in os.fwalk(os.fsencode(top)):
        for name in folders + files:
            inode = os.stat(name, dir_fd=handle, follow_symlinks=False).st_ino
            found[inode] = (os.fstat(handle).st_ino, name)
    return found


def expect_readable(before, after):
    assert after == {
        inode: (folder, name.decode("cp949").encode()) for inode, (folder, name) in before.items()
    }


def check_links_and_pipes():
    os.makedirs("odd/folder")
    os.mkdir("outside")
    open("outside/secret", "w").close()
    os.symlink("../outside", "odd/link")
    os.symlink("nowhere", "odd/dangling")
    os.link("outside/secret", "odd/hard")
    os.mkfifo("odd/pipe")
    os.symlink("odd", "shortcut")
    before = places("odd"), places("outside")

    write_plan(
        "$'link' -> 1\n$'link/secret' -> 2\n$'pipe' -> 3\n$'pipe/a' -> 4\n"
        "$'hard' -> 5\n$'folder' -> dangling\n"
    )
    failures = [
        "$'link/secret': the path leads through a link",
        "$'pipe/a': it isn't a folder",
        "$'folder': both names are there",
    ]
    expect("--apply", "shortcut", 3, 0, failures)
    assert os.readlink("odd/1") == "../outside" and places("outside") == before[1]
    expect("--undo", "shortcut", 3, 0, failures)
    assert (places("odd"), places("outside")) == before

    with open("/dev/full", "w") as full:
        lost = subprocess.run([PROGRAM, "--undo", "plan", "odd"], stdout=full, stderr=full)
    assert lost.returncode == 3


def check_every_byte():
    os.mkdir("hostile")
    for byte in set(range(1, 128)) - {ord("/")}:
        open(b"hostile/" + "회의록 ".encode("cp949") + bytes([byte]) + b"a ", "w").close()
    before = places("hostile")

    draft_plan("hostile")
    expect("--apply", "hostile", 126, 0)
    expect_readable(before, places("hostile"))
    expect("--undo", "hostile", 126, 0)
    assert places("hostile") == before


def check_past_path_max():
    name = ("학생회" * 20).encode("cp949")
    os.mkdir("deep")
    handle = os.open("deep", os.O_RDONLY)
    for _ in range(60):
        os.mkdir(name, dir_fd=handle)
        handle = os.open(name, os.O_RDONLY, dir_fd=handle)
    before = places("deep")

    draft_plan("deep")
    expect("--apply", "deep", 60, 0)
    expect_readable(before, places("deep"))
    expect("--undo", "deep", 60, 0)
    assert places("deep") == before


def check_100_000_lines():
    for number in range(100):
        folder = f"large/{number} 학생회".encode("cp949")
        os.makedirs(folder)
        for file in range(999):
            open(folder + f"/회의록 {file}.hwp".encode("cp949"), "w").close()
    before = places("large")

    draft_plan("large")
    expect("--apply", "large", 100_000, 0)
    expect_readable(before, places("large"))
    expect("--undo", "large", 100_000, 0)
    assert places("large") == before

    # A run is killed as soon as its first rename shows.
    first = "large/0 학생회/회의록 0.hwp".encode("cp949")
    process = subprocess.Popen([PROGRAM, "--apply", "plan", "large"], stdout=subprocess.DEVNULL)
    while os.path.exists(first) and process.poll() is None:
        time.sleep(0.001)
    process.send_signal(signal.SIGKILL)
    process.wait()

    renamed = sum(place != before[inode] for inode, place in places("large").items())
    assert renamed > 0
    expect("--undo", "large", renamed, 100_000 - renamed)
    assert places("large") == before


def check_many_twins():
    """Each of 13 syllables is split or whole, so that 8,192 names read the same."""
    os.mkdir("twins")
    whole = "회의록예산안학생회회의록회"
    for bits in range(1 << len(whole)):
        forms = ["NFD" if bits >> at & 1 else "NFC" for at in range(len(whole))]
        open("twins/" + "".join(map(unicodedata.normalize, forms, whole)), "w").close()

    # This compares the program with itself, so it holds on a slow or busy machine too.
    survey = ["--table", "table.txt", "twins"]
    assert cpu_seconds("--plan", *survey) < 3 * cpu_seconds(*survey) + 0.5

    draft_plan("twins")
    expect("--apply", "twins", 8191, 0)
    assert set(os.listdir("twins")) == {whole} | {f"{whole} ({n})" for n in range(2, 8193)}


write_table("회의록예산안학생회")

check_links_and_pipes()
check_every_byte()
check_past_path_max()
check_100_000_lines()
check_many_twins()
