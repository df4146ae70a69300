#!/usr/bin/env python3
"""Surveys a large archive of garbled and hostile names, and checks the JSON catalog against the
spec's rules. Python's codecs do the garbling and the reversing, so no code of the program's does.
"""

import collections
import contextlib
import json
import os
import random
import re
import subprocess
import sys
import unicodedata
import urllib.parse

from helpers import PROGRAM

FOLDERS = int(os.environ.get("FOLDERS", 1008))
FILES_IN_FOLDER = 100
MISTAKEN_FOR_LEGACY = 2000
FROM_WEB = 4000
DEPTH = 300

WORDS = "회의록 예산 축제 사진 최종 명단 김민수 풍물패 한울 책 표 창 똠방각하 會議 café 2009 A ★".split()
SYLLABLES = [chr(code_point) for code_point in range(ord("가"), ord("힣") + 1)]
CODECS = {"utf-8": "utf-8", "legacy": "cp949", "latin-1": "latin-1", "cp437": "cp437"}

# A name may visit a Mac before it's converted twice, or after, or both.
SOURCES = [
    {"encoding": "utf-8"},
    {"encoding": "legacy"},
    {"encoding": "utf-8", "split_into": "conjoining"},
    {"encoding": "utf-8", "split_into": "standalone"},
    {"encoding": "legacy", "split_into": "standalone"},
    {"encoding": "utf-8", "split_into": "standalone", "also_conjoining": range(2, 255)},
]
ROUTES = SOURCES + [
    {**source, "mistaken_for": mistake, "accents_split": accents_split}
    for source in SOURCES
    for mistake in ["latin-1", "windows-1252", "cp437"]
    for accents_split in [False, True]
]


def misread(data, charset):
    if charset == "windows-1252":
        return "".join(bytes([byte]).decode("cp1252", "ignore") or chr(byte) for byte in data)
    return data.decode(CODECS[charset])


def split(syllable, alphabet):
    letters = unicodedata.normalize("NFD", syllable)
    if alphabet == "conjoining":
        return letters
    names = [unicodedata.name(letter).split()[-1] for letter in letters]
    return "".join(unicodedata.lookup(f"HANGUL LETTER {name}") for name in names)


def spell(text, split_into=None, already_whole=(), also_conjoining=(), **_):
    return "".join(
        split(char, "conjoining" if at in also_conjoining else split_into)
        if split_into and "가" <= char <= "힣" and at not in already_whole
        else char
        for at, char in enumerate(text)
    )


def garble(text, encoding, mistaken_for=None, accents_split=False, **joining):
    text = spell(text, **joining)
    data = text.encode(CODECS[encoding])
    if mistaken_for:
        data = misread(data, mistaken_for).encode()
    return unicodedata.normalize("NFD", data.decode()).encode() if accents_split else data


def draw_mistaken_for_legacy(rng):
    """Returns a text and its garbled name. Most UTF-8 isn't valid in the old encoding, and split
    letters never are, so this draws until the mistake loses nothing."""
    while True:
        pieces = rng.choice([WORDS, SYLLABLES])
        text = "".join(rng.choices(pieces, k=rng.randint(1, 4))) + ".hwp"
        with contextlib.suppress(UnicodeDecodeError):
            if not text.isascii():
                return text, garble(text, "utf-8", mistaken_for="legacy")


def escape(data, rng):
    """Escapes each byte that's beyond ASCII, and some others, with each digit in either case."""
    return "".join(
        "%" + "".join(rng.choice([digit, digit.upper()]) for digit in f"{byte:02x}")
        if byte >= 0x80 or rng.random() < 0.2
        else chr(byte)
        for byte in data
    ).encode()


def is_web_name(name):
    return name.isascii() and re.search(rb"(%[89a-f][0-9a-f]){2}", name, re.IGNORECASE) is not None


def make_archive(rng):
    """Returns each path, with the name that it was meant to have, or None if it's just bytes."""
    meant = {}

    def add(path, text):
        meant[path] = text
        open(b"club/" + path, "w").close()

    for number in range(FOLDERS):
        route = ROUTES[number % len(ROUTES)]
        folder = garble(f"학생회 {number}", **route)
        os.makedirs(b"club/" + folder)
        meant[folder] = f"학생회 {number}"
        for _ in range(FILES_IN_FOLDER):
            text = rng.choice(["", " ", "_"]).join(rng.sample(WORDS, rng.randint(1, 3))) + ".hwp"
            if route["encoding"] == "utf-8" or "é" not in text:
                add(folder + b"/" + garble(text, **route), text)

    os.mkdir("club/mistaken")
    meant[b"mistaken"] = "mistaken"
    for _ in range(MISTAKEN_FOR_LEGACY):
        text, name = draw_mistaken_for_legacy(rng)
        add(b"mistaken/" + name, text)

    usable = [byte for byte in range(1, 256) if byte != ord("/")]
    for _ in range(2000):
        add(b"x" + bytes(rng.choices(usable, k=rng.choice([1, 2, 4, 254]))), None)

    # Accents that are whole, split, doubled or stray, and signs that only normalize to such letters.
    pieces = "È E\u0300 E\u0340 Å A\u030a \u212b \u212a Ω \u2126 C\u0327 \u0301 ¸ °".split()
    for _ in range(2000):
        add("".join(["y", *rng.choices(pieces, k=rng.choice([2, 4]))]).encode(), None)

    # Each name in web has its decoded bytes in bare.
    for folder in ["web", "bare"]:
        os.mkdir(f"club/{folder}")
        meant[folder.encode()] = folder
    for number in range(FROM_WEB):
        route = rng.choice(ROUTES)
        text = rng.choice([word for word in WORDS if "é" not in word]) + f" {number}+5%.hwp"
        name = escape(garble(text, **route), rng)
        if is_web_name(name) and len(name) <= 255:
            add(b"web/" + name, None)
            add(b"bare/" + garble(text, **route), None)

    pieces = "% %% + C8 %C8 %b8 %C3%a9 %8C c %25 %2F %00 %0A é".split()
    for _ in range(2000):
        add("".join(["z", *rng.choices(pieces, k=rng.choice([2, 4, 6]))]).encode(), None)

    # This path ends up far longer than PATH_MAX.
    handle, path = os.open("club", os.O_RDONLY), []
    for _ in range(DEPTH):
        path.append(garble("인수인계" * 5, "legacy"))
        os.mkdir(path[-1], dir_fd=handle)
        below = os.open(path[-1], os.O_RDONLY, dir_fd=handle)
        os.close(handle)
        handle = below
        meant[b"/".join(path)] = "인수인계" * 5
    return meant


def looks_like_text(text):
    """Whether less than half of what isn't ASCII is rare syllables, which take EUC-KR 8 bytes."""
    rare = [char for char in text if "가" <= char <= "힣" and len(char.encode("euc_kr")) > 2]
    return not rare or 2 * len(rare) < sum(not char.isascii() for char in text)


def check(entry, name, text):
    readings = entry["readings"]
    if any("web" in reading for reading in readings):
        assert is_web_name(name) and all(reading["web"] is True for reading in readings)
        name = urllib.parse.unquote_to_bytes(name)
    elif is_web_name(name):
        for codec in ["utf-8", "cp949"]:
            with contextlib.suppress(UnicodeDecodeError):
                assert not urllib.parse.unquote_to_bytes(name).decode(codec)

    assert all(garble(**reading) == name for reading in readings)
    assert (entry["confidence"] == "unreadable") == (not readings)

    top = max((reading["score"] + reading["support"] for reading in readings), default=None)
    best = [reading for reading in readings if reading["is_best"]]
    assert best == [reading for reading in readings if reading["score"] + reading["support"] == top]
    assert (entry["confidence"] == "ambiguous") == (len(best) > 1)
    if text is not None:
        assert text in [reading["text"] for reading in readings]

        # Rare syllables may score worse than the gibberish that they became.
        assert [reading["text"] for reading in best] == [text] or not looks_like_text(text)


project = os.path.join(os.path.dirname(__file__), "..")
with open("cp949.txt", "w") as table:
    subprocess.run([sys.executable, f"{project}/demo/make_table.py"], stdout=table, check=True)

meant = make_archive(random.Random(949))
output = subprocess.check_output([PROGRAM, "--table", "cp949.txt", "--json", "club"])
entries = [json.loads(line) for line in output.splitlines()]
paths = [urllib.parse.unquote_to_bytes(entry["raw_path"]) for entry in entries]
assert sorted(paths) == sorted(meant), "every file has exactly one entry"

for path, entry in zip(paths, entries):
    try:
        check(entry, path.split(b"/")[-1], meant[path])
    except AssertionError:
        print(f"meant {meant[path]!r}, but got {entry}")
        raise

by_path = dict(zip(paths, entries))
for path, entry in by_path.items():
    if path.startswith(b"web/"):
        bare = by_path[b"bare/" + urllib.parse.unquote_to_bytes(path[4:])]
        assert entry["confidence"] == bare["confidence"], path
        assert entry["readings"] == [{**each, "web": True} for each in bare["readings"]], path

print(collections.Counter(entry["confidence"] for entry in entries))
