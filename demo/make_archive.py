"""Makes a small archive of empty files with garbled names, in the new folder that's named."""

import os
import sys
import unicodedata


def old(name):
    return name.encode("cp949")


def split(name):
    return unicodedata.normalize("NFD", name).encode()


def twice(name, mistaken_for):
    return name.decode(mistaken_for).encode()


folders = {
    old("2004 학생회"): [old("회의록.hwp"), old("예산안.xls"), old("책.hwp")],
    twice(old("2011 축제"), "latin-1"): [
        twice(old("포스터.jpg"), "cp437"),
        twice("공연 순서.txt".encode(), "latin-1"),
    ],
    "2019 선거".encode(): ["공약.pdf".encode(), split("공약.pdf"), "café.jpg".encode()],
    b"misc": ["é.txt".encode(), old("명단")[:3]],
}

top = os.fsencode(sys.argv[1])
os.mkdir(top)
for folder, names in folders.items():
    os.mkdir(os.path.join(top, folder))
    for name in names:
        open(os.path.join(top, folder, name), "x").close()
