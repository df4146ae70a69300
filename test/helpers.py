"""What the scripts share. This has no #! line, so stet doesn't run it as a script."""

import os
import resource
import subprocess
import sys

PROGRAM = os.environ["PROGRAM"]


def write_table(syllables="회"):
    """Writes table.txt, with CP949's codes for just these syllables."""
    with open("table.txt", "w") as table:
        for syllable in syllables:
            table.write(f"0x{syllable.encode('cp949').hex()} 0x{ord(syllable):x}\n")


def cpu_seconds(*arguments):
    """Returns the processor time of one run of the program, which has to succeed."""
    before = resource.getrusage(resource.RUSAGE_CHILDREN)
    subprocess.run([PROGRAM, *arguments], stdout=subprocess.DEVNULL, check=True)
    after = resource.getrusage(resource.RUSAGE_CHILDREN)
    return after.ru_utime + after.ru_stime - before.ru_utime - before.ru_stime


def skip(reason):
    """Ends the script, and tells stet why it can't run on this machine."""
    with open(os.environ["SKIP_FILE"], "w") as file:
        file.write(f"{reason}\n")
    sys.exit(0)
