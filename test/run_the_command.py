#!/usr/bin/env python3
"""Runs the built program with the longest lists, with real random cases and with an odd folder name."""
import os
import re
import subprocess
from pathlib import Path


def run(*options):
    printed = subprocess.run([os.environ["PROGRAM"], *options], check=True, capture_output=True).stdout
    return [os.fsdecode(line) for line in printed.splitlines()]


def check_longest_lists():
    """These lists circle a block for about as long as an argument can be."""
    circling = "--start", "C9,C7" + ",A7,A9,C9,C7" * 10_000, "--end", "G7" + ",G9,I9,I7,G7" * 10_000
    assert run("--grade", "easy", "--case", "16", "--hint", "all", *circling) == [
        "Easy case 16",
        "From START, swing 3 (A7) is wrong.",
        "From END, swing 2 (G9) is wrong.",
    ]


def check_random_case_prints_again(options, sheet_ending):
    """A random case can be printed again from the number in its name."""
    first = run(*options)
    number = re.fullmatch(rf"\./sofa-medium-(\d+){sheet_ending}\.svg", first[0])[1]
    for path, again in zip(first, run("--case", number, *options, "--out", "again"), strict=True):
        assert Path(path).read_bytes() == Path(again).read_bytes(), path


def check_folder_that_is_not_utf8():
    """The names that it prints are the files' own, byte for byte."""
    printed = [os.fsencode(name) for name in run("--grade", "easy", "--case", "7", "--out", b"caf\xe9")]
    assert printed == [b"caf\xe9/sofa-easy-7.svg", b"caf\xe9/sofa-easy-7-answer.svg"], printed
    assert all(os.path.isfile(path) for path in printed), printed


check_longest_lists()
check_random_case_prints_again([], "")
check_random_case_prints_again(["--head-start", "4"], "-head-start")
check_folder_that_is_not_utf8()
