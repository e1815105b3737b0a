#!/usr/bin/env python3
# On a real disk, --check only makes a file or a folder for a graded grid that has a name.
import os
import pathlib

from grids import run

EASY = "1.32\n43.4\n0.2.\n...2\n"


def check_nothing_is_made():
    assert run("--check", "--out", "unmade", text="# a long comment\n" * 1_000_000 + EASY).returncode == 0
    assert run("--check", "--name", "june", "--out", "unmade", text="33\n33\n").returncode == 3
    assert run("--check", "--name", "june", "--out", "unmade", text="33\n3\n").returncode == 2
    assert os.listdir() == []


def check_named_pages_are_saved():
    assert run("--check", "--name", "here", text=EASY).returncode == 0
    assert run("--check", "--name", "there", "--out", "new/pages", text=EASY).returncode == 0
    assert sorted(str(path) for path in pathlib.Path().glob("**/*.svg")) == [
        "arrows-here-key.svg",
        "arrows-here.svg",
        "new/pages/arrows-there-key.svg",
        "new/pages/arrows-there.svg",
    ]


check_nothing_is_made()
check_named_pages_are_saved()
