#!/usr/bin/env python3
# Names a folder in many ways, and checks that the built program saves its two pages where the system
# says that the name leads, and nowhere else. The limits in package.stet have to allow each of them.
import itertools
import os
import pathlib
import subprocess
import tempfile

COMMAND = [os.environ["PROGRAM"], "--size", "2", "--grade", "easy", "--seed", "1"]
subprocess.run(COMMAND, check=True, capture_output=True)
PAGES = {name: pathlib.Path(name).read_bytes() for name in ["arrows-2-easy-1.svg", "arrows-2-easy-1-key.svg"]}

# The program runs in `desk`. Each link is given with its target.
FOLDERS = ["desk", "desk/plain", "disk"]
LINKS = {
    "desk/inward": "plain",
    "desk/outward": "../disk",
    "desk/absolute": "{top}/disk",
    "desk/chained": "outward",
    "beside": "disk",
    "back": "desk",
}

STARTS = ["", "./", "../back/", "{top}/desk/"]
PLACES = ["."] + [os.path.relpath(place, "desk") for place in FOLDERS[1:] + list(LINKS)]
ENDINGS = ["", "/", "/old", "/new/newer"]


def saves_in(out):
    with tempfile.TemporaryDirectory(dir=".") as made:
        top = os.path.realpath(made)
        for folder in FOLDERS:
            os.makedirs(f"{top}/{folder}/old")
        for link, target in LINKS.items():
            os.symlink(target.format(top=top), f"{top}/{link}")

        option = ["--out", out.format(top=top)] if out else []
        run = subprocess.run(COMMAND + option, cwd=f"{top}/desk", capture_output=True, text=True)

        meant = os.path.realpath(os.path.join(top, "desk", out.format(top=top)))
        files = [pathlib.Path(folder, name) for folder, _, names in os.walk(top) for name in names]
        saved = {file: file.read_bytes() for file in files}
        expected = {pathlib.Path(meant, name): page for name, page in PAGES.items()}
        return (run.returncode, run.stderr, saved) == (0, "", expected)


names = [""] + ["".join(parts) for parts in itertools.product(STARTS, PLACES, ENDINGS)]
wrong = [name for name in names if not saves_in(name)]
assert not wrong, f"{len(wrong)} of {len(names)} names didn't get the pages, such as {wrong[:4]}"
