#!/usr/bin/env python3
# Blocks, kills and races the built program's saves on a real disk. A puzzle that's there afterwards
# has to have its own key.
import itertools
import os
import pathlib
import random
import signal
import subprocess
import tempfile
import time

PROGRAM = os.environ["PROGRAM"]
PAGES = ["arrows-may.svg", "arrows-may-key.svg"]
GRIDS = [subprocess.check_output([PROGRAM, "--size", "4", "--seed", str(seed), "--text"]) for seed in range(6)]


def new_folder():
    return pathlib.Path(tempfile.mkdtemp(dir=".")).resolve()


def start(folder, grid, by_option=False):
    command = [PROGRAM, "--check", "--name", "may"] + (["--out", folder] if by_option else [])
    with tempfile.TemporaryFile(dir=".") as typed:
        typed.write(grid)
        typed.seek(0)
        return subprocess.Popen(
            command, cwd="." if by_option else folder, stdin=typed, stdout=subprocess.DEVNULL, stderr=subprocess.PIPE
        )


def finish(process):
    message = process.communicate(timeout=60)[1].decode()
    return process.returncode, message


def pages(folder):
    return tuple((folder / page).read_bytes() if (folder / page).exists() else None for page in PAGES)


def save(folder, grid):
    assert finish(start(folder, grid)) == (0, "")
    return pages(folder)


def contents(folder):
    return {path: (path.lstat().st_ino, path.is_file() and path.read_bytes()) for path in folder.rglob("*")}


PAIRS = [save(new_folder(), grid) for grid in GRIDS]

# Each of these takes the place of a page that was moved to layout.svg.
OBSTACLES = [
    lambda place: place.symlink_to("layout.svg"),
    lambda place: place.symlink_to("missing.svg"),
    lambda place: place.symlink_to(".."),
    lambda place: place.mkdir(),
    os.mkfifo,
]

for page, obstruct, by_option in itertools.product(PAGES, OBSTACLES, [False, True]):
    folder = new_folder()
    save(folder, GRIDS[0])
    (folder / page).rename(folder / "layout.svg")
    obstruct(folder / page)
    before = contents(folder)
    code, message = finish(start(folder, GRIDS[1], by_option))
    assert code == 1 and page in message, (page, code, message)
    assert contents(folder) == before, f"with {page} blocked, the folder changed"

# Pages that are replaced keep their permissions.
folder = new_folder()
save(folder, GRIDS[0])
for page in PAGES:
    (folder / page).chmod(0o640)
began = time.monotonic()
assert save(folder, GRIDS[1]) == PAIRS[1]
save_time = time.monotonic() - began
assert all((folder / page).stat().st_mode & 0o777 == 0o640 for page in PAGES)

rng = random.Random(1)
for stop in [signal.SIGINT, signal.SIGKILL] * 100:
    process = start(folder, GRIDS[0])
    time.sleep(rng.uniform(0, save_time))
    process.send_signal(stop)
    finish(process)
    assert pages(folder)[0] is None or pages(folder) in PAIRS, "a killed save left another grid's key"
    assert save(folder, GRIDS[1]) == PAIRS[1]
    assert sorted(os.listdir(folder)) == sorted(PAGES)

for _ in range(100):
    processes = [start(folder, grid, by_option=rng.random() < 0.5) for grid in GRIDS]
    assert [finish(process) for process in processes] == [(0, "")] * len(GRIDS)
    assert pages(folder) in PAIRS, "saves that met left another grid's key"
    assert sorted(os.listdir(folder)) == sorted(PAGES)
