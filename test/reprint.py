#!/usr/bin/env python3
# A printed seed has to make the same two pages again, years later. If this fails, mend the program
# and not the digests, since those puzzles may be in print.
import hashlib
import os
import pathlib
import subprocess

# For a size, a grade and a seed, the start of the SHA-256 of the puzzle's page and then its key.
DIGESTS = {
    (2, "easy", 0): "c72e262091409065",
    (3, "easy", 18446744073709551615): "244395b7076ee7e2",
    (6, "easy", 2): "eea866107a94b610",
    (30, "easy", 1): "390d809aeaf81c43",
    (2, "hard", 0): "9507d66d359bb9ca",
    (3, "hard", 18446744073709551615): "d81e044c10d3c2ba",
    (4, "hard", 1): "8dee2d79646da14d",
    (5, "hard", 999999999): "7c374414deccff7a",
    (6, "hard", 1): "45399ca374b22004",
    (6, "hard", 2): "982283840372dcd1",
    (7, "hard", 1): "43f95144fb4fa1e4",
    (8, "hard", 42): "92278f91783ca1bd",
    (12, "hard", 1): "4f1e370b16314ccc",
    (20, "hard", 1): "43026ce1adffc819",
    (30, "hard", 3): "c0cc18cf7e4239be",
}


def digest(size, grade, seed):
    command = [os.environ["PROGRAM"], "--size", str(size), "--grade", grade, "--seed", str(seed)]
    names = [f"arrows-{size}-{grade}-{seed}{ending}.svg" for ending in ["", "-key"]]
    assert subprocess.check_output(command, text=True) == f"{names[0]}\n{names[1]}\n"
    pages = b"".join(pathlib.Path(name).read_bytes() for name in names)
    return hashlib.sha256(pages).hexdigest()[:16]


changed = [puzzle for puzzle, expected in DIGESTS.items() if digest(*puzzle) != expected]
assert not changed, f"these puzzles' pages have changed: {changed}"
