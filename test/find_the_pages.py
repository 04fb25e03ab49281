#!/usr/bin/env python3
"""Saves pages on a real disk, where the program's limits apply, and looks for them."""
import itertools
import os
import subprocess
import tempfile
from pathlib import Path

LINKS = {
    "home/sheets": "../disk",
    "home/chain": "sheets",
    "home/club/away": "../../disk",
    "home/near": "club",
    "home/here": ".",
    "disk/onward": "../shelf",
    "shelf/back": "../home/club",
}

# Before it makes a folder below a link, Stet tries to sync the folder that the link is in. After
# NAME/.. its limits don't know that for a parent of --out, so it says so, and goes on.
WARNED = [
    "{home}/../shelf/back/june/2027",
    "{home}/./../shelf/back/june/2027",
    "club/./../club/away/june/2027",
    "club/./../../shelf/back/june/2027",
]
WARNING = 'Limits: denied a read of "{}", which package.stet doesn\'t list\n'


def new_disk():
    """Returns the top of a new tree of folders and links. The program runs in its home."""
    top = Path(tempfile.mkdtemp(dir=".")).resolve()
    for folder in "home/club", "disk", "shelf":
        (top / folder).mkdir(parents=True)
    for link, target in LINKS.items():
        (top / link).symlink_to(target)
    (top / "home/far").symlink_to(top / "disk")
    return top


def files_under(top):
    paths = (Path(folder, name) for folder, _, names in os.walk(top) for name in names)
    return {path: path.read_bytes() for path in paths}


def run(top, *options):
    command = [os.environ["PROGRAM"], "--grade", "easy", "--case", "16", *options]
    return subprocess.run(command, cwd=top / "home", capture_output=True, text=True)


def fault_of(spelling, options, endings):
    """The pages belong wherever the system says that the folder is, and nothing else is saved."""
    top = new_disk()
    folder = spelling.format(home=top / "home")
    result = run(top, "--out", folder, *options)
    warning = WARNING.format(folder.rsplit("/", 3)[0].replace("/./", "/")) if spelling in WARNED else ""
    if (result.returncode, result.stderr) != (0, warning):
        return result.stderr.strip().rpartition("\n")[2] or f"exit code {result.returncode}"
    pages = [(top / "home" / folder).resolve() / f"sofa-easy-16{ending}.svg" for ending in endings]
    if sorted(files_under(top)) != sorted(pages):
        return f"saved {sorted(files_under(top))}"
    if [(top / "home" / name).resolve() for name in result.stdout.splitlines()] != pages:
        return f"printed {result.stdout}"
    return None


STARTS = ["", "./", "{home}/", "{home}/./", "club/./../"]
FOLDERS = "club new ../disk sheets chain far club/away near here sheets/onward ../shelf/back".split()
ENDS = ["", "/", "/./", "/june/2027"]
PAGES = [([], ["", "-answer"]), (["--head-start", "3", "--hint-page"], ["-head-start", "-answer", "-hints"])]

faults = [
    f"--out {''.join(parts)} {' '.join(options)}: {fault}"
    for *parts, (options, endings) in itertools.product(STARTS, FOLDERS, ENDS, PAGES)
    if (fault := fault_of("".join(parts), options, endings))
]
assert not faults, f"{len(faults)} runs went wrong, such as:\n" + "\n".join(faults[:10])

# A link that I didn't name isn't followed, even if it has a page's name.
for (options, folder), target in itertools.product(
    [([], "home"), (["--out", "sheets"], "disk")], ["home/mine", "disk/mine", "shelf/mine"]
):
    top = new_disk()
    (top / target).write_text("mine")
    (top / folder / "sofa-easy-16-answer.svg").symlink_to(top / target)
    before = files_under(top)
    result = run(top, *options)
    assert (result.returncode, result.stdout) == (1, "") and files_under(top) == before, result
