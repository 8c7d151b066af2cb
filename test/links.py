#!/usr/bin/env python3
"""Saves through real links with the built program, $PROGRAM, which keeps to its limits.

However the script and the folder are named, a run changes the two files that the outputs lead to
and nothing else. It changes nothing if one of them is the script, or is outside the folder.
"""
import itertools
import os
import subprocess
import tempfile
from pathlib import Path

SCRIPT = b"in: (a)\n"
LINKS = {
    "work/scripts": "../lib",
    "work/linked.glass": "../lib/a.glass",
    "work/chained.glass": "linked.glass",
    "work/absolute.glass": "{top}/lib/a.glass",
    "lib/back.glass": "../work/own.glass",
    "shortcut": "work",
}

# Each run is in work/, which is also where it saves.
SCRIPTS = [
    "own.glass",
    "../lib/a.glass",
    "scripts/a.glass",
    "linked.glass",
    "chained.glass",
    "absolute.glass",
    "scripts/back.glass",
    "../shortcut/scripts/a.glass",
]
FOLDERS = [".", "../work", "../shortcut", "{top}/work"]
ENDINGS = ["/", "/.", "/./", "/./.", "//.", "/cards/..", "/./cards/../."]
TARGETS = ["new", "cards/old", "own.glass", "linked.glass", "../lib/new", "scripts/notes"]


def contents(top):
    """Each file's bytes and each link's target, by its path."""
    found = {}
    for folder, folders, files in os.walk(top):
        for path in (Path(folder, name) for name in folders + files):
            if path.is_symlink():
                found[path] = os.readlink(path)
            elif path.is_file():
                found[path] = path.read_bytes()
    return found


def lay_out(top, links):
    for name in ["lib/a.glass", "lib/notes", "work/own.glass", "work/cards/old"]:
        (top / name).parent.mkdir(exist_ok=True)
        (top / name).write_bytes(SCRIPT)
    for name, target in links.items():
        (top / name).symlink_to(target.format(top=top))


def check(script, folder, output_link):
    with tempfile.TemporaryDirectory(dir=".") as name:
        top = Path(name).resolve()
        work = top / "work"
        lay_out(top, LINKS | output_link)
        saved = {(work / output).resolve(): data for output, data in PAIR.items()}
        if any(work not in path.parents for path in saved):
            exit_code, saved = 3, {}
        elif (work / script).resolve() in saved:
            exit_code, saved = 1, {}
        else:
            exit_code = 0

        before = contents(top)
        command = [os.environ["PROGRAM"], "play", script, "-o", folder.format(top=top)]
        run = subprocess.run(command, cwd=work, capture_output=True)
        case = (script, folder, output_link, run.stderr)
        assert run.returncode == exit_code, case
        assert contents(top) == before | saved, case


subprocess.run(
    [os.environ["PROGRAM"], "play", "-", "-o", "plain"], input=SCRIPT, capture_output=True, check=True
)
PAIR = {output: Path("plain", output).read_bytes() for output in ["duet.wav", "score.svg"]}

output_links = [{}] + [{f"work/{output}": target} for output in PAIR for target in TARGETS]
for case in itertools.product(SCRIPTS, FOLDERS, output_links):
    check(*case)
for folder, ending, output_link in itertools.product(FOLDERS, ENDINGS, output_links):
    check("linked.glass", folder + ending, output_link)
