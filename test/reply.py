#!/usr/bin/env python3
"""Runs `reply` in the built program, $PROGRAM, in an empty folder, and checks three things.

1. It searches a large dictionary quickly, and `play` scores each suggestion as it said.
2. It takes about as long for a replier who's still signalling as for one who's free.
3. It exits with 3 if its output can't be written.

They share a script, since scripts run side by side and the second would disturb the first's timing.
"""
import os
import random
import re
import string
import subprocess
import time

rng = random.Random(1)


def word(length):
    return "".join(rng.choices(string.ascii_lowercase, k=length))


def run(*args, script):
    command = [os.environ["PROGRAM"], *args]
    return subprocess.run(command, input=script, stdout=subprocess.PIPE, text=True, check=True).stdout


def totals(script):
    """The inside cleaner's points, the outside one's, the chimes and the mirrors."""
    rows = run("play", "-", script=script).replace(",", "").splitlines()
    chimes, inside, outside = map(int, re.findall(r"\d+", rows[-1]))
    return inside, outside, chimes, sum(row.count("2") for row in rows if row.startswith("chimes"))


def timed(script, *options):
    """What `reply` prints, and its processor time, which other scripts hardly disturb."""
    before = os.times()
    listing = run("reply", "-", *options, script=script)
    return listing, os.times().children_user - before.children_user


def expect_no_slower_when_busy(own_line, last_line, *options):
    _, free = timed(f"in: {own_line}\nout: {last_line}\n", *options)
    listing, busy = timed(f"in: /{own_line}\nout: {last_line}\n", *options)
    assert busy < 2 * free + 0.5, (own_line[:20], len(own_line), last_line[:20], free, busy)
    return listing


def check_large_dictionary(dictionary):
    earlier = "".join(f"out: {word(20)} {word(20)}\nin: {word(20)}\n" for _ in range(500))
    for hold in ["", "~~"]:
        script = earlier + "out: " + "".join(letter + hold for letter in word(40)) + "\n"
        began = time.monotonic()
        listing = run("reply", "-", "--words", dictionary, script=script)
        seconds = time.monotonic() - began
        assert seconds < 5, seconds

        suggestions = listing.split("\n\n")
        assert len(suggestions) == 10, listing
        before = totals(script)
        for suggestion in suggestions:
            said = [int(figure) for figure in re.findall(r"\d+", suggestion)[1:]]
            added = [new - old for new, old in zip(totals(earlier + suggestion), before)]
            assert added == said, (suggestion, added)

    # `reply` has made no file.
    assert os.listdir() == [dictionary]


def check_busy_replier(dictionary):
    # Each last line takes 6,000 beats. The replier comes free at any point in it, or after it.
    last_lines = [word(6000), f"({word(12_000)})", "".join(word(1) + "~" * 59 for _ in range(100))]
    for last_line in last_lines:
        for busy_beats in [1500, 5990, 9000]:
            expect_no_slower_when_busy(word(busy_beats), "/" + last_line, "--words", dictionary)
            expect_no_slower_when_busy(word(busy_beats), last_line)

    listing = expect_no_slower_when_busy("you missed a bit " * 800, "nice ladder " * 1000)
    assert listing == "No reply chimes.\n", listing

    with open("digits.txt", "w") as words:
        spelling = str.maketrans(string.digits, "etaoinshrd")
        words.writelines(f"{number:05}\n".translate(spelling) for number in range(100_000))

    listing = expect_no_slower_when_busy(
        "you missed a bit " * 80, "nice ladder " * 100, "--words", "digits.txt"
    )
    assert listing == "No reply chimes.\n", listing


def check_lost_output():
    with open("/dev/full", "w") as full:
        for options in [[], ["--take", "1"]]:
            command = [os.environ["PROGRAM"], "reply", "-", *options]
            lost = subprocess.run(command, input=b"in: mud", stdout=full, stderr=subprocess.PIPE)
            assert lost.returncode == 3, lost


with open("words.txt", "w") as words:
    words.writelines(word(rng.randint(4, 14)) + "\n" for _ in range(100_000))

check_large_dictionary("words.txt")
check_busy_replier("words.txt")
if os.path.exists("/dev/full"):
    check_lost_output()
