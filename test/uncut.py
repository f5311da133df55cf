#!/usr/bin/env python3
"""Times the built server where fibers pass uncut through thousands of boxes.

Work that's repeated for each box and each home, or for each pair of boxes, takes minutes there.
"""
from harness import MAX_STEPS, Console, fresh_server, homes

PARTS = 2_000
MAX_SECONDS = 5  # for one command
FIBERS = [f"{tube}/{fiber}" for tube in range(1, 13) for fiber in range(1, 13)]


def trunk(console, boxes, batch=100):
    """The largest cable, with boxes b1, b2 and so on. It's c0 in the office, and c1 in the hub."""
    console.ok("open office", "add port pon 10", "add cable c0 hub 12x12 30000", "join pon c0/1/1")
    console.ok("open hub", "add splitter s0 1:64", "join c0/1/1 s0/in", "confirm")
    for n in range(1, boxes + 1):
        console.ok("open office", f"add box b{n} c0 {30_000 - n} c{n}")
        if n % batch == 0 or n == boxes:
            assert "  customers:" not in console.confirm()


def longest_draft(console, parts):
    trunk(console, MAX_STEPS, batch=MAX_STEPS)


def most_boxes(console, parts):
    trunk(console, parts)


def homes_behind_boxes(console, parts):
    trunk(console, parts // 2)
    for n in range(1, parts // 2 + 1):
        console.ok("open hub", *homes(n))
        if n % 100 == 0:
            console.confirm()


def no_fibers_alike(console, parts):
    """Each spare fiber is cut in a different box."""
    trunk(console, parts)
    for n, fiber in enumerate(FIBERS[1:], 1):
        console.ok(f"open b{n}", f"cut c{n}/{fiber}")
    console.confirm()


def zigzag(console, parts):
    """One route goes along every fiber in turn."""
    trunk(console, parts)
    console.ok("open hub", "cut s0/in", f"join c1/{FIBERS[-2]} s0/in")
    for n in range(len(FIBERS) - 2):
        box, cable = [("hub", "c1"), ("office", "c0")][n % 2]
        console.ok(f"open {box}", f"join {cable}/{FIBERS[n]} {cable}/{FIBERS[n + 1]}")
    console.ok("open hub", "add home far 1", "join s0/64 far")
    console.confirm()


CASES = [longest_draft, most_boxes, homes_behind_boxes, no_fibers_alike, zigzag]

COMMANDS = """
    open b500; add home ana 1; suggest ana; connect ana; trace ana; boxes; show; show c500
    cut c500; join c500 c501; open office; add box new c0 1 c; draft; check; abandon
    open b500; length c500 100000; length c501 100000; check; show c500; abandon
    open hub; show s0; trace far; cut s0/in; open b500; add home bia 1; suggest bia; cut c500; check
"""
REFUSALS = ("ERR no spare splitter output", "ERR there's no part named far")


def time_case(case, parts):
    """Builds the case on an empty server, and returns how many seconds its slowest command took."""
    console = Console("tech0")
    case(console, parts)
    return console.time_slowest(case.__name__, COMMANDS, REFUSALS)


if __name__ == "__main__":
    for case in CASES:
        with fresh_server():
            assert time_case(case, PARTS) < MAX_SECONDS
