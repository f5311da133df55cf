#!/usr/bin/env python3
"""Times the built server where a long route ends in a crowded box.

Work that's repeated for each join of the route and each end in the box takes minutes there.
"""
from harness import Console, fresh_server, homes, splitters

PARTS = 2_000  # in the crowd
MAX_SECONDS = 5  # for one command


# Routes lead from the office to the hub, and leave the splitter s0 there.


def spare_route(console, cables=200):
    """Cables in a row, with no joins. Returns the boxes on the way."""
    boxes = ["office", *[f"p{n}" for n in range(1, cables)], "hub"]
    console.ok("open office", "add port pon 10")
    for n in range(cables):
        console.ok(f"add cable c{n} {boxes[n + 1]} 1x1 1", f"open {boxes[n + 1]}")
    console.ok("add splitter s0 1:64", "confirm")
    return boxes


def lit_route(console):
    tip = "pon"
    for n, box in enumerate(spare_route(console, 345)[:-1]):
        console.ok(f"open {box}", f"join {tip} c{n}/1/1")
        tip = f"c{n}/1/1"
    console.ok("open hub", f"join {tip} s0/in", "confirm")


def many_routes(console):
    """Each way to the hub has one more join than the last, and loses less."""
    for n, box in enumerate(spare_route(console)[:-2]):
        console.ok(f"open {box}", f"add cable direct{n} hub 1x1 {80_000 - 400 * n}")
    console.ok("confirm")


def endless_route(console):
    spare_route(console, 1)
    console.ok("open hub", "join s0/1 s0/in", "confirm")


# Crowds give the lines that add their nth part to the hub, as `splitters` and `homes` do.


def side_streets(n):
    return [f"add cable side{n} q{n} 1x2 1"]


CASES = [
    (route, crowd)
    for route in [spare_route, lit_route, many_routes, endless_route]
    for crowd in [splitters, homes, side_streets]
]

COMMANDS = """
    open office; length c0 900; check; abandon
    open office; add home bia 1; suggest bia; connect bia; abandon
    open hub; add home ana 1; suggest ana; connect ana; trace ana; boxes; show; show s0
    cut s0/in; draft; orders; order 1; check
"""
REFUSALS = ("ERR no spare splitter output", "ERR s0/in isn't joined")


def time_case(route, crowd, parts):
    """Builds the case on an empty server, and returns how many seconds its slowest command took."""
    console = Console("tech0")
    route(console)
    for n in range(1, parts + 1):
        if n % 20 == 1:
            console.ok("open hub")
        console.ok(*crowd(n))
        if n % 20 == 0 or n == parts:
            console.confirm()
    return console.time_slowest(f"{route.__name__}, {crowd.__name__}", COMMANDS, REFUSALS)


if __name__ == "__main__":
    for route, crowd in CASES:
        with fresh_server():
            assert time_case(route, crowd, PARTS) < MAX_SECONDS
