#!/usr/bin/env python3
"""Times the built server where a long route ends in a crowded box.

Work that's repeated for each join of the route and each end in the box takes minutes there.
"""
import re
import shutil
import time

from city import MAX_PARTS, Console, start

PARTS = 2_000  # in the crowd
MAX_SECONDS = 5  # for one command


def confirm(console):
    return console.ok(console.ok("check")[-1].removeprefix("OK to go ahead: "))


# Routes lead from the office to the hub, and leave the splitter s0 there.


def spare_route(console, cables=200):
    """Cables in a row, with no joins. Returns the boxes on the way."""
    boxes = ["office", *[f"p{n}" for n in range(1, cables)], "hub"]
    console.ok("open office", "add port pon 10")
    for n in range(cables):
        console.ok(f"add cable c{n} {boxes[n + 1]} 1x1 1", f"open {boxes[n + 1]}")
    console.ok("add splitter s0 1:64", "confirm")
    return boxes


def lit_route(console):
    tip = "pon"
    for n, box in enumerate(spare_route(console, 345)[:-1]):
        console.ok(f"open {box}", f"join {tip} c{n}/1/1")
        tip = f"c{n}/1/1"
    console.ok("open hub", f"join {tip} s0/in", "confirm")


def many_routes(console):
    """Each way to the hub has one more join than the last, and loses less."""
    for n, box in enumerate(spare_route(console)[:-2]):
        console.ok(f"open {box}", f"add cable direct{n} hub 1x1 {80_000 - 400 * n}")
    console.ok("confirm")


def endless_route(console):
    spare_route(console, 1)
    console.ok("open hub", "join s0/1 s0/in", "confirm")


# Crowds give the lines that add their nth part to the hub, counting from 1.


def splitters(n):
    return [f"add splitter s{n} 1:64", f"join s{n // 64}/{n % 64 + 1} s{n}/in"]


def homes(n):
    if n <= MAX_PARTS // 64:
        return splitters(n)
    return [f"add home h{n} 1", f"join s{n // 64}/{n % 64 + 1} h{n}"]


def side_streets(n):
    return [f"add cable side{n} q{n} 1x2 1"]


CASES = [
    (route, crowd)
    for route in [spare_route, lit_route, many_routes, endless_route]
    for crowd in [splitters, homes, side_streets]
]

COMMANDS = """
    open office; length c0 900; check; abandon
    open office; add home bia 1; suggest bia; connect bia; abandon
    open hub; add home ana 1; suggest ana; connect ana; trace ana; boxes; show; show s0
    cut s0/in; draft; orders; order 1; check
"""
REFUSALS = ("ERR no spare splitter output", "ERR s0/in isn't joined")


def slowest_command(console, route, crowd, parts):
    route(console)
    for n in range(1, parts + 1):
        if n % 20 == 1:
            console.ok("open hub")
        console.ok(*crowd(n))
        if n % 20 == 0 or n == parts:
            confirm(console)

    times = []

    def timed(line):
        began = time.monotonic()
        reply = console.send(line)[-1]
        times.append((time.monotonic() - began, line[:20]))
        assert reply.startswith(("OK", *REFUSALS)), (line[:80], reply[:200])
        return reply

    for line in re.split(r"[;\n]\s*", COMMANDS.strip()):
        reply = timed(line)
    timed(reply.removeprefix("OK to go ahead: "))
    return max(times)


def measure(route, crowd, parts, inspect=lambda server: None):
    """Returns how many seconds the slowest command took. `inspect` gets the server afterward."""
    server = start()
    try:
        seconds, line = slowest_command(Console("tech0"), route, crowd, parts)
        print(f"{seconds:6.2f} s  {route.__name__}, {crowd.__name__}: {line}", flush=True)
        inspect(server)
        return seconds
    finally:
        server.kill()
        server.wait()
        shutil.rmtree("data")


if __name__ == "__main__":
    assert max(measure(route, crowd, PARTS) for route, crowd in CASES) < MAX_SECONDS
