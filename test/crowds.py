#!/usr/bin/env python3
"""Times the built server where a long route ends in a crowded box.

Work that's repeated for each join of the route and each end in the box takes minutes there.
"""
import shutil
import time

from city import Console, start

PARTS = 2_000  # in the crowd
MAX_SECONDS = 5  # for one command


def confirm(console):
    return console.ok(console.ok("check")[-1].removeprefix("OK to go ahead: "))


def lay_route(console, cables):
    """Runs cables c0, c1 and so on from the office to the hub, and returns the boxes on the way."""
    boxes = ["office", *[f"p{n}" for n in range(1, cables)], "hub"]
    console.ok("open office", "add port pon 10")
    for n in range(cables):
        console.ok(f"add cable c{n} {boxes[n + 1]} 1x1 1", f"open {boxes[n + 1]}")
    console.ok("add splitter s0 1:64", "confirm")
    return boxes


def lit_route(console):
    tip = "pon"
    for n, box in enumerate(lay_route(console, 345)[:-1]):
        console.ok(f"open {box}", f"join {tip} c{n}/1/1")
        tip = f"c{n}/1/1"
    console.ok("open hub", f"join {tip} s0/in", "confirm")


def splitters(n):
    return [f"add splitter s{n} 1:64", f"join s{n // 64}/{n % 64 + 1} s{n}/in"]


def slowest_command(console, route, crowd, parts):
    route(console)
    for n in range(1, parts + 1):
        if n % 20 == 1:
            console.ok("open hub")
        console.ok(*crowd(n))
        if n % 20 == 0 or n == parts:
            confirm(console)

    times = []
    for line in ["open hub", "add home ana 1", "suggest ana", "connect ana"]:
        began = time.monotonic()
        reply = console.send(line)[-1]
        times.append((time.monotonic() - began, line))
        assert reply.startswith(("OK", "ERR no spare splitter output")), (line, reply)
    return max(times)


def measure(route, crowd, parts):
    """Returns how many seconds the slowest command took."""
    server = start()
    try:
        seconds, line = slowest_command(Console("tech0"), route, crowd, parts)
        print(f"{seconds:6.2f} s  {route.__name__}, {crowd.__name__}: {line}", flush=True)
        return seconds
    finally:
        server.kill()
        server.wait()
        shutil.rmtree("data")


if __name__ == "__main__":
    assert measure(lit_route, splitters, PARTS) < MAX_SECONDS
