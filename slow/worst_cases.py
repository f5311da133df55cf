#!/usr/bin/env python3
"""Times the built server on networks that the limits allow, though nobody would build them.

Run it in an empty folder, with the program's path in PROGRAM and a free port in PORT.
"""
import pathlib
import sys

sys.path.insert(0, str(pathlib.Path(__file__).resolve().parent.parent / "test"))
import crowds
import uncut
from harness import MAX_PARTS, Console, confirmation_in, fresh_server

MAX_SECONDS, MAX_MEGABYTES = 20, 300


def check_memory(server, limit=MAX_MEGABYTES):
    status = pathlib.Path(f"/proc/{server.pid}/status").read_text()
    megabytes = int(status.split("VmHWM:")[1].split()[0]) // 1024
    print(f"{megabytes:6} MB at most")
    assert megabytes < limit


def longest_routes(console):
    """Nearly every part is a home, and each is 350 joins from the same port."""
    console.ok("open office", "add port pon 10")
    tip = "pon"
    for n in range(346):
        console.ok(f"add cable c{n} p{n} 1x1 1", f"join {tip} c{n}/1/1", f"open p{n}")
        tip = f"c{n}/1/1"
    console.ok("add splitter top 1:8", f"join {tip} top/in", "confirm")
    for branch in range(1, 6):
        console.ok("open p345", f"add splitter s{branch} 1:64", f"join top/{branch} s{branch}/in")
        console.ok("confirm")
        for twig in range(1, 61):
            name = f"s{branch}-{twig}"
            console.ok("open p345", f"add splitter {name} 1:64", f"join s{branch}/{twig} {name}/in")
            for n in range(1, 65):
                console.ok(f"add home {name}-{n} 1", f"join {name}/{n} {name}-{n}")
            console.confirm()
    console.ok("open office")
    console.timed("length c0 900")
    console.timed(confirmation_in(console.timed("check")))
    console.ok("open office")
    console.timed("cut pon")
    console.timed("join pon c0/1/1")
    console.timed(confirmation_in(console.timed("check")))


def most_fibers(console):
    """Nearly every part is a cable of 144 spare fibers, and the search has to look at them all."""
    console.ok("open office", "add port pon -5", "add splitter s 1:2", "join pon s/in")
    console.ok("add cable feeder p0 1x1 1", "open p0", "add cable link p1 1x1 1")
    for n in range(MAX_PARTS - 5):
        console.ok("open p1", f"add cable c{n} q{n % 100} 12x12 1")
        if n % 100 == 99:
            console.ok("confirm")
    console.ok("confirm", "open p1")
    console.timed("show")
    console.ok("open q0", "add home ana 1")
    console.timed("suggest ana")
    console.timed("connect ana")


for case in [longest_routes, most_fibers]:
    with fresh_server():
        case(Console("tech0"))

for route, crowd in crowds.CASES:
    with fresh_server() as server:
        assert crowds.time_case(route, crowd, MAX_PARTS - 500) < MAX_SECONDS
        check_memory(server)

# These have 2.8 million uncut fibers, and the zigzag's trace has two rows for each.
for case in uncut.CASES:
    with fresh_server() as server:
        assert uncut.time_case(case, MAX_PARTS - 500) < MAX_SECONDS
        check_memory(server, 3_000 if case is uncut.zigzag else 600)
