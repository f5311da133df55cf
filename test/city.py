#!/usr/bin/env python3
"""Runs the built server on the largest network that it allows, and times each kind of command."""
from concurrent.futures import ThreadPoolExecutor

from harness import MAX_PARTS, MAX_STEPS, TECHNICIANS, Console, confirmation_in, report, running_server

PORTS, BOXES_PER_PORT, HOMES_PER_BOX = 128, 8, 16


def feeder_fiber(port):
    return f"feeder/{port // 12 + 1}/{port % 12 + 1}"


def build_streets(console, port):
    """One port's tree: a 1:8 splitter in the hub, and a full 1:16 in each of eight boxes."""
    fiber = feeder_fiber(port)
    console.ok("open office", f"add port pon{port} 5", f"join pon{port} {fiber}", "open hub")
    console.ok(f"add splitter s{port} 1:8", f"join {fiber} s{port}/in")
    for output in range(1, BOXES_PER_PORT + 1):
        box = f"{port}-{output}"
        console.ok("open hub", f"add cable c{box} p{box} 12x12 300", f"join s{port}/{output} c{box}/1/1")
        console.ok(f"open p{box}", f"add splitter s{box} 1:16", f"join c{box}/1/1 s{box}/in")
        for n in range(1, HOMES_PER_BOX + 1):
            home = f"h{box}-{n}".ljust(32, "x")
            console.ok(f"add home {home} 50", f"join s{box}/{n} {home}")
        console.ok("confirm")


def build_share(worker):
    console = Console(TECHNICIANS[worker])
    for port in range(worker, PORTS, len(TECHNICIANS)):
        build_streets(console, port)


def fill_with_dark_cables(console, count):
    """Ties the boxes together, so that a search for a spare path has every fiber to look at."""
    boxes = [f"p{port}-{n}" for port in range(PORTS) for n in range(1, BOXES_PER_PORT + 1)]
    for n in range(count):
        here, there = boxes[n % len(boxes)], boxes[(n + 1) % len(boxes)]
        console.ok(f"open {here}", f"add cable dark{n} {there} 12x12 100")
        if n % 100 == 99 or n == count - 1:
            console.ok("confirm")


def draft_longest_chain(console):
    """Each step makes a box, and only the first links them all to the office."""
    console.ok("open office")
    for n in range(MAX_STEPS):
        console.ok(f"add cable chain{n} q{n} 1x1 1", f"open q{n}")
    console.timed("check")
    console.ok("undo 1")
    assert console.send("confirm") == ["ERR no cable links q0 to the recorded network"]
    console.ok("abandon")


def exercise():
    console = Console("tech0")
    console.ok("open office", "add cable feeder hub 12x12 2000", "confirm")
    with ThreadPoolExecutor(len(TECHNICIANS)) as crew:
        list(crew.map(build_share, range(len(TECHNICIANS))))
    draft_longest_chain(console)
    parts = 1 + PORTS * (2 + BOXES_PER_PORT * (2 + HOMES_PER_BOX))
    fill_with_dark_cables(console, MAX_PARTS - parts - 1)

    console.ok("open p0-1", "add home last 50")
    assert console.send("add home one-more 50") == ["ERR the network has room for only 20000 parts"]
    no_path = "ERR no spare splitter output"
    seconds, reply = console.clocked("suggest last", [no_path])
    assert reply[-1].startswith(no_path)
    report(seconds, "suggest, with nothing to find")

    console.ok("abandon", "open hub")
    for line in ["boxes", "show", "show feeder", "orders", "trace " + "h0-1-1".ljust(32, "x")]:
        console.timed(line)

    # A full draft of corrections, which gives every customer a new level. Then it's put back.
    console.ok("open hub", *[f"length c{n // 8}-{n % 8 + 1} 301" for n in range(MAX_STEPS - 1)])
    console.timed("length feeder 3000")
    notes = console.timed("check")
    assert len(notes) == PORTS * BOXES_PER_PORT * HOMES_PER_BOX + 1
    assert all(note.endswith(" has a new level (-21.38 dBm, was -21.03 dBm)") for note in notes[:-1])
    console.timed("confirm")
    console.ok("open hub", "length feeder 2000", "confirm")

    # The longest draft there can be, which also takes every customer down.
    console.ok("open office", *[f"cut pon{port}" for port in range(PORTS)])
    console.ok(*[f"join pon{port} {feeder_fiber(port)}" for port in range(PORTS)])
    console.ok(*["join feeder/12/11 feeder/12/12", "cut feeder/12/11"] * (MAX_STEPS // 2 - PORTS))
    assert console.send("cut pon0") == ["ERR a draft has room for only 1000 steps"]
    confirmation = confirmation_in(console.timed("check"))
    names = confirmation.split()[1:]
    assert len(names) == PORTS * BOXES_PER_PORT * HOMES_PER_BOX
    assert console.send("confirm " + " ".join(names[1:])) == [
        f"  {names[0]} is down during the work (-21.03 dBm, was -21.03 dBm)",
        f"ERR you have to name: {names[0]}",
    ]
    work_list = console.timed(confirmation)

    # The longest refusal and the longest confirmation, in which every name needs its mark.
    console.ok("open office", *[f"cut pon{port}" for port in range(PORTS)])
    marked = " ".join(f"{name}!" for name in names)
    harms = [f"  {name} is disconnected" for name in names]
    assert console.send(confirmation) == [*harms, f"ERR you have to name: {marked}"]
    console.timed(f"confirm {marked}")

    # Everyone goes for the same fiber at once.
    rivals = [Console(name) for name in TECHNICIANS]
    for n, rival in enumerate(rivals):
        rival.ok("open p0-1", f"join dark0/1/1 dark0/{2 + n // 12}/{1 + n % 12}")
    for rival in rivals:
        rival.write("confirm")
    assert sum(rival.read()[-1].startswith("OK") for rival in rivals) == 1
    return work_list


if __name__ == "__main__":
    with running_server():
        work_list = exercise()

    # That server was killed, and this one opens its data.
    with running_server() as server:
        number = work_list[-1].split()[2].rstrip(",")
        assert Console("tech1").timed(f"order {number}") == work_list
        server.terminate()
        assert server.wait(30) == 0
