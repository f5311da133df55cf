#!/usr/bin/env python3
"""Types README.md's examples into the built server, in order, and expects the replies that it shows."""
import pathlib
import re

from harness import Console, running_server

README = (pathlib.Path(__file__).resolve().parent.parent / "README.md").read_text()
BLOCKS = [re.sub(r"(?m)^    ", "", block) for block in re.findall(r"(?m)(?:^    .*\n)+", README)]


def block_beginning(words):
    [block] = [block for block in BLOCKS if block.startswith(words)]
    return block.splitlines()


def without_times(lines):
    return [re.sub(r"\d{4}-\d\d-\d\dT[\d:.]+Z", "TIME", line) for line in lines]


def type_example(consoles, example):
    for exchange in re.split(r"(?m)^(?=\w*> )", example)[1:]:
        typed, *shown = exchange.splitlines()
        technician, line = typed.split("> ", 1)
        reply = consoles[technician or "rui"].send(line)
        assert without_times(reply) == without_times(shown), (typed, reply)


if __name__ == "__main__":
    tokens = dict(pair.split(":") for pair in re.search(r"TECHNICIANS=(\S+)", README)[1].split(","))
    login, *small_network = block_beginning("login ")
    assert login == f"login {tokens['rui']}"
    examples = [block for block in BLOCKS if block.startswith("> ")]
    assert examples

    with running_server(tokens):
        consoles = {name: Console(name, tokens) for name in tokens}
        consoles["rui"].ok(*small_network)
        for example in examples:
            type_example(consoles, example)
        assert [line.strip() for line in consoles["rui"].ok("help")[:-1]] == block_beginning("boxes ")
