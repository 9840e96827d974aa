#!/usr/bin/env python3
"""Runs the built program, $PROGRAM, on a real terminal, with small commands as its pager."""
import os
import pty
import subprocess

PROGRAM = os.environ["PROGRAM"]


def run_on_terminal(script, pager, options=()):
    controller, terminal = pty.openpty()
    try:
        return subprocess.run(
            [PROGRAM, *options, "-"],
            input=script,
            stdout=terminal,
            stderr=subprocess.PIPE,
            env={**os.environ, "PAGER": pager, "TERM": "xterm"},
            timeout=60,
        )
    finally:
        os.close(terminal)
        os.close(controller)


def contents(name):
    with open(name, "rb") as file:
        return file.read()


# The pager gets just what a pipe would. This timeline takes many pieces.
script = b"ack-delay 20000\nclient write 100\nclient write 50\n"
piped = subprocess.run([PROGRAM, "-"], input=script, stdout=subprocess.PIPE, check=True).stdout
result = run_on_terminal(script, "cat > paged")
assert (result.returncode, result.stderr) == (0, b""), result
assert contents("paged") == piped

# Quitting the pager ends the program, though this timeline would take years to draw.
result = run_on_terminal(b"client wait 1000000000000000\n", "head -n 100 > start")
assert (result.returncode, result.stderr) == (0, b""), result
assert contents("start").count(b"\n") == 100

# A pager that fails is reported.
result = run_on_terminal(script, "cat > /dev/null; exit 7")
assert result.returncode == 3, result
assert result.stderr.startswith(b"stalls: couldn't show the timeline: "), result

# A comparison never starts the pager.
result = run_on_terminal(script, "cat > compared", ["--compare"])
assert (result.returncode, result.stderr) == (0, b""), result
assert not os.path.exists("compared")
