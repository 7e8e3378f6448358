#!/usr/bin/env python3
"""Marks a very large outline in the built program, $PROGRAM, whose output goes to a file."""
import fcntl
import os
import pty
import struct
import termios

with open("large.txt", "w") as outline:
    outline.write("(a) Opening\n")
    for number in range(1, 20_001):
        heading = {1: "First", 3: "Third", 20_000: "Last"}.get(number, f"Rule {number}")
        outline.write(f"  ({number}) {heading}\n    (i) Scope\n    (ii) Terms\n")
    outline.write("(b) Closing\n")

child, keyboard = pty.fork()
if child == 0:
    fcntl.ioctl(0, termios.TIOCSWINSZ, struct.pack("4H", 24, 80, 0, 0))
    os.dup2(os.open("instructions.txt", os.O_WRONLY | os.O_CREAT | os.O_TRUNC), 1)
    os.execv(os.environ["PROGRAM"], ["redesignate", "large.txt"])

screen = b""
while b"Opening" not in screen:
    screen += os.read(keyboard, 4096)

# Move the last paragraph before the first, strike the third, insert a subsection, and finish.
os.write(keyboard, b"last\rmfirst\rb" b"third\rs" b"closing\rbMiddle\r" b"\x04")
try:
    while os.read(keyboard, 4096):
        pass
except OSError:
    pass  # On Linux, this is how a read says that the program has closed the terminal.

assert os.waitpid(child, 0)[1] == 0
with open("instructions.txt", encoding="utf-8") as file:
    printed = file.read()

assert printed == """\
(1) in subsection (a), by striking paragraph (3);
(2) in subsection (a), by redesignating paragraphs (1) and (2) as paragraphs (2) and (3), respectively;
(3) in subsection (a), by redesignating paragraph (20000) as paragraph (1), and arranging the paragraphs in order;
(4) by redesignating subsection (b) as subsection (c); and
(5) by inserting after subsection (a) the following:
    “(b) Middle”.
""", printed
