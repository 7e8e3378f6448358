#!/usr/bin/env python3
"""Marks very large outlines in the built program, $PROGRAM, whose output goes to files."""
import fcntl
import os
import pty
import re
import struct
import termios

# Scripts get a development build, whose runtime reports any step that takes over 100 ms.
SLOW_STEP = re.compile(
    r"^(A task has held its core .*|in a task whose parent is at|  .*|It kept that core .*)\n", re.M
)


def printed_after(keys, options, text_of):
    """Types the keys and Ctrl-D, and returns what's written to standard output and error."""
    with open("large.txt", "w", encoding="utf-8") as outline:
        outline.write("(a) Opening\n")
        for number in range(1, 20_001):
            heading = {1: "First", 3: "Third", 20_000: "Last"}.get(number, f"Rule {number}")
            outline.write(f"  ({number}) {heading}{text_of(number)}\n")
            outline.write("    (i) Scope\n    (ii) Terms\n")
        outline.write("(b) Closing\n")

    child, keyboard = pty.fork()
    if child == 0:
        fcntl.ioctl(0, termios.TIOCSWINSZ, struct.pack("4H", 24, 80, 0, 0))
        os.dup2(os.open("instructions.txt", os.O_WRONLY | os.O_CREAT | os.O_TRUNC), 1)
        os.dup2(os.open("flags.txt", os.O_WRONLY | os.O_CREAT | os.O_TRUNC), 2)
        os.execv(os.environ["PROGRAM"], ["redesignate", *options, "large.txt"])

    screen = b""
    while b"Opening" not in screen:
        screen += os.read(keyboard, 4096)

    os.write(keyboard, keys + b"\x04")
    try:
        while os.read(keyboard, 4096):
            pass
    except OSError:
        pass  # On Linux, this is how a read says that the program has closed the terminal.

    assert os.waitpid(child, 0)[1] == 0
    with open("instructions.txt", encoding="utf-8") as out, open("flags.txt", encoding="utf-8") as err:
        return out.read(), SLOW_STEP.sub("", err.read())


# Move the last paragraph before the first, strike the third, and insert a subsection.
keys = b"last\rmfirst\rb" b"third\rs" b"closing\rbMiddle\r"
printed, flags = printed_after(keys, [], lambda number: "")
assert printed == """\
(1) in subsection (a), by striking paragraph (3);
(2) in subsection (a), by redesignating paragraphs (1) and (2) as paragraphs (2) and (3), respectively;
(3) in subsection (a), by redesignating paragraph (20000) as paragraph (1), and arranging the paragraphs in order;
(4) by redesignating subsection (b) as subsection (c); and
(5) by inserting after subsection (a) the following:
    “(b) Middle”.
""", printed
assert flags == "", flags

# Replace the first paragraph with two, and the last with one.
keys = b"first\rs" b"first\raOne\r" b"first\rbNone\r" b"last\rs" b"last\raEnd\r"
printed, flags = printed_after(keys, [], lambda number: "")
assert printed == """\
(1) in subsection (a), by striking paragraph (20000) and inserting the following:
    “(20001) End”;
(2) in subsection (a), by redesignating paragraphs (2) through (19999) as paragraphs (3) through (20000), respectively; and
(3) in subsection (a), by striking paragraph (1) and inserting the following:
    “(1) None
    “(2) One”.
""", printed
assert flags == "", flags

# Every paragraph has a reference to reword, one to flag and one that stays right.
text = ".—See paragraphs (4) through (99); paragraph (3) of subsection (a); and clause (ii)."
printed, flags = printed_after(b"third\rs", ["--conform"], lambda number: text)
left = [number for number in range(1, 20_001) if number != 3]
assert printed.splitlines() == [
    f"({step}) in subsection (a)({number}), in the matter preceding clause (i),"
    " by striking “paragraphs (4) through (99)” and inserting “paragraphs (3) through (98)”;"
    for step, number in enumerate(left, 1)
] + [
    "(20000) in subsection (a), by striking paragraph (3); and",
    "(20001) in subsection (a), by redesignating paragraphs (4) through (20000)"
    " as paragraphs (3) through (19999), respectively.",
], printed[:1000]
assert flags.splitlines() == [
    f"in subsection (a)({number}), “paragraph (3) of subsection (a)” names what is struck"
    for number in left
], flags[:1000]

# Each reference of a long series is left unclear by the one after it.
series = ".—See " + "paragraph (4), " * 20_000 + "or paragraph (5) (relating to fees) of section 5."
printed, flags = printed_after(
    b"third\rs", ["--conform"], lambda number: series if number == 1 else ""
)
assert "inserting" not in printed and len(printed.splitlines()) == 2, printed[:1000]
assert flags.splitlines() == [
    f"in subsection (a)(1), “paragraph ({number})” is followed by words that leave it unclear"
    for number in [4] * 20_000 + [5]
], flags[:1000]

# Every paragraph has a range to amend and one to flag, with odd spaces.
text = (
    ".—In this subsection, see paragraph\u00a0(4) to paragraph  (99), and paragraph (2) to paragraph (4)."
)
printed, flags = printed_after(b"third\rs", ["--conform"], lambda number: text)
assert printed.splitlines()[:-2] == [
    f"({2 * at + step}) in subsection (a)({number}), in the matter preceding clause (i), by striking {edit};"
    for at, number in enumerate(left)
    for step, edit in [
        (1, "“paragraph\u00a0(4)” the first place it appears and inserting “paragraph\u00a0(3)”"),
        (2, "“paragraph  (99)” and inserting “paragraph  (98)”"),
    ]
], printed[:1000]
assert flags.splitlines() == [
    f"in subsection (a)({number}), “paragraph (2) to paragraph (4)” names what is struck"
    for number in left
], flags[:1000]

# One range has 20,000 ends.
chain = " to ".join(f"paragraph ({number})" for number in range(1, 20_001))
printed, flags = printed_after(
    b"third\raNew\r", ["--conform"], lambda number: f".—See {chain}." if number == 1 else ""
)
assert "striking" not in printed, printed[:1000]
assert flags == f"in subsection (a)(1), “{chain}” can't be reworded to name the same provisions\n"
