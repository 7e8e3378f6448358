#!/usr/bin/env python3
"""Marks very large outlines in the built program, $PROGRAM, whose output goes to files."""
import fcntl
import itertools
import os
import pty
import re
import struct
import termios
import unittest

# Scripts get a development build, whose runtime reports any step that takes over 100 ms.
SLOW_STEP = re.compile(
    r"^(A task has held its core .*|in a task whose parent is at|  .*|It kept that core .*)\n", re.M
)

PARAGRAPHS = range(1, 20_001)
ALL_BUT_THIRD = [number for number in PARAGRAPHS if number != 3]


def printed_after(keys, texts=None):
    """Types the keys and Ctrl-D, and returns the lines of standard output and of standard error.

    If there are `texts`, by paragraph number, it runs with --conform.
    """
    with open("large.txt", "w", encoding="utf-8") as outline:
        outline.write("(a) Opening\n")
        for number in PARAGRAPHS:
            heading = {1: "First", 3: "Third", 20_000: "Last"}.get(number, f"Rule {number}")
            text = f".—{texts[number]}" if texts and number in texts else ""
            outline.write(f"  ({number}) {heading}{text}\n")
            outline.write("    (i) Scope\n    (ii) Terms\n")
        outline.write("(b) Closing\n")

    options = ["--conform"] if texts else []
    child, keyboard = pty.fork()
    if child == 0:
        fcntl.ioctl(0, termios.TIOCSWINSZ, struct.pack("4H", 24, 80, 0, 0))
        os.dup2(os.open("instructions.txt", os.O_WRONLY | os.O_CREAT | os.O_TRUNC), 1)
        os.dup2(os.open("flags.txt", os.O_WRONLY | os.O_CREAT | os.O_TRUNC), 2)
        os.execv(os.environ["PROGRAM"], ["redesignate", *options, "large.txt"])

    screen = b""
    while b"Opening" not in screen:
        screen += os.read(keyboard, 4096)

    os.write(keyboard, keys + b"\x04")
    try:
        while os.read(keyboard, 4096):
            pass
    except OSError:
        pass  # On Linux, this is how a read says that the program has closed the terminal.

    status = os.waitpid(child, 0)[1]
    assert status == 0, f"the program ended with wait status {status}"
    with open("instructions.txt", encoding="utf-8") as out, open("flags.txt", encoding="utf-8") as err:
        return lines_of(out.read()), lines_of(SLOW_STEP.sub("", err.read()))


def lines_of(output):
    *lines, rest = output.split("\n")
    assert rest == "", f"the last line doesn't end: {rest[:300]}"
    return lines


class LargeOutline(unittest.TestCase):
    def assert_lines(self, lines, expected):
        """Reports just the first line that differs, since there may be 40,000."""
        for number, (line, wanted) in enumerate(itertools.zip_longest(lines, expected), 1):
            if line != wanted:
                self.fail(f"line {number} is\n  {line!r:.300}\nand should be\n  {wanted!r:.300}")

    def test_a_move_a_strike_and_an_insertion(self):
        printed, flags = printed_after(b"last\rmfirst\rb" b"third\rs" b"closing\rbMiddle\r")
        self.assert_lines(printed, [
            "(1) in subsection (a), by striking paragraph (3);",
            "(2) in subsection (a), by redesignating paragraphs (1) and (2)"
            " as paragraphs (2) and (3), respectively;",
            "(3) in subsection (a), by redesignating paragraph (20000) as paragraph (1),"
            " and arranging the paragraphs in order;",
            "(4) by redesignating subsection (b) as subsection (c); and",
            "(5) by inserting after subsection (a) the following:",
            "    “(b) Middle”.",
        ])
        self.assert_lines(flags, [])

    def test_replacing_the_first_paragraph_with_two_and_the_last_with_one(self):
        keys = b"first\rs" b"first\raOne\r" b"first\rbNone\r" b"last\rs" b"last\raEnd\r"
        printed, flags = printed_after(keys)
        self.assert_lines(printed, [
            "(1) in subsection (a), by striking paragraph (20000) and inserting the following:",
            "    “(20001) End”;",
            "(2) in subsection (a), by redesignating paragraphs (2) through (19999)"
            " as paragraphs (3) through (20000), respectively; and",
            "(3) in subsection (a), by striking paragraph (1) and inserting the following:",
            "    “(1) None",
            "    “(2) One”.",
        ])
        self.assert_lines(flags, [])

    def test_every_paragraph_has_a_reference_to_reword_one_to_flag_and_one_to_keep(self):
        text = "See paragraphs (4) through (99); paragraph (3) of subsection (a); and clause (ii)."
        printed, flags = printed_after(b"third\rs", dict.fromkeys(PARAGRAPHS, text))
        self.assert_lines(printed, [
            f"({step}) in subsection (a)({number}), in the matter preceding clause (i),"
            " by striking “paragraphs (4) through (99)” and inserting “paragraphs (3) through (98)”;"
            for step, number in enumerate(ALL_BUT_THIRD, 1)
        ] + [
            "(20000) in subsection (a), by striking paragraph (3); and",
            "(20001) in subsection (a), by redesignating paragraphs (4) through (20000)"
            " as paragraphs (3) through (19999), respectively.",
        ])
        self.assert_lines(flags, [
            f"in subsection (a)({number}), “paragraph (3) of subsection (a)” names what is struck"
            for number in ALL_BUT_THIRD
        ])

    def test_each_reference_of_a_long_series_is_left_unclear_by_the_next(self):
        text = "See " + "paragraph (4), " * 20_000 + "or paragraph (5) (relating to fees) of section 5."
        printed, flags = printed_after(b"third\rs", {1: text})
        self.assert_lines(printed, [
            "(1) in subsection (a), by striking paragraph (3); and",
            "(2) in subsection (a), by redesignating paragraphs (4) through (20000)"
            " as paragraphs (3) through (19999), respectively.",
        ])
        self.assert_lines(flags, [
            f"in subsection (a)(1), “paragraph ({number})” is followed by words that leave it unclear"
            for number in [4] * 20_000 + [5]
        ])

    def test_every_paragraph_has_a_range_to_amend_and_one_to_flag_with_odd_spaces(self):
        text = (
            "In this subsection, see paragraph\u00a0(4) to paragraph  (99),"
            " and paragraph (2) to paragraph (4)."
        )
        edits = [
            "“paragraph\u00a0(4)” the first place it appears and inserting “paragraph\u00a0(3)”",
            "“paragraph  (99)” and inserting “paragraph  (98)”",
        ]
        printed, flags = printed_after(b"third\rs", dict.fromkeys(PARAGRAPHS, text))
        self.assert_lines(printed[:-2], [
            f"({step}) in subsection (a)({number}), in the matter preceding clause (i), by striking {edit};"
            for step, (number, edit) in enumerate(itertools.product(ALL_BUT_THIRD, edits), 1)
        ])
        self.assert_lines(flags, [
            f"in subsection (a)({number}), “paragraph (2) to paragraph (4)” names what is struck"
            for number in ALL_BUT_THIRD
        ])

    def test_a_range_with_20000_ends_gets_one_flag(self):
        chain = " to ".join(f"paragraph ({number})" for number in PARAGRAPHS)
        printed, flags = printed_after(b"third\raNew\r", {1: f"See {chain}."})
        self.assert_lines([line for line in printed if "striking" in line], [])
        self.assert_lines(flags, [
            f"in subsection (a)(1), “{chain}” can't be reworded to name the same provisions"
        ])


if __name__ == "__main__":
    unittest.main()
