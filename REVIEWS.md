# Reviews

## 2027-01-07, of commit 6a92410
One bug was found, and it's in `--conform`. None was found in the strikes, redesignations, insertions or
replacements.

### Bug: a range that repeats the level's name changes its meaning, with no flag
Run `--conform` on this outline:

    (a) Grants
        (1) Scope.—The rules in paragraph (2) through paragraph (4) apply.
        (2) Filing
        (3) Maps
        (4) Waiver
    (b) Oversight
        (1) Audits

Move Waiver before Filing: type `waiver`, Enter, `m`, `filing`, Enter, `b` and Ctrl-D.

**The right answer** is a flag, and no instruction for those words. NOTES.md says that a reference that
isn't flagged names the same provisions as before, "whichever words join its paths" (rule 10), and that a
"through" that runs backward is never written. The program does flag "paragraphs (2) through (4)" after
these marks, and after each of those in the table.

**The program** flags nothing, and makes the law read "paragraph (3) through paragraph (2)":

    (1) in subsection (a)(1), by striking “paragraph (2)” and inserting “paragraph (3)”;
    (2) in subsection (a)(1), by striking “paragraph (4)” and inserting “paragraph (2)”; and

It does the same with "from paragraph (2) to paragraph (4)". These marks get no flag either:

| Marks | The range then reads | What's wrong |
|-|-|-|
| Insert Fees after Maps | paragraph (2) through paragraph (5) | It takes in Fees |
| Replace Maps with Fees | as it did | It names Fees in place of Maps |
| Strike Maps | paragraph (2) through paragraph (3) | It named what is struck |
| Move Maps after Audits | paragraph (2) through paragraph (3) | It loses Maps |
| Move Waiver after Audits | paragraph (2) through subsection (b)(2) | It takes in Audits |

### For the owner to decide
README.md or NOTES.md allows each of these, but each gives a wrong result with no warning. In the first
four, the words are in (b)(1), and a new paragraph is inserted after it.
1. **Another section's paragraph is renumbered.** That happens in both wordings under README.md's "Limits",
   and in these. The first is common in statutes. Should a reference after "such" be flagged?
   - "paragraph (2) of section 5 and the rules under such paragraph (2)"
   - "paragraph (2) or in paragraph (3) of section 5"
   - "paragraph (2) of subsection (b) or paragraph (3) of subsection (c) of section 5"
   - "paragraphs (2) to (4) inclusive of section 5"
   - "paragraph (2) (relating to fees) thereof"
   - "Section 5 is amended by striking “paragraph (2)”"
2. **Half of a reference is renumbered.** "Paragraph (2) and, if applicable, (3)" becomes "paragraph (3)
   and, if applicable, (3)". Only the first path changes in "paragraph (2) but not (3)", "paragraphs (2);
   (3); and (4)", "paragraphs (2)--(4)" and "paragraphs (2)—(4)" too.
3. **A sentence's own numbering is taken for a path.** "The Secretary shall (1) act under paragraph (3), and
   (2) report" becomes "… paragraph (4), and (3) report".
4. **Some references are missed.** "paragraph(2)", "para. (2)" and this section's own number, as in
   "section 9(b)(2)", are neither amended nor flagged.
5. **One line for several repealed provisions is read as one provision.** The outline `(a) One`,
   `(b) to (d) Repealed`, `(e) Five` loads. Inserting after One redesignates (b) as (c), which that line
   says is taken. So does `(b), (c) Repealed`. Should such a line be refused, as "(a)(1) Authority" is?
6. **A stray space can still hide a subsection.** In `(g) One`, ` (i) Two`, `(j) Three`, two insertions
   after One add a second subsection (i).

### What was tried, all in the built program
- 60,000 random sessions of strikes, insertions, replacements and moves, on outlines with gaps and skipped
  levels. A new clerk carried out the printed words, and checked clashes, citations, the final numbers and
  the order on the page.
- 85,000 more with both replacements and moves in one list. Where a pair stayed apart, a search of every
  order of the steps (up to 8 or 11 of them) found none in which it could have been combined.
- About 40 wordings of references, and outlines with a byte order mark, other encodings, odd spaces,
  stray indents, excerpts and the highest paragraph number.
- 600 sessions of random keys at five screen sizes, and undo, pasting, resizing and non-ASCII searches.
- 5,200 provisions with 10,000 references. A mark took 0.05 to 0.13 s.

## 2027-01-07, a second review, of commit 541db4d
The code is as it was for the review above, so its bug and its gaps still stand. This one looked elsewhere,
and found one more bug, also in `--conform`.

### Bug: a no-break space makes an instruction amend the wrong words
Run `--conform` on this outline, where ⍽ stands for a no-break space (U+00A0), as pasted text often has:

    (a) Grants
        (1) Scope.—Despite paragraph⍽(2) of section 5 and paragraph (2) of section 6, paragraph (2) applies.
        (2) Filing
        (3) Maps

Insert Fees before Filing: type `filing`, Enter, `b`, `Fees`, Enter and Ctrl-D.

**The right answer** says "the third place it appears", as the program does with a plain space or a tab
there. Whoever carries it out sees the same words three times, and NOTES.md says that any kind of space
separates a reference's words.

**The program** flags nothing, and prints:

    (1) in subsection (a)(1), by striking “paragraph (2)” the second place it appears and inserting “paragraph (3)”;

That changes the reference to section 6, and leaves this section's own pointing at Fees, against rules 10
and 11. A thin space, a narrow no-break space or two plain spaces does the same.

It can also leave the place out where one is needed. With the same mark, and "Paragraph (1) yields to
paragraph⍽(2) and to paragraph (3)", the second instruction strikes “paragraph (3)” and gives no place,
though the first has just made those words appear twice.

### For the owner to decide
README.md or NOTES.md allows each of these, but each gives a wrong result with no warning. They're numbered
on from the list above.

7. **An exception in parentheses is read from the wrong place.** Say (a)(1)(A) has "Paragraph (2) (other
   than subparagraph (B)) applies", which is common in statutes, and means (2)(B). Inserting before (1)(B)
   changes it to "subparagraph (C)", and inserting before (2)(B) leaves it alone. Both are wrong. Should a
   reference to a lower level, in an aside just after another reference, be flagged?
8. **A short second path can be taken for a subsection.** In a section that runs to subsection (v), inserting
   a subsection after (c) turns "subsection (b)(1)(A)(iv) or (v)" into "subsection (b)(1)(A)(iv) or (w)".
9. **"This subsection" changes its meaning in a move.** A paragraph that says "This subsection applies to
   States" can be moved to another subsection with no flag. And if (a)(1)(A) and (B) are both moved to a list
   that's directly under (b), the program writes "subparagraph (C) of this paragraph" where there's no paragraph.
10. **"The matter preceding paragraph (1)" is renumbered.** Inserting a new (1) makes it "the matter preceding
    paragraph (2)", which takes in the new paragraph.
11. **More wordings go the way of gap 1.** "Paragraph (2)" is renumbered as the citing subsection's own in:
    - "paragraph (2)¹ of section 5", or with the footnote mark as "[1]" or a plain "1"
    - "paragraph (2), of section 5"
    - "paragraph (2) or subparagraph (A) of paragraph (3) of section 5"
    - "subsection (b), paragraph (2)" and "paragraph (2) in subsection (b)", written in subsection (a)
12. **An invisible character hides a reference.** One with a soft hyphen in "paragraph", or a zero-width space
    or a direction mark before its path, is neither amended nor flagged.
13. **A provision that's run into its sibling's line looks like a gap.** The outline `(1) Alpha; (2) Beta`,
    `(3) Gamma` loads, and inserting after Alpha adds a second paragraph (2). This one needs no `--conform`.

### What was tried, all in the built program
- 5,000 random sessions with `--conform` and 126,000 references. A new proofreader carried out the 40,000
  edits, and read each reference before and after. Nothing was wrong.
- In each of those, undoing some marks and making them again changed nothing, and `--conform` left the other
  instructions as they were. The 4,645 with no replacement printed just what commit ff2bcc4 does, which is
  from before replacements.
- About 50 more wordings and spacings of references.
- 400 sessions of random clicks, scrolling and keys, with no panic. Also an instruction that's taller than its
  pane, undo from the flags' pane, and Ctrl-Z and Ctrl-D in a dialog, where they do nothing.
- An outline from a pipe or a folder, the program's own output as an outline, and a full or closed output.
- Searches in other scripts. "defin" doesn't find "Deﬁnitions" with its ligature, nor does a typed hyphen find
  a typographic one, but fewer letters would.
- Shuffling a list of 200 by 199 moves took 3.5 s in all, and 200 replacements in one list took 2 s.
