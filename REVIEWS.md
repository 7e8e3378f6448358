# Reviews

## 2027-01-07, of commit 6a92410
One bug was found, and it's in `--conform`. None was found in the strikes, redesignations, insertions or
replacements.

### Bug: a range that repeats the level's name changes its meaning, with no flag
Run `--conform` on this outline:

    (a) Grants
        (1) Scope.—The rules in paragraph (2) through paragraph (4) apply.
        (2) Filing
        (3) Maps
        (4) Waiver
    (b) Oversight
        (1) Audits

Move Waiver before Filing: type `waiver`, Enter, `m`, `filing`, Enter, `b` and Ctrl-D.

**The right answer** is a flag, and no instruction for those words. NOTES.md says that a reference that
isn't flagged names the same provisions as before, "whichever words join its paths" (rule 10), and that a
"through" that runs backward is never written. The program does flag "paragraphs (2) through (4)" after
these marks, and after each of those in the table.

**The program** flags nothing, and makes the law read "paragraph (3) through paragraph (2)":

    (1) in subsection (a)(1), by striking “paragraph (2)” and inserting “paragraph (3)”;
    (2) in subsection (a)(1), by striking “paragraph (4)” and inserting “paragraph (2)”; and

It does the same with "from paragraph (2) to paragraph (4)". These marks get no flag either:

| Marks | The range then reads | What's wrong |
|-|-|-|
| Insert Fees after Maps | paragraph (2) through paragraph (5) | It takes in Fees |
| Replace Maps with Fees | as it did | It names Fees in place of Maps |
| Strike Maps | paragraph (2) through paragraph (3) | It named what is struck |
| Move Maps after Audits | paragraph (2) through paragraph (3) | It loses Maps |
| Move Waiver after Audits | paragraph (2) through subsection (b)(2) | It takes in Audits |

### For the owner to decide
README.md or NOTES.md allows each of these, but each gives a wrong result with no warning. In the first
four, the words are in (b)(1), and a new paragraph is inserted after it.
1. **Another section's paragraph is renumbered.** That happens in both wordings under README.md's "Limits",
   and in these. The first is common in statutes. Should a reference after "such" be flagged?
   - "paragraph (2) of section 5 and the rules under such paragraph (2)"
   - "paragraph (2) or in paragraph (3) of section 5"
   - "paragraph (2) of subsection (b) or paragraph (3) of subsection (c) of section 5"
   - "paragraphs (2) to (4) inclusive of section 5"
   - "paragraph (2) (relating to fees) thereof"
   - "Section 5 is amended by striking “paragraph (2)”"
2. **Half of a reference is renumbered.** "Paragraph (2) and, if applicable, (3)" becomes "paragraph (3)
   and, if applicable, (3)". Only the first path changes in "paragraph (2) but not (3)", "paragraphs (2);
   (3); and (4)", "paragraphs (2)--(4)" and "paragraphs (2)—(4)" too.
3. **A sentence's own numbering is taken for a path.** "The Secretary shall (1) act under paragraph (3), and
   (2) report" becomes "… paragraph (4), and (3) report".
4. **Some references are missed.** "paragraph(2)", "para. (2)" and this section's own number, as in
   "section 9(b)(2)", are neither amended nor flagged.
5. **One line for several repealed provisions is read as one provision.** The outline `(a) One`,
   `(b) to (d) Repealed`, `(e) Five` loads. Inserting after One redesignates (b) as (c), which that line
   says is taken. So does `(b), (c) Repealed`. Should such a line be refused, as "(a)(1) Authority" is?
6. **A stray space can still hide a subsection.** In `(g) One`, ` (i) Two`, `(j) Three`, two insertions
   after One add a second subsection (i).

### What was tried, all in the built program
- 60,000 random sessions of strikes, insertions, replacements and moves, on outlines with gaps and skipped
  levels. A new clerk carried out the printed words, and checked clashes, citations, the final numbers and
  the order on the page.
- 85,000 more with both replacements and moves in one list. Where a pair stayed apart, a search of every
  order of the steps (up to 8 or 11 of them) found none in which it could have been combined.
- About 40 wordings of references, and outlines with a byte order mark, other encodings, odd spaces,
  stray indents, excerpts and the highest paragraph number.
- 600 sessions of random keys at five screen sizes, and undo, pasting, resizing and non-ASCII searches.
- 5,200 provisions with 10,000 references. A mark took 0.05 to 0.13 s.
