# Notes

## Open questions
- A full citation can change the level's name at one end of a "through". If (a)(4) becomes the first
  paragraph of (b), "paragraph (2) through paragraph (4)" still names the same provisions, so it becomes
  "paragraph (2) through subsection (b)(1)". A later run wouldn't read that as a range. The other way round,
  "from paragraph (4) to subsection (b)" may become "from subsection (b)(2) to subsection (b)", which a later
  run would. Should these be flagged instead? For now each end is amended by itself, as it was.

## Rules that must always hold
1. Carrying out the instructions in order never gives two provisions the same designation.
2. After the last instruction, every provision has exactly the designation that I intended.
3. No instruction mixes levels.
4. Two changes share a range exactly when their old and new designations are both consecutive, so no
   two ranges could be merged, and no range names a provision that doesn't change.
5. A provision that an instruction cites as the parent still has that designation at that step.
6. Every provision whose designation changes is listed, with its heading and both designations.
7. A provision is redesignated only if a mark changed its own block, or the provisions before its
   block have grown into it. README.md says what a block is.
8. No list starts lower than it did in the outline.
9. A list that starts at its first designation and has no gaps is still like that after any marks.
10. With `--conform`, once the instructions are carried out in order, just as they're worded, by someone who
    can't tell one space from another, every reference or range that isn't flagged or ignored names the same
    provisions as before, whichever words join its paths.
11. No other text changes, and a reference that's still right gets no instruction.
12. `--conform` doesn't change the words or the order of the strikes, redesignations and insertions.
13. A reference that's flagged as unclear never gets an instruction.
14. A replacement, which is a strike and an insertion in one instruction, strikes and inserts exactly the
    provisions that the two separate ones would.
15. Marks with no strike and insertion in the same place get no replacement, and their instructions keep
    their words and their order. README.md says what the same place is.
16. With `--conform`, "this subsection" and the like are never amended by themselves, and are flagged just
    when the marks change which provision of that level, if any, they stand in.

## Other rules
- The outline is the law as it stands. To insert a provision, the drafter chooses a neighbor and types
  the new heading, which goes before or after it.
- Ranges that wait for each other, as when (1) and (2) trade places, share one instruction, "by
  simultaneously redesignating …", which counts as one step. A replacement is one step too. Every other
  instruction has one range.
- Ordering hundreds of tangled ranges may take a noticeable time at each mark.
- Strikes and insertions are instructions too, and consecutive ones are merged in the same way.
- Lower levels come first, so a parent is always cited by its old designation. Within a level, lists
  go in the outline's order, each with its strikes, redesignations and insertions in turn, except that
  a range goes ahead of any that waits for it. A replacement takes its strike's turn, so any step that
  frees a designation for its new provisions goes ahead of that. It goes sooner if its list would otherwise
  be arranged before it, leaving its new provisions out of order.
- For a replacement, it doesn't matter whether the new provision was moved to its place. A struck one
  that was moved doesn't count as next to anything, even if it was moved back, but it's still merged with
  the strikes that it's consecutive with.
- A strike and an insertion in the same place stay two instructions if one would break rule 1 wherever it
  went, or would leave the new provisions out of order with no later redesignation to arrange the list.
- If the earlier of two choices can't be made one instruction, the later one is tried.
- A range never spans two parents.
- A provision keeps its level when it's moved. It can go next to any provision of that level, even
  under another parent, but not into a struck one. Moving a struck provision takes back its strike.
- A new or moved provision needs a neighbor, so it can't start a list under a parent that has none.
- If the order of a list changes, its last redesignation also says to arrange it in order. That
  includes a provision that's moved past a replacement.
- What's inside a struck provision goes with it and gets no instruction. If it had been moved there,
  it's struck where it was, and if it had been inserted there, it's dropped.
- The changes also list each provision whose path changes only because a parent's does. If the paths
  leave no room for the headings beside them, each heading goes below its paths.
- An insertion quotes only the designation and the heading. The drafter adds the text. It cites a
  neighbor by its new designation, with "(as so redesignated)" or "(as so inserted)" if that applies.
  At the start of a list, that's the first provision that's there by then, which may be a replacement's.
- A list's first designation settles its level, as the one in whose sequence it comes earliest. A list
  whose level isn't below its parent's is refused. Letters run (z), (aa), (bb). A tab indents to a
  multiple of 8.
- A line that's refused for a stray indent is reported ahead of any mistake in the lines inside it.
- A designation that's in no sequence, such as (2A), or a paragraph number over 4,294,967,295, is
  refused as that, with its line number, wherever it stands. A line with no heading is refused too.
- A page break, a lone carriage return and each of Unicode's other line breaks ends a line.
- Each provision needs a line of its own. So a heading can't start with a designation, as in
  "(a)(1) Authority". A list that lacks its first designation is refused if that's in the title or in its
  parent's heading or text, as in "SEC. 204. (a) Definitions", unless it's part of a reference or a citation.
- In a title or a heading, a citation is a number, such as 5, 1396a or IV, with paths right after it. So
  "SEC. 204(a) Definitions" passes for one, but "Definitions(1)" doesn't. In the text that `--conform` reads,
  it's any designation that's right after a word or a closing parenthesis.
- Searching ignores case and accents, and looks only at headings. In a search, ', ‘ and ’ all match
  each other, and so do ", “ and ”. Headings are shown and printed as they were written.
- Marks aren't saved. The exit code is 0 after Ctrl-D, 130 after Ctrl-C, 1 if the outline or the
  terminal can't be used, 2 for a wrong command line, and 101 if the instructions can't be written.

### With `--conform`
- A heading ends at its line's first `.—`. The title and the heading of a new provision are kept whole.
- A reference may be all in capitals, and its full citation then is too. Any kind of space separates
  its words. A word in parentheses, such as "(optional)", isn't a path, but "(2A)" is, and is flagged.
- "Paragraph (2) of subsection (b)" names only the paragraph. So it isn't flagged just because the
  subsection is struck, and it's still right as long as those words lead to that paragraph.
- When it's reworded, a path after "of" keeps naming the same provision. So a paragraph that leaves that
  subsection gets its full citation, and several that leave it are flagged.
- "Of this paragraph" in a provision that wasn't in any paragraph to begin with is read as usual, and kept.
- The last "of" in a chain settles whether the whole phrase is ignored or flagged.
- In "paragraph (1) of subsections (a) and (b)", and in "paragraph (1) of this subsection (b)",
  "paragraph (1)" is flagged, and the subsections are a reference of their own.
- The "further path" after an aside is a bare one, such as "(2)", and not a reference with a level's name.
  An aside between commas has no comma inside it, but may have any other punctuation.
- A reference inside an aside is read by itself.
- "Through" names the provisions that are there, so it may span a gap. It isn't affected by their order
  between its ends, or by marks inside them. If its ends are in different lists, it names each whole
  provision between them in reading order.
- A "through" that runs backward, or has one end inside the other, is flagged, and no range is reworded
  into one. The flag says "through" even if the range has "to" or a dash.
- If a range's ends are references of their own, it runs from the last path of one to the first path of
  the next. A chain of them, as in "paragraph (1) to paragraph (2) to paragraph (4)", is one range. If any
  end would be flagged by itself, the whole range is.
- A dash between paths may have spaces around it. Unicode's hyphen and non-breaking hyphen are hyphens.
- A full citation doesn't fit if the words after it would be read as part of it, as they would after
  "paragraph (1) of this subsection" in "paragraph (1) of this subsection, and (2) the State". Nor does it
  fit if they would leave it unclear.
- The places where struck words appear are counted in the heading and the text together, and capitals
  matter. The kind and number of their spaces don't, though no space at all differs from one. The words
  are quoted with their own spaces. Places are spelled out up to "ninety-ninth", and then go on as "100th".
- Flags are printed only after Ctrl-D.
