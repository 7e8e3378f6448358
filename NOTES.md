# Notes

## Rules that must always hold
1. Carrying out the instructions in order never gives two provisions the same designation.
2. After the last instruction, every provision has exactly the designation that the drafter intended.
3. No instruction mixes levels.
4. Two changes share a range exactly when their old and new designations are both consecutive, so no
   two ranges could be merged, and no range names a provision that doesn't change.
5. A provision that an instruction cites as the parent still has that designation at that step.
6. Every provision whose designation changes is listed, with its heading and both designations.
7. A provision is redesignated only if a mark changed its own block, or the provisions before its block
   have grown into it. No list starts lower than it did, and one that's numbered from its first
   designation with no gaps stays that way. README.md says what a block is.
8. Only a strike and an insertion that are in the same place become a replacement, and it strikes and
   inserts exactly the provisions that the two would. README.md says what the same place is.
9. With `--conform`, once the instructions are carried out in order, just as they're worded, by someone who
   can't tell one space from another, every reference or range that isn't flagged or ignored names the same
   provisions as before, whichever words join its paths. No other text changes, and a reference that's still
   right or is flagged as unclear gets no instruction.
10. The strikes, redesignations and insertions have the same words and order with or without `--conform`.
11. With `--conform`, "this subsection" and the like are never amended by themselves, and are flagged just
    when the marks change which provision of that level, if any, they stand in.

## Other rules
These are the ones that neither SPEC.md nor README.md gives.

### The outline
- A list's first designation settles its level, as the one in whose sequence it comes earliest. A list
  whose level isn't below its parent's is refused. Letters run (z), (aa), (bb). A tab indents to a
  multiple of 8.
- A page break, a lone carriage return and each of Unicode's other line breaks ends a line.
- A designation that's in no sequence, such as (2A), or a paragraph number over 4,294,967,295, is
  refused as that, with its line number, wherever it stands. A line with no heading is refused too, and
  so is one whose heading starts with a designation that's in a sequence, as in "(a)(1) Authority".
- A line that's refused for a stray indent is reported ahead of any mistake in the lines inside it.
- A list that lacks its first designation is refused if that's in the title or in its parent's heading or
  text, as in "SEC. 204. (a) Definitions", unless it's part of a reference or a citation.
- In a title or a heading, a citation is a number, such as 5, 1396a or IV, with paths right after it. So
  "SEC. 204(a) Definitions" passes for one, but "Definitions(1)" doesn't. In the text that `--conform` reads,
  it's any designation that's right after a word or a closing parenthesis, unless it's right after the same
  designation, as in "5(1)(1)".

### Marks and the screen
- A provision keeps its level when it's moved. It can go next to any provision of that level, even
  under another parent, but not into a struck one. Moving a struck provision takes back its strike.
- A new or moved provision needs a neighbor, so it can't start a list under a parent that has none.
- What's inside a struck provision goes with it and gets no instruction. If it had been moved there,
  it's struck where it was, and if it had been inserted there, it's dropped.
- The changes also list each provision whose path changes only because a parent's does. If the paths
  leave no room for the headings beside them, each heading goes below its paths.
- Searching ignores case and accents. In a search, ', ‘ and ’ all match each other, and so do ", “ and ”.
  Headings are shown and printed as they were written.
- Ordering hundreds of tangled ranges may take a noticeable time at each mark.
- Marks aren't saved. The exit code is 0 after Ctrl-D, 130 after Ctrl-C, 1 if the outline or the
  terminal can't be used, 2 for a wrong command line, and 101 if the instructions can't be written.

### The instructions
- A range never spans two parents.
- Ranges that wait for each other share one instruction, "by simultaneously redesignating …". For rule 1,
  that counts as one step, and so does a replacement.
- Within a level, lists go in the outline's order, each with its strikes, redesignations and insertions in
  turn, except that a range goes ahead of any that waits for it.
- If the order of a list changes, its last redesignation also says to arrange it in order. That
  includes a provision that's moved past a replacement.
- An insertion cites a neighbor by its new designation, with "(as so redesignated)" or "(as so inserted)" if
  that applies. At the start of a list, that's the first provision that's there by then, which may be a
  replacement's. It quotes only the designation and the heading, and the drafter adds the text.
- A replacement takes its strike's turn, so any step that frees a designation for its new provisions goes
  ahead of that. It goes sooner if its list would otherwise be arranged before it, leaving its new provisions
  out of order. Its strike and its insertion stay apart only if no turn keeps rule 1, or no later
  redesignation would put the new provisions in order. The later of two choices is then tried.
- For a replacement, it doesn't matter whether the new provision was moved to its place. A struck one
  that was moved doesn't count as next to anything, even if it was moved back, but it's still merged with
  the strikes that it's consecutive with.

### With `--conform`
- A heading ends at its line's first `.—`. The title and the heading of a new provision are kept whole.
- A reference may be all in capitals, and its full citation then is too. Any kind of space separates
  its words. A word in parentheses, such as "(optional)", isn't a path, but "(2A)" is, and is flagged.
- A dash between paths may have spaces around it. Unicode's hyphen and non-breaking hyphen are hyphens.
- "Paragraph (2) of subsection (b)" names only the paragraph. So it isn't flagged just because the
  subsection is struck, and it's still right as long as those words lead to that paragraph. When it's
  reworded, the path after "of" keeps naming the same provision. So a paragraph that leaves that subsection
  gets its full citation, and several that leave it are flagged.
- "Of this paragraph" in a provision that wasn't in any paragraph to begin with is read as usual, and kept.
- The last "of" in a chain settles whether the whole phrase is ignored or flagged.
- In "paragraph (1) of subsections (a) and (b)", and in "paragraph (1) of this subsection (b)",
  "paragraph (1)" is flagged, and the subsections are a reference of their own.
- The "further path" after an aside is a bare one, such as "(2)", and not a reference with a level's name.
  An aside between commas has no comma inside it, but may have any other punctuation. A reference inside an
  aside is read by itself.
- "Through" names the provisions that are there, so it may span a gap. It isn't affected by their order
  between its ends, or by marks inside them. If its ends are in different lists, it names each whole
  provision between them in reading order.
- A "through" that runs backward, or has one end inside the other, is flagged, and no range is reworded
  into one. The flag says "through" even if the range has "to" or a dash.
- If a range's ends are references of their own, it runs from the last path of one to the first path of
  the next. A chain of them, as in "paragraph (1) to paragraph (2) to paragraph (4)", is one range. If any
  end would be flagged by itself, the whole range is.
- The references on either side of a "through" or a "to" are each amended by themselves, even if a full
  citation changes the level's name. So "paragraph (2) through paragraph (4)" may become "paragraph (2)
  through subsection (b)(1)", which a later run won't read as a range, and the reverse can happen too.
- A full citation doesn't fit if the words after it would be read as part of it, as they would after
  "paragraph (1) of this subsection" in "paragraph (1) of this subsection, and (2) the State".
- The places where struck words appear are counted in the heading and the text together, and capitals
  matter. The kind and number of their spaces don't, though no space at all differs from one. The words
  are quoted with their own spaces. Places are spelled out up to "ninety-ninth", and then go on as "100th".
