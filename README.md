# Redesignation Instruction Composer

Load a section's outline, find provisions by typing letters from their headings, and insert, strike
or move them. The screen shows each affected heading beside its old and new designation, and the
instructions in the order in which they have to be carried out. They're printed when you finish.

    stet build -o redesignate
    ./redesignate examples/grants.txt > instructions.txt

Type `rural`, Enter, `b`, `Qualified household`, Enter and Ctrl-D. instructions.txt then has:

    (1) in subsection (a), by redesignating paragraphs (3) through (5) as paragraphs (4) through (6), respectively; and
    (2) in subsection (a), by inserting after paragraph (2) the following:
        “(3) Qualified household”.

## The outline
It's a UTF-8 file with a designation and a heading on each line, indented below its parent. The first
line may be a title. The levels are subsection (a), paragraph (1), subparagraph (A), clause (i),
subclause (I), item (aa) and subitem (AA), and an outline may skip some. The file is never changed.
An excerpt may start partway through a list. Give each list that you'll amend through to its end, since
a designation that's missing after the start is taken to be free.

    SEC. 204. RURAL BROADBAND GRANTS.
    (a) Definitions
        (1) Broadband service
        (2) Eligible entity
    (b) Establishment of program

Each provision needs its own line, though repealed ones may be left out. So a line such as "(b) to (d)
Repealed" is refused, with its line number. That goes for anything that joins a reference's paths (see
"Cross-references"), with or without `--conform`.

A stray space could turn subsection (i) into a clause of (h). So a provision that's alone in its list
is refused, with its line number, if its designation is also the one that would follow its parent's
and the parent's list lacks it. That goes even for a real lone clause (i) of a last subsection (h).

Otherwise indentation is trusted, and outlines don't name their levels. So a slip can go unnoticed:
after (g), an indented (i) is a clause, and after (z), an indented (aa) and (bb) are items. A list that
starts at (i) is read as clauses, so an excerpt can't start at subsection (i). A provision that's run into
its sibling's line, as in "(1) Alpha; (2) Beta", looks like a gap.

## Gaps
A list may have gaps, as after a repeal. Nothing is renumbered just to close one, since every needless
redesignation breaks citations to the law.

- The gaps in the outline divide each list into blocks, such as (1)–(2) and (7)–(8). A list with no
  gap is one block. Blocks keep their order.
- A provision stays in its block unless it's moved. A new or moved one joins the block that its
  neighbor is then in, even if that neighbor is struck, new or moved. So one that's inserted after (2)
  is (3), and one that's inserted before (7) is (7).
- Each block is numbered consecutively from the first number that it had in the outline. If the
  provisions before it now reach that number, it starts just after them instead. A block with nothing
  left in it takes no numbers.

So a list never starts lower than it did. To close a gap, move provisions across it.

## Replacing a provision
Strike it, and insert the new one beside it. In examples/grants.txt, type `rural`, Enter, `s`, Enter, `a`,
`Qualified area`, Enter and Ctrl-D:

    (1) in subsection (a), by striking paragraph (3) and inserting the following:
        “(3) Qualified area”.

- A strike and an insertion become one instruction if they're in the same place. That's when, in the
  outline as marked, one of the struck provisions is next to one of the new ones, in the same list and
  block, and wasn't moved there. It doesn't matter which stands first, or which was marked first.
- Consecutive strikes are merged, and so are consecutive insertions, so either side may be several
  provisions. Each is combined once at most. Where there's a choice, the earlier in the list is taken.
- The struck provisions go by their old designations, and the new ones by their final ones. The new ones
  stand where the struck ones stood. The list of changes has each on a row of its own.
- With `--conform`, a reference to a replaced provision is flagged as naming what is struck.

If a provision has been moved, they may have to stay two instructions. That happens if one instruction
would give two provisions the same designation at some step, or would leave the list out of order.

## Cross-references
With `--conform`, the section's references to its own provisions are amended too. A line may then go on
past its heading, with `.—` and the provision's text, which isn't searched or shown.

    (a) Program.—Grants are made under subsection (b)(2).
    (b) Applications.—Except as paragraph (3) provides:
        (1) Filing.—An entity shall apply.

That's the start of examples/references.txt.

    ./redesignate --conform examples/references.txt > instructions.txt

Type `filing`, Enter, `a`, `Fees`, Enter and Ctrl-D. The references come first, by the old designations:

    (1) in subsection (a), by striking “subsection (b)(2)” and inserting “subsection (b)(3)”;
    (2) in subsection (b), in the matter preceding paragraph (1), by striking “paragraph (3)” and inserting “paragraph (4)”;
    (3) in subsection (b)(3), by striking “Paragraph (2)” and inserting “Paragraph (3)”;
    (4) in subsection (c)(1), by striking “paragraph (2) of subsection (b)” and inserting “paragraph (3) of subsection (b)”;
    (5) in subsection (b), by redesignating paragraphs (2) and (3) as paragraphs (3) and (4), respectively; and
    (6) in subsection (b), by inserting after paragraph (1) the following:
        “(2) Fees”.

**A reference** is a level's name and a path, as in "Paragraph (3)" or "subsection (c)(2)". More paths
may follow, joined by commas, "and", "or", "nor", "and/or" or "through". "To", an en dash and a single
hyphen are read as "through" is, but an em dash joins nothing. Each path starts in the list of that level
that's directly under the citing provision, one of its ancestors or the section. References are sought in
headings and text, but not in the title, in new provisions, or in or inside struck ones.

| If it goes on with | Then |
|-|-|
| "of" and a reference to one provision | Its paths start directly under that one |
| "of this section", "of this paragraph" and so on | It's read as usual, and those words are part of it |
| "of section" | It's another section's, and is ignored |
| "of" and anything else | It's flagged |

**Unclear references.** A reference may be another section's, or have more paths than were read. So it's
flagged as unclear, with or without marks, if what comes next is any of these. That doesn't apply to one
that ends with "of this section" or the like, or that's ignored.
- "Thereof" or "therein".
- One aside, and then "of" or a further path, as in "paragraph (1), as applicable, of section 5" or
  "paragraphs (1) (relating to fees) and (2)". An aside is in parentheses, which may nest, or is words
  with no parentheses between two commas.
- Something that may join two paths, and then a reference to the same level that has an "of" or is
  unclear itself, as in "paragraph (1) or paragraph (2) of section 5". This applies only if the first has
  no "of" of its own, and the second's "of this section" or the like doesn't count.

**A range may repeat the level's name,** as in "paragraph (2) through paragraph (4)". Two references to the
same level are its ends if only "through", or what's read as that, stands between them, and neither is
unclear or ignored. If it will name exactly the same provisions, each end is amended by itself. Otherwise,
or if it doesn't run forward, neither is, and one flag quotes the whole range.

**New words.** Each path has to name the same provision afterward, and each "through" exactly the same
provisions, read from where the citing provision ends up. If that isn't so already, only the paths are
changed. If that isn't enough, a reference to one provision becomes its full citation, unless the words
after it would leave that unclear. A reference can't keep "of this paragraph" or the like once the marks
leave it in no provision of that level, so it then gets its full citation or a flag.

**Flags.** A reference is also flagged if it names what's struck, inside a struck provision or not in
the outline, or if no new words fit. It's then left as it is, for you to deal with. The screen lists the
flags, and its last row counts them. After Ctrl-D they go to standard error, and the exit code is still 0.
If you strike Contents in the example, the first is:

    in subsection (a), “subsection (b)(2)” names what is struck

**"This subsection"** and the like are never amended. "This" and a level's name are flagged if the marks
change which provision of that level, if any, those words stand in, so renumbering alone brings no flag.
They're sought where references are, but not where they end a reference or have a path after them.

**Limits.** No rule can settle every wording, so **read each conforming instruction against the text**
before you paste it. Each of these kinds may get a wrong instruction, or none, with no flag.

| What goes wrong | Example |
|-|-|
| Another section's provision is taken for this one's | "section 5(b) (other than paragraph (2))", or the first in "paragraph (1) (relating to fees) or paragraph (2) of section 5" |
| A footnote mark or a comma hides an "of" | "paragraph (2)¹ of section 5" |
| A parent that's named without "of" is overlooked | "paragraph (2) in subsection (b)" |
| An exception is read from the citing provision | (B) in "paragraph (2) (other than subparagraph (B))" |
| Only the first path is renumbered | "paragraph (2) and, if applicable, (3)" |
| A sentence's own numbering is taken for a path | (2) in "shall (1) act under paragraph (3), and (2) report" |
| A short second path is read at the first one's level | (v), as a subsection, in "subsection (b)(1)(A)(iv) or (v)" |
| A position is renumbered as if it were a provision | "the matter preceding paragraph (1)", when a new (1) is inserted |
| Only the ends of a range are checked, if they name different levels | "paragraph (2) through subsection (b)(1)" |
| "This" isn't checked if a path follows | "this subsection (a)", in a paragraph that's moved to (b) |
| A reference in another form is missed | "paragraph(2)", "para. (2)", or "section 9(b)(2)" in section 9 |
| An invisible character hides a reference | A soft hyphen in "paragraph" |

These are left to the drafter, and aren't flagged:
- Other phrasings, such as "the preceding paragraph".
- Text that follows a list, which has no line in the outline.
- References from other sections.

## Keys
| Key | What it does |
|-|-|
| Letters, Up, Down | Find a provision. Esc clears the search |
| Enter, then `s` | Strike it, or take back its strike or insertion |
| Enter, then `b` or `a` | Insert a new provision before or after it |
| Enter, then `m` | Move it: find its new neighbor, then Enter, and `b` or `a` |
| Ctrl-Z | Undo the last mark |
| Tab | Go to the changes, the instructions or the flags, to scroll them |
| Ctrl-D | Print the instructions and quit. Ctrl-C quits without printing |

The outline shows `+` for inserted, `-` for struck, `>` for moved and `~` for redesignated.

## What's proved
These hold for any outline that loads, and any marks. They cover only the provisions that have a line of
their own in the outline.

**The marks** (src/draft.stet)
- A mark strikes, restores, inserts or moves just the provision that it's made on. An inserted or
  moved one ends up next to its neighbor, on the chosen side and in its block. All the others keep
  their headings, their parents, their blocks and their order in their lists.
- A mark is refused exactly when its place is inside a struck provision, or it's a move next to
  itself or to another level. It then changes nothing. An insertion can always be taken back.

**The new numbering** (src/numbering.stet)
- Every provision that isn't struck, or inside one that is, gets a designation, and no other does.
  No two get the same one, and each list is numbered in the order marked.
- Blocks keep their order, and each is numbered as "Gaps" says.
- A provision is redesignated only if a mark changed its own block, or the provisions before its
  block have grown into it. No list starts lower than it did.

**The instructions** (`steps` in src/amendment.stet, and `compose` in src/plan.stet)
- Carrying them out in order never gives two provisions the same designation after any instruction.
  Each provision that survives ends with its new designation. Each of the others is struck, or goes
  with a parent that is.
- Each instruction names one level, and lower levels come before higher ones. So every parent that an
  instruction cites still has its old designation at that step.
- Two changes share a range exactly when their old and new designations run consecutively from one to
  the other. No two ranges could be merged, none is given twice, and none names a provision that
  doesn't change.
- Ranges share an instruction only if no part of them could go before the rest, as in a swap, or if
  they're one strike and one insertion that are in the same place.
- A replacement strikes and inserts just what the two separate instructions would, and changes no other
  range. If no strike and insertion are in the same place, the instructions keep their order too.
- Merging, ordering and combining the ranges always comes to an end.

**The list of changes** (src/review.stet) has a provision exactly when its designation or its path
changes, with its heading and both paths. It's made from the same draft as the instructions.

**The references** (src/conform.stet). What's proved is the choice to keep, reword or flag one reference
or range, as the program has read it. Reading it correctly, looking up what it names, and turning that
choice into an instruction or a flag are only tested. So a wording that's misread can still get a wrong
instruction with no flag, as "Limits" above says.
- Unless it's flagged or ignored, a reference names the same provisions as before, and none of them is
  gone. New words are checked for this on every call, by looking them up in the amended section.
- Unless it's flagged, a range that repeats the level's name runs forward, and names the same provisions as
  before. That's checked on every call in the same way.
- Unless it's flagged, a reference isn't left with "of this paragraph" or the like, if the marks take it out
  of such a provision and put it in none. Finding the provisions that it stands in is only tested.
- A reference that's read as unclear is flagged as that, and never reworded. New words aren't used if
  what follows would leave them unclear. That's checked on every call too.
- A reference that's still right is neither reworded nor flagged, unless it's unclear, its "through"
  doesn't run forward, it has to lose its "of this paragraph", or it's an end of a range that's flagged.
- The count behind "the second place it appears" is exact, and there's one just when the same words
  appear elsewhere in the line. Treating all spaces alike, and keeping track of the line from one edit to
  the next, are only tested.
- Without `--conform`, no reference is edited or flagged.

### Where the proofs stop
They start at a loaded outline, which is proved to be nested by level, to be divided into blocks just
at its gaps, and to have no designation twice. They end at ranges of numbers, before those are put
into words. Of the words, it's proved only that there are as many sentences as instructions. The proofs
follow designations, and not where the text stands on the page. They don't rule out a panic: indexes,
arithmetic and lookups are checked at run time.

## What's only tested
- That the outline is read as it was written, that a stray indent or a shared line is refused, and how
  numbers are spelled as labels and old paths.
- The English wording, including the headings that are quoted, the neighbor that an insertion cites and
  when a list is rearranged.
- That a strike and an insertion in the same place do get combined, that the earlier choice is taken, and
  that the new provisions end up in order on the page.
- Finding the references, telling which are unclear, looking up what they name, finding new words
  whenever some fit, and listing every flag.
- Which references are a range's ends, that a range isn't flagged needlessly, and when "this subsection"
  and the like are flagged.
- That the edits, made one after another, put those words in the right places, where they read as
  they were meant to, and that no other text or instruction changes.
- The search, which mark each key makes, undo, the screen, the printing and the exit codes.

A separate "clerk" in the tests reads the printed words and carries them out. It checks each
citation, each "(as so redesignated)" and that no two printed ranges could be merged. The result has
to match a model of the marks exactly, gaps included. It's given random marks on sections of all seven
levels, with skipped levels, gaps and lists that run past (z), and every pair of marks on a few small
ones. The model also says which strikes and insertions should be combined. In a list where a provision
was moved past such a pair, it allows them to stay apart, and only examples check that they don't.

A "proofreader" writes random references, ranges and the likes of "this subsection" into such sections, with
spaces of every kind. It carries out the conforming instructions as they're worded, seeing all spaces alike.
It reads each phrase before and after, and works out for itself which should be kept, reworded or flagged.
Another test builds random sentences from references, asides and joining words, and knows from those parts
which references are unclear, and which are a range's ends.
