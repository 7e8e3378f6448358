# Redesignation Instruction Composer

This program is for legislative drafters. An amendment that inserts, strikes or moves a provision of a law
also has to renumber the provisions after it. It does that with *redesignation instructions*, such as "by
redesignating paragraphs (3) through (5) as paragraphs (4) through (6)". A *designation* is a provision's
number or letter, such as (3).

You load the outline of a section as the law stands, and mark your changes on a full-screen terminal. The
program writes the shortest instructions, in the order in which they have to be carried out. It shows each
affected heading beside its old and new designation, so that you can check them before you paste them.

## Running it
Build the program, and open the sample outline:

    stet build -o redesignate
    ./redesignate examples/grants.txt > instructions.txt

Type `rural` to find "Rural area", and press Enter and then `b` to insert a provision before it. Type
`Qualified household`, press Enter, and finish with Ctrl-D. The file instructions.txt then has:

    (1) in subsection (a), by redesignating paragraphs (3) through (5) as paragraphs (4) through (6), respectively; and
    (2) in subsection (a), by inserting after paragraph (2) the following:
        “(3) Qualified household”.

| Key | What it does |
|-|-|
| Letters, Up, Down | Find a provision by its heading. Esc clears the search. |
| Enter, then `s` | Strike it, or take back its strike or insertion. |
| Enter, then `b` or `a` | Insert a new provision before or after it. |
| Enter, then `m` | Move it. Find its new neighbor, and press Enter and then `b` or `a`. |
| Ctrl-Z | Undo the last mark. |
| Tab | Go to the changes, the instructions or the flags, to scroll them. |
| Ctrl-D | Print the instructions and quit. |
| Ctrl-C | Quit without printing. |

The outline shows `+` for inserted, `-` for struck, `>` for moved and `~` for redesignated.

With `--conform`, the program also writes *conforming instructions*, which amend the section's references
to its own provisions, and it flags the references that it leaves to you. It can misread a wording, so
**read each conforming instruction against the text** before you paste it. See [Limits](#limits).

## What's proved, and what's only tested
The compiler proves these for any outline that loads and any marks. They cover only the provisions that have
a line of their own. The detailed rules below explain blocks, replacements and unclear references.

- **A mark** changes just the provision that it's made on, and puts a new or moved one on the chosen side of
  its neighbor. It's refused, and changes nothing, exactly when its place is inside a struck provision, or
  it's a move next to itself or to another level. An insertion can always be taken back.
- **The new numbering** gives each surviving provision its own designation, in the order marked and as "Gaps"
  says. A provision is redesignated only if a mark changed its block, or earlier provisions have grown into
  that. No list starts lower than it did.
- **Carrying out the instructions** in order never gives two provisions the same designation, and ends with
  exactly that numbering. Each names one level, and lower levels come first, so every parent that's cited
  still has its old designation. Merging and ordering them always comes to an end.
- **Two changes share a range** exactly when their old and new designations run consecutively from one to
  the other, so no two ranges could be merged. None is given twice or names a provision that doesn't change.
  Ranges share an instruction only if none can go first, as in a swap, or if they're a replacement.
- **A replacement** is one strike and one insertion that are in the same place. It strikes and inserts just
  what the two would, and changes no other range.
- **The list of changes** has a provision, with its heading, exactly when its designation or its path changes.
- **The choice to keep, reword or flag a reference** is sound, as the program has read it. Unless it's flagged
  or ignored, a reference or a range names the same provisions as before, and doesn't keep "of this paragraph"
  if the marks leave it in none. New words are looked up again, so they're checked on every call.
- **An unclear reference** is flagged and never reworded. One that's clear, runs forward and is still right is
  left alone, unless it has to lose its "of this paragraph" or is an end of a flagged range. Without
  `--conform`, no reference is edited or flagged.
- **The count** behind "the second place it appears" is exact, for the line that it's given.

The proofs start at a loaded outline, and end before the instructions are put into words. They don't rule
out a crash, since indexes, arithmetic and lookups are checked as the program runs. These are only tested:

- The outline is read as it was written, and a stray indent or a shared line is refused.
- The English is right, including labels, quoted headings, cited neighbors and when a list is rearranged.
- A strike and an insertion in the same place do get combined, and the text ends up in order on the page.
- References and ranges are read correctly, including which are unclear, what they name and which provisions
  they stand in. New words are found whenever some fit. No range is flagged needlessly, and "this subsection"
  is flagged just when it should be.
- Every flag is listed, and each rewording becomes a conforming instruction. Those change just the right words
  when they're carried out in turn, by someone who can't tell one space from another.
- The search, the keys, undo, the screen, the printing and the exit codes work as described.

The tests have a "clerk" and a "proofreader", which share no code with the program. They carry out the
printed words for random sections, marks and references, and check the result against a model. Where a
provision was moved past a strike and an insertion, only examples check that those are combined.

## The detailed rules
NOTES.md has the rules that must always hold, and the finer points that aren't here.

### The outline
An outline is a UTF-8 file with a designation and a heading on each line, indented below its parent. The
first line may be a title. The levels are subsection (a), paragraph (1), subparagraph (A), clause (i),
subclause (I), item (aa) and subitem (AA), and an outline may skip some. The file is never changed.
An excerpt may start partway through a list. Give each list that you'll amend through to its end, since
a designation that's missing after the start is taken to be free.

    SEC. 204. RURAL BROADBAND GRANTS.
    (a) Definitions
        (1) Broadband service
        (2) Eligible entity
    (b) Establishment of program

Each provision needs its own line, though repealed ones may be left out. So a line such as "(b) to (d)
Repealed" is refused, with its line number. That goes for anything that joins a reference's paths (see
"Cross-references"), with or without `--conform`.

A stray space could turn subsection (i) into a clause of (h). So a provision that's alone in its list
is refused, with its line number, if its designation is also the one that would follow its parent's
and the parent's list lacks it. That goes even for a real lone clause (i) of a last subsection (h).

### Gaps
A list may have gaps, as after a repeal. Nothing is renumbered just to close one, since every needless
redesignation breaks citations to the law.

- The gaps in the outline divide each list into blocks, such as (1)–(2) and (7)–(8). A list with no
  gap is one block. Blocks keep their order.
- A provision stays in its block unless it's moved. A new or moved one joins the block that its
  neighbor is then in, even if that neighbor is struck, new or moved. So one that's inserted after (2)
  is (3), and one that's inserted before (7) is (7).
- Each block is numbered consecutively from the first number that it had in the outline. If the
  provisions before it now reach that number, it starts just after them instead. A block with nothing
  left in it takes no numbers.

To close a gap, move provisions across it.

### Replacing a provision
To replace a provision, strike it and insert the new one beside it. In examples/grants.txt, type `rural`,
Enter, `s`, Enter, `a`, `Qualified area`, Enter and Ctrl-D:

    (1) in subsection (a), by striking paragraph (3) and inserting the following:
        “(3) Qualified area”.

- A strike and an insertion become one instruction if they're in the same place. That's when, in the
  outline as marked, one of the struck provisions is next to one of the new ones, in the same list and
  block, and wasn't moved there. It doesn't matter which stands first, or which was marked first.
- Consecutive strikes are merged, and so are consecutive insertions, so either side may be several
  provisions. Each is combined once at most. Where there's a choice, the earlier in the list is taken.
- The struck provisions go by their old designations, and the new ones by their final ones. The new ones
  stand where the struck ones stood. The list of changes has each on a row of its own.
- With `--conform`, a reference to a replaced provision is flagged as naming what is struck.

If a provision has been moved, they may have to stay two instructions. That happens if one instruction
would give two provisions the same designation at some step, or would leave the list out of order.

### Cross-references
With `--conform`, the section's references to its own provisions are amended too. A line may then go on
past its heading, with `.—` and the provision's text, which isn't searched or shown.

    (a) Program.—Grants are made under subsection (b)(2).
    (b) Applications.—Except as paragraph (3) provides:
        (1) Filing.—An entity shall apply.

That's the start of examples/references.txt, which you open with:

    ./redesignate --conform examples/references.txt > instructions.txt

Type `filing`, Enter, `a`, `Fees`, Enter and Ctrl-D. The references come first, by the old designations:

    (1) in subsection (a), by striking “subsection (b)(2)” and inserting “subsection (b)(3)”;
    (2) in subsection (b), in the matter preceding paragraph (1), by striking “paragraph (3)” and inserting “paragraph (4)”;
    (3) in subsection (b)(3), by striking “Paragraph (2)” and inserting “Paragraph (3)”;
    (4) in subsection (c)(1), by striking “paragraph (2) of subsection (b)” and inserting “paragraph (3) of subsection (b)”;
    (5) in subsection (b), by redesignating paragraphs (2) and (3) as paragraphs (3) and (4), respectively; and
    (6) in subsection (b), by inserting after paragraph (1) the following:
        “(2) Fees”.

**A reference** is a level's name and a path, as in "Paragraph (3)" or "subsection (c)(2)". More paths
may follow, joined by commas, "and", "or", "nor", "and/or" or "through". "To", an en dash and a single
hyphen are read as "through" is, but an em dash joins nothing. Each path starts in the list of that level
that's directly under the citing provision, one of its ancestors or the section. References are sought in
headings and text, but not in the title, in new provisions, or in or inside struck ones.

| If it goes on with | Then |
|-|-|
| "of" and a reference to one provision | Its paths start directly under that one |
| "of this section", "of this paragraph" and so on | It's read as usual, and those words are part of it |
| "of section" | It's another section's, and is ignored |
| "of" and anything else | It's flagged |

**Unclear references.** A reference may be another section's, or have more paths than were read. So it's
flagged as unclear, with or without marks, if what comes next is any of these. That doesn't apply to one
that ends with "of this section" or the like, or that's ignored.
- "Thereof" or "therein".
- One aside, and then "of" or a further path, as in "paragraph (1), as applicable, of section 5" or
  "paragraphs (1) (relating to fees) and (2)". An aside is in parentheses, which may nest, or is words
  with no parentheses between two commas.
- Something that may join two paths, and then a reference to the same level that has an "of" or is
  unclear itself, as in "paragraph (1) or paragraph (2) of section 5". This applies only if the first has
  no "of" of its own, and the second's "of this section" or the like doesn't count.

**A range may repeat the level's name,** as in "paragraph (2) through paragraph (4)". Two references to the
same level are its ends if only "through", or what's read as that, stands between them, and neither is
unclear or ignored. If it will name exactly the same provisions, each end is amended by itself. Otherwise,
or if it doesn't run forward, neither is, and one flag quotes the whole range.

**New words.** Each path has to name the same provision afterward, and each "through" exactly the same
provisions, read from where the citing provision ends up. If that isn't so already, only the paths are
changed. If that isn't enough, a reference to one provision becomes its full citation, unless the words
after it would leave that unclear. A reference can't keep "of this paragraph" or the like once the marks
leave it in no provision of that level, so it then gets its full citation or a flag.

**Flags.** A reference is also flagged if it names what's struck, inside a struck provision or not in
the outline, or if no new words fit. It's then left as it is, for you to deal with. The screen lists the
flags, and its last row counts them. After Ctrl-D they go to standard error, and the exit code is still 0.
If you strike Contents in the example, the first is:

    in subsection (a), “subsection (b)(2)” names what is struck

**"This subsection"** and the like are never amended. "This" and a level's name are flagged if the marks
change which provision of that level, if any, those words stand in, so renumbering alone brings no flag.
They're sought where references are, but not where they end a reference or have a path after them.

### Limits
Outlines don't name their levels, and their indentation is trusted, so these slips can go unnoticed:
- After (g), an indented (i) is read as a clause, and after (z), an indented (aa) and (bb) are read as items.
- A list that starts at (i) is read as clauses, so an excerpt can't start at subsection (i).
- A provision that's run into its sibling's line, as in "(1) Alpha; (2) Beta", looks like a gap.
- A line such as "(b)—(d) Repealed" or "(b) & (c) Repealed" is read as (b) alone, so the other designations
  look free.

With `--conform`, no rule can settle every wording, so **read each conforming instruction against the
text**. Each of these kinds may get a wrong instruction, or none, with no flag.

| What goes wrong | Example |
|-|-|
| Another section's provision is taken for this one's | "section 5(b) (other than paragraph (2))", or the first in "paragraph (1) (relating to fees) or paragraph (2) of section 5" |
| A footnote mark or a comma hides an "of" | "paragraph (2)¹ of section 5" |
| A parent that's named without "of" is overlooked | "paragraph (2) in subsection (b)" |
| An exception is read from the citing provision | (B) in "paragraph (2) (other than subparagraph (B))" |
| Only the first path is renumbered | "paragraph (2) and, if applicable, (3)" |
| A sentence's own numbering is taken for a path | (2) in "shall (1) act under paragraph (3), and (2) report" |
| A short second path is read at the first one's level | (v), as a subsection, in "subsection (b)(1)(A)(iv) or (v)" |
| A position is renumbered as if it were a provision | "the matter preceding paragraph (1)", when a new (1) is inserted |
| Only the ends of a range are checked, if they name different levels | "paragraph (2) through subsection (b)(1)" |
| "This" isn't checked if a path follows | "this subsection (a)", in a paragraph that's moved to (b) |
| A reference in another form is missed | "paragraph(2)", "para. (2)", or "section 9(b)(2)" in section 9 |
| An invisible character hides a reference | A soft hyphen in "paragraph" |

The program neither amends nor flags other phrasings, such as "the preceding paragraph", references from
other sections, or text that follows a list, which has no line in the outline.
