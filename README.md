# Redesignation Instruction Composer

Load a section's outline, find provisions by typing letters from their headings, and insert, strike
or move them. The screen shows each affected heading beside its old and new designation, and the
instructions in the order in which they have to be carried out. They're printed when you finish.

    stet build -o redesignate
    ./redesignate examples/grants.txt > instructions.txt

Type `rural`, Enter, `b`, `Qualified household`, Enter and Ctrl-D. instructions.txt then has:

    (1) in subsection (a), by redesignating paragraphs (3) through (5) as paragraphs (4) through (6), respectively; and
    (2) in subsection (a), by inserting after paragraph (2) the following:
        “(3) Qualified household”.

## The outline
It's a UTF-8 file with a designation and a heading on each line, indented below its parent. The first
line may be a title. The levels are subsection (a), paragraph (1), subparagraph (A), clause (i),
subclause (I), item (aa) and subitem (AA), and an outline may skip some. The file is never changed.

    SEC. 204. RURAL BROADBAND GRANTS.
    (a) Definitions
        (1) Broadband service
        (2) Eligible entity
    (b) Establishment of program

## Keys
| Key | What it does |
|-|-|
| Letters, Up, Down | Find a provision. Esc clears the search |
| Enter, then `s` | Strike it, or take back its strike or insertion |
| Enter, then `b` or `a` | Insert a new provision before or after it |
| Enter, then `m` | Move it: find its new neighbor, then Enter, and `b` or `a` |
| Ctrl-Z | Undo the last mark |
| Tab | Go to the changes or the instructions, to scroll them |
| Ctrl-D | Print the instructions and quit. Ctrl-C quits without printing |

The outline shows `+` for inserted, `-` for struck, `>` for moved and `~` for redesignated.

## What's proved
Given each provision's old and new designation, these hold for any outline and any marks. They're the
claims of `compose`, in src/plan.stet.
- Carrying out the instructions in order never gives two provisions the same designation after any
  instruction, and ends with every provision at its new designation.
- Each instruction names one level, and lower levels come before higher ones.
- Two changes share a range exactly when their old and new designations run consecutively from one to
  the other. No two ranges could be merged, none is given twice, and none names a provision that
  doesn't change.
- Ranges share an instruction only if no part of them could go before the rest, as in a swap.
- Composing the instructions always comes to an end.

It's also proved that no two provisions have the same designation in a loaded outline, or in the
numbering that's worked out from the marks.

## What's only tested
Reading the outline, that the new numbering is the one that the marks ask for, the English wording,
the list of changes and the screen. So are provisions that simply go with a struck parent, which the
proof leaves out. A separate "clerk" in the tests reads the printed words for random marks, carries
them out, and checks that each cited provision exists and that the result is the intended section.
