// What the program prints when provisions are moved to another parent.
import ./helpers { with_scope }
import ./main { printed_after }

with main

test "two paragraphs that trade subsections are one instruction, which arranges both lists" {
  expect printed_after("scope\rmaudits\raaudits\rmfiling\rb", with_scope("")) == """
    (1) by simultaneously redesignating paragraph (1) of subsection (a) as paragraph (1) of subsection (b), and paragraph (1) of subsection (b) as paragraph (1) of subsection (a), transferring them accordingly, arranging the paragraphs of subsection (a) in order, and arranging the paragraphs of subsection (b) in order.
    """
}

test "consecutive paragraphs that move to another subsection are one range" {
  expect printed_after("maps\rmaudits\rawaiver\rmmaps\ra", with_scope("")) == """
    (1) by redesignating paragraphs (3) and (4) of subsection (a) as paragraphs (2) and (3) of subsection (b), respectively, transferring them accordingly, and arranging the paragraphs of subsection (b) in order.
    """
}
