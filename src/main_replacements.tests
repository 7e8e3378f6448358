// What the program prints for a strike and an insertion.
import ./helpers { section_204 }
import ./main { printed_after }

with main

test "a strike and an insertion in the same place are one instruction" {
  insertion = each("rural\ra", "rural\rb", "eligible\ra", "secretary\rb") + "Qualified area\r"
  keys = each("rural\rs{insertion}", "{insertion}rural\rs")
  expect printed_after(keys, section_204()) == """
    (1) in subsection (a), by striking paragraph (3) and inserting the following:
        “(3) Qualified area”.
    """
}

test "a subsection can be replaced" {
  expect printed_after("establish\rsestablish\rbGrant authority\r", section_204()) == """
    (1) by striking subsection (b) and inserting the following:
        “(b) Grant authority”.
    """
}

test "several clauses can be replaced by several" {
  keys = "construction\rsoperating\rsconstruction\raCapital\roperating\raUpkeep\r"
  expect printed_after(keys, section_204()) == """
    (1) in subsection (c)(2)(B), by striking clauses (i) and (ii) and inserting the following:
        “(i) Capital
        “(ii) Upkeep”.
    """
}

test "each replacement has its own instruction" {
  keys = "rural\rsrural\raQualified area\raudits\rsaudits\raReviews\r"
  expect printed_after(keys, section_204()) == """
    (1) in subsection (a), by striking paragraph (3) and inserting the following:
        “(3) Qualified area”; and
    (2) in subsection (d), by striking paragraph (2) and inserting the following:
        “(2) Reviews”.
    """
}

test "the gap that a replacement leaves is closed afterward" {
  expect printed_after("eligible\rsrural\rsrural\raApplicant\r", section_204()) == """
    (1) in subsection (a), by striking paragraphs (2) and (3) and inserting the following:
        “(2) Applicant”; and
    (2) in subsection (a), by redesignating paragraphs (4) and (5) as paragraphs (3) and (4), respectively.
    """
}

test "a strike and an insertion elsewhere in its list stay apart" {
  expect printed_after("eligible\rssecretary\raState\r", section_204()) == """
    (1) in subsection (a), by striking paragraph (2);
    (2) in subsection (a), by redesignating paragraphs (3) and (4) as paragraphs (2) and (3), respectively; and
    (3) in subsection (a), by inserting after paragraph (3) (as so redesignated) the following:
        “(4) State”.
    """
}

test "a strike and an insertion that are neighbors in different blocks stay apart" {
  text = "(1) Alpha\n(2) Beta\n(7) Gamma\n(8) Delta"
  expect printed_after("beta\rsgamma\rbNew\r", text) == """
    (1) by striking paragraph (2);
    (2) by redesignating paragraphs (7) and (8) as paragraphs (8) and (9), respectively; and
    (3) by inserting after paragraph (1) the following:
        “(7) New”.
    """
}
