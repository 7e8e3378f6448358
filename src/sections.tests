// Sections for the clerk to amend. In each, no two provisions have the same heading.
import random
import ./clerk { Law, Node, level_names }

// Returns three subsections, the first two with paragraphs, and some of those with clauses. The
// numbers in each list go up by `stride`.
pub fn sample_law(stride: Int) -> Law {
  var law = Law {}
  for s, paragraphs in [4, 3, 0] {
    subsection =
      law.add(0, s, Node { heading: "S{s}", level: "subsection", number: s * stride + 1 })
    for p in 0..paragraphs {
      paragraph = law.add(subsection, p, Node {
        heading: "P{s}{p}",
        level: "paragraph",
        number: p * stride + 1,
      })

      for c in 0..if p == 1 { 3 } else { 0 } {
        _ = law.add(paragraph, c, Node {
          heading: "C{s}{p}{c}",
          level: "clause",
          number: c * stride + 1,
        })
      }
    }
  }

  law
}

pub fn outline_text(law: Law) -> Text {
  law.listing()
    .map(((path, heading)) => {
      "{" ".repeat(path.count("("))}({path.cut_last('(').1 else path} {heading}"
    })
    .join("\n")
}

// Adds a provision to the end of a list, after a gap of `skipped` numbers.
fn append(edit law: Law, parent: Size, level: Str, skipped: Int = 0) -> Size {
  siblings = law.nodes[parent].children
  last = siblings.last().map(id => law.nodes[id].number) else 0
  node = Node { heading: "H{law.nodes.size}", level, number: last + skipped + 1 }
  law.add(parent, siblings.size, node)
}

// Returns one list, which has these numbers.
pub fn flat_law(level: Str, numbers: [Int]) -> Law {
  var law = Law {}
  for at, number in numbers {
    _ = law.add(0, at, Node { heading: "H{at + 1}", level, number })
  }

  law
}

// Returns a section that has every level from `top` down, with two lists at each lower one.
pub fn ladder(top: Size) -> Law {
  var law = Law {}, parents: List<Size> = [0]
  for level in level_names[top..] {
    var added = List<Size>()
    for parent in parents {
      for _ in 0..2 { added.push(append(edit law, parent, level)) }
    }

    parents = [added[0], added[added.size - 1]]
  }

  law
}

// Returns a section that has a list of one level under each of two subsections, with different
// levels skipped on the way down. It comes with the headings in each list.
pub fn forked_law(edit rng: random.Rng) -> (Law, List<List<Text>>) {
  var law = Law {}, lists = List<List<Text>>()
  depth = 2 + rng.below(5)
  for _ in 0..2 {
    var parent = append(edit law, 0, "subsection")
    for level in level_names[1..depth] {
      if rng.below(2) == 0 { parent = append(edit law, parent, level) }
    }

    for _ in 0..3 { _ = append(edit law, parent, level_names[depth]) }
    lists.push(law.nodes[parent].children.map(id => law.nodes[id].heading))
  }

  (law, lists)
}

// Returns a section of a few dozen provisions at most. It may start at any level, and a list may
// skip levels.
pub fn random_law(has_gaps: Bool, edit rng: random.Rng) -> Law {
  var law = Law {}
  for _ in 0..1 + rng.below(24) {
    // Choosing among the newest makes it deep, and choosing a parent again makes a list longer.
    newest = law.nodes.size - 1
    var parent: Size = if rng.below(3) == 0 { newest } else { rng.below(newest + 1) }
    if parent > 0 and (law.nodes[parent].level == "subitem" or rng.below(2) == 0) {
      parent = law.locate(law.nodes[parent].heading).0
    }

    is_first = law.nodes[parent].children.is_empty()
    level = if is_first {
      level_below(law.nodes[parent].level, edit rng)
    } else {
      law.nodes[parent].inner_level
    }

    // A list that started as late as (i) would rightly be read as another level's.
    gaps: List<Int> = if is_first { [0, 0, 1, 3] } else { [0, 0, 0, 1, 2, 24] }
    skipped = if has_gaps and law.nodes[parent].children.size < 12 {
      gaps[rng.below(gaps.size)]
    } else {
      0
    }

    _ = append(edit law, parent, level, skipped)
  }

  for id in 1..law.nodes.size {
    if has_stray(law, id) { _ = append(edit law, id, copy law.nodes[id].inner_level) }
  }

  law
}

// Whether this provision has just one inside it, which would be refused as indented by mistake.
fn has_stray(law: Law, id: Size) -> Bool {
  Node { heading, level, number, children, inner_level, .. } = law.nodes[id]
  [only] = children else return false
  siblings = law.nodes[law.locate(heading).0].children
  clerk.label(inner_level, law.nodes[only].number) == clerk.label(level, number + 1)
    and siblings.all(sibling => law.nodes[sibling].number != number + 1)
}

// It's usually the next level, so that there are other lists for a provision to move to.
fn level_below(level: Str, edit rng: random.Rng) -> Text {
  lower = level_names[level_names.find_where(name => name == level).map(at => at + 1) else 0..]
  lower[if rng.below(3) == 0 { rng.below(lower.size) } else { 0 }]
}
