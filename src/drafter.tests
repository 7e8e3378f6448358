// What a drafter means by each mark, as an edit to the clerk's tree. It calls nothing of the
// program's.
import random
import ./clerk { Law, Node }

// Provisions go by their headings.
pub type Mark =
  | strike(Text)
  | insert(heading: Text, is_after: Bool, neighbor: Text)
  | move(heading: Text, is_after: Bool, neighbor: Text)

// Makes the mark, or returns false if it makes no sense.
pub fn make(edit law: Law, mark: Mark) -> Bool {
  match mark {
    :strike(heading) => {
      (parent, at) = law.locate(heading)
      id = law.nodes[parent].children[at]
      if law.nodes[id].is_inserted {
        _ = law.nodes[parent].children.remove(at)
      } else {
        if is_gone(law, parent) { return false }
        law.nodes[id].is_struck = not law.nodes[id].is_struck
      }
    }
    :insert(heading, is_after, neighbor) => {
      (parent, at) = law.locate(neighbor)
      if is_gone(law, parent) { return false }
      level = law.nodes[parent].inner_level
      joined = anchor(law, law.nodes[parent].children[at])
      node = Node { heading, level, number: 0, is_inserted: true, joined }
      _ = law.add(parent, at + Int(is_after), node)
    }
    :move(heading, is_after, neighbor) => {
      (source, from) = law.locate(heading)
      (parent, _) = law.locate(neighbor)
      is_peer = law.nodes[source].inner_level == law.nodes[parent].inner_level
      if heading == neighbor or not is_peer or is_gone(law, parent) { return false }
      id = law.nodes[source].children.remove(from)
      (_, at) = law.locate(neighbor)
      law.nodes[id].joined = anchor(law, law.nodes[parent].children[at])
      law.nodes[parent].children.insert(at + Int(is_after), id)
      law.nodes[id].is_struck = false
    }
  }

  true
}

// Returns a provision that the outline has in the block that this one is now in.
fn anchor(law: Law, id: Size) -> Size { law.nodes[id].joined else id }

fn is_gone(law: Law, id: Size) -> Bool {
  id > 0 and (law.nodes[id].is_struck or is_gone(law, law.locate(law.nodes[id].heading).0))
}

// Returns all the provisions, including those that are struck.
fn provisions(law: Law) -> List<Node> {
  law.nodes.flat_map(node => node.children).map(id => law.nodes[id])
}

pub fn random_mark(law: Law, edit rng: random.Rng) -> Mark {
  all = provisions(law)
  chosen = all[rng.below(all.size)]
  is_after = rng.below(2) == 1
  match rng.below(9) {
    0 | 1 => :insert("N{law.nodes.size}", is_after, chosen.heading)
    2 | 3 => :strike(chosen.heading)
    4 => :move(chosen.heading, is_after, all[rng.below(all.size)].heading)
    else => {
      peers = all.filter(node => node.level == chosen.level)
      :move(chosen.heading, is_after, peers[rng.below(peers.size)].heading)
    }
  }
}

// Returns a mark that's likely to make a replacement, or to get in the way of one.
pub fn replacing_mark(law: Law, edit rng: random.Rng) -> Mark {
  struck = provisions(law).filter(node => node.is_struck)
  if struck.is_empty() or rng.below(2) == 0 { return random_mark(law, edit rng) }
  :insert("N{law.nodes.size}", rng.below(2) == 1, struck[rng.below(struck.size)].heading)
}

// Returns each mark that could be tried, leaving out moves to another level.
pub fn all_marks(law: Law) -> List<Mark> {
  var marks = List<Mark>()
  all = provisions(law)
  for node in all {
    marks.push(:strike(node.heading))
    for is_after in [false, true] {
      marks.push(:insert("N{law.nodes.size}", is_after, node.heading))
      for peer in all.filter(other => other.level == node.level and other != node) {
        marks.push(:move(node.heading, is_after, peer.heading))
      }
    }
  }

  marks
}

// Divides a list of the outline at its gaps.
fn blocks_in(law: Law, parent: Size) -> List<List<Size>> {
  var blocks = List<List<Size>>(), last = -1
  for id in law.nodes[parent].children {
    if law.nodes[id].number != last + 1 { blocks.push([]) }
    blocks[blocks.size - 1].push(id)
    last = law.nodes[id].number
  }

  blocks
}

// Returns what's left in a block after the marks.
fn left_in(marked: Law, parent: Size, block: [Size]) -> List<Size> {
  marked.nodes[parent].children.filter(
    id => block.has(anchor(marked, id)) and not marked.nodes[id].is_struck
  )
}

// Gives each provision of `marked` the number that README.md says it gets. `law` has no marks.
pub fn renumber(edit marked: Law, law: Law) {
  for parent in 0..law.nodes.size {
    var reached = 0
    for block in blocks_in(law, parent) {
      first = law.nodes[block[0]].number
      start = if reached >= first { reached + 1 } else { first }
      for at, id in left_in(marked, parent, block) {
        marked.nodes[id].number = start + at
        reached = start + at
      }
    }
  }
}

// Checks for harm without asking how blocks are numbered. No list starts lower than it did. A block
// that the marks left as it was keeps its numbers, unless the provision before it has reached them.
pub fn expect_no_needless_change(law: Law, marked: Law, enacted: Law, parent: Size = 0) {
  before = law.nodes.get(parent)?.children else return
  after = enacted.nodes[parent].children
  for id in after {
    expect enacted.nodes[id].number >= law.nodes[before[0]].number
    expect_no_needless_change(law, marked, enacted, id)
  }

  for block in blocks_in(law, parent) {
    if left_in(marked, parent, block) != block { continue }
    at = after.find(block[0]) else panic("it's still in its list")
    if at > 0 and enacted.nodes[after[at - 1]].number >= law.nodes[block[0]].number { continue }
    expect block.all(id => not enacted.nodes[id].is_redesignated)
  }
}

// Returns each struck provision and new one that are in the same place, in their lists' order.
fn same_places(law: Law, marked: Law) -> List<(Size, Size)> {
  var pairs = List<(Size, Size)>()
  for parent in 0..law.nodes.size {
    if is_gone(marked, parent) { continue }
    list = marked.nodes[parent].children
    for at in 1..list.size {
      for (struck, new) in [(list[at - 1], list[at]), (list[at], list[at - 1])] {
        if marked.nodes[struck].is_struck
            and marked.nodes[struck].joined is none
            and marked.nodes[new].is_inserted
            and blocks_in(law, parent)
              .any(block => block.has(struck) and block.has(anchor(marked, new))) {
          pairs.push((struck, new))
        }
      }
    }
  }

  pairs
}

fn list_of(law: Law, id: Size) -> Size { law.locate(law.nodes[id].heading).0 }

// Whether a provision that's left in the list has come from elsewhere, or from the other side of
// the struck one.
fn is_passed(law: Law, marked: Law, struck: Size, new: Size) -> Bool {
  (parent, was) = law.locate(law.nodes[struck].heading)
  now = marked.locate(marked.nodes[new].heading).1
  for at, id in marked.nodes[parent].children {
    if marked.nodes[id].is_struck or marked.nodes[id].is_inserted { continue }
    before = law.nodes[parent].children.find(id) else return true
    if (before < was) != (at < now) { return true }
  }

  false
}

// Checks that just the strikes and insertions that are in the same place share an instruction, with
// the earlier choice taken. They may stay apart only in a list where a provision was moved past
// such a pair, since the redesignation that arranges a list can't always follow all its
// replacements.
pub fn expect_replaced(law: Law, marked: Law, enacted: Law) {
  pairs = same_places(law, marked)
  obstructed = pairs
    .filter(((struck, new)) => is_passed(law, marked, struck, new))
    .map(((struck, _)) => list_of(law, struck))
  var combined = Set<Size?>()
  for (struck, new) in pairs {
    strike = enacted.nodes[struck].instruction
    insertion =
      enacted.nodes.first_where(node => node.heading == marked.nodes[new].heading)?.instruction
    expect strike is not none and insertion is not none
    if strike == insertion {
      combined.add(strike)
    } else {
      expect combined.has(strike) or combined.has(insertion) or obstructed.has(list_of(law, struck))
    }
  }

  strikes = enacted.nodes[..law.nodes.size].map(node => node.instruction)
  for node in enacted.nodes[law.nodes.size..] {
    expect strikes.has(node.instruction) == combined.has(node.instruction)
  }
}
