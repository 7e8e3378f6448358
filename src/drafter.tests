// What a drafter means by each mark, as an edit to the clerk's tree. It calls nothing of the
// program's.
import random
import ./clerk { Law, Node }

// Provisions go by their headings.
pub type Mark =
  | strike(Text)
  | insert(heading: Text, is_after: Bool, neighbor: Text)
  | move(heading: Text, is_after: Bool, neighbor: Text)

// Makes the mark, or returns false if it makes no sense.
pub fn make(edit law: Law, mark: Mark) -> Bool {
  match mark {
    :strike(heading) => {
      (parent, at) = law.locate(heading)
      id = law.nodes[parent].children[at]
      if law.nodes[id].is_inserted {
        _ = law.nodes[parent].children.remove(at)
      } else {
        if is_gone(law, parent) { return false }
        law.nodes[id].is_struck = not law.nodes[id].is_struck
      }
    }
    :insert(heading, is_after, neighbor) => {
      (parent, at) = law.locate(neighbor)
      if is_gone(law, parent) { return false }
      level = law.nodes[parent].inner_level
      joined = anchor(law, law.nodes[parent].children[at])
      node = Node { heading, level, number: 0, is_inserted: true, joined }
      _ = law.add(parent, at + Int(is_after), node)
    }
    :move(heading, is_after, neighbor) => {
      (source, from) = law.locate(heading)
      (parent, _) = law.locate(neighbor)
      is_peer = law.nodes[source].inner_level == law.nodes[parent].inner_level
      if heading == neighbor or not is_peer or is_gone(law, parent) { return false }
      id = law.nodes[source].children.remove(from)
      (_, at) = law.locate(neighbor)
      law.nodes[id].joined = anchor(law, law.nodes[parent].children[at])
      law.nodes[parent].children.insert(at + Int(is_after), id)
      law.nodes[id].is_struck = false
    }
  }

  true
}

// Returns a provision that the outline has in the block that this one is now in.
fn anchor(law: Law, id: Size) -> Size { law.nodes[id].joined else id }

fn is_gone(law: Law, id: Size) -> Bool {
  id > 0 and (law.nodes[id].is_struck or is_gone(law, law.locate(law.nodes[id].heading).0))
}

// Returns all the provisions, including those that are struck.
fn provisions(law: Law) -> List<Node> {
  law.nodes.flat_map(node => node.children).map(id => law.nodes[id])
}

pub fn random_mark(law: Law, edit rng: random.Rng) -> Mark {
  all = provisions(law)
  chosen = all[rng.below(all.size)]
  is_after = rng.below(2) == 1
  match rng.below(9) {
    0 | 1 => :insert("N{law.nodes.size}", is_after, chosen.heading)
    2 | 3 => :strike(chosen.heading)
    4 => :move(chosen.heading, is_after, all[rng.below(all.size)].heading)
    else => {
      peers = all.filter(node => node.level == chosen.level)
      :move(chosen.heading, is_after, peers[rng.below(peers.size)].heading)
    }
  }
}

// Returns each mark that could be tried, leaving out moves to another level.
pub fn all_marks(law: Law) -> List<Mark> {
  var marks = List<Mark>()
  all = provisions(law)
  for node in all {
    marks.push(:strike(node.heading))
    for is_after in [false, true] {
      marks.push(:insert("N{law.nodes.size}", is_after, node.heading))
      for peer in all.filter(other => other.level == node.level and other != node) {
        marks.push(:move(node.heading, is_after, peer.heading))
      }
    }
  }

  marks
}

// Divides a list of the outline at its gaps.
fn blocks_in(law: Law, parent: Size) -> List<List<Size>> {
  var blocks = List<List<Size>>(), last = -1
  for id in law.nodes[parent].children {
    if law.nodes[id].number != last + 1 { blocks.push([]) }
    blocks[blocks.size - 1].push(id)
    last = law.nodes[id].number
  }

  blocks
}

// Returns what's left in a block after the marks.
fn left_in(marked: Law, parent: Size, block: [Size]) -> List<Size> {
  marked.nodes[parent].children.filter(
    id => block.has(anchor(marked, id)) and not marked.nodes[id].is_struck
  )
}

// Gives each provision of `marked` the number that README.md says it gets. `law` has no marks.
pub fn renumber(edit marked: Law, law: Law) {
  for parent in 0..law.nodes.size {
    var reached = 0
    for block in blocks_in(law, parent) {
      first = law.nodes[block[0]].number
      start = if reached >= first { reached + 1 } else { first }
      for at, id in left_in(marked, parent, block) {
        marked.nodes[id].number = start + at
        reached = start + at
      }
    }
  }
}

// Checks for harm without asking how blocks are numbered. No list starts lower than it did. A block
// that the marks left as it was keeps its numbers, unless the provision before it has reached them.
pub fn expect_no_needless_change(law: Law, marked: Law, enacted: Law, parent: Size = 0) {
  before = law.nodes.get(parent)?.children else return
  after = enacted.nodes[parent].children
  for id in after {
    expect enacted.nodes[id].number >= law.nodes[before[0]].number
    expect_no_needless_change(law, marked, enacted, id)
  }

  for block in blocks_in(law, parent) {
    if left_in(marked, parent, block) != block { continue }
    at = after.find(block[0]) else panic("it's still in its list")
    if at > 0 and enacted.nodes[after[at - 1]].number >= law.nodes[block[0]].number { continue }
    expect block.all(id => not enacted.nodes[id].is_redesignated)
  }
}
