// What a drafter means by each mark, as an edit to the clerk's tree. It calls nothing of the
// program's.
import random
import ./clerk { Law, Node }

// Provisions go by their headings.
pub type Mark =
  | strike(Text)
  | insert(heading: Text, is_after: Bool, neighbor: Text)
  | move(heading: Text, is_after: Bool, neighbor: Text)

// Makes the mark, or returns false if it makes no sense.
pub fn make(edit law: Law, mark: Mark) -> Bool {
  match mark {
    :strike(heading) => {
      (parent, at) = law.locate(heading)
      id = law.nodes[parent].children[at]
      if law.nodes[id].is_inserted {
        _ = law.nodes[parent].children.remove(at)
      } else {
        if is_gone(law, parent) { return false }
        law.nodes[id].is_struck = not law.nodes[id].is_struck
      }
    }
    :insert(heading, is_after, neighbor) => {
      (parent, at) = law.locate(neighbor)
      if is_gone(law, parent) { return false }
      node = Node { heading, level: law.nodes[parent].inner_level, number: 0, is_inserted: true }
      _ = law.add(parent, at + Int(is_after), node)
    }
    :move(heading, is_after, neighbor) => {
      (source, from) = law.locate(heading)
      (parent, _) = law.locate(neighbor)
      is_peer = law.nodes[source].inner_level == law.nodes[parent].inner_level
      if heading == neighbor or not is_peer or is_gone(law, parent) { return false }
      id = law.nodes[source].children.remove(from)
      (_, at) = law.locate(neighbor)
      law.nodes[parent].children.insert(at + Int(is_after), id)
      law.nodes[id].is_struck = false
    }
  }

  true
}

fn is_gone(law: Law, id: Size) -> Bool {
  id > 0 and (law.nodes[id].is_struck or is_gone(law, law.locate(law.nodes[id].heading).0))
}

// Returns all the provisions, including those that are struck.
fn provisions(law: Law) -> List<Node> {
  law.nodes.flat_map(node => node.children).map(id => law.nodes[id])
}

pub fn random_mark(law: Law, edit rng: random.Rng) -> Mark {
  all = provisions(law)
  chosen = all[rng.below(all.size)]
  is_after = rng.below(2) == 1
  match rng.below(9) {
    0 | 1 => :insert("N{law.nodes.size}", is_after, chosen.heading)
    2 | 3 => :strike(chosen.heading)
    4 => :move(chosen.heading, is_after, all[rng.below(all.size)].heading)
    else => {
      peers = all.filter(node => node.level == chosen.level)
      :move(chosen.heading, is_after, peers[rng.below(peers.size)].heading)
    }
  }
}

// Returns each mark that could be tried, leaving out moves to another level.
pub fn all_marks(law: Law) -> List<Mark> {
  var marks = List<Mark>()
  all = provisions(law)
  for node in all {
    marks.push(:strike(node.heading))
    for is_after in [false, true] {
      marks.push(:insert("N{law.nodes.size}", is_after, node.heading))
      for peer in all.filter(other => other.level == node.level and other != node) {
        marks.push(:move(node.heading, is_after, peer.heading))
      }
    }
  }

  marks
}

// The numbers on either side of some that a list skips.
type Gap { before: Int, after: Int }

fn gaps_in(law: Law, parent: Size) -> List<Gap> {
  numbers = law.nodes[parent].children.map(id => law.nodes[id].number)
  List
    .filled_by(numbers.size, at => Gap { before: numbers.get(at - 1) else 0, after: numbers[at] })
    .filter(gap => gap.after > gap.before + 1)
}

// Gives each provision of `marked` the number that NOTES.md says it gets. `law` has no marks.
pub fn renumber(edit marked: Law, law: Law) {
  for parent, node in law.nodes {
    var last = 0, next = 1, passed = 0
    for id in copy marked.nodes[parent].children {
      if node.children.has(id) {
        number = law.nodes[id].number
        for gap in gaps_in(law, parent) {
          is_here = gap.after == number or (passed <= gap.before and gap.after <= number)
          if is_here and gap.before == last { next = gap.after }
        }

        passed = number
      }

      if marked.nodes[id].is_struck { continue }
      marked.nodes[id].number = next
      last = next
      next += 1
    }
  }
}

// Checks for harm without asking what the rule is. As far as a list starts as it did, it keeps its
// numbers, and the next of its own provisions doesn't get a number that it had skipped.
pub fn expect_start_kept(law: Law, amended: Law, parent: Size = 0) {
  before = law.nodes.get(parent)?.children else return
  after = amended.nodes[parent].children
  for id in after { expect_start_kept(law, amended, id) }
  for at, id in after {
    if not before.has(id) { break }
    expect amended.nodes[id].number == law.nodes[before[at]].number
    if id != before[at] { break }
  }
}
