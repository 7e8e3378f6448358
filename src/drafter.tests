// What a drafter means by each mark, as an edit to the clerk's tree. It calls nothing of the
// program's.
import random
import ./clerk { Law, Node }

// Provisions go by their headings.
pub type Mark =
  | strike(Text)
  | insert(heading: Text, is_after: Bool, neighbor: Text)
  | move(heading: Text, is_after: Bool, neighbor: Text)

// Makes the mark, or returns false if it makes no sense.
pub fn make(edit law: Law, mark: Mark) -> Bool {
  match mark {
    :strike(heading) => {
      (parent, at) = law.locate(heading)
      id = law.nodes[parent].children[at]
      if law.nodes[id].is_changed {
        _ = law.nodes[parent].children.remove(at)
      } else {
        if is_gone(law, parent) { return false }
        law.nodes[id].is_struck = not law.nodes[id].is_struck
      }
    }
    :insert(heading, is_after, neighbor) => {
      (parent, at) = law.locate(neighbor)
      if is_gone(law, parent) { return false }
      node = Node { heading, level: law.nodes[parent].inner_level, number: 0, is_changed: true }
      _ = law.add(parent, at + Int(is_after), node)
    }
    :move(heading, is_after, neighbor) => {
      (source, from) = law.locate(heading)
      (parent, _) = law.locate(neighbor)
      is_peer = law.nodes[source].inner_level == law.nodes[parent].inner_level
      if heading == neighbor or not is_peer or is_gone(law, parent) { return false }
      id = law.nodes[source].children.remove(from)
      (_, at) = law.locate(neighbor)
      law.nodes[parent].children.insert(at + Int(is_after), id)
      law.nodes[id].is_struck = false
    }
  }

  true
}

fn is_gone(law: Law, id: Size) -> Bool {
  id > 0 and (law.nodes[id].is_struck or is_gone(law, law.locate(law.nodes[id].heading).0))
}

// Returns all the provisions, including those that are struck.
fn provisions(law: Law) -> List<Node> {
  law.nodes.flat_map(node => node.children).map(id => law.nodes[id])
}

pub fn random_mark(law: Law, edit rng: random.Rng) -> Mark {
  all = provisions(law)
  chosen = all[rng.below(all.size)]
  is_after = rng.below(2) == 1
  match rng.below(9) {
    0 | 1 => :insert("N{law.nodes.size}", is_after, chosen.heading)
    2 | 3 => :strike(chosen.heading)
    4 => :move(chosen.heading, is_after, all[rng.below(all.size)].heading)
    else => {
      peers = all.filter(node => node.level == chosen.level)
      :move(chosen.heading, is_after, peers[rng.below(peers.size)].heading)
    }
  }
}

// Returns each mark that could be tried, leaving out moves to another level.
pub fn all_marks(law: Law) -> List<Mark> {
  var marks = List<Mark>()
  all = provisions(law)
  for node in all {
    marks.push(:strike(node.heading))
    for is_after in [false, true] {
      marks.push(:insert("N{law.nodes.size}", is_after, node.heading))
      for peer in all.filter(other => other.level == node.level and other != node) {
        marks.push(:move(node.heading, is_after, peer.heading))
      }
    }
  }

  marks
}
