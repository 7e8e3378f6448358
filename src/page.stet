// Where the provisions' text stands on the page. A new designation doesn't move any of it.
import ./draft { Draft }
import ./levels { Designation, Id }
import ./order { Instruction }

// A provision of the amended section.
pub data Member { heading: Text, from: Designation?, to: Designation }

pub type Page {
  // The provisions that each parent ends up with, in order.
  lists: Map<Id?, List<Member>> = Map(),
  // The parents whose old provisions change their order, or are joined by another parent's.
  shuffled: Set<Id?> = Set(),
}

pub fn Page.new(amended: Draft) -> Page {
  numbering = amended.numbering()
  var page = Page {}
  for row in amended.rows {
    to = numbering.get(row.id) else continue
    from = amended.existing(row.id)?.designation
    edit list = page.lists.get_or_insert(to.parent, [])
    if from is some(was) and (was.parent != to.parent or comes_before_last(was, list)) {
      page.shuffled.add(to.parent)
    }

    list.push(Member { heading: row.heading, from, to })
  }

  page
}

fn comes_before_last(was: Designation, list: [Member]) -> Bool {
  list.last_where(member => member.from is not none)?.from is some(last)
    and was.number < last.number
}

pub fn Page.members(self, parent: Id?) -> [Member] {
  @lists.get(parent) else panic("a provision ends up in this list")
}

// If a list's order changes, the last step that redesignates into it also has it arranged. Returns
// those steps, by the list's parent.
pub fn Page.arranging_steps(self, steps: [Instruction]) -> Map<Id?, Size> {
  var last_steps = Map<Id?, Size>()
  for at, step in steps {
    for range in step.ranges {
      if range.first.from is not none and range.first.to is some(to) { last_steps[to.parent] = at }
    }
  }

  last_steps.retain((parent, _) => @shuffled.has(parent))
  last_steps
}
