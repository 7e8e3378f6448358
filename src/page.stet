// Where the provisions' text stands on the page. A new designation doesn't move any of it.
import ./draft { Draft, Row }
import ./levels { Designation, Id, Number }
import ./order { Instruction }
import ./ranges { Range }

// A provision of the amended section.
pub data Member { heading: Text, from: Designation?, to: Designation }

// A struck provision and a new one that are in the same place, by the old designation of the first
// and the new one of the second.
pub data Meeting { struck: Designation, inserted: Designation } where struck.level == inserted.level

pub type Page {
  // Those of each list are in its order.
  pub readonly meetings: List<Meeting> = [],
  // The provisions that each parent ends up with, in order.
  lists: Map<Id?, List<Member>> = Map(),
  // The parents whose old provisions change their order, or are joined by another parent's.
  shuffled: Set<Id?> = Set(),
}

pub fn Page.new(amended: Draft) -> Page {
  claim has_meetings(amended, amended.numbering(), result.meetings)

  numbering = amended.numbering()
  var page = Page { meetings: meetings_in(amended, numbering) }
  for row in amended.rows {
    to = numbering.get(row.id) else continue
    from = amended.existing(row.id)?.designation
    edit list = page.lists.get_or_insert(to.parent, [])
    if from is some(was) and (was.parent != to.parent or comes_before_last(was, list)) {
      page.shuffled.add(to.parent)
    }

    list.push(Member { heading: row.heading, from, to })
  }

  page
}

fn meetings_in(amended: Draft, numbering: Map<Id, Designation>) -> List<Meeting> {
  claim has_meetings(amended, numbering, result)

  var meetings = List<Meeting>()
  for at, row in amended.rows {
    invariant every meeting: Meeting {
      meetings.has(meeting) == any done in 0..at { meets_at(amended, numbering, meeting, done) }
    }

    if amended.existing(row.id) is not none { continue }
    inserted = numbering.get(row.id) else continue
    before = amended.rows[..at].last_where(other => other.parent == row.parent)
    if struck_in_block(amended, before, row.block) is some(struck) {
      meetings.push(Meeting { struck, inserted })
    }

    after = amended.rows[at + 1..].first_where(other => other.parent == row.parent)
    if struck_in_block(amended, after, row.block) is some(struck) {
      meetings.push(Meeting { struck, inserted })
    }
  }

  meetings
}

// Whether these are just the struck and new provisions that are in the same place.
pub spec fn has_meetings(
  amended: Draft,
  numbering: Map<Id, Designation>,
  meetings: [Meeting],
) -> Bool {
  every meeting: Meeting {
    meetings.has(meeting)
      == any at in 0..amended.rows.size { meets_at(amended, numbering, meeting, at) }
  }
}

// Whether the new provision is row `at`, and the struck one is next to it in its list and its
// block, and wasn't moved there.
pub spec fn meets_at(
  amended: Draft,
  numbering: Map<Id, Designation>,
  meeting: Meeting,
  at: Int,
) -> Bool {
  new = amended.rows.get(at) else return false
  amended.existing(new.id) is none
    and numbering.get(new.id) == meeting.inserted
    and any other, row in amended.rows {
      amended.existing(row.id)?.designation == meeting.struck
        and row.is_struck
        and not row.is_moved
        and row.parent == new.parent
        and row.block == new.block
        and every between in min(at, other) + 1..max(at, other) {
          amended.rows[between].parent != new.parent
        }
    }
}

// Returns this neighbor's designation if it's struck, and is in this block without being moved.
fn struck_in_block(amended: Draft, neighbor: read Row?, block: Number) -> Designation? {
  row = try neighbor
  if not row.is_struck or row.is_moved or row.block != block { return none }
  amended.existing(row.id)?.designation
}

fn comes_before_last(was: Designation, list: [Member]) -> Bool {
  list.last_where(member => member.from is not none)?.from is some(last)
    and was.number < last.number
}

// Returns the provisions that end up before an insertion in its list, its own, and those after it.
pub fn Page.split_at(self, insertion: Range) -> ([Member], [Member], [Member]) {
  first = insertion.first.place()
  list = @lists.get(first.parent) else panic("a provision ends up in this list")
  start = list.partition_point(member => member.to.number < first.number)
  end = start + insertion.count
  (list[..start], list[start..end], list[end..])
}

// If a list's order changes, the last step that redesignates into it also has it arranged. Returns
// those steps, by the list's parent.
pub fn Page.arranging_steps(self, steps: [Instruction]) -> Map<Id?, Size> {
  var last_steps = Map<Id?, Size>(), disordered = copy @shuffled
  for at, step in steps {
    for range in step.ranges {
      if range.kind() is :redesignation { last_steps[range.first.place().parent] = at }
    }

    if step.action() is :replacement(strike, insertion)
        and not @is_in_place(strike, insertion, is_arranged: false) {
      disordered.add(strike.first.place().parent)
    }
  }

  last_steps.retain((parent, _) => disordered.has(parent))
  last_steps
}

// Returns the steps that are replacements whose new provisions would be left out of order, since
// they don't belong where the struck ones stood, and no later step arranges their list.
pub fn Page.misplaced(self, steps: [Instruction]) -> List<Size> {
  arranging = @arranging_steps(steps)
  var found = List<Size>()
  for at, step in steps {
    :replacement(strike, insertion) = step.action() else continue
    arranged = arranging.get(strike.first.place().parent)
    if arranged is some(later) and later > at { continue }
    if not @is_in_place(strike, insertion, is_arranged: arranged is not none) { found.push(at) }
  }

  found
}

// Whether the struck provisions stand between the old ones that the new ones belong between. Those
// stand by their old designations until the list is arranged, and then by their new ones.
fn Page.is_in_place(self, strike: Range, insertion: Range, is_arranged: Bool) -> Bool {
  struck = strike.first.place()
  (earlier, _, later) = @split_at(insertion)
  before = earlier.last_where(member => member.from is not none)
  after = later.first_where(member => member.from is not none)
  (low, high) = if is_arranged { (before?.to, after?.to) } else { (before?.from, after?.from) }
  not (low is some(last) and last.number > struck.number)
    and not (high is some(next) and next.number < struck.number)
}
