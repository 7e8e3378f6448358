// Looks up what a reference names, in the section as the law stands or as it's amended.
import ./levels { Designation, Id, Level }
import ./outline { Outline }
import ./references { Path, Reference }

pub type Index {
  places: Map<Id, Designation>,
  // Each parent's provisions, in order.
  lists: Map<Id?, List<Id>>,
}

pub data Meaning {
  // One for each of the reference's paths.
  named: List<Id>,
  // What's between the ends of each "through", by Id.
  between: List<List<Id>>,
  // One for each of its holders, which only show the way.
  holders: List<Id>,
}

// What comes of looking up a reference or a range.
pub type Reading =
  | names(Meaning)
  | not_in_outline  // one of its paths leads nowhere
  | backward        // they all lead somewhere, but a "through" doesn't run forward

// The provisions of each list have to be in order.
pub fn Index.new(take places: Map<Id, Designation>) -> Index {
  var lists = Map<Id?, List<Id>>()
  for id, place in places { lists.get_or_insert(place.parent, []).push(id) }
  Index { places, lists }
}

pub fn Index.of(existing: Outline) -> Index {
  var places = Map<Id, Designation>()
  for id, provision in existing.provisions { places[id] = provision.designation }
  Index(places)
}

pub fn Index.has(self, id: Id) -> Bool { @places.has(id) }

// Reads a reference that's in `citing`.
pub fn Index.read(self, reference: Reference, citing: Id) -> Reading {
  claim if result is :names(meaning) {
    meaning.named.size == reference.paths.size and every id in meaning.named { @has(id) }
  }

  var holders = List<Id>(), named = List<Id>(), between = List<List<Id>>()
  for _, path in reverse reference.holders {
    holders.insert(0, @follow(path, holders.first(), citing) else return :not_in_outline)
  }

  for path in reference.paths {
    named.push(@follow(path, holders.first(), citing) else return :not_in_outline)
  }

  for at in 1..named.size {
    if reference.paths[at].ends_range {
      between.push(@between(named[at - 1], named[at]) else return :backward)
    }
  }

  :names(Meaning { named, between, holders })
}

// Reads the ends of a range as if they were one reference, with "through" between their paths.
pub fn Index.read_range(self, ends: [Reference], citing: Id) -> Reading {
  parts = ends.map(end => @read(end, citing))
  if parts.has(:not_in_outline) { return :not_in_outline }

  var named = List<Id>(), between = List<List<Id>>()
  for part in take parts {
    :names(meaning) = take part else return :backward
    if named.last() is some(first) {
      between.push(@between(first, meaning.named[0]) else return :backward)
    }

    named.extend(meaning.named)
    between.append(meaning.between)
  }

  // Holders are only needed to reword a reference, and each end is reworded by itself.
  :names(Meaning { named, between, holders: [] })
}

// A path starts directly under its holder, if it has one.
fn Index.follow(self, path: Path, holder: Id?, citing: Id) -> Id? {
  claim if result is some(id) { @has(id) }

  var parent = holder
  if holder is none {
    parent = citing
    while parent is some(id) and @level_under(id) != path.level { parent = @place(id).parent }
  }

  if @level_under(parent) != path.level { return none }
  for label in path.labels { parent = try @find(parent, label) }
  parent
}

fn Index.find(self, parent: Id?, label: Str) -> Id? {
  number = try (try @level_under(parent)).number_of(label)
  id = try @list(parent).get(@count_below(parent, number))
  if @place(id).number == number { id } else { none }
}

// Returns the provisions that come whole between these two, or none if `first` doesn't end before
// `last` starts. A provision may be both.
fn Index.between(self, first: Id, last: Id) -> List<Id>? {
  if first == last { return List<Id>() }
  (from, to) = (@lineage(first), @lineage(last))
  var depth: Size = 0
  while (try from.get(depth)) == (try to.get(depth)) { depth += 1 }
  if from[depth].number > to[depth].number { return none }

  var ids = List<Id>()
  for _, place in reverse from[depth + 1..] {
    ids.extend(@list(place.parent)[@position_in_list(place) + 1..])
  }

  (start, end) = (@position_in_list(from[depth]), @position_in_list(to[depth]))
  ids.extend(@list(from[depth].parent)[start + 1..end])
  for place in to[depth + 1..] { ids.extend(@list(place.parent)[..@position_in_list(place)]) }
  ids.sort()
  ids
}

// Returns the designations from the section down to this provision.
pub fn Index.lineage(self, id: Id) -> List<Designation> {
  place = @place(id)
  var lineage = if place.parent is some(parent) { @lineage(parent) } else { List<Designation>() }
  lineage.push(place)
  lineage
}

// Returns the provision of this level that `citing` is, or is inside of.
pub fn Index.enclosing(self, citing: Id, level: Level) -> Id? {
  place = @place(citing)
  if place.level == level { citing } else { @enclosing(try place.parent, level) }
}

fn Index.place(self, id: Id) -> Designation { @places.get(id) else panic("it's in the section") }

fn Index.list(self, parent: Id?) -> [Id] { @lists.get(parent) else panic("it has a list") }

fn Index.level_under(self, parent: Id?) -> Level? { @place((try @lists.get(parent))[0]).level }

// Returns how many provisions of this list have a lower number.
fn Index.count_below(self, parent: Id?, number: Int) -> Size {
  @list(parent).partition_point(id => @place(id).number < number)
}

fn Index.position_in_list(self, place: Designation) -> Size {
  @count_below(place.parent, place.number)
}
