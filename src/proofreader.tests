// Writes references into the clerk's tree, carries out the instructions that amend them, and says
// what each should come to. It calls nothing of the program's.
import random
import ./clerk { Law }

// The text of each provision, as phrases that are joined by "; ". Each is one reference, a range
// whose ends are references of their own, or "this" and a level's name.
pub type Texts = Map<Size, List<Text>>

// A law, with the nodes that lead from the section down to each provision, in reading order.
pub type Section { law: Law, lineages: Map<Size, List<Size>> }

pub fn Section.new(take law: Law) -> Section {
  var section = Section { law, lineages: Map() }
  section.visit([0])
  section
}

fn Section.visit(edit self, lineage: [Size]) {
  for id in copy @law.nodes[lineage[lineage.size - 1]].children {
    @lineages[id] = lineage + [id]
    @visit(lineage + [id])
  }
}

pub fn Section.has(self, id: Size) -> Bool { @lineages.has(id) }

fn Section.lineage(self, id: Size) -> [Size] { @lineages.get(id) else panic("it's gone") }

fn Section.path(self, ids: [Size]) -> Text {
  ids.map(id => clerk.label(@law.nodes[id].level, @law.nodes[id].number)).join("")
}

fn Section.cite(self, ids: [Size]) -> Text { "{@law.nodes[ids[0]].level} {@path(ids)}" }

pub fn Section.citation(self, id: Size) -> Text { @cite(@lineage(id)[1..]) }

pub fn Section.random_texts(self, edit rng: random.Rng) -> Texts {
  var texts: Texts = Map()
  for id, _ in @lineages {
    var phrases = List.filled_by(rng.below(5), _ => @random_phrase(id, edit rng))
    for _ in 0..rng.below(3) {
      this = ["this", "This"][rng.below(2)]
      phrases.insert(rng.below(phrases.size + 1), "{this} {clerk.level_names[rng.below(7)]}")
    }

    texts[id] = phrases
  }

  texts
}

const list_links: List<Text> = [", ", " and ", ", or ", " nor ", ", nor ", " and/or "]
const range_links: List<Text> = [" through ", " to ", "–", "-"]
const links: List<Text> = list_links + range_links
const endings: List<Text> = [" of this section", " of this clause", " of section 5", " of the plan"]

fn Section.random_phrase(self, citing: Size, edit rng: random.Rng) -> Text {
  var last = @random_reference(citing, edit rng), phrase = copy last
  for _ in 0..if rng.below(3) == 0 { 4 } else { 0 } {
    next = @random_reference(citing, edit rng)
    if not can_be_ends(last, next) { continue }
    phrase.add(range_links[rng.below(range_links.size)] + next)
    last = next
  }

  if rng.below(4) == 0 { phrase[..1].upper_ascii() + phrase[1..] } else { phrase }
}

// Whether they'd name one level, and neither would be unclear or ignored.
fn can_be_ends(first: Str, last: Str) -> Bool {
  first.cut(' ').0 == last.cut(' ').0
    and [first, last].all(end => not end.ends_with(" of section 5") and not end.ends_with(" plan"))
    and (first.contains(" of ") or parts_of(last).size == 1)
}

fn Section.random_reference(self, citing: Size, edit rng: random.Rng) -> Text {
  all = @lineages.values()
  near = all.filter(lineage => lineage[1] == @lineage(citing)[1])
  target = if rng.below(2) == 0 { near[rng.below(near.size)] } else { all[rng.below(all.size)] }
  var start = 1 + rng.below(target.size - 1)
  var phrase = @cite(target[start..])
  peers = all.filter(lineage => lineage.size > start and lineage[..start] == target[..start])
  while rng.below(3) == 0 {
    phrase.add(links[rng.below(links.size)] + @path(peers[rng.below(peers.size)][start..]))
  }

  // Now and then it's cut short where the citing provision can't see its list.
  while start > 1 and rng.below(if @lineage(citing).has(target[start - 1]) { 2 } else { 8 }) > 0 {
    end = start
    start = 1 + rng.below(end - 1)
    phrase.add(" of {@cite(target[start..end])}")
  }

  if rng.below(4) == 0 { phrase.add(endings[rng.below(endings.size)]) }
  if rng.below(4) == 0 and not endings.any(ending => phrase.ends_with(ending)) {
    above = @lineage(citing)
    phrase.add(" of this {@law.nodes[above[rng.below(above.size)]].level}")
  }

  phrase
}

// Unicode's other spaces, apart from those that end a line.
const odd_spaces = "\t\u{a0}\u{1680}\u{2000}\u{2001}\u{2002}\u{2003}\u{2004}\u{2005}\u{2006}"
  + "\u{2007}\u{2008}\u{2009}\u{200a}\u{202f}\u{205f}\u{3000}"

fn with_random_spaces(text: Str, edit rng: random.Rng) -> Text {
  odd = odd_spaces.char_list()
  var spaced = ""
  for char in text.chars {
    if char != ' ' or rng.below(3) > 0 {
      spaced.push_char(char)
      continue
    }

    for _ in 0..=rng.below(3) {
      spaced.push_char(if rng.below(2) == 0 { ' ' } else { odd[rng.below(odd.size)] })
    }
  }

  spaced
}

// Returns the words as they look to someone who can't tell one space from another.
pub fn as_seen(words: Str) -> Text {
  var seen = Text(words)
  for char in odd_spaces.chars { seen = seen.replace("{char}", " ") }
  seen.words().list().join(" ")
}

// The texts get spaces of any kind and number, as if they'd been pasted.
pub fn Section.outline_text(self, texts: Texts, edit rng: random.Rng) -> Text {
  var lines = List<Text>()
  for id, lineage in @lineages {
    text = with_random_spaces((texts.get(id) else panic("each has a text")).join("; "), edit rng)
    lines.push("{" ".repeat(lineage.size)}{@path([id])} {@law.nodes[id].heading}.—{text}")
  }

  lines.join("\n")
}

const ordinals: List<Text> = [
  "first", "second", "third", "fourth", "fifth", "sixth", "seventh", "eighth", "ninth", "tenth",
  "eleventh", "twelfth", "thirteenth", "fourteenth", "fifteenth", "sixteenth", "seventeenth",
  "eighteenth", "nineteenth", "twentieth",
]

// Carries out one instruction, which has no number or final punctuation. Returns the provision.
pub fn Section.follow(self, sentence: Str, edit texts: Texts) -> Size {
  seen = as_seen(sentence)
  [opening, old_part, new_part] = seen.split_text("“") else panic("it doesn't quote twice")
  (struck, some(middle)) = old_part.cut_text("”") else panic("a quotation doesn't end")
  inserted = new_part.strip_suffix("”") else panic("a quotation doesn't end")
  id = @lineages.keys().first_where(each => opening.starts_with("in {@citation(each)}, "))
    else panic("the provision isn't there")
  matter =
    @law.nodes[id].children.first().map(first => "in the matter preceding {@cite([first])}, ")
  expect opening == "in {@citation(id)}, {matter else ""}by striking "

  pieces = (texts.get(id) else panic("each has a text")).join("; ")
    .split_text(struck)
    .map(piece => Text(piece))
  place = ordinals.find_where(ordinal => middle == " the {ordinal} place it appears and inserting ")
  expect if place is none {
    pieces.size == 2 and middle == " and inserting "
  } else {
    pieces.size > 2
  }

  cut = (place else 0) + 1
  line = pieces[..cut].join(struck) + inserted + pieces[cut..].join(struck)
  texts[id] = line.split_text("; ").map(phrase => Text(phrase))
  id
}

// Returns each reference of a phrase, after the words that join it to the one before.
pub fn ends_of(phrase: Str) -> List<(Text, Text)> {
  var marked = "|{phrase}"
  for link in range_links {
    for name in clerk.level_names { marked = marked.replace(link + name, "\n{link}|{name}") }
  }

  marked.lines().map(line => (Text(line.cut('|').0), Text(line.cut('|').1 else "")))
}

// Returns the words of a reference that lead to provisions, divided at each "of". A dash is a word.
fn parts_of(phrase: Str) -> List<List<Text>> {
  phrase.cut_text(" of this").0
    .replace("–", " – ")
    .replace("-", " - ")
    .split_text(" of ")
    .map(part => part.split(' ').map(word => Text(word)))
}

// Returns the provision that each path of a reference leads to, part by part.
fn Section.targets(self, phrase: Str, citing: Size) -> List<List<Size>>? {
  var targets = List<List<Size>>(), owners = copy @lineage(citing)
  for part in parts_of(phrase).reversed() {
    var ids = List<Size>()
    for path in part.filter(word => word.starts_with("(")) {
      ids.push(try @find("{part[0].lower_ascii()} {path.trim_suffix(",")}", owners))
    }

    owners = copy ids
    targets.insert(0, ids)
  }

  targets
}

// Returns the provision that has this citation, from directly under one of the owners.
fn Section.find(self, words: Str, owners: [Size]) -> Size? {
  for id, lineage in @lineages {
    for start in 1..lineage.size {
      if owners.has(lineage[start - 1]) and @cite(lineage[start..]) == words { return id }
    }
  }

  none
}

// Returns the provision of this level that `citing` is or is inside of, if there's one.
fn Section.around(self, citing: Size, level: Str) -> List<Size> {
  @lineage(citing).filter(id => @law.nodes[id].level == level)
}

fn level_after_this(phrase: Str) -> Str? {
  phrase.strip_prefix("this ") else phrase.strip_prefix("This ")
}

// Returns what each path of a phrase names, with all that it adds as the end of a range.
pub fn Section.meaning(self, phrase: Str, citing: Size) -> List<List<Size>>? {
  if level_after_this(phrase) is some(level) { return [@around(citing, level)] }

  // It's read as if it named the level just once.
  var ids = List<Size>(), words = List<Text>()
  for (link, end) in ends_of(phrase) {
    ids.extend((try @targets(end, citing))[0])
    words.push(link.trim())
    words.extend(parts_of(end)[0][1..])
  }

  var named = List<List<Size>>(), is_range = false
  for word in words {
    if word.starts_with("(") {
      id = ids[named.size]
      named.push([id] + if is_range { try @between(ids[named.size - 1], id) } else { [] })
    }

    is_range = range_links.any(link => link.trim() == word)
  }

  named
}

fn Section.between(self, first: Size, last: Size) -> List<Size>? {
  if first == last { return List<Size>() }
  order = @lineages.keys()
  (start, end) = (try order.find(first), try order.find(last))
  if start > end or @lineage(last).has(first) { return none }
  whole = order[start..end].filter(id => not @lineage(id).has(first) and not @lineage(last).has(id))
  whole.filter(id => @lineage(id).count(above => whole.has(above)) == 1).sorted()
}

// Returns what a phrase should say once the law is amended, or none if it should be flagged.
pub fn conformed(phrase: Str, citing: Size, before: Section, after: Section) -> Text? {
  if phrase.ends_with(" of section 5") { return phrase }
  if phrase.ends_with(" of the plan") { return none }
  var new = ""
  for (link, end) in ends_of(phrase) { new.add(link + try reworded(end, citing, before, after)) }
  meant = try before.meaning(phrase, citing)
  if after.meaning(new, citing) == meant { new } else { none }
}

// Does the same for one reference, whatever it's joined to.
fn reworded(phrase: Str, citing: Size, before: Section, after: Section) -> Text? {
  meant = try before.meaning(phrase, citing)
  if level_after_this(phrase) is not none {
    return if after.meaning(phrase, citing) == meant { phrase } else { none }
  }

  if meant.any(ids => ids.any(id => not after.has(id))) { return none }
  if not is_stranded(phrase, citing, before, after) {
    if after.meaning(phrase, citing) == meant { return phrase }
    targets = try before.targets(phrase, citing)
    if after.with_new_paths(phrase, citing, targets) is some(new)
        and after.meaning(new, citing) == meant {
      return new
    }
  }

  [[only]] = meant else return none
  full = after.citation(only)
  if phrase[0] is 'A'..='Z' { full[..1].upper_ascii() + full[1..] } else { full }
}

// Whether the phrase says "of this" of a level that it was in before, and isn't in after.
pub fn is_stranded(phrase: Str, citing: Size, before: Section, after: Section) -> Bool {
  clerk.level_names.any(level => {
    phrase.contains(" of this {level}")
      and before.around(citing, level).size > after.around(citing, level).size
  })
}

// Tries each way to write each path, until it leads to its target.
fn Section.with_new_paths(self, phrase: Str, citing: Size, targets: [List<Size>]) -> Text? {
  var parts = parts_of(phrase)
  for at, edit part in parts {
    owners = if targets.get(at + 1) is some(holder) { holder } else { copy @lineage(citing) }
    level = part[0].lower_ascii()
    var left = targets[at].reversed()
    for edit word in part {
      if not word.starts_with("(") { continue }
      id = try left.pop()
      lineage = try @lineages.get(id)
      paths = List.filled_by(lineage.size - 1, start => @path(lineage[start + 1..]))
      path = try paths.first_where(each => @find("{level} {each}", owners) == id)
      word = path + if word.ends_with(",") { "," } else { "" }
    }
  }

  ending = phrase[phrase.cut_text(" of this").0.size..]
  parts.map(part => part.join(" ")).join(" of ").replace(" – ", "–").replace(" - ", "-") + ending
}
