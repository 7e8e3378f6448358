// The levels that a section is divided into, and how each one writes its designations.

// A provision's position in its level's sequence, so (c), (3) and (iii) are all 3.
pub type Number = Int where it >= 1

// `letters` runs from a to z, and then aa, bb and so on. `double_letters` starts at aa.
pub type Numerals = digits | letters | double_letters | roman

// From the highest level to the lowest.
pub table Level | numerals: Numerals | is_capital: Bool {
  subsection    | :letters           | false
  paragraph     | :digits            | false
  subparagraph  | :letters           | true
  clause        | :roman             | false
  subclause     | :roman             | true
  item          | :double_letters    | false
  subitem       | :double_letters    | true
}

// Identifies a provision, whatever its designation becomes.
pub type Id = Size

// A provision's place: its number among the provisions of one parent. The parent is none for a
// provision that's directly in the section.
pub data Designation { level: Level, parent: Id?, number: Number }

const alphabet = "abcdefghijklmnopqrstuvwxyz"

const roman_parts: List<(Text, Int)> = [
  ("m", 1000),
  ("cm", 900),
  ("d", 500),
  ("cd", 400),
  ("c", 100),
  ("xc", 90),
  ("l", 50),
  ("xl", 40),
  ("x", 10),
  ("ix", 9),
  ("v", 5),
  ("iv", 4),
  ("i", 1),
]

pub fn Level.is_below(self, other: Level) -> Bool { Int(self) > Int(other) }

// Returns a designation as it's written, such as "(iv)".
pub fn Level.label(self, number: Number) -> Text {
  written = match @numerals {
    :digits => "{number}"
    :letters => to_letters(number)
    :double_letters => to_letters(number + alphabet.size)
    :roman => to_roman(number)
  }

  "({if @is_capital { written.upper_ascii() } else { written }})"
}

pub fn Designation.label(self) -> Text { @level.label(@number) }

// Sorts designations by where their parents are in the outline.
pub fn Designation.list_rank(self) -> Int {
  if @parent is some(id) { id } else { -1 }
}

// Returns the designation that's `steps` places later in the same list, or none if there can't be
// one.
pub fn Designation.shifted(self, steps: Int) -> Designation? {
  Designation { ..self, number: try Number.of(try @number.checked_add(steps)) }
}

// Returns the number that this level writes as `label`, or none if there isn't one.
pub fn Level.number_of(self, label: Str) -> Number? {
  opened = try label.strip_prefix("(")
  written = (try opened.strip_suffix(")")).lower_ascii()
  guess = match @numerals {
    :digits => Int(try u32.of(try written.to_int()))
    :letters => try from_letters(written)
    :double_letters => (try from_letters(written)) - alphabet.size
    :roman => from_roman(written)
  }

  // Writing it back rules out the likes of (07), (ab), (iiii) and the wrong case.
  number = try Number.of(guess)
  if @label(number) == label { number } else { none }
}

pub fn is_in_a_sequence(label: Str) -> Bool {
  Level.all.any(level => level.number_of(label) is not none)
}

fn to_letters(number: Number) -> Text {
  letter = (number - 1) % alphabet.size
  alphabet[letter..letter + 1].repeat((number - 1) / alphabet.size + 1)
}

fn from_letters(written: Str) -> Int? {
  letter = try alphabet.bytes.find(try written.get(0))
  (written.size - 1) * alphabet.size + letter + 1
}

fn to_roman(number: Number) -> Text {
  var written = "", left: Int = number
  for (numeral, value) in roman_parts {
    written.add(numeral.repeat(left / value))
    left %= value
  }

  written
}

fn from_roman(written: Str) -> Int {
  var total = 0, rest = written
  for (numeral, value) in roman_parts {
    while rest.strip_prefix(numeral) is some(after) {
      total += value
      rest = after
    }
  }

  total
}
