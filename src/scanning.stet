// Steps through the words and the spaces of a text.
import unicode

// Returns the word after any spaces, in lower case, and what's left. It's empty if there's none.
pub fn next_word(text: Str) -> (Text, Str) {
  (word, rest) = unicode.split_prefix_where(after_spaces(text), is_in_word)
  (word.lower_ascii(), rest)
}

pub fn after_word(text: Str, expected: Str) -> Str? {
  (word, rest) = next_word(text)
  if word == expected { rest } else { none }
}

pub fn after_spaces(text: Str) -> Str {
  unicode.split_prefix_where(text, char => char.is_space()).1
}

// Returns the text from its first word on.
pub fn from_word(text: Str) -> Str {
  unicode.split_prefix_where(text, char => not is_in_word(char)).1
}

pub fn is_in_word(char: Char) -> Bool { unicode.is_letter(char) or char.is_digit() }

// Returns all of the text that comes before `rest`, which is its end.
pub fn up_to(text: Str, rest: Str) -> Str { text[..text.size - rest.size] }
