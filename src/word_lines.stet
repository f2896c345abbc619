// Reads one line of a word list, or a command's WORD.
import unicode
import ./letters { Letter, Word, characters, is_apostrophe }

// If `may_start_score`, then `char` is the comma, space or tab before a number that ends the line.
// If `char` is a letter, then it's in the line's score.
pub data BadWord { line: Int, char: Char, may_start_score: Bool = false }

pub BadWord is Shown {
  fn text(self) -> Text { "line {@line}: {@reason()}" }
}

// Says what's wrong, without the line's number.
pub fn BadWord.reason(self) -> Text {
  if @may_start_score {
    return "a score goes after a ';', and a phrase that ends in a number needs a ';' after it"
  }

  if is_line_break(@char) { return "lines have to end in LF or CR LF" }
  if Letter.of(@char) is not none {
    return "the score after a ';' can't have the letter '{@char}', "
      + "so put each word or command on its own line"
  }

  "'{@char}' can't be part of a word"
}

// The characters of a line's word or phrase, without its margins or its score.
pub spec fn entry_of(line: Str) -> [Char] {
  if characters(line.cut(';').0.trim()) returns chars { return chars }
  []
}

// The characters that follow a line's first semicolon, up to any second one.
spec fn score_of(line: Str) -> [Char] {
  rest = line.cut(';').1 else return []
  if characters(rest.cut(';').0) returns chars { return chars }
  []
}

pub spec fn letters_of(entry: [Char]) -> [Letter] { entry.filter_map(char => Letter.of(char)) }

pub spec fn is_readable(line: Str) -> Bool {
  (every char in entry_of(line) { Letter.of(char) is not none or is_left_out(char) })
    and (every char in score_of(line) { Letter.of(char) is none or unicode.is_digit(char) })
    and not (line.cut(';').1 is some(rest)
      and any char in rest.trim_end().char_list() { is_line_break(char) })
    and (line.has(';') or not ends_in_number(entry_of(line)))
}

// The entry ends in a comma, a space or a tab, and then a number.
spec fn ends_in_number(entry: [Char]) -> Bool {
  any gap in 0..entry.size {
    entry[gap] is ',' | ' ' | '\t'
      and (every at in gap + 1..entry.size { entry[at] is '0'..='9' | '-' | '.' })
      and any at in gap + 1..entry.size { entry[at] is '0'..='9' }
  }
}

// Returns no letters for a blank line.
pub fn read_word(line: Str, line_number: Int) -> Word {
  claim succeeds == is_readable(line)
  claim if succeeds { result == letters_of(entry_of(line)) }

  (entry, rest) = line.cut(';')
  chars = characters(entry.trim())

  // Nothing can tell the score of "cat 50" from the end of "Catch 22".
  if rest is none and gap_before_last_number(chars) is some(char) {
    fail BadWord { line: line_number, char, may_start_score: true }
  }

  var word = Word()
  for at, char in chars {
    invariant word == letters_of(chars[..at])
    invariant every earlier in chars[..at] {
      Letter.of(earlier) is not none or is_left_out(earlier)
    }

    if Letter.of(char) is some(letter) {
      word.push(letter)
    } else if not is_left_out(char) {
      // Dropping this could invent a word, as in making ATT of AT&T.
      fail BadWord { line: line_number, char }
    }
  }

  // If a list's lines end in some other way than LF, all of its later words would pass for a score.
  for char in (rest else "").trim_end().chars {
    if is_line_break(char) { fail BadWord { line: line_number, char } }
  }

  // So would the second word of "cat;dog", or the second command of "ban cat; ban dog".
  score = (rest else "").cut(';').0
  for char in characters(score) {
    if Letter.of(char) is not none and not unicode.is_digit(char) {
      fail BadWord { line: line_number, char }
    }
  }

  word
}

// Returns the entry's last comma, space or tab, if all that follows it is a number.
fn gap_before_last_number(entry: [Char]) -> Char? {
  claim (result is not none) == ends_in_number(entry)

  gap = try entry.find_last_where(char => char is not ('0'..='9' | '-' | '.'))
  has_digit = entry[gap + 1..].any(char => char is '0'..='9')
  if has_digit and entry[gap] is ',' | ' ' | '\t' { entry[gap] } else { none }
}

fn is_left_out(char: Char) -> Bool {
  is_apostrophe(char) or char is ' ' | '-' | '.' | ',' | '!' | '?'
}

fn is_line_break(char: Char) -> Bool {
  char is '\n' | '\r' | '\u{b}' | '\u{c}' | '\u{85}' | '\u{2028}' | '\u{2029}'
}
