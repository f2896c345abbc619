// Reads one line of a word list, or a command's WORD.
//
// A line is `entry;score;note`, and only its *entry*, the word or phrase, has to be there. Its
// *tail* is all that follows the first semicolon. Its *score* is the tail up to any second one.
import unicode
import ./letters { Letter, Word, characters, is_apostrophe }

// Returns no letters for a blank line.
pub fn read_word(line: Str, line_number: Int) -> Word fails BadWord {
  claim succeeds == is_readable(line)
  claim if succeeds { result == letters_of(entry_of(line)) }

  read_line(line) catch fault { fail BadWord.of(fault, line_number) }
}

// A line with several faults is refused for the first that's checked here.
fn read_line(line: Str) -> Word fails Fault {
  claim succeeds == is_readable(line)
  claim if succeeds { result == letters_of(entry_of(line)) }

  (entry, tail) = line.cut(';')
  chars = characters(entry.trim())
  if tail is none { refuse_bare_score(chars) }
  word = read_entry(chars)
  if tail is some(text) {
    refuse_line_breaks(text)
    refuse_letters_in_score(text.cut(';').0)
  }

  word
}

// Nothing can tell the score of "cat 50" from the end of "Catch 22".
fn refuse_bare_score(entry: [Char]) fails Fault {
  claim fails == ends_in_number(entry)

  gap = entry.find_last_where(char => char is not ('0'..='9' | '-' | '.')) else return
  has_digit = entry[gap + 1..].any(char => char is '0'..='9')
  if has_digit and entry[gap] is ',' | ' ' | '\t' { fail :bare_score(entry[gap]) }
}

// A sign is refused because dropping it could invent a word, as in making ATT of AT&T.
fn read_entry(entry: [Char]) -> Word fails Fault {
  var word = Word()
  for at, char in entry {
    invariant word == letters_of(entry[..at])
    invariant every earlier in entry[..at] {
      Letter.of(earlier) is not none or is_left_out(earlier)
    }

    if Letter.of(char) is some(letter) {
      word.push(letter)
    } else if is_line_break(char) {
      fail :line_break(char)
    } else if not is_left_out(char) {
      fail :sign(char)
    }
  }

  word
}

// If a list's lines end in some other way than LF, all of its later words would be lost in a tail.
fn refuse_line_breaks(tail: Str) fails Fault {
  claim fails == any char in tail.trim_end().char_list() { is_line_break(char) }

  for char in tail.trim_end().chars {
    if is_line_break(char) { fail :line_break(char) }
  }
}

// A score is ignored, and with it the second word of "cat;dog", or the second command of
// "ban cat; ban dog".
fn refuse_letters_in_score(score: Str) fails Fault {
  claim fails
    == any char in characters(score) { Letter.of(char) is not none and not unicode.is_digit(char) }

  for char in characters(score) {
    if Letter.of(char) is not none and not unicode.is_digit(char) { fail :letter_in_score(char) }
  }
}

fn is_left_out(char: Char) -> Bool {
  is_apostrophe(char) or char is ' ' | '-' | '.' | ',' | '!' | '?'
}

fn is_line_break(char: Char) -> Bool {
  char is '\n' | '\r' | '\u{b}' | '\u{c}' | '\u{85}' | '\u{2028}' | '\u{2029}'
}

// Why a line is refused, with the character that's to blame.
type Fault =
  | bare_score(gap: Char)  // the comma, space or tab before a number that ends the line
  | sign(Char)
  | line_break(Char)
  | letter_in_score(Char)

fn Fault.reason(self) -> Text {
  match self {
    :bare_score(_) =>
      "a score goes after a ';', and a phrase that ends in a number needs a ';' after it"
    :sign(char) => "'{char}' can't be part of a word"
    :line_break(_) => "lines have to end in LF or CR LF"
    :letter_in_score(char) => "the score after a ';' can't have the letter '{char}', "
      + "so put each word or command on its own line"
  }
}

// A Fault as callers see it. If `may_start_score`, then `char` is the comma, space or tab before a
// number that ends the line. If `char` is a letter, then it's in the line's score.
pub data BadWord { line: Int, char: Char, may_start_score: Bool = false }

pub BadWord is Shown {
  fn text(self) -> Text { "line {@line}: {@reason()}" }
}

// Says what's wrong, without the line's number.
pub fn BadWord.reason(self) -> Text { @fault().reason() }

// Callers build and match a BadWord by its fields, so it can't have one for the Fault. These two
// functions pack a Fault into those fields and unpack it, and a test checks that none is changed.
fn BadWord.of(fault: Fault, line: Int) -> BadWord {
  match fault {
    :bare_score(char) => BadWord { line, char, may_start_score: true }
    :sign(char) | :line_break(char) | :letter_in_score(char) => BadWord { line, char }
  }
}

fn BadWord.fault(self) -> Fault {
  if @may_start_score { return :bare_score(@char) }
  if is_line_break(@char) { return :line_break(@char) }
  if Letter.of(@char) is none { :sign(@char) } else { :letter_in_score(@char) }
}

// The rest of this file is terms for claims, and isn't compiled.

// The characters of a line's entry, without its margins.
pub spec fn entry_of(line: Str) -> [Char] {
  if characters(line.cut(';').0.trim()) returns chars { return chars }
  []
}

// The characters of a line's score.
spec fn score_of(line: Str) -> [Char] {
  tail = line.cut(';').1 else return []
  if characters(tail.cut(';').0) returns chars { return chars }
  []
}

pub spec fn letters_of(entry: [Char]) -> [Letter] { entry.filter_map(char => Letter.of(char)) }

pub spec fn is_readable(line: Str) -> Bool {
  (every char in entry_of(line) { Letter.of(char) is not none or is_left_out(char) })
    and (every char in score_of(line) { Letter.of(char) is none or unicode.is_digit(char) })
    and not (line.cut(';').1 is some(tail)
      and any char in tail.trim_end().char_list() { is_line_break(char) })
    and (line.has(';') or not ends_in_number(entry_of(line)))
}

// The entry ends in a comma, a space or a tab, and then a number.
spec fn ends_in_number(entry: [Char]) -> Bool {
  any gap in 0..entry.size {
    entry[gap] is ',' | ' ' | '\t'
      and (every at in gap + 1..entry.size { entry[at] is '0'..='9' | '-' | '.' })
      and any at in gap + 1..entry.size { entry[at] is '0'..='9' }
  }
}
