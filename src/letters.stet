// The letters that squares and words are made of.
import unicode

// A letter of any alphabet, or a digit. It's always in upper case, so that an entered "a" can't
// fail to match a listed "A".
pub type Letter { pub readonly char: Char }

pub Letter is Equal, Ordered

pub type Word = List<Letter>

// Returns none if the character is neither a letter nor a digit.
pub fn Letter.of(char: Char) -> Letter? {
  usual = try usual_form(char)
  if not unicode.is_letter(usual) and not unicode.is_digit(usual) { return none }

  // A few letters have two forms that upper_char leaves apart, such as ß and ẞ.
  Letter { char: unicode.upper_char(unicode.fold_char(usual)) }
}

// Returns none unless the text is just one letter, whose accent may be a character of its own.
pub fn Letter.parse(text: Str) -> Letter? {
  if characters(text) is [char] { Letter.of(char) } else { none }
}

// Unicode has some letters twice, such as the Greek ά. Returns the one that `characters` would, or
// none if that would be a letter and a separate mark.
fn usual_form(char: Char) -> Char? {
  if Int(char) < 0x80 { return char }
  if characters("{char}") is [usual] { usual } else { none }
}

pub fn spell(word: [Letter]) -> Text {
  var text = ""
  for letter in word { text.push_char(letter.char) }
  text
}

// Returns the text's characters, with each accent joined to its letter. Editors differ in whether
// they save "é" as one character or two, and it has to fill one square either way.
pub fn characters(text: Str) -> List<Char> {
  if text.is_ascii() { text.char_list() } else { unicode.nfc(text).char_list() }
}

expect Letter.of('a') == Letter.of('A')
expect Letter.of('é')?.char == 'É'
expect Letter.of('ẞ') == Letter.of('ß')
expect Letter.of('İ') != Letter.of('I')
expect Letter.of('7')?.char == '7'
expect Letter.of('#') is none
expect Letter.parse("e\u{301}")?.char == 'É'
expect Letter.parse(each("", "ab", "a ", "#")) is none
expect characters("e\u{301}a") == ['é', 'a']

test "every case of a letter is the same letter" {
  for code in 0..0x20000 {
    char = Char.of(u32(code)) else continue
    letter = Letter.of(char) else continue
    expect Letter.of(letter.char) == letter
    expect Letter.of(unicode.upper_char(char)) == letter
    expect Letter.of(unicode.fold_char(char)) == letter
  }
}
