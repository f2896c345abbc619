// The letters that squares and words are made of.
import unicode

// A letter of any alphabet, or a digit. It's always in upper case, so that an entered "a" can't
// fail to match a listed "A".
pub type Letter { pub readonly char: Char }

pub Letter is Equal, Ordered

pub type Word = List<Letter>

// Returns none unless the character is a letter or a digit that takes one square.
pub fn Letter.of(char: Char) -> Letter? {
  usual = try usual_form(char)
  if not unicode.is_letter(usual) and not unicode.is_digit(usual) { return none }
  if is_apostrophe(usual) or is_ligature(usual) or is_filler(usual) { return none }

  // A few letters have two forms that upper_char leaves apart, such as ß and ẞ.
  Letter { char: unicode.upper_char(unicode.fold_char(usual)) }
}

// Returns none unless the text is just one letter, whose accent may be a character of its own.
pub fn Letter.parse(text: Str) -> Letter? {
  if characters(text) is [char] { Letter.of(char) } else { none }
}

// To Unicode, the last two are letters. One is the ʻ of Hawaiʻi.
pub fn is_apostrophe(char: Char) -> Bool { char is '\'' | '’' | '\u{2bb}' | '\u{2bc}' }

// Each of these joins two or three letters, as the ﬁ in a PDF does.
fn is_ligature(char: Char) -> Bool { char is '\u{fb00}'..='\u{fb06}' }

// These Hangul fillers are letters to Unicode, but they're invisible.
fn is_filler(char: Char) -> Bool { char is '\u{115f}' | '\u{1160}' | '\u{3164}' | '\u{ffa0}' }

// Unicode has some letters twice, such as the Greek ά and the full-width Ａ. Returns the one that
// `characters` would, or none if that would be a letter and a separate mark.
fn usual_form(char: Char) -> Char? {
  if Int(char) < 0x80 { return char }
  if characters("{char}") is [usual] { usual } else { none }
}

pub fn spell(word: [Letter]) -> Text {
  var text = ""
  for letter in word { text.push_char(letter.char) }
  text
}

// Returns the text's characters, with each accent joined to its letter. Editors differ in whether
// they save "é" as one character or two, and it has to fill one square either way.
// Full-width letters and digits become the ordinary ones, which an accent may then join.
pub fn characters(text: Str) -> List<Char> {
  if text.is_ascii() { return text.char_list() }
  chars = unicode.nfc(text).char_list()
  if not chars.any(is_full_width) { return chars }

  var narrow = ""
  for char in chars {
    narrow.push_char(if is_full_width(char) { Char(u32(char) - full_width_offset) } else { char })
  }

  unicode.nfc(narrow).char_list()
}

const full_width_offset = u32('Ａ') - u32('A')

fn is_full_width(char: Char) -> Bool { char is 'Ａ'..='Ｚ' | 'ａ'..='ｚ' | '０'..='９' }

expect Letter.of('a') == Letter.of('A')
expect Letter.of('é')?.char == 'É'
expect Letter.of('ẞ') == Letter.of('ß')
expect Letter.of('İ') != Letter.of('I')
expect Letter.of('7')?.char == '7'
expect Letter.of('#') is none
expect Letter.parse("e\u{301}")?.char == 'É'
expect Letter.parse("ｅ\u{301}")?.char == 'É'
expect Letter.parse(each("", "ab", "a ", "#")) is none
expect characters("e\u{301}a") == ['é', 'a']

test "every case of a letter is the same letter" {
  for code in 0..0x20000 {
    char = Char.of(u32(code)) else continue
    letter = Letter.of(char) else continue
    expect Letter.of(letter.char) == letter
    expect Letter.of(unicode.upper_char(char)) == letter
    expect Letter.of(unicode.fold_char(char)) == letter
  }
}
