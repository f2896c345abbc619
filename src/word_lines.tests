import crossfill { parse_word }
import unicode
import ./letters { spell }
import ./test_helpers { listed }
import ./words { WordList }

test "phrases and scored lists are read as they'd be written in a grid" {
  expect listed("ice-cap;50\n  Oh, boys! \nisn't it\t;25;note", 6) == ["ICECAP", "ISNTIT", "OHBOYS"]
  expect listed("café\ncafe\u{301}\nr2d2", 4) == ["CAFÉ", "R2D2"]
}

test "Turkish words stay apart only in upper case" {
  expect listed("kır\nkir", 3) == ["KIR"]
  expect listed("KIR\nKİR", 3) == ["KIR", "KİR"]
}

expect WordList.parse("cat\n\nAT&T") fails BadWord { line: 3, char: '&', may_start_score: false }
expect WordList.parse("cat\tdog") fails BadWord { line: 1, char: '\t', may_start_score: false }
expect WordList.parse("cat\t50") fails BadWord { line: 1, char: '\t', may_start_score: true }

test "a score can't hide the words after a strange line break" {
  char = each('\r', '\u{b}', '\u{c}', '\u{85}', '\u{2028}', '\u{2029}')
  score = each("", ";", ";50")
  expect WordList.parse("at\ncat{score}{char}dog;50") fails problem
    and problem == BadWord { line: 2, char }
  expect BadWord { line: 2, char }.text() == "line 2: lines have to end in LF or CR LF"
}

expect listed("cat;50\r\r\ndog;50\r", 3) == ["CAT", "DOG"]

// What may be typed in an entry, and what a grid would have for it.
table Piece   | typed: Str  | squares: Str {
  lower       | "a"         | "A"
  upper       | "A"         | "A"
  last        | "z"         | "Z"
  digit       | "0"         | "0"
  accented    | "é"         | "É"
  two_part    | "E\u{301}"  | "É"
  final_sigma | "ς"         | "Σ"
  sharp_s     | "ẞ"         | "ß"
  caseless    | "字"        | "字"
  four_bytes  | "𐐨"         | "𐐀"
  wide        | "ａＺ"      | "AZ"
  wide_digit  | "９"        | "9"
  wide_accent | "ｅ\u{301}" | "É"
  space       | " "         | ""
  hyphen      | "-"         | ""
  apostrophes | "'’ʻʼ"      | ""
  stops       | ".,!?"      | ""
}

table Ending | typed: Str {
  plain      | "\n"
  windows    | "\r\n"
  margin     | " \t\n\t"
  gap        | "\n\n"
  score      | ";50\n"
  note       | "\t; 5;R&B é\r\n"
}

data Entry { pieces: List<Piece>, ending: Ending }

fn Entry.phrase(self) -> Text { @pieces.map(piece => piece.typed).join("") }

fn Entry.answer(self) -> Text { @pieces.map(piece => piece.squares).join("") }

fn file_of(entries: [Entry]) -> Text {
  entries.map(entry => entry.phrase() + entry.ending.typed).join("")
}

// The rule for a number that may be a score, as README.md words it.
fn may_have_score(line: Str) -> Bool {
  fields = line.trim().replace(",", " ").replace("\t", " ").split(' ').map(field => "{field}")
  digits = fields[fields.size - 1].replace("-", "").replace(".", "")
  not line.has(';')
    and fields.size > 1
    and not digits.is_empty()
    and digits.chars.all(char => "0123456789０１２３４５６７８９".contains("{char}"))
}

// Puts a semicolon after each phrase that ends in a number, as the list's owner is told to.
fn mended(text: Str) -> Text {
  text.split('\n').map(line => if may_have_score(line) { "{line};" } else { "{line}" }).join("\n")
}

test "a list has the word of each line, and no others" (entries: List<Entry>, last: Entry) {
  list = WordList.parse(mended(file_of(entries) + last.phrase()))
  found = list.lengths().flat_map(length => list.shelf(length).words.map(word => spell(word)))

  answers = (entries + [last]).map(entry => entry.answer()).filter(answer => not answer.is_empty())
  expect found.sorted() == Set.of(answers).keys().sorted()
}

test "a word is read as a list's line is" (entry: Entry) {
  line = each("", " ") + entry.phrase() + each("", " 22", " 22;", ";50", "&", "\t", ";5\r0")
  list = WordList.parse(line) catch problem {
    expect parse_word(line) fails same and same == problem
    return
  }

  expect spell(parse_word(line)) == listed(line, parse_word(line).size).join("")
  expect list.lengths().is_empty() == parse_word(line).is_empty()
}

expect parse_word(each("cat\ndog", "cat;50\ndog")) fails BadWord { char: '\n', .. }

test "a sign is refused with its line's number" (
  before: List<Entry>,
  entry: Entry,
  after: List<Entry>,
) {
  start = file_of(before) + entry.phrase()
  expect WordList.parse(mended("{start}&{file_of(after)}")) fails problem
    and problem == BadWord { line: start.count("\n") + 1, char: '&' }
}

fn without_digits(text: Str) -> Text { text.replace("0", "").replace("9", "") }

test "a line is refused exactly when it would lose a letter before its second semicolon" (
  before: List<Entry>,
  entry: Entry,
  score: Entry,
  note: Entry,
) {
  start = mended(file_of(before))
  line = "{entry.phrase()};{score.phrase()}" + each("", ";{note.phrase()}")
  if without_digits(entry.answer() + score.answer()) == without_digits(entry.answer()) {
    expect spell(parse_word(line)) == entry.answer()
    _ = WordList.parse(start + line)
  } else {
    expect parse_word(line) fails _
    expect WordList.parse(start + line) fails problem and problem.line == start.count("\n") + 1
  }
}

fn asks_for_semicolon(problem: BadWord, line: Int) -> Bool {
  problem.line == line and problem.text().starts_with("line {line}: a score goes after a ';'")
}

test "a score without a semicolon is refused with its line's number" (
  before: List<Entry>,
  entry: Entry,
  after: List<Entry>,
) {
  start = mended(file_of(before))
  score = each(",", " ", "\t", ", ") + each("50", "-1.5", "9876543210.", "５０", "-1.９")
  expect WordList.parse("{start}x{entry.phrase()}{score} \r\n{file_of(after)}&") fails problem
    and asks_for_semicolon(problem, start.count("\n") + 1)
}

test "a short line is refused for its number exactly when that may be a score" {
  var lines: List<Text> = [""]
  for _ in 0..5 {
    lines = lines.flat_map(line => "a09５-., \t;".char_list().map(char => "{line}{char}"))
    for line in lines {
      var is_refused = false
      _ = WordList.parse(line) catch e { is_refused = asks_for_semicolon(e, 1) }
      expect (line, is_refused) == (line, may_have_score(line))
    }
  }
}

test "each ASCII character is kept, left out or refused" {
  byte = u8(each(0..128))
  text = "xx{Char(byte)}yy"
  if byte.is_letter() or byte.is_digit() {
    expect listed(text, 5) == [text.upper_ascii()]
  } else if " -'.,!?".bytes.has(byte) {
    expect listed(text, 4) == ["XXYY"]
  } else if byte == ';' {
    expect WordList.parse(text) fails problem and problem == BadWord { line: 1, char: 'y' }
    expect listed("xx;;yy", 2) == ["XX"]
  } else if byte == '\n' {
    expect listed(text, 2) == ["XX", "YY"]
  } else {
    expect WordList.parse(text) fails problem and problem == BadWord { line: 1, char: Char(byte) }
  }
}

type Meaning = square(Char) | left_out | sign

// Where it can, this goes by Unicode's properties, so that it doesn't share a list with the code.
fn meaning_of(typed: Char) -> Meaning {
  [char] = unicode.nfc("{typed}").char_list() else return :sign
  if "’ʻʼ".contains("{char}") { return :left_out }
  if not unicode.is_letter(char) and not unicode.is_digit(char) { return :sign }
  if unicode.is_default_ignorable(char) or 0xfb00 <= Int(char) <= 0xfb06 { return :sign }
  plain = unicode.nfkc("{char}")
  if unicode.char_width(char) == 2 and plain.is_ascii() {
    return :square(Char(plain.upper_ascii()[0]))
  }

  :square(unicode.upper_char(unicode.fold_char(char)))
}

test "each other character takes one square, is left out or is refused" {
  for code in 0x80..0x110000 {
    char = Char.of(u32(code)) else continue
    if unicode.category(char) is :unassigned | :private_use { continue }

    // No accent joins a digit.
    text = "0{char}0"
    match meaning_of(char) {
      :square(shown) => expect listed(text, 3) == ["0{shown}0"] and Letter.of(char)?.char == shown
      :left_out => expect listed(text, 2) == ["00"] and Letter.of(char) is none
      :sign => {
        expect WordList.parse(text) fails BadWord { line: 1, may_start_score: false, char: _ }
        expect Letter.of(char) is none
      }
    }
  }
}

test "each character is refused in a score exactly when it has a letter other than a digit" {
  for code in 0x20..0x110000 {
    char = Char.of(u32(code)) else continue
    if unicode.category(char) is :unassigned | :private_use or is_line_break(char) { continue }
    has_letter = unicode.nfc("{char}").chars.any(part => {
      meaning_of(part) is :square(shown) and not unicode.is_digit(shown)
    })

    var is_refused = false
    _ = parse_word("cat;5{char}0") catch _ { is_refused = true }
    expect (char, is_refused) == (char, has_letter)
  }
}

test "a BadWord gives back the fault that it was made of, for any character anywhere in a line" {
  (before, after) = each(("a", "a"), ("a", "5"), ("a;5", "5"), ("a;;", "a"))
  for code in 0..0x110000 {
    char = Char.of(u32(code)) else continue
    if unicode.category(char) is :unassigned | :private_use { continue }
    _ = read_line("{before}{char}{after}") catch fault {
      expect BadWord.of(fault, 1).fault() == fault
    }
  }
}
