import ./letters { spell }

fn listed(text: Str, length: Size) -> List<Text> {
  WordList.parse(text).shelf(length).words.map(word => spell(word))
}

test "words are grouped by length, in order, and each appears once" {
  text = "dog\ncat\n\nCAT\r\nbird\nDog"
  expect listed(text, 3) == ["CAT", "DOG"]
  expect listed(text, 4) == ["BIRD"]
  expect listed(text, each(0, 2, 5)) == []
}

test "phrases and scored lists are read as they'd be written in a grid" {
  expect listed("ice-cap;50\n  Oh, boys! \nisn't it\t;25;note", 6) == ["ICECAP", "ISNTIT", "OHBOYS"]
  expect listed("café\ncafe\u{301}\nr2d2", 4) == ["CAFÉ", "R2D2"]
}

expect WordList.parse("cat\n\nAT&T") fails BadWord { line: 3, char: '&' }
expect WordList.parse("cat\t50") fails BadWord { line: 1, char: '\t' }

test "a score can't hide the words after a strange line break" {
  char = each('\r', '\u{b}', '\u{c}', '\u{85}', '\u{2028}', '\u{2029}')
  score = each("", ";", ";50")
  expect WordList.parse("at\ncat{score}{char}dog;50") fails problem
    and problem == BadWord { line: 2, char }
  expect BadWord { line: 2, char }.text() == "line 2: lines have to end in LF or CR LF"
}

expect listed("cat;50\r\r\ndog;50\r", 3) == ["CAT", "DOG"]

test "the index has the words with each letter at each position" {
  shelf = WordList.parse("ab\nba\nbb").shelf(2)
  b = Letter.of('b') else panic("b is a letter")
  expect shelf.all().list() == [0, 1, 2]
  expect shelf.columns[0][b].list() == [1, 2]
  expect shelf.columns[1][b].list() == [0, 2]
}
