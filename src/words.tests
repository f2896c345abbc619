import ./test_helpers { letter_of, listed }

test "words are grouped by length, in order, and each appears once" {
  text = "dog\ncat\n\nCAT\r\nbird\nDog"
  expect listed(text, 3) == ["CAT", "DOG"]
  expect listed(text, 4) == ["BIRD"]
  expect listed(text, each(0, 2, 5)) == []
}

test "the index has the words with each letter at each position" {
  shelf = WordList.parse("ab\nba\nbb").shelf(2)
  b = letter_of('b')
  expect shelf.all().list() == [0, 1, 2]
  expect shelf.columns[0][b].list() == [1, 2]
  expect shelf.columns[1][b].list() == [0, 2]
}
