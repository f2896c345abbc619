# crossfill

crossfill helps you fill a crossword grid. You give it the grid and your word list, and as you enter
letters and words, it tells you which words can still go where. It's a library, written in Stet,
with a small command that drives it.

A *slot* is a run of two or more open squares, across or down, that takes one answer. Slots are
named as clues are, so `1A` is 1 Across and `2D` is 2 Down. A slot's *candidates* are the words that
can still go in it. A word of the right length stops being a candidate by one of *three rules*:

1. It conflicts with a letter that's in the grid.
2. A crossing slot has no candidate with the same letter in the square that they share.
3. It's another slot's only candidate, and no answer may appear twice.

Each removal can cause others, and this *ripple* goes on until nothing more changes. A slot with no
candidates is a *dead end*, which means that the grid can't be finished as it stands. crossfill
doesn't search for a complete fill, so a grid with no dead end may still be impossible to finish.

## Try it
Run these lines from the top of the project. They build the command, write a grid and a word list,
and play a short session. In the grid, `.` is an empty square and `#` is a block.

```sh
stet build
cat > tmp/grid.txt <<END
...
.#.
...
END
printf '%s\n' cat cow ten win dog den gun net > tmp/words.txt
tmp/main tmp/grid.txt tmp/words.txt <<END
place 1A cat
show
place 3A gun
undo
show 3A
END
```

The session prints this:

```text
24 candidates in 4 slots
4 candidates in 4 slots
CAT
.#.
...
1A  CAT  1  CAT
3A  ...  1  WIN
1D  C..  1  COW
2D  T..  1  TEN
4 candidates in 4 slots
dead end at 1D: no candidates in 4 slots
4 candidates in 4 slots
WIN
```

The command prints a status line when it starts, and another after each edit. Placing CAT leaves one
candidate in each slot. `show` prints the grid, and then each slot's name, letters, number of
candidates and first few candidates. Placing GUN along the bottom is a dead end, since no word fits
`C.G` at 1D, and that empties every slot that's connected to 1D. `undo` takes GUN back, and
`show 3A` then offers WIN again.

To type commands yourself on a larger puzzle, run `tmp/main demo/grid.txt demo/words.txt`.

## The command
The command takes a grid's file and a word list's file, and reads a command from each line of
standard input. Rows and columns count from 1.

| Command | What it does |
|-|-|
| `enter ROW COLUMN LETTER` | Puts a letter in a square, in place of any that's there |
| `erase ROW COLUMN` | Empties a square |
| `place SLOT WORD` | Writes a word in a slot, over any letters there, and adds it if it's new |
| `clear SLOT` | Empties a slot's squares, except those of a crossing slot that's full |
| `clear SLOT all` | Empties all of a slot's squares |
| `add WORD` | Makes a word one of the puzzle's words, and lifts any ban on it |
| `ban WORD` | Takes a word out of the puzzle's words, and leaves the letters as they are |
| `undo` | Takes back the last of the commands above |
| `lock SLOT` | Locks a slot, full or not, so that it keeps its letters |
| `unlock SLOT` | Unlocks a slot |
| `locks` | Lists the locked slots, as `locked 1A 4A 2D` or `(no locks)` |
| `show` | Shows the grid, and each slot's count and first few candidates |
| `show SLOT` | Lists all the candidates of a slot, such as `1A` or `2D` |
| `changes` | Lists the puzzle's words that aren't in the list, and then the banned words |
| `help` | Lists the commands |
| `quit` | Stops. Nothing is saved |

Each accepted command from `enter` to `ban` is one step for `undo`, even if it changed nothing. You
can undo any number of steps, but there's no redo.

A mistaken command is reported and skipped, and the exit code is then 1. It's 2 if the arguments are
wrong, a file can't be read or understood, or standard input or output fails.

### The two files
A **grid** has a line for each row, with `#` for a block, `.` for an empty square, or a letter. A
letter that's given there can be erased or written over, but not undone. A grid is refused at the
first row that isn't indented exactly as the first row is, or that has a blank line between it and
the row above. An even indent, spaces after a row, and blank lines before or after the whole grid
are ignored.

A **word list** has a word or a phrase on each line, and its blank lines are skipped. A `;` and a
score may follow the word, as in `cat;50`, and are ignored. Spaces and `- ' ’ . , ! ?` are left out
of a phrase, and lines that come to the same letters are one word. Any other sign refuses the whole
list, with its line number, since dropping it could invent a word, as in making ATT of `AT&T`.

A letter can be from any alphabet, or can be a digit. Case is ignored, but accents aren't.

### Adding and banning words
A puzzle has its own words: the listed ones, plus those added, less those banned. Its candidates
come from those. The list itself never changes, and no file is written.
- WORD is the rest of the line, and is read as a line of a word list is. So `place 1A isn't it`
  writes ISNTIT. It has to have a letter.
- `place` prints `added WORD` if the word is new. It adds no other word, even if it completes a
  crossing slot. It refuses a word that's the wrong length or banned, but not one that leads to a
  dead end or is in another slot already.
- An added word stays when its slot is cleared, and can be a candidate in any slot of its length.
- `add` and `ban` take a word of any length, listed or not. Banning a word that's in the grid makes
  a dead end.

### Locks
A locked slot keeps its letters, whether they were given in the grid or entered before or after it
was locked. An edit that would empty or replace one is a mistake, and is skipped whole. Its message,
such as `1A is locked`, names the first locked slot that would lose a letter, in the order that
`show` lists them.
- A lock never refuses `undo`. The lock stays on, and guards whichever letters the slot then has.
- Writing the same letter again is fine, and so is filling or erasing an empty square. Words can
  still be added and banned, even a locked slot's own.
- `lock` and `unlock` print what `locks` does, and are accepted when they change nothing, and at a
  dead end. They aren't steps for undo, and don't affect the candidates.

### Rare rules on scores
A score is what follows a line's first `;`, up to any second one. A score with a letter other than a
digit refuses the list, so `cat;dog` can't lose DOG. In the same way, `ban cat; ban dog` is a
mistake, and bans neither word. What follows a second `;` is ignored, letters and all, as in
`cat;50;a pet`.

Nothing can tell `cat 50` from `Catch 22`. So a list is refused if a line has no `;` and, with its
margins trimmed, all that follows its last comma, space or tab is a number. A number has at least
one digit 0 to 9, and nothing but those digits, `-` and `.`. Write `cat;50` and `Catch 22;` instead,
in a command's WORD too. `B-52`, `7 Up` and `2001` need no `;`.

### Rare rules on characters
A character is the same letter, or is no letter, whether it's listed, given in the grid or entered.
- The full-width Ａ to Ｚ, ａ to ｚ and ０ to ９ are the ordinary letters and digits, in that number
  too, and are shown as those.
- U+02BB (ʻ) and U+02BC (ʼ) are apostrophes, and are left out of a listed phrase as `'` is.
- The ligatures U+FB00 to U+FB06, such as ﬁ, and the invisible fillers U+115F, U+1160, U+3164 and
  U+FFA0 are signs, and refuse a list as `&` does.
- Those apostrophes, ligatures and fillers are refused in a grid and as an entered letter.
- Every other letter is one square, including ß, Æ and the Dutch Ĳ. But a mark that doesn't
  join its letter is refused, and so are the few letters that Unicode splits into two such parts.
- Case doesn't depend on the language, so `kır` and `kir` are both KIR. A Turkish list has to be in
  upper case already, and so do the letters that are given or entered with it.

## Known limits
- `ban cat, dog` bans the one word CATDOG, since WORD is the rest of the line. Ban each word on a
  line of its own.
- A score that's written without a `;` is only noticed at the end of a line that has no `;` at all.
  So the line `cat,50;1` gives CAT50, and `cat50`, `cat,50,` and `50,cat` also give words with
  digits in them.
- A size line such as `3x3` above a grid is read as a row if it fits, since digits and X are
  letters.
- U+02BE, as in Qurʾan, takes a square, although it looks like an apostrophe.
- The Greek ΐ has no capital, so it stays ΐ in a word, and an entered Ϊ doesn't match it.
- With an alphabet of thousands, an erase can take seconds.

## The library
Add it to a project with `stet add DIR scope/crossfill`, and there write `import scope/crossfill`.
crossfill.stet lists what callers get. The library does no input or output, and its rows and columns
count from 0. A Puzzle has a method for each command that edits it, with `clear_all` for
`clear SLOT all`, and `parse_word` reads a WORD. `enter`, `erase`, `place`, `clear` and `clear_all`
fail with `Locked` if a lock refuses them. That's a type of its own, beside `Refusal` and
`WordRefusal`, so a `catch` has to tell them apart before it reads a field. `undo` never fails.
`locks` gives the locked slots' ids.

```stet
import crossfill { Grid, Letter, Locked, Puzzle, WordList, parse_word, spell }

test "the README's example" {
  var puzzle = Puzzle.new(Grid.parse("..\n.."), WordList.parse("at\nan\nto\nno\non"))
  slot = puzzle.grid().find_slot("1D") else panic("the grid has a 1D")

  puzzle.enter(0, 1, Letter.of('t') else panic("t is a letter"))
  expect puzzle.candidates(slot).map(word => spell(word)) == ["AN"]

  puzzle.enter(1, 1, Letter.of('q') else panic("q is a letter"))
  expect puzzle.first_dead_end() is not none and puzzle.is_dead_end(slot)

  expect puzzle.undo() and puzzle.candidate_count(slot) == 1
}

test "the README's example of whole words" {
  var puzzle = Puzzle.new(Grid.parse("......#......"), WordList.parse("animal\nzebras"))
  expect puzzle.place(0, parse_word("isn't it"))  // It's true because the word was added.
  puzzle.clear(0)
  puzzle.ban(parse_word("zebras"))
  expect puzzle.candidates(1).map(word => spell(word)) == ["ANIMAL", "ISNTIT"]
  expect puzzle.changes().banned == [parse_word("ZEBRAS")]

  puzzle.add(parse_word("zebras"))
  expect puzzle.has_word(parse_word("zebras")) and puzzle.candidate_count(1) == 3
}

test "the README's example of a lock" {
  var puzzle = Puzzle.new(Grid.parse("...\n.##\n.##"), WordList.parse("cat\ncow"))
  puzzle.place(0, parse_word("cat"))
  puzzle.lock(0)
  expect puzzle.clear_all(1) fails Locked { slot: 0, name: "1A" }

  puzzle.unlock(0)
  expect puzzle.locks().is_empty() and puzzle.undo()
}
```

To read the code, start at src/puzzle.stet, and follow an edit down this table.

| Files in src/ | What they do |
|-|-|
| puzzle.stet, refusals.stet | They hold a Puzzle's methods, its locks and its errors. |
| state.stet, history.stet | They carry out one edit, and keep what undo needs. |
| candidates.stet, ripple.stet | They apply the three rules. |
| dead_ends.stet, parts.stet | They keep a dead end from harming slots that it isn't connected to. |
| board.stet, own_words.stet, own_shelf.stet | They hold a puzzle's words, with its adds and bans. |
| words.stet, word_lines.stet | They index the word list, and read each of its lines. |
| grid.stet, letters.stet | They read the grid and number its slots, and say what a letter is. |
| main.stet, session.stet | They are the command. |
| rules.stet, slot_rules.stet, reasons.stet, proofs/ | They hold terms and lemmas for the proofs. |

## Time and memory
These figures were measured by hand. On a 21×21 grid with 500,000 words, loading takes about 0.3 s
and 125 MB, and entering a letter takes under 1 ms on average. Erasing one takes from under 1 ms on
an empty grid to about 20 ms on a fuller one, and so does reaching a dead end. If the grid has parts
that don't touch, then while it has a dead end, every edit starts again from the whole list, and
takes about as long as an erase.

`place`, `clear`, `add`, `ban` and `undo` take about as long as an erase. Adding a word that isn't
listed also indexes the added words of its length again, and so does undoing that. With 10,000 of 15
letters, that takes about 6 ms more.

Each step of history holds just the letters, the first dead end, and any word that it added or
banned. That's about 2 KB on this grid, however many steps came before. 10,000 adds or bans leave
the peak at 125 MB, and so do 1,000 dead ends that are left by erasing.

A large alphabet costs both time and memory. The index grows with the number of words times the size
of their alphabet, so 50,000 four-letter words over 6,000 Chinese characters take about 180 MB, and
500,000 take 1.9 GB. With 50,000 short words over those characters, an erase on a 15×15 grid takes
2 to 3 s.

## What's proved
Stet proves the statements below about the library, and `stet prove` checks them. They hold for
every grid, word list and series of edits, unless a call panics or runs out of memory. In short, no
word that could finish the grid is ever removed, no word is offered that the three rules would
remove, and undo is exact. The command is only tested.

An *edit* is an `enter`, `erase`, `place`, `clear`, `clear_all`, `add` or `ban`. A *part* of a grid
is a group of slots that crossings connect. Most grids have just one. Separate parts can *compete*
for a word, since no answer may appear twice. src/rules.stet and src/slot_rules.stet define most of
the other terms.

**Reading**
- A word list has the word of each line, and no others. It's refused exactly when an entry has a
  character that can't be kept or left out, a score has a letter other than a digit, what follows a
  `;` has a line break inside it, or a line with no `;` ends in a comma, a space or a tab and then a
  number. A score is what follows a line's first `;`, up to any second one.
- A grid's rows are its lines that aren't blank, less any spaces or tabs at either end. So a space
  never stands for a square or a block. The grid is accepted exactly when it has a row, its rows are
  equally long and indented alike, no blank line is between two of them, and they hold only `#`, `.`
  and letters. It then has just those squares.
- A grid's slots are exactly its runs of two or more open squares, numbered as in a newspaper.
- A puzzle starts with just the letters that its grid gives and the words of its list, and no bans
  or locks.

**Candidates**
- If the grid can be completed from the puzzle's words, keeping its letters and repeating no word,
  then each word of that fill is a candidate in its slot, and no dead end is reported.
- No candidate is left that one of the three rules would remove, and the ripple always ends.
- Every candidate is one of the puzzle's words, and a banned word is never offered.
- If one of the puzzle's words has a slot's length but isn't a candidate there, one of the three
  rules still applies to it. That holds after an erase, after a ban is lifted and at a dead end.
- The candidates are those that working them out from scratch gives, for the present letters and
  the puzzle's list, added words and bans. So the order in which the letters came doesn't matter.
- No more words could be kept under the three rules, except by emptying a slot that has some. So a
  part is emptied only if it can't have candidates while the surviving parts have them too.
- `candidates` lists each word once, and `first_candidates` is the start of that list.
  `candidate_count` is its size, provided that Stet's `BitSet.count` is right, which is only tested.

**Dead ends**
- A slot is a dead end exactly when it has no candidates, and `first_dead_end` names such a slot
  whenever there is one.
- `enter` in an empty square keeps the first dead end, if that slot stays empty, and so does an edit
  that changes nothing.
- At the start and after any other edit, unless parts compete, the named dead end is one that runs
  out first for some order in which the ripple could visit the slots. The order that it really uses
  is only tested, and so is which dead end is named when parts compete.

**Edits**
- `enter` and `erase` write just their square. `place` writes just its slot, and adds its word and
  no other. `clear` empties just the slot's squares that are in no full crossing slot, and
  `clear_all` all of them. Of these, only `place` can change the puzzle's words.
- `add` and `ban` change no letter, and no word but their own. `changes` gives exactly the puzzle's
  words that aren't listed, and the banned words.
- Each accepted edit is one step of the history. Whenever there's a step, and whatever is locked,
  undo restores precisely the letters, words, bans, candidates and first dead end from before the
  latest one. The earlier steps stay.
- Locks aside, `enter` and `erase` are refused exactly for a block or a square that's off the grid,
  `place` for a word that's the wrong length or banned, and `add` and `ban` for a word with no
  letters.
- A refused edit changes nothing, so it adds no word and leaves the history whole.

**Locks**
- No method of a Puzzle but `undo` empties or replaces a letter of a locked slot.
- A lock refuses an edit only if that would empty or replace such a letter.
- `lock` and `unlock` change their own slot's lock and nothing else, and no other method changes a
  lock. `locks` gives exactly the locked slots, in the order that `show` lists them.
- Locks never affect the candidates.

## What's only tested
`stet test --scripts` runs the tests. These things are tested, but aren't proved:
- The proofs take from the code which characters are letters, digits, blocks, line breaks or left
  out, and how case, accents and full-width forms are treated, so they wouldn't catch a mistake in
  that. The tests try every assigned character.
- `spell` turns a word back into the right text, and a slot has the right name and is found by it.
- An error gives the right reason, line number and locked slot.
- The candidates and the changes come in order, and `changes` lists no word twice.
- A puzzle with added and banned words has the same candidates, and names the same dead end, as a
  new one whose list has just its words.
- Puzzles that share a list don't affect each other. In Stet, a shared value can't change.
- The command opens its files, reads each line's row, column, slot and WORD, calls the right method,
  and prints the right text.
- Another project can add the library, and prove a claim that relies on it.
- Nothing panics, except on a bad slot id, which is checked on every call that takes one.

The tests also compare random play with a plain model, at dead ends and on grids of several parts
too, and with every complete fill of small grids. Random play with locks is compared with a puzzle
that has none. The tests read generated word lists and grids, number every 3×4 and 4×3 grid, read
100,000 lines back through the command, and fill, erase and undo the 21×21 puzzle above. On that
puzzle, 1,000 small edits may add no more than a quarter to the peak memory, and 500 random edits of
every kind, in and out of dead ends, no more than 20 MB. On a small one, 20,000 such edits may add
no more than that. With 500,000 words of one length, 200 adds and bans may not double the peak.
slow/run.sh, which takes minutes and is run by hand, tries the 10,000 adds and bans and the 1,000
dead ends above, and adds the library to another project. Nothing checks the times, or the memory
that loading takes.
