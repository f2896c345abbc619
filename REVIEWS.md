# Reviews

## 2027-01-06, at 8bf360b
No bug was found.

### What was tried
- About 3,900 random sessions of the built command (127,000 edits and undos, with locks in between),
  against a model written for this review, and against a new session after each step. They took in
  given letters, grids of several parts, dead ends and 9,800 refusals for a lock. All agreed.
- Odd text in both files and in commands: byte-order marks, CR LF, a lone CR, Latin-1, UTF-16,
  control characters, split accents, Greek, Georgian, Hangul, kana, huge numbers and a 70 MB line.
  Also an empty list, grids with no slots, files swapped, piped or linked, and the output as input.
- As a library: copies of a puzzle, a shared list, an empty word, and extreme rows and counts.
- Sizes: 500,000 words on grids of up to 105×105 or 625 parts, and 6,400 random letters and erasures
  on grids of about 21×21, of which the slowest took 0.2 s.

### For the owner to decide
These are deliberate, or README.md or NOTES.md names them, but each could hurt a user.

1. **Thousands of adds or bans take gigabytes, since memory grows with the square of their number.**
   On test/large.py's puzzle, which loads in 130 MB, 20,000 adds of mixed lengths peaked at 2.9 GB
   and took 2 minutes, and 20,000 bans peaked at 2.2 GB. With 20,000 more words in the list instead,
   it loads in under a second. README.md's "3,000 add about 200 MB" depends on their lengths:
   3,000 adds took 80 MB more if mixed, 330 MB if all had 5 letters, and 750 MB if all had 15.
   10,000 of 15 letters took 8.4 GB, even with one slot and an empty list. Nothing is saved, so
   running out loses the session. Should piping in a personal list or a blocklist be supported?
2. **Spaces at the edge of a grid's row are dropped without warning, which can change its shape.**
   The rows `"...  "`, `" ... "` and `"  ..."`, a staircase, load as a full 3×3 grid. The rows
   `"CAT"`, `"   "` and `"   "`, with spaces for empty squares, load as one row. A space inside a
   row is refused. Should uneven margins be refused too? README.md's wording ruled these grids out,
   but the claim and a test allow margins on purpose, so this review corrects the wording.
3. **Some scored lists are misread without warning.** A spreadsheet's `cat,50,` and `dog,25,` are
   offered as CAT50 and DOG25, and CAT and DOG are missing. `50,cat` gives 50CAT. Should a comma
   beside a digit be refused in a line with no `;`?
4. **`ban cat, dog` bans neither word.** It bans CATDOG, as WORD is the rest of the line, and prints
   only the usual count. CAT and DOG are still offered. Should `ban` name the word that it banned,
   or say when that wasn't one of the puzzle's words?
5. **A slip in a locked slot can't be undone until it's unlocked.** After `lock 1A`, a wrong
   `enter 1 2 q` in an empty square is accepted, and then `undo` fails with `1A is locked`.
   `unlock 1A` and `undo` put it right. This is the open question in NOTES.md.
6. **A large alphabet is slow, and README.md gives only its memory.** With 50,000 words of 2 to 4
   letters over 6,000 Chinese characters, on a 15×15 grid of 96 slots, an erase or a ban took 3 s.
   With 350,000 words, it took 5 to 6 s.
7. **A Turkish list in lower case loses words.** `kır` and `kir` become the one word KIR, and
   `ban kır` takes both.
