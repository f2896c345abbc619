# Reviews

## 2027-01-06, at 8bf360b
No bug was found.

### What was tried
- About 3,900 random sessions of the built command (127,000 edits and undos, with locks in between),
  against a model written for this review, and against a new session after each step. They took in
  given letters, grids of several parts, dead ends and 9,800 refusals for a lock. All agreed.
- Odd text in both files and in commands: byte-order marks, CR LF, a lone CR, Latin-1, UTF-16,
  control characters, split accents, Greek, Georgian, Hangul, kana, huge numbers and a 70 MB line.
  Also an empty list, grids with no slots, files swapped, piped or linked, and the output as input.
- As a library: copies of a puzzle, a shared list, an empty word, and extreme rows and counts.
- Sizes: 500,000 words on grids of up to 105×105 or 625 parts, and 6,400 random letters and erasures
  on grids of about 21×21, of which the slowest took 0.2 s.

### For the owner to decide
These are deliberate, or README.md or NOTES.md names them, but each could hurt a user.

1. **Thousands of adds or bans take gigabytes, since memory grows with the square of their number.**
   On test/large.py's puzzle, which loads in 130 MB, 20,000 adds of mixed lengths peaked at 2.9 GB
   and took 2 minutes, and 20,000 bans peaked at 2.2 GB. With 20,000 more words in the list instead,
   it loads in under a second. README.md's "3,000 add about 200 MB" depends on their lengths:
   3,000 adds took 80 MB more if mixed, 330 MB if all had 5 letters, and 750 MB if all had 15.
   10,000 of 15 letters took 8.4 GB, even with one slot and an empty list. Nothing is saved, so
   running out loses the session. Should piping in a personal list or a blocklist be supported?
2. **Spaces at the edge of a grid's row are dropped without warning, which can change its shape.**
   The rows `"...  "`, `" ... "` and `"  ..."`, a staircase, load as a full 3×3 grid. The rows
   `"CAT"`, `"   "` and `"   "`, with spaces for empty squares, load as one row. A space inside a
   row is refused. Should uneven margins be refused too? README.md's wording ruled these grids out,
   but the claim and a test allow margins on purpose, so this review corrects the wording.
3. **Some scored lists are misread without warning.** A spreadsheet's `cat,50,` and `dog,25,` are
   offered as CAT50 and DOG25, and CAT and DOG are missing. `50,cat` gives 50CAT. Should a comma
   beside a digit be refused in a line with no `;`?
4. **`ban cat, dog` bans neither word.** It bans CATDOG, as WORD is the rest of the line, and prints
   only the usual count. CAT and DOG are still offered. Should `ban` name the word that it banned,
   or say when that wasn't one of the puzzle's words?
5. **A slip in a locked slot can't be undone until it's unlocked.** After `lock 1A`, a wrong
   `enter 1 2 q` in an empty square is accepted, and then `undo` fails with `1A is locked`.
   `unlock 1A` and `undo` put it right. This is the open question in NOTES.md.
6. **A large alphabet is slow, and README.md gives only its memory.** With 50,000 words of 2 to 4
   letters over 6,000 Chinese characters, on a 15×15 grid of 96 slots, an erase or a ban took 3 s.
   With 350,000 words, it took 5 to 6 s.
7. **A Turkish list in lower case loses words.** `kır` and `kir` become the one word KIR, and
   `ban kır` takes both.

## 2027-01-06, second review, at f5bad45
No bug was found. This review looked where the one above didn't, and its seven points are still open.

### What was tried
- Every way to put A, B or nothing in the squares of six tiny grids, with 12 lists each, partly made
  by `add` and `ban`: 149,688 states. No word of a complete fill was lost. On the five grids of one
  part, the candidates and the named dead end matched a model of the order that NOTES.md gives.
- A search that drove the command with English words, through about 300,000 uses of `place`, `lock`,
  `unlock` and `undo`. It found the same 8,300 fills of two grids as an independent search.
- The ticket's "as before, and as quickly": against the build from before locks (1411933), 41,500
  commands on test/large.py's puzzle gave the same output and peak memory, and times within 3%.
- Long sessions: 20,000 letters entered and undone, with no growth in memory, and a history of a
  million steps. Sorted, reversed and repeated lists, and 1,600 parts that are nearly all dead ends.
- About 33,000 letters and digits, each entered as it's shown, in the other case and decomposed.
- Other common layouts of lists and grids, files joined together, a terminal, closed or full
  standard streams, and odd file names and arguments.

### For the owner to decide
Each of these follows README.md or NOTES.md, but could hurt a user.

8. **Leaving a dead end by `erase`, and not by `undo`, keeps about 2 MB each time.** On
   test/large.py's puzzle, which loads in 125 MB, enter Q at 1 1 and 1 2, and then repeat
   `enter 1 3 q` and `erase 1 3`. 200 rounds peaked at 490 MB and 1,000 at 2.2 GB. With `undo` in
   place of `erase`, it stayed at 125 MB. README.md says that a step keeps the sets that changed, but
   its figure for 1,000 small edits, a quarter more memory, comes from edits that meet no dead end.
   A program that tries letters and erases them would run out. Should such steps be made smaller?
9. **A command drops all that follows a `;` without warning, even another command.**
   `place 1A emu; lock 1A` places EMU and locks nothing, so a later `clear 1A all` takes the entry.
   `ban cat; ban dog` leaves DOG on offer. The exit code is 0. Should a WORD's score have to be
   empty or a number?
10. **In a list, that rule can hide words.** `cat;dog;emu` gives only CAT, and `50;cat` gives only
    the word 50. Joining two scored lists, when the first has no final line break, makes a line like
    `dog;25emu;30`, and EMU is lost. Any `;` also turns off the check for scores, so `cat,50;pet`
    gives CAT50. Should a list be refused if what follows a line's first `;` has a letter, up to any
    second `;`?
11. **Two grids in one file load as one tall grid,** if they're equally wide, since the blank line
    between them is skipped. Their down slots are joined. A size line is a row too, if it fits, as
    `3x3` does above a 3×3 grid. Should a blank line between rows be refused?
12. **A few characters take a square that a user wouldn't expect.** `Qurʾan`, with U+02BE, is the
    six-letter QURʾAN, though `'`, `’` and `ʼ` are left out. The Greek `καΐκι` becomes ΚΑΐΚΙ, and no
    capital matches its ΐ: Ϊ makes a dead end, and Ϊ with an accent is refused.

## Since those reviews
The owner's ticket settled points 1, 2, 5, 8, 9, 10 and 11, and README.md says what holds now.
Points 3, 4, 6, 7 and 12 are still open. So are two asides: `cat,50;pet` gives CAT50 (10), and a
size line such as `3x3` is read as a row if it fits (11).
