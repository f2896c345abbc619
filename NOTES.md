# Notes

## Open questions about the spec
None.

## Rules that must always hold
A puzzle's words are the listed ones, plus those added, less those banned. Fills and candidates are
made of those.

1. A word that belongs to some valid complete fill is never removed.
2. No candidate is left that conflicts with an entered letter, that has a letter which a crossing
   slot can't match, or that's another slot's only remaining choice.
3. No word is missing without one of those reasons, so erasing a letter brings back the words that
   only it had ruled out. That holds at a dead end too, and a part of the grid is emptied only if it
   can't keep words along with the parts that do.
4. A slot is reported as a dead end exactly when it has no candidates.
5. One undo takes back one whole command. It restores precisely the previous letters, words, bans
   and candidates, however many steps back it goes, even from a dead end, and whatever is
   locked.
6. A command that's refused changes none of those, nor the locks or the history. So a `place` that's
   refused for a lock adds no word.
7. A line without `;` that ends in a comma or space and a number never becomes a word, whether it's
   in a list or is a command's WORD.
8. A character is the same letter, or is no letter, whether it's listed, given in the grid, entered
   or part of a command's WORD.
9. A dead end doesn't stop the ripple. An empty slot offers no letter to its crossings, so every
   slot that's connected to it empties too.
10. When separate parts compete for a word, the letters and the puzzle's words alone decide which is
    emptied, whatever order they came in. So it may not be the part that was edited last. With
    `..#..` and the words AT and TO, an A in both slots makes 2A the dead end, even if 1A's came
    second.
11. Case doesn't depend on the language.
12. Every slot has exactly the candidates that a new session would give it for the present letters
    and the puzzle's words. So a banned word is never offered, and lifting its ban brings back all
    that the ban ruled out.
13. Adding or banning in one puzzle never affects another that shares its list.
14. No command but `undo` empties or replaces a letter of a locked slot, whether by its square, its
    slot or a crossing slot.
15. Locks never affect which words are candidates, or which dead end is named.
16. No letter other than a digit is dropped from a list's line or a command's WORD, unless it comes
    after a second `;`.
17. A grid's rows are never shifted or joined without warning.
18. The history's memory grows no faster than its number of steps, and not with the size of the list.

## Other rules
- A slot is a run of two or more open squares. A square in no slot can hold a letter, to no effect.
- A letter is one letter of any alphabet, or a digit, apart from those that README.md names. Case is
  ignored, but accents aren't. A mark that doesn't join its letter into one character is refused,
  and so is a character that Unicode's NFC splits into a letter and such a mark. Characters that NFC
  makes the same are one letter. An accent joins a full-width letter as it does the ordinary one.
- Spaces and `- ' ’ ʻ ʼ . , ! ?` are left out of a listed phrase. Any other sign makes the whole
  list be refused, with its line number, since dropping it could invent a word. Full-width spaces
  and punctuation are signs.
- A line that ends in a number which may be a score is refused for that, even if it has a sign too.
- A line ends in LF or CR LF. A word list with another kind of line break inside a line, such as a
  lone CR, is refused, even if the break comes after a `;` or two, where it would hide the words
  after it.
- A score may have any sign, and the digits of any script.
- Entries that come to the same letters are one word. A list's blank lines are skipped.
- In a grid, a line of only spaces or tabs is blank, and a tab isn't the same indent as any spaces.
- Letters that are given in the grid can be erased or written over, but not undone.
- Every accepted `enter`, `erase`, `place`, `clear`, `add` or `ban` is one step for undo, even if it
  changed nothing. There's no limit on the history, and no redo.
- A word that's both banned and the wrong length for its slot is refused for its length, since `add`
  wouldn't help.
- A `place` whose word is banned or the wrong length is refused for that, even if a lock is in the
  way too.
- A plain `clear` is refused only for a letter that it would empty. So a locked crossing slot stops
  it if that slot is partly filled and has a letter in the shared square, but not if it's full.
- A lock keeps the letters that are given in the grid too, and those entered after it was set.
- Undo never locks or unlocks a slot.
- A word that was added and then banned shows in `changes` only as banned.
- The dead end that's called the first is the one that ran out first, of those that stay empty.
  Letters are applied first, and then the slots take turns in the order that `show` lists them.
  If parts compete for words and no slot that ran out stays empty, it's the one that a ripple from
  all the puzzle's words empties first, or failing that, the first that `show` lists.
- Letters can still be entered and erased at a dead end. Entering one in an empty square keeps the
  first dead end, if that slot stays empty. Erasing or writing over a letter works the candidates
  out afresh, so the first may then change.
- `place`, `clear`, `add` and `ban` work at a dead end too. One that changes no letter, word or ban
  keeps the first dead end. After any other, it's named as a new session would name it, even if
  `place` only filled empty squares. Banning a word that was neither listed, added nor banned counts
  as a change.
- In a grid of several parts, entering a letter can give words back: if it kills one part, the
  others regain that part's only choices.
