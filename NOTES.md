# Notes

## Open questions about the spec
None.

## Rules that must always hold
A puzzle's words are the listed ones, plus those added, less those banned. Fills and candidates are
made of those.

1. A word that belongs to some valid complete fill is never removed.
2. No candidate is left that conflicts with an entered letter, that has a letter which a crossing
   slot can't match, or that's another slot's only remaining choice. That holds at a dead end too,
   where an empty slot matches no letter, so every slot that's connected to it empties.
3. Every slot has exactly the candidates that a new session would give it for the present letters
   and the puzzle's words, whatever order they came in, and none of those words is missing without a
   reason from rule 2. So a banned word is never offered, and erasing a letter or lifting a ban
   brings back all that only it had ruled out. That holds at a dead end too, and a part of the grid
   is emptied only if it can't keep words along with the parts that do.
4. A slot is reported as a dead end exactly when it has no candidates.
5. One undo takes back one whole command. It restores precisely the previous letters, words, bans
   and candidates, however many steps back it goes, even from a dead end, and whatever is locked.
6. A command that's refused changes none of those, nor the locks or the history. So a `place` that's
   refused for a lock adds no word.
7. No command but `undo` empties or replaces a letter of a locked slot, whether by its square, its
   slot or a crossing slot. Locks never affect the candidates, or which dead end is named.
8. In a list's line or a command's WORD, a line without `;` that ends in a comma or space and a
   number never becomes a word, and no letter other than a digit is dropped, unless it comes after a
   second `;`.
9. A character is the same letter, or is no letter, whatever the language, and whether it's listed,
   given in the grid, entered or part of a command's WORD.
10. A grid's rows are never shifted or joined without warning.
11. Adding or banning in one puzzle never affects another that shares its list.
12. The history's memory grows no faster than its number of steps, and not with the size of the
    list.

## Other rules
These are the ones that neither SPEC.md nor README.md gives.

**Reading**
- A line ends in LF or CR LF. A word list with another kind of line break inside a line, such as a
  lone CR, is refused, even if the break comes after a `;` or two, where it would hide the words
  after it.
- The command ignores a byte-order mark at the start of either file.
- Characters that Unicode's NFC makes the same are one letter, and an accent joins a full-width
  letter as it does the ordinary one. Full-width spaces and punctuation are signs.
- A score may have any sign, and the digits of any script.
- A line that ends in a number which may be a score is refused for that, even if it has a sign too.
- In a grid, a line of only spaces or tabs is blank, and a tab isn't the same indent as any spaces.

**Edits**
- A square in no slot can hold a letter, to no effect.
- A `place` with several faults is refused first for its word's length, since `add` wouldn't help
  with that, then for a ban, and only then for a lock.

**Dead ends**
- The dead end that's called the first is the one that ran out first, of those that stay empty.
  Letters are applied first, and then the slots take turns in the order that `show` lists them.
  If parts compete for words and no slot that ran out stays empty, it's the one that a ripple from
  all the puzzle's words empties first, or failing that, the first that `show` lists.
- Every edit works at a dead end. One that changes no letter, word or ban keeps the first dead end,
  and so does entering a letter in an empty square, if that slot stays empty. After an erase, an
  overwrite or any other change, it's named as a new session would name it, even if `place` only
  filled empty squares. Banning a word that was neither listed, added nor banned counts as a change.
- When separate parts compete for a word, the one that's emptied may not be the one that was edited
  last. With `..#..` and the words AT and TO, an A in both slots makes 2A the dead end, even if 1A's
  came second.
- In a grid of several parts, entering a letter can give words back: if it kills one part, the
  others regain that part's only choices.
