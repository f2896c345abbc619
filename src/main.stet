// crossfill GRID WORDS
//
// Loads a puzzle, and then answers a command from each line of standard input.
import cli
import crossfill { Grid, Puzzle, WordList }
import io
import system
import ./session

// Shows which words still fit a crossword's slots as you enter letters. Type help for the commands.
data Options {
  grid: cli.File,   // a line for each row, of # for a block, . for an empty square, or a letter
  words: cli.File,  // a word on each line
}

Options is cli.Cli { grid as "GRID", words as "WORDS" }

type BadFile { message: Text }

// Some editors begin a file with a byte-order mark.
fn read_file(file: cli.File) -> Text { io.read_text(file.path()).trim_prefix("\u{feff}") }

fn load(options: Options) -> Puzzle {
  grid_text = read_file(options.grid)
  grid = Grid.parse(grid_text) catch e { fail BadFile { message: "in the grid, {e}" } }
  words_text = read_file(options.words)
  words = WordList.parse(words_text) catch e { fail BadFile { message: "in the word list, {e}" } }
  Puzzle.new(grid, words)
}

// A mistaken command is reported and skipped, since a typo shouldn't cost the user their work.
// Returns false if there was one.
fn converse(take puzzle: Puzzle) -> Bool {
  var input = io.stdin(), line_number = 0, is_clean = true
  io.write_stdout(session.status(puzzle))
  while input.read_line() is some(line) {
    line_number += 1
    {
      command = session.parse(line) else continue
      if command is :quit { break }
      io.write_stdout(session.respond(edit puzzle, command))
    } catch session.Mistake(mistake) {
      io.print_error("crossfill: line {line_number}: {mistake.message}")
      is_clean = false
    }
  }

  is_clean
}

fn main() -> u8 {
  options = cli.read<Options>("crossfill") catch e { return cli.report(e) }
  is_clean = converse(load(options)) catch e {
    return match e {
      BadFile(bad) => io.report(2, "crossfill: {system.unquoted_line(bad.message)}")
      io.Error(failure) => io.report(2, "crossfill: {failure}")
    }
  }

  if is_clean { 0 } else { 1 }
}
