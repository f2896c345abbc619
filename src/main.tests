// Runs the real main on a simulated machine. The helpers are here, and most of the tests are in
// main_tests/, by topic.
import server/scenarios { CommandResult, becomes_true, run_command, start_command }

// What's in the two files that the command is given.
pub data Files { grid: Text, words: Text }

pub const square = Files { grid: "..\n..\n", words: "at\nam\nto\nme\nno\non\nan\n" }
pub const corner = Files { grid: "...\n.##\n.##\n", words: "cat\ncow\ncub\ndog\nden\ndry" }
pub const ring = Files { grid: "...\n.#.\n...\n", words: "cat\ncow\nten\nwin\ndog\nden\ngun\nnet" }
pub const other_ring = Files { ..ring, words: "cat\ncow\nten\nwin\ntan\nwon\ncub\nbun" }
pub const two_parts = Files { grid: "...#...\n", words: "cat\ndog\nemu" }

// The status that `square` starts with.
pub const opening = "20 candidates in 4 slots\n"

pub const bare_score =
  "a score goes after a ';', and a phrase that ends in a number needs a ';' after it"

pub fn letter_in_score(char: Char) -> Text {
  "the score after a ';' can't have the letter '{char}', "
    + "so put each word or command on its own line"
}

// Plays the scene on a machine that has the files as "grid" and "words".
pub fn with_files(files: Files, scene: fn()) {
  disk = [("grid", files.grid.bytes), ("words", files.words.bytes)]
  scenarios.run(main, autostart: false, files: disk, scene)
}

// Runs a whole session. A slash in `commands` ends a line.
pub fn run_session(files: Files, commands: Str) -> CommandResult {
  var outcome = CommandResult { exit_code: -1 }
  with_files(files, () => {
    outcome = run_command("grid words", input: commands.replace("/", "\n"))
  })

  outcome
}

// A session that prints this output, and reports these mistakes.
pub fn printed(output: Str, mistakes: [Str] = []) -> CommandResult {
  CommandResult {
    exit_code: if mistakes.is_empty() { 0 } else { 1 },
    stdout: output,
    stderr: mistakes.map(mistake => "crossfill: {mistake}\n").join(""),
  }
}

// A session that doesn't start.
pub fn refused(message: Str) -> CommandResult {
  CommandResult { exit_code: 2, stderr: "crossfill: {message}\n" }
}

test "help lists the commands" with scenarios {
  outcome = run_session(square, "help")
  expect outcome == printed(outcome.stdout)
  expect outcome.stdout.starts_with(opening) and outcome.stdout.ends_with("stop\n")
}

test "quit stops the session" with scenarios {
  expect run_session(square, "quit/show") == printed(opening)
}

test "each command is answered as it's typed" with scenarios {
  with_files(square, () => {
    process = start_command("grid words")
    process.type_text("enter 1 2 t\n")
    expect becomes_true(1s, () => process.stdout() == "{opening}4 candidates in 4 slots\n")
    process.close_input()
    expect process.wait_for_exit(1s) == 0
  })
}
