// Helpers for the tests in this folder, which all run the real main on a simulated machine.
import server/scenarios { run_command, start_command }
import ../main

pub fn with_program(scene: fn()) { scenarios.run(main.main, autostart: false, scene) }

// Types the lines and ends the input. Returns all that's printed.
pub fn play(options: Str, lines: [Str], seed: u64 = 3) -> Text {
  finished = run_command("--seed {seed} {options}", input: as_input(lines))
  expect finished.exit_code == 0 and finished.stderr == ""
  finished.stdout
}

// Returns what's printed in answer to each of the lines, up to the next question.
pub fn answers_to(options: Str, lines: [Str], seed: u64) -> List<Text> {
  var parts = List<Text>()
  for line in play(options, lines, seed).lines() {
    if line.starts_with("Your move, ") or line == "Type retry, undo, moves or quit:" {
      parts.push("")
    } else if not parts.is_empty() {
      parts[parts.size - 1].add("{line}\n")
    }
  }

  parts
}

// Types the lines, and then asks for each hint and plays it. The input is never closed, so the
// program has to end by itself. Returns the hints that it took.
pub fn hints_to_win_after(options: Str, lines: [Str], seed: u64) -> List<Text> {
  program = start_command("--seed {seed} {options}")
  program.type_text(as_input(lines))
  var hints = List<Text>()
  while program.wait_for_exit(1s) is none {
    program.type_text("hint\n")
    expect program.wait_for_exit(1s) is none
    [.., tried, _] = program.stdout().lines()[..] else panic("nothing was printed")
    hint = tried.strip_prefix("Try: ") else panic("no hint was given")
    program.type_text("{hint}\n")
    hints.push(hint)
  }

  expect program.exit_code() == 0 and program.stdout().ends_with("\nYou win.\n")
  hints
}

pub fn times(count: Size, line: Str) -> List<Str> { List.filled(count, line) }

// Returns what's printed before the player is told where a lost game turned.
pub fn up_to_turning_point(output: Str) -> Text {
  output.cut_text("The game turned on your move ").0
}

pub fn opening_position(options: Str, seed: u64) -> Text { position_in(play(options, [], seed)) }

// Returns the first position that's shown, with the blank line before it.
pub fn position_in(output: Str) -> Text {
  start = output.find_bytes("\n     a       b") else panic("no position is shown")
  output[start..].cut_text("Your move, ").0
}

// Returns how a loss ends. `move` is the turning point's number and move, as in "4, pass".
pub fn lost_on(move: Str, hint: Str) -> Text {
  "You lose.\nThe game turned on your move {move}.\n"
    + "Following the hints from there, starting with {hint}, would have won.\n"
}

fn as_input(lines: [Str]) -> Text { lines.map(line => "{line}\n").join("") }
