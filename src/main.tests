// These tests run the real main on a simulated machine.
import server/scenarios { run_command }

fn with_program(scene: fn()) { scenarios.run(main, autostart: false, scene) }

// Plays seed 3, and returns what's printed.
fn play(options: Str, input: Str) -> Text {
  finished = run_command("--seed 3 {options}", input: input)
  expect finished.exit_code == 0 and finished.stderr == ""
  finished.stdout
}

test "a mouse that only waits loses at dawn" with scenarios {
  with_program(() => {
    output = play("--side mouse --level hard", "pass\n".repeat(20))
    expect output.contains("with 11 turns left before dawn")
    expect output.count("The mouse waits.") == 11
    expect output.contains("The seam that held") and output.ends_with("You lose.\n")
  })
}

test "a hunter who only waits loses the lion" with scenarios {
  with_program(() => {
    output = play("--side hunter", "pass\n".repeat(20))
    expect output.contains("The seam that tore") and output.ends_with("You lose.\n")
  })
}

test "the player is asked for a side until they name one" with scenarios {
  with_program(() => {
    output = play("", "lion\n Hunter\r\n")
    expect output.count("the mouse or the hunter?") == 2
    expect output.contains("--seed 3 --side hunter --level normal")
  })
}

test "quitting, or the end of the input, ends the game with no winner" with scenarios {
  with_program(() => {
    expect play("--side mouse", "quit\npass\n") == play("--side mouse", "")
    expect play("--side mouse", "").ends_with("You slip away into the night.\n")
    expect play("", "").ends_with("the mouse or the hunter?\n")
  })
}

// Returns all that's printed from the mouse's first bite on.
fn after_first_bite(output: Str) -> Text {
  output.cut_text("The mouse, at").1 else panic("the mouse hasn't bitten")
}

test "mistakes, refused moves and questions cost nothing" with scenarios {
  with_program(() => {
    output =
      play("--side mouse", "roar\n\nz9 z8\na1 c3\na1 a2\na1-a2 b1-b2\nseam\nhint\nhelp\nc3 c2\n")
    expect output.contains("I don't understand that.")
    expect output.contains("The knots go from a1 to g5.")
    expect output.contains("No cord joins a1 to c3.")
    expect output.contains("You can't reach a1")
    expect output.contains("A mouse can't mend.")
    expect output.contains("The weakest seam (= and H): ") and output.contains("Try: ")
    expect after_first_bite(output) == after_first_bite(play("--side mouse", "c3 c2\n"))
  })
}

test "the hunter can't move the mouse" with scenarios {
  with_program(() => {
    output = play("--side hunter", "c3 c2\nrun c3\n")
    expect output.count("A hunter names two cords") == 2
    expect output.count("The mouse, at") == 1
  })
}

test "a wrong option is refused" with scenarios {
  with_program(() => {
    for arguments in ["--side lion", "--seed -1", "--seed 18446744073709551616", "--level 3"] {
      expect run_command(arguments).exit_code == 2
    }
  })
}
