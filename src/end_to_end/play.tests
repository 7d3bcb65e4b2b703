// Playing a game: choosing a side, moving, making mistakes and reaching the end.
import server/scenarios { run_command }
import ../story
import ./program {
  answers_to, answers_to, play, position_in, times, up_to_turning_point, with_program,
}

// Returns all that's printed from the mouse's first bite on.
fn after_first_bite(output: Str) -> Text {
  output.cut_text("The mouse, at").1 else panic("the mouse hasn't bitten")
}

test "the player is asked for a side until they name one" with scenarios {
  with_program(() => {
    output = play("", ["lion", " Hunter\r"])
    expect output.count("the mouse or the hunter?") == 2
    expect output.contains("--seed 3 --side hunter --level normal")
  })
}

test "a side can be named by its first letter" with scenarios {
  with_program(() => {
    expect play("", ["h"]) == play("", ["hunter"])
    expect play("", ["m"]) == play("", ["mouse"])
    expect play("", ["q", "mouse"]) == play("", [])
  })
}

test "a run moves the mouse, and uses up its turn" with scenarios {
  with_program(() => {
    output = play("--level hard", ["m", "run b3", "run a2"])
    expect output.contains("The mouse runs to b3.")
    expect output.contains("The mouse is at a2, with 9 turns left")
  })
}

test "mistakes, refused moves and questions cost nothing" with scenarios {
  with_program(() => {
    output = play("--side mouse", [
      "roar", "", "z9 z8", "a1 c3", "a1 a2", "a1-a2 b1-b2", "seam", "hint", "help", "c3 c2",
    ])
    expect output.contains("I don't understand that.")
    expect output.contains("The knots go from a1 to g5.")
    expect output.contains("No cord joins a1 to c3.")
    expect output.contains("You can't reach a1")
    expect output.contains("A mouse can't mend.")
    expect output.contains("The weakest seam (= and H): ") and output.contains("Try: ")
    expect after_first_bite(output) == after_first_bite(play("--side mouse", ["c3 c2"]))
  })
}

test "a line that's nearly a command isn't understood, and an empty one is ignored" with scenarios {
  with_program(() => {
    typed = ["retry", "retry 2", "moves 1", "run e3 e4", "e3e4", "", "moves"]
    shown = answers_to("--side hunter --level easy", typed, seed: 40)
    expect shown[0] == "The hints can still win from here.\n"
    for answer in shown[1..5] {
      expect answer == "I don't understand that. Type help to see the commands.\n"
    }

    expect shown[5] == "" and shown[6] == "1. e2 f2\n"
  })
}

test "a tab, a carriage return and a missing final newline make no difference" with scenarios {
  with_program(() => {
    finished = run_command("--seed 5 --side mouse", input: "e3\te4\r\ne4 f4")
    expect finished.exit_code == 0 and finished.stderr == ""
    expect finished.stdout == play("--side mouse", ["e3 e4", "e4 f4"], seed: 5)
  })
}

test "each refused mend is explained, and costs nothing" with scenarios {
  with_program(() => {
    refusals = [
      ("a1-b1 a1-b1", "The strand has to go to a different cord."),
      ("a1-b1 c1-c2", "There's only a hole at c1-c2."),
      ("a1-b1 b3-c3", "The mouse is at one end of b3-c3, and would bite you."),
      ("d1-e1 a1-b1", "You can't take the last strand of d1-e1."),
      ("a1-b1 a1-a2", "The knots of a1-a2 can't hold more than 4 strands."),
    ]
    typed = refusals.map(((line, _)) => line)
    answers = refusals.map(((_, answer)) => "{answer}\n{story.prompt(:hunter)}\n").join("")
    expect play("--side hunter", typed + ["pass"])
      == play("--side hunter", ["pass"]).replace("The hunter waits.", "{answers}The hunter waits.")
  })
}

test "the hunter can't move the mouse" with scenarios {
  with_program(() => {
    output = play("--side hunter", ["c3 c2", "run c3"])
    expect output.count("A hunter names two cords") == 2
    expect output.count("The mouse, at") == 1
  })
}

test "a mouse that only waits loses at dawn" with scenarios {
  with_program(() => {
    output = up_to_turning_point(play("--side mouse --level hard", times(20, "pass")))
    expect output.contains("with 11 turns left before dawn")
    expect output.count("The mouse waits.") == 11
    expect output.contains("The seam that held") and output.ends_with("You lose.\n")
  })
}

test "a hunter who only waits loses the lion" with scenarios {
  with_program(() => {
    output = up_to_turning_point(play("--side hunter", times(20, "pass")))
    expect output.contains("The seam that tore") and output.ends_with("You lose.\n")
  })
}

test "a hunter who borrows rope that the net can't spare loses at once" with scenarios {
  with_program(() => {
    output = up_to_turning_point(play("--side hunter", ["pass", "pass", "e3-f3 a1-b1", "pass"]))
    expect output.contains("The hunter takes a strand from e3-f3, and adds it to a1-b1.")
    expect output.count("The mouse, at") == 3 and output.count("The hunter waits.") == 2
    expect output.contains("The seam that tore")
    expect output.ends_with("has 18 strands, and the lion's strength is 19.\nYou lose.\n")
  })
}

test "a borrowed strand is tied in its new place before the lion bursts free" with scenarios {
  with_program(() => {
    typed = ["pass", "pass", "a1-b1 a1-a2"]
    output = up_to_turning_point(play("--side hunter --level easy", typed, seed: 40))
    expect output.contains("The hunter takes a strand from a1-b1, and adds it to a1-a2.")
    expect output.count("The mouse, at") == 3
    expect output.ends_with("has 21 strands, and the lion's strength is 22.\nYou lose.\n")
  })
}

test "quitting, or the end of the input, ends the game with no winner" with scenarios {
  with_program(() => {
    expect play("--side mouse", ["quit", "pass"]) == play("--side mouse", [])
    expect play("--side mouse", []).ends_with("You slip away into the night.\n")
    expect play("", ["quit", "mouse"]) == play("", [])
    expect play("", []).ends_with("the mouse or the hunter?\n")
  })
}
