// The list of moves, `undo`, `retry` and the turning point, in play and after a loss.
import server/scenarios
import ./program {
  answers_to, hints_to_win_after, lost_on, opening_position, play, position_in, times, with_program,
}

test "moves lists what was played as a hint spells it, and nothing else" with scenarios {
  with_program(() => {
    typed = ["moves", "GNAW e3 to e4", "hint", "a1 a2", "e4 f4", "moves", "run to f4", "moves"]
    shown = answers_to("--side mouse", typed, seed: 5)
    expect shown[0] == "No moves yet.\n"
    expect shown[5] == "1. e3 e4 / c3-d3 d4-e4\n2. e4 f4 / d4-d5 e3-f3\n"
    expect shown[7].starts_with("{shown[5]}3. run f4 / ")
  })
}

test "a hunter's list of moves ends with the mouse's" with scenarios {
  with_program(() => {
    shown = answers_to("--side hunter --level easy", ["moves", "pass", "moves"], seed: 40)
    expect shown[0] == "1. e2 f2\n"
    expect shown[2] == "1. e2 f2 / pass\n2. f3 f2\n"
  })
}

test "undo takes back moves and their replies, or else changes nothing" with scenarios {
  with_program(() => {
    played = ["undo", "GNAW e3 to e4", "hint", "a1 a2", "e4 f4"]
    refused = ["undo 3", "undo 99999999999999999999", "undo 0", "undo two"]
    taken = ["undo", "moves", "e4 f4", "undo 2", "moves", "undo"]
    shown = answers_to("--side mouse", played[..] + refused + taken, seed: 5)
    expect shown[0] == "There's no move to take back.\n"
    expect shown[5] == "You haven't made that many moves.\n" and shown[6] == shown[5]
    expect shown[7] == "I don't understand that. Type help to see the commands.\n"
    expect shown[8] == shown[7]
    expect shown[9].starts_with("Taken back: e4 f4\n\n")
    expect shown[9].contains("The weakest seam has 25 strands")
    expect shown[9].ends_with("The mouse is at e3, with 12 turns left before dawn.\n")
    expect shown[10] == "1. e3 e4 / c3-d3 d4-e4\n"
    expect shown[11] == shown[4]
    expect shown[12]
      == "Taken back: e4 f4\nTaken back: e3 e4\n{opening_position("--side mouse", seed: 5)}"
    expect shown[12].ends_with("with 13 turns left before dawn.\n")
    expect shown[13] == "No moves yet.\n" and shown[14] == shown[0]
  })
}

test "a hunter can't take back the mouse's opening move" with scenarios {
  with_program(() => {
    options = "--side hunter --level easy"
    shown = answers_to(options, ["undo 2", "pass", "undo 2", "undo", "undo", "moves"], seed: 40)
    expect shown[0] == "There's no move to take back.\n" and shown[4] == shown[0]
    expect shown[2] == "You haven't made that many moves.\n"
    expect shown[3] == "Taken back: pass\n{opening_position(options, seed: 40)}"
    expect shown[5] == "1. e2 f2\n"
  })
}

test "retry rescues a mouse that's cut off, and leaves a winnable game alone" with scenarios {
  set_time_limit(120s)
  with_program(() => {
    played = ["e3 e4", "e4 f4", "c4 c5", "d3 d4", "retry", "d5 d4", "retry", "hint"]
    shown = answers_to("--side mouse", played, seed: 5)
    expect shown[4] == "The hints can still win from here.\n"
    expect shown[5].starts_with("The mouse, at d5, gnaws right through d4-d5.\n")
    expect shown[6] == "Taken back: d5 d4\n{position_in(shown[3])}"
    expect shown[6].ends_with("The mouse is at d3, with 9 turns left before dawn.\n")
    expect shown[7] == "Try: e3 e4\n"
    expect hints_to_win_after("--side mouse", played, seed: 5).size == 7
  })
}

test "retry finds the latest winnable position, in a game that was lost and regained"
    with scenarios {
  set_time_limit(120s)
  with_program(() => {
    played = ["c2 b2", "c1 b1", "c1 b1", "e1 f1", "e1 f1", "retry", "hint", "undo 2", "retry"]
    options = "--side mouse --level hard"
    shown = answers_to(options, played, seed: 4)
    expect shown[5] == "Taken back: e1 f1\nTaken back: e1 f1\n{position_in(shown[2])}"
    expect shown[5].ends_with("The mouse is at c1, with 9 turns left before dawn.\n")
    expect shown[6] == "Try: c3 b3\n"
    expect shown[8] == "Taken back: c2 b2\n{opening_position(options, seed: 4)}"
    expect shown[8].ends_with("with 12 turns left before dawn.\n")
  })
}

test "a hunter who frees the lion can list his moves, undo one and retry" with scenarios {
  set_time_limit(120s)
  with_program(() => {
    options = "--side hunter --level easy"
    played = ["pass", "pass", "a1-b1 a1-a2", "moves", "undo 4", "undo", "retry"]
    shown = answers_to(options, played, seed: 40)
    expect shown[2].ends_with(lost_on("1, pass", "c3-d3 f2-f3"))
    expect shown[3] == "1. e2 f2 / pass\n2. f3 f2 / pass\n3. f3 f2 / a1-b1 a1-a2\n"
    expect shown[4] == "You haven't made that many moves.\n"
    expect shown[5] == "Taken back: a1-b1 a1-a2\n{position_in(shown[1])}"
    expect shown[5].ends_with("The mouse is at f3, with 4 turns left before dawn.\n")
    expect shown[6] == "Taken back: pass\nTaken back: pass\n{opening_position(options, seed: 40)}"
    expect shown[6].ends_with("The mouse is at e2, with 6 turns left before dawn.\n")

    // One for each turn that is left.
    expect hints_to_win_after(options, played, seed: 40).size == 6
  })
}

test "after a loss, other lines only get the question again, and retry can win" with scenarios {
  set_time_limit(120s)
  with_program(() => {
    lost = ["pass", "pass", "c3-d3 f1-g1", "c3-d3 b2-c2", "d3-e3 a5-b5", "d3-e3 a3-b3", "moves"]
    ignored = ["hint", "pass", "a1-a2 d1-d2", "help", "seam", "", "undo 0", "z9 z8"]
    played = lost[..] + ignored + ["retry", "a1-a2 d1-d2", "moves"]
    shown = answers_to("--side hunter --level easy", played, seed: 72)
    expect shown[5].ends_with(lost_on("6, d3-e3 a3-b3", "a1-a2 d1-d2"))
    expect shown[6].ends_with("\n6. f4 g4 / d3-e3 a3-b3\n7. f2 f1\n")
    expect shown[7..15].all(answer => answer.is_empty())
    expect shown[15] == "Taken back: d3-e3 a3-b3\n{position_in(shown[4])}"
    expect shown[15].ends_with("The mouse is at f4, with 1 turn left before dawn.\n")
    expect shown.size == 17 and shown[16].ends_with("You win.\n")
  })
}

test "a mouse that waits all night is taken back to its last chance" with scenarios {
  set_time_limit(120s)
  with_program(() => {
    played = times(19, "pass") + ["retry", "moves"]
    shown = answers_to("--side mouse --level easy", played, seed: 7)
    expect shown[18].contains("Dawn breaks.") and shown[18].ends_with(lost_on("4, pass", "b3 c3"))
    expect shown[19] == "Taken back: pass\n".repeat(16) + position_in(shown[2])
    expect shown[19].ends_with("with 16 turns left before dawn.\n")
    expect shown[20].lines().size == 3 and shown[20].ends_with("\n3. pass / a4-a5 e2-f2\n")
  })
}

test "the turning point is found afresh for a second loss" with scenarios {
  set_time_limit(120s)
  with_program(() => {
    lost = ["pass", "pass", "c3-d3 f1-g1", "c3-d3 b2-c2", "d3-e3 a5-b5", "d3-e3 a3-b3"]
    other = times(6, "pass")
    options = "--side hunter --level easy"
    alone = answers_to(options, other, seed: 72)
    again = answers_to(options, lost[..] + ["undo 6"] + other, seed: 72)
    expect again[7..] == alone
    expect alone.join("").contains("You lose.\nThe game turned on your move ")
    expect not alone.join("").contains("your move 6, ")
  })
}

test "quitting after a loss, or the end of the input, prints nothing more" with scenarios {
  set_time_limit(120s)
  with_program(() => {
    lost: List<Str> = ["pass", "pass", "a1-b1 a1-a2"]
    typed = each(lost, lost + ["quit", "moves"], lost + ["q", "moves"])
    expect play("--side hunter --level easy", typed, seed: 40)
      .ends_with("{lost_on("1, pass", "c3-d3 f2-f3")}Type retry, undo, moves or quit:\n")
  })
}
