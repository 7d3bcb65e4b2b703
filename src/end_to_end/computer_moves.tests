// The computer's choices, as an opponent and as hints.
import server/scenarios
import ../story
import ./program { answers_to, play, times, up_to_turning_point, with_program }

fn hunter_replies(output: Str) -> List<Text> {
  output.lines().filter(line => line.starts_with("The hunter ")).map(line => "{line}")
}

fn told_mend(mend: Str) -> Text {
  "The hunter takes a strand from {mend[..5]}, and adds it to {mend[6..]}."
}

test "a hunter's hint stops the mouse's last bite" with scenarios {
  with_program(() => {
    typed = ["pass", "pass", "c3-d3 f1-g1", "c3-d3 b2-c2", "d3-e3 a5-b5", "hint", "a1-a2 d1-d2"]
    output = play("--side hunter --level easy", typed, seed: 72)
    expect output.contains("Try: a1-a2 d1-d2\n") and output.contains("Dawn breaks.")
    expect output.ends_with("has 18 strands, and the lion's strength is 18.\nYou win.\n")
  })
}

test "a hunter's hint stops a freeing bite before the last turn too" with scenarios {
  with_program(() => {
    typed = [
      "pass", "pass", "c3-d3 b2-c2", "c3-d3 b2-c2", "c3-d3 e3-f3", "d3-e3 b1-c1", "hint",
      "a1-a2 c2-c3",
    ]
    (before, after) = play("--side hunter --level easy", typed, seed: 82).cut_text("Try: ")
    expect before.ends_with("with 2 turns left before dawn.\n{story.prompt(:hunter)}\n")
    expect after is some(rest)
      and rest.starts_with("a1-a2 c2-c3\n")
      and rest.contains("gnaws c2-c3 down to 3.")
      and rest.contains("with 1 turn left before dawn.")
  })
}

test "the computer hunter keeps to his plan until only another mend would hold" with scenarios {
  with_program(() => {
    typed = ["c4 c5"] + times(3, "b4 c4") + times(4, "b3 c3") + times(3, "c2 c3")
    output = play("--side mouse --level hard", typed, seed: 17)
    mends = [
      "c3-d3 f1-g1",
      "c3-d3 f2-g2",
      "d3-e3 b1-c1",
      "d3-e3 c5-d5",
      "d3-e3 f3-f4",
      "a5-b5 c5-d5",
      "a5-b5 d4-d5",
      "a4-a5 f2-g2",
      "a3-a4 c5-d5",
      "a3-a4 d4-d5",
      "a1-a2 c1-d1",
    ]
    expect hunter_replies(output) == mends.map(mend => told_mend(mend))
    expect output.contains("The mouse is at d3, with 12 turns left")
  })
}

test "the computer hunter takes the mend that leaves the strongest seam" with scenarios {
  with_program(() => {
    typed = ["e4 f4"] + times(4, "e3 f3") + times(2, "e4 e5") + times(3, "e2 f2")
    output = play("--side mouse --level hard", typed + ["e1 e2", "c1 b1"], seed: 85)
    expect output.cut_text("gnaws e1-e2 down to 1.\n").1 is some(rest)
      and rest.starts_with(told_mend("a1-b1 b4-c4"))
      and rest.contains("has 20 strands, and the lion's strength is 19.\nThe mouse is at e1")
      and rest.contains("gnaws b1-c1 down to 3.")
      and not rest.contains("The seam that tore")
    expect output.contains("The mouse is at d3, with 13 turns left")
  })
}

test "a hunter who can't stop the next bite is still given the search's mend" with scenarios {
  with_program(() => {
    typed = ["pass", "pass", "c3-d3 e4-e5", "hint", "c3-d3 a2-b2"]
    output = up_to_turning_point(play("--side hunter --level easy", typed, seed: 40))
    expect output.contains("Try: c3-d3 a2-b2\n")
    expect output.contains("to a2-b2.\nThe mouse, at f3, gnaws right through f3-g3.\n")
    expect output.ends_with("You lose.\n")
  })
}

test "a hint gives a sure bite that the search misses, and retry leaves that game alone"
    with scenarios {
  with_program(() => {
    typed = ["e2 f2", "f1 e1", "e2 e1"] + times(3, "e3 f3") + times(2, "e3 e4") + ["e4 e3"]
    played = typed + ["hint", "retry", "c4 c3", "hint", "b3 c3"]
    shown = answers_to("--side mouse --level hard", played, seed: 43)
    expect shown[8].ends_with("with 2 turns left before dawn.\n")
    expect shown[9] == "Try: c4 c3\n" and shown[10] == "The hints can still win from here.\n"
    expect shown[12] == "Try: b3 c3\n"
    expect shown[13].contains("he bursts free!") and shown[13].ends_with("\nYou win.\n")
  })
}

test "the computer mouse bites from the end of a cord that leaves no mend to hold" with scenarios {
  with_program(() => {
    played = ["pass", "pass", "c3-d3 f3-g3", "hint", "c3-d3 a3-b3"]
    shown = answers_to("--side hunter --level easy", played, seed: 76)
    expect shown[2].contains("\nThe mouse, at f5, gnaws right through e5-f5.\n")
    expect shown[3] == "Try: c3-d3 a3-b3\n"
    expect shown[4].count("The mouse, at") == 1 and shown[4].contains("he bursts free!")
    expect shown[4].contains("You lose.\nThe game turned on your move 2, pass.\n")
  })
}

test "of several sure bites, the computer mouse takes the first in alphabetical order"
    with scenarios {
  with_program(() => {
    typed = times(2, "a5-b5 e4-f4")
      + ["pass", "c3-d3 b2-c2", "pass", "c3-d3 c4-c5", "d3-e3 b1-c1", "d3-e3 b3-b4", "d3-e3 b2-c2"]
    shown = answers_to("--side hunter --level hard", typed, seed: 92)
    expect shown[8].contains("\nThe mouse, at a1, gnaws a1-b1 down to 1.\n")
  })
}
