// When a mouse is told that holes have cut it off, and what it can do then.
import server/scenarios
import ./program {
  answers_to, hints_to_win_after, lost_on, opening_position, play, position_in, times, with_program,
}

const told_cut_off =
  "Holes have cut you off, so no bite can free the lion. Type retry or undo to go back.\n"

test "a mouse that's cut off is told so on every turn, until it goes back" with scenarios {
  set_time_limit(120s)
  with_program(() => {
    shown = answers_to("--side mouse", ["d4 d5", "d5 d4", "hint", "pass", "retry"], seed: 5)
    expect shown[0].ends_with("\nThe mouse is at d4, with 12 turns left before dawn.\n")
    expect shown[1].ends_with("The mouse is at d5, with 11 turns left before dawn.\n{told_cut_off}")
    expect shown[2] == "Try: pass\n"
    expect shown[3].ends_with("The mouse is at d5, with 10 turns left before dawn.\n{told_cut_off}")
    expect shown[4] == "Taken back: pass\nTaken back: d5 d4\n{position_in(shown[0])}"
  })
}

test "a mouse can be cut off on a stake, or on the lion" with scenarios {
  (typed, last) = each(
    (["run e2", "run f1"] + times(3, "g1 f1") + times(3, "g1 g2"), "g1, with 8"),
    (times(3, "d3 c3") + times(3, "d3 d2") + times(3, "d3 d4") + times(3, "d3 e3"), "d3, with 4"),
  )

  with_program(() => {
    output = play("--side mouse --level easy", typed, seed: 5)
    expect output.contains("\nThe mouse is at {last} turns left before dawn.\n{told_cut_off}")
    expect output.count(told_cut_off) == 1
  })
}

test "a mouse that's cut off can see the seam and undo, but can't cross the hole" with scenarios {
  with_program(() => {
    typed = ["d4 d5", "d5 d4", "seam", "run d4", "d5 d4", "undo"]
    shown = answers_to("--side mouse --level hard", typed, seed: 5)
    expect shown[1].ends_with(told_cut_off)
    expect shown[2].contains("The weakest seam (= and H): ") and not shown[2].contains(told_cut_off)
    expect shown[3] == "You can't reach d4 by running along two cords.\n"
    expect shown[4] == "There's only a hole at d4-d5.\n"
    expect shown[5] == "Taken back: d5 d4\n{position_in(shown[0])}"
    expect shown[5].ends_with("The mouse is at d4, with 10 turns left before dawn.\n")
  })
}

test "a mouse that's cut off isn't told so at dawn, but is again after an undo" with scenarios {
  set_time_limit(120s)
  with_program(() => {
    typed = ["d4 d5", "d5 d4"] + times(9, "pass") + ["moves", "undo"]
    shown = answers_to("--side mouse --level hard", typed, seed: 5)
    expect shown[10].contains("Dawn breaks.") and not shown[10].contains(told_cut_off)
    expect shown[10].ends_with(lost_on("2, d5 d4", "e4 e3"))
    expect shown[11].lines().size == 11 and shown[11].ends_with("\n11. pass\n")
    expect shown[12] == "Taken back: pass\n{position_in(shown[9])}"
    expect shown[12].ends_with("The mouse is at d5, with 1 turn left before dawn.\n{told_cut_off}")
  })
}

test "a stake that starts out loose doesn't cut the mouse off" with scenarios {
  set_time_limit(120s)
  with_program(() => {
    options = "--side mouse --level hard"
    opening = """
           a       b       c       d       e       f       g
       1   o---2---o---1---o---2---o---2---o       o---3---#
           |       |       |       |       |       |       |
           3       2       1       2       3       2       3
           |       |       |       |       |       |       |
       2   #---4---o---2---o---2---o---2---o       o---3---o
           |       |       |       |       |
           3       1       3       4       4
           |       |       |       |       |
       3   o---3---o---4---L---4--(L)--4---L---3---o---2---o
           |       |       |       | <:3~  |       |       |
           3       2       4       4       4       3       1
           |       |       |       |       |       |       |
       4   o---1---o---2---o---2---o---1---o---1---o       o
           |       |       |               |       |       |
           4       2       1               1       3       3
           |       |       |               |       |       |
       5   #---4---o---1---o---1---o---2---o---3---#---3---o

      The weakest seam has 15 strands, and the lion's strength is 12.
      The mouse is at d3, with 10 turns left before dawn.
      """
    expect opening_position(options, seed: 2619) == "\n{opening}\n"

    hints = hints_to_win_after(options, [], seed: 2619)
    expect hints.size == 10 and hints[0] == "c2 b2" and hints[9] == "c1 d1"
  })
}
