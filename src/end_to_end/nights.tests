// Games whose night is set by --turns.
import server/scenarios { run_command }
import ../story
import ./program {
  answers_to, hints_to_win_after, lost_on, opening_position, play, position_in, times, with_program,
}

test "--turns sets the night of the seed's own net, and retry counts by it" with scenarios {
  set_time_limit(120s)
  with_program(() => {
    normal = play("--side mouse", [], seed: 5)
    expect normal.contains("\nThis game is --seed 5 --side mouse --level normal\n")
    expect normal.contains("has 25 strands, and the lion's strength is 22.\n")
    expect normal.contains("The mouse is at d3, with 13 turns left")
    expect play("--side mouse --turns 12", [], seed: 5)
      == normal.replace("--level normal", "--turns 12").replace("13 turns left", "12 turns left")

    played = ["e3 e4", "e4 f4", "c4 c5", "retry"]
    shown = answers_to("--side mouse --turns 12", played, seed: 5)
    expect shown[3] == "Taken back: c4 c5\n{position_in(shown[1])}"
    expect shown[3].ends_with("The mouse is at e4, with 10 turns left before dawn.\n")
    expect answers_to("--side mouse", played, seed: 5)[3] == "The hints can still win from here.\n"
  })
}

test "dawn, the turning point and undo all count by --turns" with scenarios {
  set_time_limit(120s)
  with_program(() => {
    options = "--side mouse --turns 15"
    shown = answers_to(options, times(15, "pass") + ["undo 15"], seed: 5)
    expect shown[13].ends_with("with 1 turn left before dawn.\n")
    expect shown[14].contains("Dawn breaks.") and shown[14].ends_with(lost_on("5, pass", "e4 e3"))
    expect shown[15] == "Taken back: pass\n".repeat(15) + opening_position(options, seed: 5)
    expect shown[15].ends_with("with 15 turns left before dawn.\n")
  })
}

test "a player who's asked for a side can have the longest night" with scenarios {
  set_time_limit(120s)
  with_program(() => {
    output = play("--turns 25", ["mouse", "hint"], seed: 5)
    expect output.starts_with("{story.title}\nWill you be") and output.count(story.title) == 1
    expect output.contains("\nThis game is --seed 5 --side mouse --turns 25\n")
    expect output.contains("with 25 turns left") and output.contains("\nTry: e3 e4\n")
    expect hints_to_win_after("--turns 25", ["mouse"], seed: 5).size == 11
  })
}

test "a hunter can have a short night, of which the mouse's opening is one turn" with scenarios {
  with_program(() => {
    output = play("--side hunter --turns 3", ["pass", "pass"], seed: 40)
    expect output.contains("--turns 3\nThe mouse, at e2, gnaws")
    expect position_in(output).ends_with("with 2 turns left before dawn.\n")
    expect answers_to("--side hunter --turns 3", ["moves"], seed: 40)[0] == "1. e2 f2\n"
    expect output.count("The mouse, at") == 3 and output.contains("Dawn breaks.")
    expect output.ends_with("has 22 strands, and the lion's strength is 22.\nYou win.\n")

    shortest = play("--side hunter --turns 2", ["pass"], seed: 40)
    expect shortest.count("The mouse, at") == 2 and shortest.ends_with("You win.\n")
  })
}

test "a hunter who loses on the last turn of a short night can retry it" with scenarios {
  with_program(() => {
    played = ["pass", "pass", "pass", "retry", "c3-d3 e4-e5"]
    shown = answers_to("--side hunter --turns 4", played, seed: 40)
    expect shown[2].contains("he bursts free!")
    expect shown[2].ends_with(lost_on("3, pass", "c3-d3 e4-e5"))
    expect shown[3] == "Taken back: pass\n{position_in(shown[1])}"
    expect shown[3].ends_with("The mouse is at f3, with 1 turn left before dawn.\n")
    expect shown[4].ends_with("You win.\n")
  })
}

// Only the quickest nets suit the mouse's 10 turns, and only the slowest the hunter's 13.
test "with no seed, a net is picked that suits the night, and its line starts it again"
    with scenarios {
  set_time_limit(120s)
  (side, turns, left) =
    each(("mouse", 20, 20), ("mouse", 10, 10), ("hunter", 13, 12), ("hunter", 2, 1))
  with_program(() => {
    picked = run_command("--side {side} --turns {turns}")
    expect picked.exit_code == 0
      and picked.stdout.contains("with {left.with_noun("turn", "turns")} left")
    named = (picked.stdout.cut_text("This game is ").1 else panic("no game is named")).cut('\n').0
    expect named.ends_with(" --side {side} --turns {turns}")
    expect run_command(named) == picked
  })
}
