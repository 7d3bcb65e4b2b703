// These tests run the real main on a simulated machine.
import random { Rng }
import server/scenarios { run_command, start_command }
import ./game { Game }
import ./grid { cord_count, knot_count }

fn with_program(scene: fn()) { scenarios.run(main, autostart: false, scene) }

fn as_input(lines: [Str]) -> Text { lines.map(line => "{line}\n").join("") }

fn times(count: Size, line: Str) -> List<Str> { List.filled(count, line) }

// Types the lines and ends the input. Returns all that's printed.
fn play(options: Str, lines: [Str], seed: u64 = 3) -> Text {
  finished = run_command("--seed {seed} {options}", input: as_input(lines))
  expect finished.exit_code == 0 and finished.stderr == ""
  finished.stdout
}

// Returns what's printed before the player is told where a lost game turned.
fn up_to_turning_point(output: Str) -> Text { output.cut_text("The game turned on your move ").0 }

test "a mouse that only waits loses at dawn" with scenarios {
  with_program(() => {
    output = up_to_turning_point(play("--side mouse --level hard", times(20, "pass")))
    expect output.contains("with 11 turns left before dawn")
    expect output.count("The mouse waits.") == 11
    expect output.contains("The seam that held") and output.ends_with("You lose.\n")
  })
}

test "a hunter who only waits loses the lion" with scenarios {
  with_program(() => {
    output = up_to_turning_point(play("--side hunter", times(20, "pass")))
    expect output.contains("The seam that tore") and output.ends_with("You lose.\n")
  })
}

test "a hunter who borrows rope that the net can't spare loses at once" with scenarios {
  with_program(() => {
    output = up_to_turning_point(play("--side hunter", ["pass", "pass", "e3-f3 a1-b1", "pass"]))
    expect output.contains("The hunter takes a strand from e3-f3, and adds it to a1-b1.")
    expect output.count("The mouse, at") == 3 and output.count("The hunter waits.") == 2
    expect output.contains("The seam that tore")
    expect output.ends_with("has 18 strands, and the lion's strength is 19.\nYou lose.\n")
  })
}

test "a borrowed strand is tied in its new place before the lion bursts free" with scenarios {
  with_program(() => {
    typed = ["pass", "pass", "a1-b1 a1-a2"]
    output = up_to_turning_point(play("--side hunter --level easy", typed, seed: 40))
    expect output.contains("The hunter takes a strand from a1-b1, and adds it to a1-a2.")
    expect output.count("The mouse, at") == 3
    expect output.ends_with("has 21 strands, and the lion's strength is 22.\nYou lose.\n")
  })
}

test "a hunter's hint stops the mouse's last bite" with scenarios {
  with_program(() => {
    typed = ["pass", "pass", "c3-d3 f1-g1", "c3-d3 b2-c2", "d3-e3 a5-b5", "hint", "a1-a2 d1-d2"]
    output = play("--side hunter --level easy", typed, seed: 72)
    expect output.contains("Try: a1-a2 d1-d2\n") and output.contains("Dawn breaks.")
    expect output.ends_with("has 18 strands, and the lion's strength is 18.\nYou win.\n")
  })
}

test "a hunter's hint stops a freeing bite before the last turn too" with scenarios {
  with_program(() => {
    typed = [
      "pass", "pass", "c3-d3 b2-c2", "c3-d3 b2-c2", "c3-d3 e3-f3", "d3-e3 b1-c1", "hint",
      "a1-a2 c2-c3",
    ]
    (before, after) = play("--side hunter --level easy", typed, seed: 82).cut_text("Try: ")
    expect before.ends_with("with 2 turns left before dawn.\n{story.prompt(:hunter)}\n")
    expect after is some(rest)
      and rest.starts_with("a1-a2 c2-c3\n")
      and rest.contains("gnaws c2-c3 down to 3.")
      and rest.contains("with 1 turn left before dawn.")
  })
}

fn hunter_replies(output: Str) -> List<Text> {
  output.lines().filter(line => line.starts_with("The hunter ")).map(line => "{line}")
}

fn told_mend(mend: Str) -> Text {
  "The hunter takes a strand from {mend[..5]}, and adds it to {mend[6..]}."
}

test "the computer hunter keeps to his plan until only another mend would hold" with scenarios {
  with_program(() => {
    typed = ["c4 c5"] + times(3, "b4 c4") + times(4, "b3 c3") + times(3, "c2 c3")
    output = play("--side mouse --level hard", typed, seed: 17)
    mends = [
      "c3-d3 f1-g1",
      "c3-d3 f2-g2",
      "d3-e3 b1-c1",
      "d3-e3 c5-d5",
      "d3-e3 f3-f4",
      "a5-b5 c5-d5",
      "a5-b5 d4-d5",
      "a4-a5 f2-g2",
      "a3-a4 c5-d5",
      "a3-a4 d4-d5",
      "a1-a2 c1-d1",
    ]
    expect hunter_replies(output) == mends.map(mend => told_mend(mend))
    expect output.contains("The mouse is at d3, with 12 turns left")
  })
}

test "the computer hunter takes the mend that leaves the strongest seam" with scenarios {
  with_program(() => {
    typed = ["e4 f4"] + times(4, "e3 f3") + times(2, "e4 e5") + times(3, "e2 f2")
    output = play("--side mouse --level hard", typed + ["e1 e2", "c1 b1"], seed: 85)
    expect output.cut_text("gnaws e1-e2 down to 1.\n").1 is some(rest)
      and rest.starts_with(told_mend("a1-b1 b4-c4"))
      and rest.contains("has 20 strands, and the lion's strength is 19.\nThe mouse is at e1")
      and rest.contains("gnaws b1-c1 down to 3.")
      and not rest.contains("The seam that tore")
    expect output.contains("The mouse is at d3, with 13 turns left")
  })
}

test "a hunter who can't stop the next bite is still given the search's mend" with scenarios {
  with_program(() => {
    typed = ["pass", "pass", "c3-d3 e4-e5", "hint", "c3-d3 a2-b2"]
    output = up_to_turning_point(play("--side hunter --level easy", typed, seed: 40))
    expect output.contains("Try: c3-d3 a2-b2\n")
    expect output.contains("to a2-b2.\nThe mouse, at f3, gnaws right through f3-g3.\n")
    expect output.ends_with("You lose.\n")
  })
}

test "a run moves the mouse, and uses up its turn" with scenarios {
  with_program(() => {
    output = play("--level hard", ["m", "run b3", "run a2"])
    expect output.contains("The mouse runs to b3.")
    expect output.contains("The mouse is at a2, with 9 turns left")
  })
}

test "the player is asked for a side until they name one" with scenarios {
  with_program(() => {
    output = play("", ["lion", " Hunter\r"])
    expect output.count("the mouse or the hunter?") == 2
    expect output.contains("--seed 3 --side hunter --level normal")
  })
}

test "a side can be named by its first letter" with scenarios {
  with_program(() => {
    expect play("", ["h"]) == play("", ["hunter"])
    expect play("", ["m"]) == play("", ["mouse"])
    expect play("", ["q", "mouse"]) == play("", [])
  })
}

// It may be one that the rules forbid.
fn random_move(side: Side, edit rng: Rng) -> Move {
  cord = rng.below(cord_count)
  if side == :hunter { return :mend(cord, rng.below(cord_count)) }
  match rng.below(3) {
    0 => :run(rng.below(knot_count))
    1 => :gnaw(grid.ends(cord).first, cord)
    else => :gnaw(grid.ends(cord).second, cord)
  }
}

fn is_won_by_hints(take game: Game, player: Side) -> Bool {
  while game.outcome() is none { game.play(opponent.choose_move(game.board, game.turn)) }
  game.board.is_lion_free() == (player == :mouse)
}

// `made` has each of the player's moves, with the game that they made it in.
fn told_turning_point(made: [(Game, Move)], player: Side) -> Text {
  var told = ""
  for at, (game, move) in made {
    if not is_won_by_hints(game, player) { continue }
    hint = command.spell(opponent.choose_move(game.board, player))
    told = "The game turned on your move {at + 1}, {command.spell(move)}.\n"
      + "Following the hints from there, starting with {hint}, would have won.\n"
  }

  "{told}Type retry, undo, moves or quit:\n"
}

// Plays a game with no terminal. Returns what the player would type, and what they should be shown.
fn script_game(take game: Game, player: Side, edit rng: Rng) -> (List<Text>, Text) {
  var typed = List<Text>(), shown = "", made = List<(Game, Move)>()
  loop {
    if game.outcome() is some(outcome) {
      shown.add("\n{story.ending(game.board, outcome, player)}\n")
      if not is_won_by_hints(game, player) { shown.add(told_turning_point(made, player)) }
      return (typed, shown)
    }

    side = game.turn
    var move = opponent.choose_move(game.board, side)
    if side == player {
      prompt = story.prompt(player)
      typed += ["seam", "help", "hint"]
      shown.add("\n{story.position(game)}\n{prompt}\n")
      shown.add("\n{story.weakest_seam(game.board)}\n{prompt}\n")
      shown.add("\n{story.help(player)}\n{prompt}\n")
      shown.add("Try: {command.spell(move)}\n{prompt}\n")
      loop {
        move = random_move(player, edit rng)
        typed.push(command.spell(move))
        reason = game.board.refusal(move) else break
        shown.add("{story.refusal(reason)}\n{prompt}\n")
      }

      made.push((game, move))
    }

    game.play(move)
    shown.add("{story.report(side, move, game.board)}\n")
  }
}

test "all that's printed in a game of random moves is about the game as it stands" with scenarios {
  set_time_limit(120s)
  (player, level) = (each(Side.all), each(Level.all))
  var rng = random.new(Int(level))
  (typed, shown) = script_game(setup.new_game(3, player, :level(level)), player, edit rng)
  options = "--side {player.name} --level {level.name}"
  with_program(() => {
    expect play(options, typed.map(line => line[..]))
      == "{story.title}\n\n{story.help(player)}\n\nThis game is --seed 3 {options}\n{shown}"
  })
}

test "quitting, or the end of the input, ends the game with no winner" with scenarios {
  with_program(() => {
    expect play("--side mouse", ["quit", "pass"]) == play("--side mouse", [])
    expect play("--side mouse", []).ends_with("You slip away into the night.\n")
    expect play("", ["quit", "mouse"]) == play("", [])
    expect play("", []).ends_with("the mouse or the hunter?\n")
  })
}

// Returns all that's printed from the mouse's first bite on.
fn after_first_bite(output: Str) -> Text {
  output.cut_text("The mouse, at").1 else panic("the mouse hasn't bitten")
}

test "mistakes, refused moves and questions cost nothing" with scenarios {
  with_program(() => {
    output = play("--side mouse", [
      "roar", "", "z9 z8", "a1 c3", "a1 a2", "a1-a2 b1-b2", "seam", "hint", "help", "c3 c2",
    ])
    expect output.contains("I don't understand that.")
    expect output.contains("The knots go from a1 to g5.")
    expect output.contains("No cord joins a1 to c3.")
    expect output.contains("You can't reach a1")
    expect output.contains("A mouse can't mend.")
    expect output.contains("The weakest seam (= and H): ") and output.contains("Try: ")
    expect after_first_bite(output) == after_first_bite(play("--side mouse", ["c3 c2"]))
  })
}

test "each refused mend is explained, and costs nothing" with scenarios {
  with_program(() => {
    refusals = [
      ("a1-b1 a1-b1", "The strand has to go to a different cord."),
      ("a1-b1 c1-c2", "There's only a hole at c1-c2."),
      ("a1-b1 b3-c3", "The mouse is at one end of b3-c3, and would bite you."),
      ("d1-e1 a1-b1", "You can't take the last strand of d1-e1."),
      ("a1-b1 a1-a2", "The knots of a1-a2 can't hold more than 4 strands."),
    ]
    typed = refusals.map(((line, _)) => line)
    answers = refusals.map(((_, answer)) => "{answer}\n{story.prompt(:hunter)}\n").join("")
    expect play("--side hunter", typed + ["pass"])
      == play("--side hunter", ["pass"]).replace("The hunter waits.", "{answers}The hunter waits.")
  })
}

test "the hunter can't move the mouse" with scenarios {
  with_program(() => {
    output = play("--side hunter", ["c3 c2", "run c3"])
    expect output.count("A hunter names two cords") == 2
    expect output.count("The mouse, at") == 1
  })
}

// Returns what's printed in answer to each of the lines, up to the next question.
fn answers_to(options: Str, lines: [Str], seed: u64) -> List<Text> {
  var parts = List<Text>()
  for line in play(options, lines, seed).lines() {
    if line.starts_with("Your move, ") or line == "Type retry, undo, moves or quit:" {
      parts.push("")
    } else if not parts.is_empty() {
      parts[parts.size - 1].add("{line}\n")
    }
  }

  parts
}

test "moves lists what was played as a hint spells it, and nothing else" with scenarios {
  with_program(() => {
    typed = ["moves", "GNAW e3 to e4", "hint", "a1 a2", "e4 f4", "moves", "run to f4", "moves"]
    shown = answers_to("--side mouse", typed, seed: 5)
    expect shown[0] == "No moves yet.\n"
    expect shown[5] == "1. e3 e4 / c3-d3 d4-e4\n2. e4 f4 / d4-d5 e3-f3\n"
    expect shown[7].starts_with("{shown[5]}3. run f4 / ")
  })
}

test "a hunter's list of moves ends with the mouse's" with scenarios {
  with_program(() => {
    shown = answers_to("--side hunter --level easy", ["moves", "pass", "moves"], seed: 40)
    expect shown[0] == "1. e2 f2\n"
    expect shown[2] == "1. e2 f2 / pass\n2. f3 f2\n"
  })
}

fn opening_position(options: Str, seed: u64) -> Text { position_in(play(options, [], seed)) }

// Returns the first position that's shown, with the blank line before it.
fn position_in(output: Str) -> Text {
  start = output.find_bytes("\n     a       b") else panic("no position is shown")
  output[start..].cut_text("Your move, ").0
}

test "undo takes back moves and their replies, or else changes nothing" with scenarios {
  with_program(() => {
    played = ["undo", "GNAW e3 to e4", "hint", "a1 a2", "e4 f4"]
    refused = ["undo 3", "undo 99999999999999999999", "undo 0", "undo two"]
    taken = ["undo", "moves", "e4 f4", "undo 2", "moves", "undo"]
    shown = answers_to("--side mouse", played[..] + refused + taken, seed: 5)
    expect shown[0] == "There's no move to take back.\n"
    expect shown[5] == "You haven't made that many moves.\n" and shown[6] == shown[5]
    expect shown[7] == "I don't understand that. Type help to see the commands.\n"
    expect shown[8] == shown[7]
    expect shown[9].starts_with("Taken back: e4 f4\n\n")
    expect shown[9].contains("The weakest seam has 25 strands")
    expect shown[9].ends_with("The mouse is at e3, with 12 turns left before dawn.\n")
    expect shown[10] == "1. e3 e4 / c3-d3 d4-e4\n"
    expect shown[11] == shown[4]
    expect shown[12]
      == "Taken back: e4 f4\nTaken back: e3 e4\n{opening_position("--side mouse", seed: 5)}"
    expect shown[12].ends_with("with 13 turns left before dawn.\n")
    expect shown[13] == "No moves yet.\n" and shown[14] == shown[0]
  })
}

test "a hunter can't take back the mouse's opening move" with scenarios {
  with_program(() => {
    options = "--side hunter --level easy"
    shown = answers_to(options, ["undo 2", "pass", "undo 2", "undo", "undo", "moves"], seed: 40)
    expect shown[0] == "There's no move to take back.\n" and shown[4] == shown[0]
    expect shown[2] == "You haven't made that many moves.\n"
    expect shown[3] == "Taken back: pass\n{opening_position(options, seed: 40)}"
    expect shown[5] == "1. e2 f2\n"
  })
}

// Types the lines, and then asks for each hint and plays it. The input is never closed, so the
// program has to end by itself. Returns how many hints that took.
fn hints_to_win_after(options: Str, lines: [Str], seed: u64) -> Int {
  program = start_command("--seed {seed} {options}")
  program.type_text(as_input(lines))
  var hints = 0
  while program.wait_for_exit(1s) is none {
    program.type_text("hint\n")
    expect program.wait_for_exit(1s) is none
    [.., tried, _] = program.stdout().lines()[..] else panic("nothing was printed")
    program.type_text("{tried.strip_prefix("Try: ") else panic("no hint was given")}\n")
    hints += 1
  }

  expect program.exit_code() == 0 and program.stdout().ends_with("\nYou win.\n")
  hints
}

test "retry rescues a stranded mouse, and leaves a winnable game alone" with scenarios {
  set_time_limit(120s)
  with_program(() => {
    played = ["e3 e4", "e4 f4", "c4 c5", "d3 d4", "retry", "d5 d4", "retry", "hint"]
    shown = answers_to("--side mouse", played, seed: 5)
    expect shown[4] == "The hints can still win from here.\n"
    expect shown[5].starts_with("The mouse, at d5, gnaws right through d4-d5.\n")
    expect shown[6] == "Taken back: d5 d4\n{position_in(shown[3])}"
    expect shown[6].ends_with("The mouse is at d3, with 9 turns left before dawn.\n")
    expect shown[7] == "Try: e3 e4\n"
    expect hints_to_win_after("--side mouse", played, seed: 5) == 7
  })
}

test "retry finds the latest winnable position, in a game that was lost and regained"
    with scenarios {
  set_time_limit(120s)
  with_program(() => {
    played = ["c2 b2", "c1 b1", "c1 b1", "e1 f1", "e1 f1", "retry", "hint", "undo 2", "retry"]
    options = "--side mouse --level hard"
    shown = answers_to(options, played, seed: 4)
    expect shown[5] == "Taken back: e1 f1\nTaken back: e1 f1\n{position_in(shown[2])}"
    expect shown[5].ends_with("The mouse is at c1, with 9 turns left before dawn.\n")
    expect shown[6] == "Try: c3 b3\n"
    expect shown[8] == "Taken back: c2 b2\n{opening_position(options, seed: 4)}"
    expect shown[8].ends_with("with 12 turns left before dawn.\n")
  })
}

test "a hint gives a sure bite that the search misses, and retry leaves that game alone"
    with scenarios {
  with_program(() => {
    typed = ["e2 f2", "f1 e1", "e2 e1"] + times(3, "e3 f3") + times(2, "e3 e4") + ["e4 e3"]
    played = typed + ["hint", "retry", "c4 c3", "hint", "b3 c3"]
    shown = answers_to("--side mouse --level hard", played, seed: 43)
    expect shown[8].ends_with("with 2 turns left before dawn.\n")
    expect shown[9] == "Try: c4 c3\n" and shown[10] == "The hints can still win from here.\n"
    expect shown[12] == "Try: b3 c3\n"
    expect shown[13].contains("he bursts free!") and shown[13].ends_with("\nYou win.\n")
  })
}

test "the computer mouse bites from the end of a cord that leaves no mend to hold" with scenarios {
  with_program(() => {
    played = ["pass", "pass", "c3-d3 f3-g3", "hint", "c3-d3 a3-b3"]
    shown = answers_to("--side hunter --level easy", played, seed: 76)
    expect shown[2].contains("\nThe mouse, at f5, gnaws right through e5-f5.\n")
    expect shown[3] == "Try: c3-d3 a3-b3\n"
    expect shown[4].count("The mouse, at") == 1 and shown[4].contains("he bursts free!")
    expect shown[4].contains("You lose.\nThe game turned on your move 2, pass.\n")
  })
}

test "of several sure bites, the computer mouse takes the first in alphabetical order"
    with scenarios {
  with_program(() => {
    typed = times(2, "a5-b5 e4-f4")
      + ["pass", "c3-d3 b2-c2", "pass", "c3-d3 c4-c5", "d3-e3 b1-c1", "d3-e3 b3-b4", "d3-e3 b2-c2"]
    shown = answers_to("--side hunter --level hard", typed, seed: 92)
    expect shown[8].contains("\nThe mouse, at a1, gnaws a1-b1 down to 1.\n")
  })
}

const told_cut_off =
  "Holes have cut you off, so no bite can free the lion. Type retry or undo to go back.\n"

test "a mouse that's cut off is told so on every turn, until it goes back" with scenarios {
  set_time_limit(120s)
  with_program(() => {
    shown = answers_to("--side mouse", ["d4 d5", "d5 d4", "hint", "pass", "retry"], seed: 5)
    expect shown[0].ends_with("\nThe mouse is at d4, with 12 turns left before dawn.\n")
    expect shown[1].ends_with("The mouse is at d5, with 11 turns left before dawn.\n{told_cut_off}")
    expect shown[2] == "Try: pass\n"
    expect shown[3].ends_with("The mouse is at d5, with 10 turns left before dawn.\n{told_cut_off}")
    expect shown[4] == "Taken back: pass\nTaken back: d5 d4\n{position_in(shown[0])}"
  })
}

test "a mouse can be cut off on a stake, or on the lion" with scenarios {
  (typed, last) = each(
    (["run e2", "run f1"] + times(3, "g1 f1") + times(3, "g1 g2"), "g1, with 8"),
    (times(3, "d3 c3") + times(3, "d3 d2") + times(3, "d3 d4") + times(3, "d3 e3"), "d3, with 4"),
  )

  with_program(() => {
    output = play("--side mouse --level easy", typed, seed: 5)
    expect output.contains("\nThe mouse is at {last} turns left before dawn.\n{told_cut_off}")
    expect output.count(told_cut_off) == 1
  })
}

fn lost_on(move: Str, hint: Str) -> Text {
  "You lose.\nThe game turned on your move {move}.\n"
    + "Following the hints from there, starting with {hint}, would have won.\n"
}

test "a hunter who frees the lion can list his moves, undo one and retry" with scenarios {
  set_time_limit(120s)
  with_program(() => {
    options = "--side hunter --level easy"
    played = ["pass", "pass", "a1-b1 a1-a2", "moves", "undo 4", "undo", "retry"]
    shown = answers_to(options, played, seed: 40)
    expect shown[2].ends_with(lost_on("1, pass", "c3-d3 f2-f3"))
    expect shown[3] == "1. e2 f2 / pass\n2. f3 f2 / pass\n3. f3 f2 / a1-b1 a1-a2\n"
    expect shown[4] == "You haven't made that many moves.\n"
    expect shown[5] == "Taken back: a1-b1 a1-a2\n{position_in(shown[1])}"
    expect shown[5].ends_with("The mouse is at f3, with 4 turns left before dawn.\n")
    expect shown[6] == "Taken back: pass\nTaken back: pass\n{opening_position(options, seed: 40)}"
    expect shown[6].ends_with("The mouse is at e2, with 6 turns left before dawn.\n")
    expect hints_to_win_after(options, played, seed: 40) == 6  // One for each turn that is left.
  })
}

test "after a loss, other lines only get the question again, and retry can win" with scenarios {
  set_time_limit(120s)
  with_program(() => {
    lost = ["pass", "pass", "c3-d3 f1-g1", "c3-d3 b2-c2", "d3-e3 a5-b5", "d3-e3 a3-b3", "moves"]
    ignored = ["hint", "pass", "a1-a2 d1-d2", "help", "seam", "", "undo 0", "z9 z8"]
    played = lost[..] + ignored + ["retry", "a1-a2 d1-d2", "moves"]
    shown = answers_to("--side hunter --level easy", played, seed: 72)
    expect shown[5].ends_with(lost_on("6, d3-e3 a3-b3", "a1-a2 d1-d2"))
    expect shown[6].ends_with("\n6. f4 g4 / d3-e3 a3-b3\n7. f2 f1\n")
    expect shown[7..15].all(answer => answer.is_empty())
    expect shown[15] == "Taken back: d3-e3 a3-b3\n{position_in(shown[4])}"
    expect shown[15].ends_with("The mouse is at f4, with 1 turn left before dawn.\n")
    expect shown.size == 17 and shown[16].ends_with("You win.\n")
  })
}

test "a mouse that waits all night is taken back to its last chance" with scenarios {
  set_time_limit(120s)
  with_program(() => {
    played = times(19, "pass") + ["retry", "moves"]
    shown = answers_to("--side mouse --level easy", played, seed: 7)
    expect shown[18].contains("Dawn breaks.") and shown[18].ends_with(lost_on("4, pass", "b3 c3"))
    expect shown[19] == "Taken back: pass\n".repeat(16) + position_in(shown[2])
    expect shown[19].ends_with("with 16 turns left before dawn.\n")
    expect shown[20].lines().size == 3 and shown[20].ends_with("\n3. pass / a4-a5 e2-f2\n")
  })
}

test "the turning point is found afresh for a second loss" with scenarios {
  set_time_limit(120s)
  with_program(() => {
    lost = ["pass", "pass", "c3-d3 f1-g1", "c3-d3 b2-c2", "d3-e3 a5-b5", "d3-e3 a3-b3"]
    other = times(6, "pass")
    options = "--side hunter --level easy"
    alone = answers_to(options, other, seed: 72)
    again = answers_to(options, lost[..] + ["undo 6"] + other, seed: 72)
    expect again[7..] == alone
    expect alone.join("").contains("You lose.\nThe game turned on your move ")
    expect not alone.join("").contains("your move 6, ")
  })
}

test "quitting after a loss, or the end of the input, prints nothing more" with scenarios {
  set_time_limit(120s)
  with_program(() => {
    lost: List<Str> = ["pass", "pass", "a1-b1 a1-a2"]
    typed = each(lost, lost + ["quit", "moves"], lost + ["q", "moves"])
    expect play("--side hunter --level easy", typed, seed: 40)
      .ends_with("{lost_on("1, pass", "c3-d3 f2-f3")}Type retry, undo, moves or quit:\n")
  })
}

test "a wrong option is refused" with scenarios {
  with_program(() => {
    for arguments in ["--side lion", "--seed -1", "--seed 18446744073709551616", "--level 3"] {
      expect run_command(arguments).exit_code == 2
    }
  })
}

test "--turns sets the night of the seed's own net, and retry counts by it" with scenarios {
  set_time_limit(120s)
  with_program(() => {
    normal = play("--side mouse", [], seed: 5)
    expect normal.contains("\nThis game is --seed 5 --side mouse --level normal\n")
    expect normal.contains("has 25 strands, and the lion's strength is 22.\n")
    expect normal.contains("The mouse is at d3, with 13 turns left")
    expect play("--side mouse --turns 12", [], seed: 5)
      == normal.replace("--level normal", "--turns 12").replace("13 turns left", "12 turns left")

    played = ["e3 e4", "e4 f4", "c4 c5", "retry"]
    shown = answers_to("--side mouse --turns 12", played, seed: 5)
    expect shown[3] == "Taken back: c4 c5\n{position_in(shown[1])}"
    expect shown[3].ends_with("The mouse is at e4, with 10 turns left before dawn.\n")
    expect answers_to("--side mouse", played, seed: 5)[3] == "The hints can still win from here.\n"
  })
}

test "dawn, the turning point and undo all count by --turns" with scenarios {
  set_time_limit(120s)
  with_program(() => {
    options = "--side mouse --turns 15"
    shown = answers_to(options, times(15, "pass") + ["undo 15"], seed: 5)
    expect shown[13].ends_with("with 1 turn left before dawn.\n")
    expect shown[14].contains("Dawn breaks.") and shown[14].ends_with(lost_on("5, pass", "e4 e3"))
    expect shown[15] == "Taken back: pass\n".repeat(15) + opening_position(options, seed: 5)
    expect shown[15].ends_with("with 15 turns left before dawn.\n")
  })
}

test "a player who's asked for a side can have the longest night" with scenarios {
  set_time_limit(120s)
  with_program(() => {
    output = play("--turns 25", ["mouse", "hint"], seed: 5)
    expect output.starts_with("{story.title}\nWill you be") and output.count(story.title) == 1
    expect output.contains("\nThis game is --seed 5 --side mouse --turns 25\n")
    expect output.contains("with 25 turns left") and output.contains("\nTry: e3 e4\n")
    expect hints_to_win_after("--turns 25", ["mouse"], seed: 5) == 11
  })
}

test "a hunter can have a short night, of which the mouse's opening is one turn" with scenarios {
  with_program(() => {
    output = play("--side hunter --turns 3", ["pass", "pass"], seed: 40)
    expect output.contains("--turns 3\nThe mouse, at e2, gnaws")
    expect position_in(output).ends_with("with 2 turns left before dawn.\n")
    expect answers_to("--side hunter --turns 3", ["moves"], seed: 40)[0] == "1. e2 f2\n"
    expect output.count("The mouse, at") == 3 and output.contains("Dawn breaks.")
    expect output.ends_with("has 22 strands, and the lion's strength is 22.\nYou win.\n")

    shortest = play("--side hunter --turns 2", ["pass"], seed: 40)
    expect shortest.count("The mouse, at") == 2 and shortest.ends_with("You win.\n")
  })
}

test "a hunter who loses on the last turn of a short night can retry it" with scenarios {
  with_program(() => {
    played = ["pass", "pass", "pass", "retry", "c3-d3 e4-e5"]
    shown = answers_to("--side hunter --turns 4", played, seed: 40)
    expect shown[2].contains("he bursts free!")
    expect shown[2].ends_with(lost_on("3, pass", "c3-d3 e4-e5"))
    expect shown[3] == "Taken back: pass\n{position_in(shown[1])}"
    expect shown[3].ends_with("The mouse is at f3, with 1 turn left before dawn.\n")
    expect shown[4].ends_with("You win.\n")
  })
}

// Returns what's written to standard error.
fn refusal_of(arguments: Str) -> Text {
  finished = run_command(arguments)
  expect finished.exit_code == 2 and finished.stdout == ""
  finished.stderr
}

fn told_whole_number(range: Str) -> Text {
  "mouse-net: --turns has to be a whole number from {range} (see --help)\n"
}

test "a --turns that isn't from 2 to 25 is refused with the range for the side and the seed"
    with scenarios {
  set_time_limit(120s)
  with_program(() => {
    for value in ["0", "1", "26", "-3", "twelve", "12.5", "99999999999999999999", ""] {
      expect refusal_of("--seed 5 --side mouse --turns {value}")
        == told_whole_number("11 to 25 for the mouse on seed 5")
    }

    expect refusal_of("--seed 5 --side hunter --turns twelve")
      == told_whole_number("2 to 10 for the hunter on seed 5")
    expect refusal_of("--side mouse --turns 0") == told_whole_number("10 to 25 for the mouse")
    for arguments in [
      "--side hunter --turns 26",
      "--turns -3 --side hunter",
      "--turns=26 --side=hunter",
      "--turns --side hunter",
      "--turns 5 --side mouse --side hunter --turns 26",
    ] {
      expect refusal_of(arguments) == told_whole_number("2 to 13 for the hunter")
    }
  })
}

test "with no side, or with another mistake, the range that's given is 2 to 25" with scenarios {
  with_program(() => {
    for arguments in [
      "--seed 5 --turns 26",
      "--side hunter --turns 26 --level easy",
      "--side hunter --turns --seed five",
      "--side hunter -turns 5",
    ] {
      expect refusal_of(arguments) == told_whole_number("2 to 25")
    }

    expect refusal_of("--side hunter --turns 26 --seed five")
      == "mouse-net: --seed has to be an integer (see --help)\n"
  })
}

test "a --turns that comes with a level is refused" with scenarios {
  with_program(() => {
    for both in ["--turns 12 --level easy", "--level normal --turns 12"] {
      expect refusal_of("--seed 5 --side mouse {both}")
        == "mouse-net: --turns takes the place of --level, so give only one of them (see --help)\n"
    }
  })
}

fn told_range(range: Str) -> Text {
  "mouse-net: --turns has to be from {range}, or even the hints would lose (see --help)\n"
}

test "a night that the hints would lose is refused, with the range that they'd win" with scenarios {
  set_time_limit(120s)
  with_program(() => {
    expect refusal_of("--seed 5 --side mouse --turns 10")
      == told_range("11 to 25 for the mouse on seed 5")
    expect refusal_of("--seed 5 --side hunter --turns 11")
      == told_range("2 to 10 for the hunter on seed 5")
    expect hints_to_win_after("--side mouse --turns 11", [], seed: 5) == 11
    expect hints_to_win_after("--side hunter --turns 10", [], seed: 5) == 9

    asked = run_command("--seed 5 --turns 25", input: "hunter\npass\n")
    expect asked.exit_code == 2 and asked.stdout.ends_with("the mouse or the hunter?\n")
    expect asked.stderr == told_range("2 to 10 for the hunter on seed 5")
  })
}

// Only the quickest nets suit the mouse's 10 turns, and only the slowest the hunter's 13.
test "with no seed, a net is picked that suits the night, and its line starts it again"
    with scenarios {
  set_time_limit(120s)
  (side, turns, left) =
    each(("mouse", 20, 20), ("mouse", 10, 10), ("hunter", 13, 12), ("hunter", 2, 1))
  with_program(() => {
    picked = run_command("--side {side} --turns {turns}")
    expect picked.exit_code == 0
      and picked.stdout.contains("with {left.with_noun("turn", "turns")} left")
    named = (picked.stdout.cut_text("This game is ").1 else panic("no game is named")).cut('\n').0
    expect named.ends_with(" --side {side} --turns {turns}")
    expect run_command(named) == picked
  })
}

test "with no seed, a night is refused if no net would suit it" with scenarios {
  with_program(() => {
    expect refusal_of("--side mouse --turns 9") == told_range("10 to 25 for the mouse")
    expect refusal_of("--side hunter --turns 14") == told_range("2 to 13 for the hunter")
  })
}

// Reads the first "from 2 to 13" in a refusal.
fn range_offered(refusal: Str) -> (Int, Int) {
  rest = refusal.cut_text(" from ").1 else panic("no range is offered")
  [low, "to", high, ..] = rest.words().list()[..] else panic("no range is offered")
  (low.to_int() else panic("not a number"), high.to_int() else panic("not a number"))
}

// The lion gets free on turn 10 of seed 8's rehearsal, and on turn 14 of seed 2's.
test "a side is offered one range by every refusal, and it ends where the refusals begin"
    with scenarios {
  set_time_limit(120s)
  options = "--side {each(Side.all).name}{each("", " --seed 8", " --seed 2")}"
  with_program(() => {
    (shortest, longest) = range_offered(refusal_of("{options} --turns many"))
    for turns in [shortest, longest] {
      expect run_command("{options} --turns {turns}").exit_code == 0
    }

    for turns in [shortest - 1, longest + 1] {
      expect range_offered(refusal_of("{options} --turns {turns}")) == (shortest, longest)
    }
  })
}

test "--help explains --turns" with scenarios {
  with_program(() => {
    help = run_command("--help").stdout
    turns = help.lines().first_where(line => line.contains("--turns N")) else panic("not listed")
    expect turns.contains("in place of a level") and turns.count("2 to 25") == 1
    expect help.contains("normal by default")
  })
}
