// Asks the player for a line at a time, and carries out what they type.
import io
import ./board { Move }
import ./command { Count }
import ./game { Side, may_make }
import ./hints
import ./history { History }
import ./opponent
import ./story

// How a turn ended.
type Action = moved(Move) | went_back | quit

// Returns none if the player quits.
pub fn ask_side(edit input: io.Reader) -> Side? {
  loop {
    match (try ask("Will you be the mouse or the hunter?", edit input)).lower_ascii() {
      "mouse" | "m" => return :mouse
      "hunter" | "h" => return :hunter
      "quit" | "q" => return none
      else => {}
    }
  }
}

// Goes on until the player wins or quits.
pub fn play(edit history: History, edit input: io.Reader) {
  // The ending tells of an escape exactly when the lion is free of the net that it shows.
  claim before story.ending(board, outcome, _) { (outcome == :escaped) == board.is_lion_free() }

  loop {
    if history.game.outcome() is some(outcome) {
      Console.print("\n{story.ending(history.game.board, outcome, history.player)}")
      if outcome.winner == history.player { return }
      if offer_retry(edit history, edit input) { continue }
      return
    }

    side = history.game.turn
    match next_move(edit history, edit input) {
      :moved(move) => Console.print(story.report(side, move, history.game.board))
      :went_back => {}
      :quit => break
    }
  }

  Console.print("You slip away into the night.")
}

// Plays one turn for either side.
fn next_move(edit history: History, edit input: io.Reader) -> Action {
  proved require history.game.outcome() is none

  // The other side makes the computer's choice, and so all that's proved of that holds in play.
  claim if (old history.game).turn != old history.player {
    succeeds
      and result is :moved(move)
      and history.game.follows(old history.game, move)
      and move == opponent.choose_move((old history.game).board, (old history.game).turn)
  }

  if history.game.turn != history.player { return :moved(history.reply()) }
  ask_move(edit history, edit input)
}

// Asks until the player has made a move, taken some back or quit.
fn ask_move(edit history: History, edit input: io.Reader) -> Action {
  proved require history.game.outcome() is none, history.game.turn == history.player

  // Whatever else is typed, the game changes by one legal move, by going back or not at all.
  claim if succeeds and result is :moved(move) {
    history.game.follows(old history.game, move)
  } else if succeeds and result is :went_back {
    went_back_as_typed(old history, history)
  } else {
    history == old history
  }

  // The move that's made is the one that was read, and a hint is the computer's own choice.
  claim if succeeds and result is :moved(move) {
    last command.parse returned :move(typed) and typed == move
  }

  claim before story.hint(hint) {
    hint == opponent.choose_move((old history.game).board, (old history.game).turn)
  }

  game = history.game
  Console.print("\n{story.position(game)}")
  loop {
    line = ask(story.prompt(game.turn), edit input) else return :quit
    if line.is_empty() { continue }
    typed = command.parse(line) catch mistake {
      Console.print(story.mistake(mistake))
      continue
    }

    match typed {
      :move(move) if not may_make(game.turn, move) => Console.print(story.wrong_side(game.turn))
      :move(move) => {
        history.play(move) catch reason {
          Console.print(story.refusal(reason))
          continue
        }

        return :moved(move)
      }
      :undo(count) => if undo(edit history, count) { return :went_back }
      :retry if hints.is_winnable(game, history.player) => Console.print(story.still_winnable)
      :retry => {
        take_back(edit history, history.turns.size - history.turning_point())
        return :went_back
      }
      :moves => Console.print(story.move_list(history.moves()))
      :seam => Console.print("\n{story.weakest_seam(game.board)}")
      :hint => Console.print(story.hint(opponent.choose_move(game.board, game.turn)))
      :help => Console.print("\n{story.help(game.turn)}")
      :quit => return :quit
    }
  }
}

// Says where a lost game turned, and asks until the player goes back. Returns false if they quit.
fn offer_retry(edit history: History, edit input: io.Reader) -> Bool {
  proved require history.game.outcome() is some(outcome) and outcome.winner != history.player

  // Whatever is typed, the game goes back as it was asked to or not at all.
  claim if succeeds and result {
    went_back_as_typed(old history, history)
  } else {
    history == old history
  }

  // The move that's named is the turning point, with the hint that the player would have had.
  claim before story.turning_point(number, made, better) {
    (old history).is_turning_point(number - 1)
      and made == (old history).turns[number - 1].move
      and better
        == opponent.choose_move((old history).turns[number - 1].before.board, (old history).player)
  }

  // The ending has to be out before the search, which can take seconds. Any loss of output is
  // reported when the program exits.
  _ = Stdout.flush()
  at = history.turning_point()
  turn = history.turns[at]
  hint = opponent.choose_move(turn.before.board, history.player)
  Console.print(story.turning_point(at + 1, turn.move, hint))
  loop {
    line = ask(story.prompt_after_loss, edit input) else return false
    typed = command.parse(line) catch _ { continue }
    match typed {
      :retry => {
        take_back(edit history, history.turns.size - at)
        return true
      }
      :undo(count) => if undo(edit history, count) { return true }
      :moves => Console.print(story.move_list(history.moves()))
      :quit => return false
      :move(_) | :seam | :hint | :help => {}
    }
  }
}

spec fn went_back_as_typed(from: History, to: History) -> Bool {
  (last command.parse returned :undo(count) and to.is_rewound(from, count))
    or (last command.parse returned :retry and to.is_retry_of(from))
}

// Returns false, and says why, if the player hasn't made that many moves.
fn undo(edit history: History, count: Count) -> Bool {
  claim result == (count <= old history.turns.size)
  claim if result { history.is_rewound(old history, count) } else { history == old history }

  if count > history.turns.size {
    Console.print(story.too_few_moves(history.turns.size))
    return false
  }

  take_back(edit history, count)
  true
}

fn take_back(edit history: History, count: Size) {
  proved require 1 <= count <= history.turns.size
  claim history.is_rewound(old history, count)

  for move in history.take_back(count) { Console.print(story.taken_back(move)) }
}

// Returns none when the input ends.
fn ask(question: Str, edit input: io.Reader) -> Text? {
  Console.print(question)
  (try input.read_line()).trim().utf8_lossy()
}
