// Asks the player for a line at a time, and carries out what they type.
import io
import ./board { Move }
import ./command { LookBack }
import ./game { Side, may_make }
import ./hints
import ./history { History }
import ./opponent
import ./story

// How a turn ended, or the question that follows a loss.
type Action = moved(Move) | went_back | quit

// Returns none if the player quits.
pub fn ask_side(edit input: io.Reader) -> Side? {
  loop {
    match (try ask("Will you be the mouse or the hunter?", edit input)).lower_ascii() {
      "mouse" | "m" => return :mouse
      "hunter" | "h" => return :hunter
      "quit" | "q" => return none
      else => {}
    }
  }
}

// Goes on until the player wins or quits.
pub fn play(edit history: History, edit input: io.Reader) {
  // The ending tells of an escape exactly when the lion is free of the net that it shows.
  claim before story.ending(board, outcome, _) { (outcome == :escaped) == board.is_lion_free() }

  loop {
    if history.game.outcome() is some(outcome) {
      Console.print("\n{story.ending(history.game.board, outcome, history.player)}")
      if outcome.winner == history.player { return }
      if offer_retry(edit history, edit input) is :quit { return }
      continue
    }

    side = history.game.turn
    match next_move(edit history, edit input) {
      :moved(move) => Console.print(story.report(side, move, history.game.board))
      :went_back => {}
      :quit => break
    }
  }

  Console.print("You slip away into the night.")
}

// Plays one turn for either side.
fn next_move(edit history: History, edit input: io.Reader) -> Action {
  proved require history.game.outcome() is none

  // The other side makes the computer's choice, and so all that's proved of that holds in play.
  claim if (old history.game).turn != old history.player {
    succeeds
      and result is :moved(move)
      and history.game.follows(old history.game, move)
      and move == opponent.choose_move((old history.game).board, (old history.game).turn)
  }

  if history.game.turn != history.player { return :moved(history.reply()) }
  ask_move(edit history, edit input)
}

// Asks until the player has made a move, taken some back or quit.
fn ask_move(edit history: History, edit input: io.Reader) -> Action {
  proved require history.game.outcome() is none, history.game.turn == history.player

  // Whatever else is typed, the game changes by one legal move, by going back or not at all.
  claim if succeeds and result is :moved(move) {
    history.game.follows(old history.game, move)
  } else if succeeds and result is :went_back {
    went_back_as_typed(old history, history)
  } else {
    history == old history
  }

  // The move that's made is the one that was read, and a hint is the computer's own choice.
  claim if succeeds and result is :moved(move) {
    last command.parse returned :move(typed) and typed == move
  }

  claim before story.hint(hint) {
    hint == opponent.choose_move((old history.game).board, (old history.game).turn)
  }

  game = history.game
  Console.print("\n{story.position(game)}")
  loop {
    line = ask(story.prompt(game.turn), edit input) else return :quit
    if line.is_empty() { continue }
    typed = command.parse(line) catch mistake {
      Console.print(story.mistake(mistake))
      continue
    }

    match typed {
      :move(move) if not may_make(game.turn, move) => Console.print(story.wrong_side(game.turn))
      :move(move) => {
        history.play(move) catch reason {
          Console.print(story.refusal(reason))
          continue
        }

        return :moved(move)
      }
      :look_back(request) => if look_back(edit history, request) is some(action) { return action }
      :seam => Console.print("\n{story.weakest_seam(game.board)}")
      :hint => Console.print(story.hint(opponent.choose_move(game.board, game.turn)))
      :help => Console.print("\n{story.help(game.turn)}")
      :quit => return :quit
    }
  }
}

// Says where a lost game turned, and asks until the player goes back or quits.
fn offer_retry(edit history: History, edit input: io.Reader) -> Action {
  proved require history.game.outcome() is some(outcome) and outcome.winner != history.player

  // Whatever is typed, the game goes back as it was asked to or not at all.
  claim if succeeds and result is not :quit {
    went_back_as_typed(old history, history)
  } else {
    history == old history
  }

  // The move that's named is the turning point, with the hint that the player would have had.
  claim before story.turning_point(number, made, better) {
    (old history).is_turning_point(number - 1)
      and made == (old history).turns[number - 1].move
      and better
        == opponent.choose_move((old history).turns[number - 1].before.board, (old history).player)
  }

  // The ending has to be out before the search, which can take seconds. Any loss of output is
  // reported when the program exits.
  _ = Stdout.flush()
  at = history.turning_point()
  turn = history.turns[at]
  hint = opponent.choose_move(turn.before.board, history.player)
  Console.print(story.turning_point(at + 1, turn.move, hint))
  loop {
    line = ask(story.prompt_after_loss, edit input) else return :quit
    typed = command.parse(line) catch _ { continue }
    match typed {
      :look_back(request) => {
        if look_back(edit history, request, turning_point: at) is some(action) { return action }
      }
      :quit => return :quit
      :move(_) | :seam | :hint | :help => {}
    }
  }
}

// Carries out `undo`, `retry` or `moves`, and returns none if the game stays where it is. Finding
// the turning point can take seconds, so a caller that already has it passes it in.
fn look_back(edit history: History, request: LookBack, turning_point: Size? = none) -> Action? {
  proved require if turning_point is some(at) { history.is_turning_point(at) }
  claim if result is some(action) {
    action == :went_back and went_back_as_asked(request, old history, history)
  } else {
    history == old history
  }

  // An undo is refused only if the player hasn't made that many moves.
  claim if request is :undo(count) { (result is not none) == (count <= old history.turns.size) }

  made = history.turns.size
  match request {
    :moves => Console.print(story.move_list(history.moves()))
    :undo(count) if count > made => Console.print(story.too_few_moves(made))
    :undo(count) => return take_back(edit history, count)
    :retry if hints.is_winnable(history.game, history.player) => Console.print(story.still_winnable)
    :retry => return take_back(edit history, made - (turning_point else history.turning_point()))
  }

  none
}

spec fn went_back_as_asked(request: LookBack, from: History, to: History) -> Bool {
  match request {
    :undo(count) => to.is_rewound(from, count)
    :retry => to.is_retry_of(from)
    :moves => false
  }
}

spec fn went_back_as_typed(from: History, to: History) -> Bool {
  last command.parse returned :look_back(request) and went_back_as_asked(request, from, to)
}

fn take_back(edit history: History, count: Size) -> Action {
  proved require 1 <= count <= history.turns.size
  claim history.is_rewound(old history, count)

  for move in history.take_back(count) { Console.print(story.taken_back(move)) }
  :went_back
}

// Returns none when the input ends.
fn ask(question: Str, edit input: io.Reader) -> Text? {
  Console.print(question)
  (try input.read_line()).trim().utf8_lossy()
}
