// Sets up the game of The Mouse and the Net that the command line asks for, and plays it.
import cli
import io
import ./command_line { Options }
import ./conversation
import ./game { Game, Side }
import ./history { History }
import ./setup { Night, NightRefused }
import ./story

// Seeds that the program picks are short, so that they're easy to pass on.
const picked_seeds = 100_000

pub fn main() -> u8 {
  options = command_line.read_options() catch e { return cli.report(e) }
  run(options) catch e {
    if e is NightRefused { winnable } {
      return cli.report(command_line.refusal(story.night_refused(winnable)))
    }

    return io.report(1, "mouse-net: {e}")
  }

  0
}

fn run(options: Options) {
  // The game is the one that was asked for.
  claim before setup.new_game(seed, player, night) {
    seed == (options.seed else seed) and player == (options.side else player) and match night {
      :turns(turns) => options.turns == turns
      :level(level) => options.turns is none and level == (options.level else :normal)
    }
  }

  // The game that's played is the one that was set up, and the line that names it says how.
  claim before History.new(game, player) {
    last setup.new_game(_, player, _) returned made and made == game
  }

  claim before story.name_of_game(seed, player, night) {
    last setup.new_game(seed, player, night) returned _
  }

  var input = io.stdin()
  if options.side is none { Console.print(story.title) }
  player = options.side else conversation.ask_side(edit input) else return
  night = options.night()
  (seed, game) = set_up(options.seed, player, night)
  var history = History.new(game, player)

  // The title waits if it can, so that a night that's refused prints no more than any wrong option.
  if options.side is not none { Console.print(story.title) }
  Console.print("\n{story.help(player)}\n")
  Console.print(story.name_of_game(seed, player, night))
  conversation.play(edit history, edit input)
}

// Returns the game with its seed. If none was given, it picks seeds until one suits the night.
fn set_up(given_seed: u64?, player: Side, night: Night) -> (u64, Game) {
  // One unlucky pick is never a reason to refuse a night.
  claim if fails and given_seed is none { setup.check_any_net_suits(player, night) fails }

  if given_seed is some(seed) { return (seed, setup.new_game(seed, player, night)) }
  setup.check_any_net_suits(player, night)
  loop {
    seed = u64(Random.below(picked_seeds))
    game = setup.new_game(seed, player, night) catch NightRefused(_) { continue }
    return (seed, game)
  }
}
