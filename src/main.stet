// Sets up the game of The Mouse and the Net that the command line asks for, and plays it.
import cli
import io
import system
import ./conversation
import ./game { Game, Side }
import ./history { History }
import ./setup { Level, Night, NightRefused, Turns, WinnableNights }
import ./story

// Seeds that the program picks are short, so that they're easy to pass on.
const picked_seeds = 100_000

// A mouse gnaws at the net that holds a lion, while a hunter mends it.
data Options {
  side: Side?,    // who you play; you're asked if this is left out
  seed: u64?,     // the same seed gives the same net
  level: Level?,  // how much the length of the night favors you; normal by default
  turns: Turns?,  // the mouse's turns before dawn, in place of a level, if the hints can win that
}
  where level is none or turns is none,
    "--turns takes the place of --level, so give only one of them"

Options is cli.Cli {
  side as "--side", seed as "--seed N", level as "--level", turns as "--turns N"
}

fn Options.night(self) -> Night {
  if @turns is some(turns) { :turns(turns) } else { :level(@level else :normal) }
}

pub fn main() -> u8 {
  options = cli.read<Options>("mouse-net") catch e {
    if e.name != "--turns" { return cli.report(e) }

    // cli's own messages don't all say which numbers would do.
    return refuse(story.unusable_turns(offer_for_other_options()))
  }

  run(options) catch e {
    if e is NightRefused { winnable } { return refuse(story.night_refused(winnable)) }
    return io.report(1, "mouse-net: {e}")
  }

  0
}

// Reads the command line again without --turns, and returns the nights that would suit the rest of
// it. Returns none if it gives no side, or has another mistake.
fn offer_for_other_options() -> WinnableNights? {
  var others = List<Str>(), follows_turns = false
  arguments = Env.args()
  for word in arguments {
    is_value = follows_turns and not word.starts_with("--")
    follows_turns = word == "--turns"
    if not (follows_turns or is_value or word.starts_with("--turns=")) { others.push(word) }
  }

  options = cli.parse<Options>("mouse-net", others) catch _ { return none }
  if options.level is not none { return none }
  setup.winnable_nights(options.seed, try options.side)
}

fn refuse(message: Str) -> u8 {
  cli.report(cli.invalid("mouse-net", system.unquoted_line(message)))
}

fn run(options: Options) {
  // The game is the one that was asked for.
  claim before setup.new_game(seed, player, night) {
    seed == (options.seed else seed) and player == (options.side else player) and match night {
      :turns(turns) => options.turns == turns
      :level(level) => options.turns is none and level == (options.level else :normal)
    }
  }

  // The game that's played is the one that was set up, and the line that names it says how.
  claim before History.new(game, player) {
    last setup.new_game(_, player, _) returned made and made == game
  }

  claim before story.name_of_game(seed, player, night) {
    last setup.new_game(seed, player, night) returned _
  }

  var input = io.stdin()
  if options.side is none { Console.print(story.title) }
  player = options.side else conversation.ask_side(edit input) else return
  night = options.night()
  (seed, game) = set_up(options.seed, player, night)
  var history = History.new(game, player)

  // The title waits if it can, so that a night that's refused prints no more than any wrong option.
  if options.side is not none { Console.print(story.title) }
  Console.print("\n{story.help(player)}\n")
  Console.print(story.name_of_game(seed, player, night))
  conversation.play(edit history, edit input)
}

// Returns the game with its seed. If none was given, it picks seeds until one suits the night.
fn set_up(given_seed: u64?, player: Side, night: Night) -> (u64, Game) {
  // One unlucky pick is never a reason to refuse a night.
  claim if fails and given_seed is none { setup.check_any_net_suits(player, night) fails }

  if given_seed is some(seed) { return (seed, setup.new_game(seed, player, night)) }
  setup.check_any_net_suits(player, night)
  loop {
    seed = u64(Random.below(picked_seeds))
    game = setup.new_game(seed, player, night) catch NightRefused(_) { continue }
    return (seed, game)
  }
}
