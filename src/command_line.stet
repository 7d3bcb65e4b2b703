// Reads the options, and refuses those that are wrong.
import cli
import system
import ./game { Side }
import ./setup { Level, Night, Turns, WinnableNights }
import ./story

// A mouse gnaws at the net that holds a lion, while a hunter mends it.
pub data Options {
  side: Side?,    // who you play; you're asked if this is left out
  seed: u64?,     // the same seed gives the same net
  level: Level?,  // how much the length of the night favors you; normal by default
  turns: Turns?,  // the mouse's turns before dawn, in place of a level, if the hints can win that
}
  where level is none or turns is none,
    "--turns takes the place of --level, so give only one of them"

Options is cli.Cli {
  side as "--side", seed as "--seed N", level as "--level", turns as "--turns N"
}

pub fn Options.night(self) -> Night {
  if @turns is some(turns) { :turns(turns) } else { :level(@level else :normal) }
}

pub fn read_options() -> Options {
  cli.read<Options>("mouse-net") catch e {
    if e.name != "--turns" { fail e }

    // cli's own messages don't all say which numbers would do.
    arguments = Env.args()
    fail refusal(story.unusable_turns(nights_that_suit(arguments.map(word => word[..]))))
  }
}

pub fn refusal(message: Str) -> cli.Error {
  cli.invalid("mouse-net", system.unquoted_line(message))
}

// Returns the nights that --turns could ask for, beside the other arguments. Returns none if those
// give no side, give a level or have a mistake of their own.
fn nights_that_suit(arguments: [Str]) -> WinnableNights? {
  others = cli.parse<Options>("mouse-net", without_turns(arguments)) catch _ { return none }
  if others.level is not none { return none }
  setup.winnable_nights(others.seed, try others.side)
}

fn without_turns(arguments: [Str]) -> List<Str> {
  var others = List<Str>()
  for at, word in arguments {
    if option_at(arguments, at) != "--turns" { others.push(word) }
  }

  others
}

// Returns the option that an argument belongs to: the one that it names, or else the word before.
fn option_at(arguments: [Str], at: Size) -> Str? {
  word = arguments[at]
  if word.starts_with("--") { word.cut('=').0 } else { arguments.get(at - 1) }
}
