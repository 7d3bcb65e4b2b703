// The options that are refused, what's offered in their place, and --help.
import server/scenarios { run_command }
import ../game { Side }
import ./program { hints_to_win_after, with_program }

// Returns what's written to standard error.
fn refusal_of(arguments: Str) -> Text {
  finished = run_command(arguments)
  expect finished.exit_code == 2 and finished.stdout == ""
  finished.stderr
}

fn told_whole_number(range: Str) -> Text {
  "mouse-net: --turns has to be a whole number from {range} (see --help)\n"
}

fn told_range(range: Str) -> Text {
  "mouse-net: --turns has to be from {range}, or even the hints would lose (see --help)\n"
}

// Reads the first "from 2 to 13" in a refusal.
fn range_offered(refusal: Str) -> (Int, Int) {
  rest = refusal.cut_text(" from ").1 else panic("no range is offered")
  [low, "to", high, ..] = rest.words().list()[..] else panic("no range is offered")
  (low.to_int() else panic("not a number"), high.to_int() else panic("not a number"))
}

test "a wrong option is refused" with scenarios {
  with_program(() => {
    for arguments in ["--side lion", "--seed -1", "--seed 18446744073709551616", "--level 3"] {
      expect run_command(arguments).exit_code == 2
    }
  })
}

test "a --turns that isn't from 2 to 25 is refused with the range for the side and the seed"
    with scenarios {
  set_time_limit(120s)
  with_program(() => {
    for value in ["0", "1", "26", "-3", "twelve", "12.5", "99999999999999999999", ""] {
      expect refusal_of("--seed 5 --side mouse --turns {value}")
        == told_whole_number("11 to 25 for the mouse on seed 5")
    }

    expect refusal_of("--seed 5 --side hunter --turns twelve")
      == told_whole_number("2 to 10 for the hunter on seed 5")
    expect refusal_of("--side mouse --turns 0") == told_whole_number("10 to 25 for the mouse")
    for arguments in [
      "--side hunter --turns 26",
      "--turns -3 --side hunter",
      "--turns=26 --side=hunter",
      "--turns --side hunter",
      "--turns 5 --side mouse --side hunter --turns 26",
    ] {
      expect refusal_of(arguments) == told_whole_number("2 to 13 for the hunter")
    }
  })
}

test "with no side, or with another mistake, the range that's given is 2 to 25" with scenarios {
  with_program(() => {
    for arguments in [
      "--seed 5 --turns 26",
      "--side hunter --turns 26 --level easy",
      "--side hunter --turns --seed five",
      "--side hunter -turns 5",
    ] {
      expect refusal_of(arguments) == told_whole_number("2 to 25")
    }

    expect refusal_of("--side hunter --turns 26 --seed five")
      == "mouse-net: --seed has to be an integer (see --help)\n"
  })
}

test "an empty --turns= is refused with the range for the side" with scenarios {
  with_program(() => {
    expect refusal_of("--side mouse --turns=") == told_whole_number("10 to 25 for the mouse")
  })
}

test "a wrong side is reported before a wrong --turns" with scenarios {
  with_program(() => {
    expect refusal_of("--turns 26 --side lion")
      == "mouse-net: --side has to be one of mouse, hunter (see --help)\n"
  })
}

test "a --turns that comes with a level is refused" with scenarios {
  with_program(() => {
    for both in ["--turns 12 --level easy", "--level normal --turns 12"] {
      expect refusal_of("--seed 5 --side mouse {both}")
        == "mouse-net: --turns takes the place of --level, so give only one of them (see --help)\n"
    }
  })
}

test "a night that the hints would lose is refused, with the range that they'd win" with scenarios {
  set_time_limit(120s)
  with_program(() => {
    expect refusal_of("--seed 5 --side mouse --turns 10")
      == told_range("11 to 25 for the mouse on seed 5")
    expect refusal_of("--seed 5 --side hunter --turns 11")
      == told_range("2 to 10 for the hunter on seed 5")
    expect hints_to_win_after("--side mouse --turns 11", [], seed: 5).size == 11
    expect hints_to_win_after("--side hunter --turns 10", [], seed: 5).size == 9

    asked = run_command("--seed 5 --turns 25", input: "hunter\npass\n")
    expect asked.exit_code == 2 and asked.stdout.ends_with("the mouse or the hunter?\n")
    expect asked.stderr == told_range("2 to 10 for the hunter on seed 5")
  })
}

test "with no seed, a night is refused if no net would suit it" with scenarios {
  with_program(() => {
    expect refusal_of("--side mouse --turns 9") == told_range("10 to 25 for the mouse")
    expect refusal_of("--side hunter --turns 14") == told_range("2 to 13 for the hunter")
  })
}

test "with no side and no seed, a night is refused once the side is known" with scenarios {
  with_program(() => {
    asked = run_command("--turns 9", input: "mouse\n")
    expect asked.stdout == "THE MOUSE AND THE NET\nWill you be the mouse or the hunter?\n"
    expect asked.exit_code == 2 and asked.stderr == told_range("10 to 25 for the mouse")
  })
}

// The lion gets free on turn 10 of seed 8's rehearsal, and on turn 14 of seed 2's.
test "a side is offered one range by every refusal, and it ends where the refusals begin"
    with scenarios {
  set_time_limit(120s)
  options = "--side {each(Side.all).name}{each("", " --seed 8", " --seed 2")}"
  with_program(() => {
    (shortest, longest) = range_offered(refusal_of("{options} --turns many"))
    for turns in [shortest, longest] {
      expect run_command("{options} --turns {turns}").exit_code == 0
    }

    for turns in [shortest - 1, longest + 1] {
      expect range_offered(refusal_of("{options} --turns {turns}")) == (shortest, longest)
    }
  })
}

test "--help explains --turns" with scenarios {
  with_program(() => {
    help = run_command("--help").stdout
    turns = help.lines().first_where(line => line.contains("--turns N")) else panic("not listed")
    expect turns.contains("in place of a level") and turns.count("2 to 25") == 1
    expect help.contains("normal by default")
  })
}
