# The Mouse and the Net

This is a duel for the terminal. A lion lies under a net that's tied down to stakes. The mouse gnaws at its cords to free him before dawn, while the hunter mends them with rope from elsewhere in the net. You play either side against the computer.

## A first game
Build the program, and start a game as the mouse:

```sh
stet build
tmp/main --seed 5 --side mouse
```

It prints the rules, and then the net:

```text
This game is --seed 5 --side mouse --level normal

     a       b       c       d       e       f       g
 1   o---2---o---3---o---1---o---1---o---1---o---3---#
     |       |       |       |       |       |       |
     4       3       2       1       3       3       3
     |       |       |       |       |       |       |
 2   #---4---o---2---o---3---o---2---o---2---o---2---o
     |       |       |       |       |       |       |
     3       2       4       3       4       3       2
     |       |       |       |       |       |       |
 3   o---2---o---4---L---3--(L)--3---L---3---o---2---o
     |       |       |       | <:3~  |       |       |
     1       3       4       3       4       1       2
     |       |       |       |       |       |       |
 4   o---3---o---3---o---3---o---1---o---3---o---3---o
     |       |       |       |       |       |       |
     4       3       3       2       3       4       3
     |       |       |       |       |       |       |
 5   #---3---o---3---o       o       o---4---#---3---o

The weakest seam has 25 strands, and the lion's strength is 22.
The mouse is at d3, with 13 turns left before dawn.
Your move, mouse (run to a knot and gnaw toward the next, as in c3 c2):
```

- Each `o` is a knot, which is named by its column and its row. Each `#` is a knot with a stake, and the lion lies under the three that are marked `L`.
- The mouse, `<:3~`, is on the knot in parentheses, which is d3.
- The number on a cord says how many strands it has. A missing cord, such as c5-d5, is a hole.
- A *seam* is a set of cords that would part the lion from every stake. He bursts free as soon as any seam has fewer strands than his strength, so here the mouse has 13 turns to get one down to 21.

Type `e3 e4`, to run to e3 and gnaw the cord from there to e4. The hunter replies, and then the net is drawn again:

```text
The mouse, at e3, gnaws e3-e4 down to 3.
The hunter takes a strand from c3-d3, and adds it to d4-e4.
```

If you're stuck, type `hint`. Following every hint from the first move always wins.

## How to play
The mouse moves first. It wins when the lion is free, and the hunter wins if the mouse runs out of turns before that. The ending shows the seam that tore or held, and shades the part of the net that goes with the lion.

| Who | Types | To |
|-|-|-|
| Mouse | `c3 c2` | run along up to two cords to c3, and gnaw one strand of the cord from there to c2 |
| Mouse | `run c3` | run without gnawing |
| Hunter | `a2-a3 c2-c3` | move one strand from the first cord to the second |
| Either | `pass` | do nothing this turn |

The hunter can't touch a cord at the mouse's knot, mend a hole, take a cord's last strand or make a cord of more than four. So a cord that's gnawed right through is gone for good, though the mouse can't run along it either. If holes part the mouse from the lion or from every stake, it's *cut off*, and you're told so on each turn. The game goes on until dawn, but only going back can save it.

The other commands don't use up a turn:

| Type | To |
|-|-|
| `seam` | see the weakest seam |
| `hint` | see the move that the computer would make in your place |
| `moves` | list the moves so far, with a line for each turn and the mouse's move first |
| `undo`, `undo 3` | take back your last move or your last three, with the computer's replies |
| `retry` | go back to the last position from which following the hints would win |
| `help`, `quit` | read the rules again, or leave |

### After a loss
A win ends the program. After a loss, you're told the *turning point*, which is the last move that you made while following every hint would still have won. It goes by the hints alone, so better play might still have won after that move. Finding it can take a few seconds.

You can then type `retry`, `undo`, `moves` or `quit`. `retry` takes back the turning point and every later move. It works in play too, but changes nothing if the hints can still win from where you are.

### Choosing a game
| Option | What it chooses | If it's left out |
|-|-|-|
| `--side` | `mouse` or `hunter` | You're asked. |
| `--seed` | the net, by a number | One is picked for you. |
| `--level` | `easy`, `normal` or `hard`, for how much the length of the night favors you | The level is `normal`. |
| `--turns` | the mouse's turns before dawn, from 2 to 25, whichever side you play | The level sets them. |

You can't give both `--level` and `--turns`. A night that even the hints would lose is refused, and you're told what would do. On seed 5, the mouse can have 11 to 25 turns, and the hunter a night of 2 to 10. With no seed, the mouse can have 10 to 25 and the hunter 2 to 13, and picking a net that suits the night can take a few seconds.

## What's proved
The three rules in SPEC.md are proved for any net:

1. **The lion escapes exactly when some seam has fewer strands than his strength.**
2. **Mending never adds to the total number of strands.**
3. **If any legal bite would free the lion, the computer mouse takes such a bite.**

The proofs also cover these parts of the game.

**Moves.** One cord joins each pair of neighboring knots, and no other pair. A move is refused exactly when the rules forbid it, and otherwise does just what the table of moves says. Only the mouse's moves use up the night, by one turn each. If the lion is held, the hunter wins exactly when no turns are left, and nobody moves once the game is over.

**Seams and holes.** The seam that's found parts the lion from every stake, has the strands that are counted for it, and is the weakest. Of equals, it's the closest to the lion. The text of a position ends by saying that you're cut off exactly when you are. A mouse that's cut off stays so, and none of its bites can free the lion.

**The computer mouse.** It only makes legal moves, and never cuts itself off except by a bite that wins. A bite is *sure* if it doesn't free the lion, but no move of the hunter's can then stop him from getting free by the next bite. If no bite wins at once and some bite is sure, the mouse takes a sure one, and with two turns or more left the hints then don't lose. It only gives up its usual move, which it picks by looking ahead and not cutting itself off, if that neither wins nor is sure, and then for the first sure bite in the order of the knots.

**The computer hunter.** He only makes legal moves, and never frees the lion himself. A move *holds* if the lion is still held after it, whatever the mouse does next. If any move holds, he makes one that does. He only gives up the move that he planned if it doesn't hold, and then for a holding move that leaves the most strands in the weakest seam.

**Each turn.** Your opponent's move and your hint are always the computer's choice. Whatever you type, the game changes by the legal move that your line was read as, goes back as an `undo` or a `retry` asks, or doesn't change at all. After a loss, it can only go back. Finding the seam, the computer's move and the turning point always finish, and don't crash unless the stack or memory runs out.

**Going back.** Taking moves back leaves the game and its list of moves exactly as they were before them. Every lost game has a turning point, and you're given its number and the hint that you'd have had there. When `retry` goes back, following every hint from there wins, and it wouldn't from any later turn of yours.

**Setting up, provided that it finishes.** The game has the seed, the side and the level or turns that the options give, and the line that names it is made from those. The seed alone decides the net, and no game is over before its first move. A loop that plays every hint, with no terminal, wins every game that starts.

**Refusing a night.** A level is never refused. With a seed, a night of 2 to 25 turns is refused exactly when the hints would lose it, and the range that's worked out for you has just the nights that they'd win. With no seed, such a night is only refused if the hints would lose it on every seed.

## What's only tested
- **Reading what you type** is only tested. That includes the options, the answer about your side, and that a legal move, an `undo` or a `retry` that's typed gets carried out.
- **All else that's printed** is only tested, including the pictures, the reason for a refusal, the range that's offered with no seed and who is told they've won. So are the exit codes, and that the line that names a game starts it again.
- **The loop that joins the turns into a game** is compared line by line with games that are played with no terminal. Tests also show that a win ends the program, and that the ending of a loss doesn't wait for its turning point. The built program is played by its hints on 21 seeds, on both sides of the hard level.
- **The record of moves,** which `moves`, `undo` and the turning point all quote, is compared with a replay through a random mix of moves, undos and retries.
- **The computer's skill** is tested on a few seeds, where looking ahead helps it and a hunter who only passes loses. Its estimate of a net and its choice among equally good holding moves are compared with slow models. That the order of the knots is alphabetical is only tested too.
- **Setting up isn't proved to finish.** It weaves nets until one makes a close game, and with `--turns` and no seed it picks seeds until one suits the night. Tests show that a net starts with four stakes and three strands to spare, how far each level moves the dawn, and that 19 seeds keep their nets and their dawns.

## Working on it
A change has to pass `stet prove --thorough` and `stet test --thorough --scripts`. NOTES.md has the rules that it has to keep.

| In src/ | You'll find |
|-|-|
| grid, net, seam, board, cut_off, game | the net and the rules of play |
| opponent, opponent/ | the computer's search, and the rules that overrule it |
| hints, history | what following the hints leads to, and going back |
| weave, setup | how a seed becomes a game |
| main, command_line, conversation, command, story, picture | what's read and printed |
| samples.tests, end_to_end/ | the tests' shared nets and slow models, and the tests of the whole program |
