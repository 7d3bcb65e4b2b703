# The Mouse and the Net

A duel for the terminal. A lion lies under a net that's tied down to four stakes. The mouse gnaws its cords, while the hunter mends them with rope from elsewhere in the net. You play either side against the computer.

Build it with `stet build`, and then:

    tmp/main                                        # asks for your side, and picks a net
    tmp/main --side hunter --seed 2 --level easy    # the levels are easy, normal and hard
    tmp/main --side mouse --seed 5 --turns 12       # or choose the length of the night

`--turns N` gives the mouse N turns in all before dawn, whichever side you play, and leaves the seed's net as it is. It takes the place of `--level`, so you can't give both. N is from 2 to 25, but every game can be won by following the hints, so a night that's too short for the mouse or too long for the hunter is refused, and you're told what would do. On seed 5, the mouse can have 11 to 25 turns, and the hunter a night of 2 to 10. With no seed, a net is picked that suits the night, which can take a few seconds. Then the mouse can have 10 to 25, and the hunter 2 to 13.

## How to play
A *seam* is a set of cords that would part the lion (`L`) from every stake (`#`). He bursts free as soon as any seam has fewer strands than his strength. The hunter wins if that hasn't happened by dawn. The mouse moves first.

| Who | Types | To |
|-|-|-|
| Mouse | `c3 c2` | run along up to two cords to c3, and gnaw one strand of the cord from there to c2 |
| Mouse | `run c3` | run without gnawing |
| Hunter | `a2-a3 c2-c3` | move one strand from the first cord to the second |
| Either | `pass` | do nothing this turn |
| Either | `moves` | list the moves so far, with a line for each turn and the mouse's move first |
| Either | `undo`, `undo 3` | take back your last move or your last three, with the computer's replies |
| Either | `retry` | go back to the last position from which following the hints would win |
| Either | `seam`, `hint`, `help`, `quit` | see the weakest seam, the computer's choice or the rules, or leave |

The hunter can't touch a cord at the mouse's knot, mend a hole, take a cord's last strand or make a cord of more than four. So a cord that's gnawed right through is gone for good, though the mouse can't run along it either. If holes part the mouse from the lion or from every stake, you're told on each turn that you're cut off. The game goes on until dawn, but only going back can save it.

The ending shows the seam that tore or held. The shaded part of the net goes with the lion:

         a       b       c       d       e       f       g
     1   #---4---o---3---oxxx1xxxo---2---oxxx3xxxo---3---o
         |       |       x   . . | . . . | . .   |       |
         3       2   . . 1 . . . 2 . . . 3 . .   3       4
         |       |   . . x . . . | . . . | . .   |       |
     2   o---2---oxxx1xxxo---2---o---1---oxxx1xxxo---3---#
         |       |   . . | . . . | . . . | . .   x       |
         3       2   . . 3 . . . 4 . . . 4 . . . 1 . .   4
         |       |   . . | . . . | . . . | . . . x . .   |
     3   o---2--(o)xx3xxxL---4---L---3---L---4---oxxx1xxxo
         |       | <:3~. | . . . | . . . | . . . | . .   |
         1       1   . . 3 . . . 3 . . . 3 . . . 3 . .   4
         |       |   . . | . . . | . . . | . . . | . .   |
     4   o---3---o   . . o---1---o---1---o---3---oxxx3xxx#
         |       |   . . | . . . | . . . | . . . . . .   |
         4       1   . . 2 . . . 1 . . . 3 . . . . . .   4
         |       |   . . | . . . | . . . | . . . . . .   |
     5   #---3---o   . . o---3---o---2---o---2---oxxx1xxxo

    The lion heaves, the net rips, and he bursts free!
    The seam that tore (x): b2-c2 b3-c3 c1-c2 c1-d1 e1-f1 e2-f2 f2-f3 f3-g3 f4-g4 f5-g5.
    The weakest seam has 16 strands, and the lion's strength is 17.
    You lose.

A win ends the program. After a loss, you're told the *turning point*, which is the last move that you made while following every hint would still have won:

    The game turned on your move 6, d3-e3 a3-b3.
    Following the hints from there, starting with a1-a2 d1-d2, would have won.
    Type retry, undo, moves or quit:

The turning point goes by the hints alone, so better play might still have won after that move. `retry` takes back that move and all of the later ones. It works in play too, unless the hints can still win from where you are. Finding the turning point can take a few seconds. `undo`, `retry` and `moves` use up no turn, and a hunter can't take back the mouse's opening move.

## What's proved
The rules, on any net and wherever the mouse is:
- The lion escapes exactly when some seam has fewer strands than his strength. Otherwise the hunter wins exactly when the mouse has no turns left. Nobody moves after either. Each move of the mouse uses up exactly one of its turns, and the hunter's use none.
- The seam that's found parts the lion from every stake, has the number of strands that's given for it, and no seam has fewer. Of equally weak seams, it's the closest to the lion.
- One cord joins each pair of neighboring knots, and none joins any other pair.
- A move is refused exactly when the rules above forbid it. That includes how far the mouse can run, and that it can't cross a hole.
- A bite takes one strand from the cord that's named, and leaves the mouse at the knot that's named. A run only moves the mouse, and a pass changes nothing on the board. A mend moves one strand from the first cord to the second, so the total stays the same. No move changes any other cord.
- Once holes part the mouse from the lion or from every stake, they do so whatever either side does next, and no bite frees a lion who's still held.

The computer's play, on any net:
- If any legal bite would free the lion, the computer mouse takes such a bite and wins at once.
- A legal bite is *sure* if it doesn't free the lion, but no move of the hunter's then holds (see below). If no bite frees the lion and some bite is sure, the computer mouse takes a sure bite. With two turns or more left, the hints then don't lose.
- The computer mouse picks a move by looking ahead and not cutting itself off. It only changes that move if it neither frees the lion nor is sure, and then for the first sure bite in the order of the knots.
- The computer only makes legal moves, and its hunter never frees the lion himself. Its mouse never cuts itself off from the lion or from every stake, except by a bite that wins.
- A hunter's move *holds* if it's legal, the lion is still held after it, and no bite then frees him. If any move holds, the computer hunter makes one that does, and nothing that the mouse does on its next turn frees the lion.
- The computer hunter picks a move by looking ahead, and only changes it if it doesn't hold and another does. Of the moves that hold, he then takes one that leaves the most strands in the weakest seam.

Each turn at the terminal, and going back:
- Your opponent's move and your hint are always the computer's choice.
- The text of a position ends with the line that says you're cut off exactly when holes part the mouse from the lion or from every stake.
- Whatever you type in a turn, the game changes by the legal move that your line was read as, goes back as an `undo` or a `retry` asks, or doesn't change at all. After a loss, it can only go back. A refused move changes nothing.
- If you play on from one of your turns and then take those moves back, the game and its list of moves are exactly as they were. That includes the holes and the turns left.
- When `retry` goes back, following every hint from there wins, and it wouldn't from where you were or from any of your turns in between.
- Every lost game has a turning point. The move number that's given is that of your latest move from a position where the hints would still have won, and the hint that's given is the one that you'd have had there.
- Finding the seam, choosing the computer's move and finding the turning point always finish, and don't crash unless the stack or memory runs out.

Setting up, for every seed, side, level and number of turns, provided that it finishes:
- The game has the seed, the side and the level or turns that the options give, and the line that names it is made from those it was set up with.
- No game is over before its first move, and the side, the level and the turns don't change the net.
- A game with `--turns N` starts with exactly N turns for the mouse.
- With a seed, a night of 2 to 25 turns is refused exactly when the hints would lose it, and the range that you're offered has just the nights that they'd win. With no seed, such a night is only refused if the hints would lose it on every seed. A level is never refused.
- The range that's worked out for a side and a seed, when `--turns` isn't a number from 2 to 25, also has just the nights that the hints would win.
- A player who always makes the move that the computer would choose, which is what `hint` gives, wins. That game ends, and doesn't crash unless the stack or memory runs out. This is proved for a loop that plays those moves in the real game, with no terminal.

## What's only tested
- That setting up finishes. It weaves nets, and has the computer play itself on each, until one makes a close game. Each of those games is proved to end, but nothing proves that one will be close. With `--turns` and no seed, it also picks seeds until one suits the night.
- Reading commands and the answer about your side, that a legal move, an `undo` or a `retry` that's typed gets carried out, and which reason is given for a refusal.
- The loop that joins the turns into a game. What each turn does is proved, but not that the game is left alone between turns.
- That the moves on record are the ones that were made. `moves`, `Taken back` and the turning point all name moves from that record. It's compared with a replay of the moves that are left, through a random mix of moves, undos and retries.
- That a win ends the program, and that the ending of a loss is written before the turning point is looked for.
- Following hints at the terminal. Every move is tested to read back as a hint spells it, and the built program is played by its hints on 21 seeds, on both sides of the hard level.
- All that's printed: the net, the seam's cords, the ending's words, the lines about going back and who is told they've won. The listed seam is compared with a slow model that uses no flows, and the drawn one is read back from the picture. Whole games of random moves are compared line by line with the same games played with no terminal.
- Which of several equally good moves that hold the hunter takes. It's compared with a slow model that ranks every move.
- That the order of the knots is alphabetical order, as a hint spells a bite. The mouse's choice among sure bites is also compared with a slow model that tries every mend.
- That 19 seeds keep their nets and their dawns, that a net starts with four stakes and three strands to spare, and how far each level moves the dawn.
- That looking ahead helps the computer, and that a hunter who only passes loses, on a few seeds. The computer's estimate of a net is compared with a list of every cut, on nets that have few.
- Reading the options, including the side and the seed that go with a bad `--turns`, the words of a refusal, the range that's offered with no seed, that the line that names a game starts it again, and the exit codes 0, 1 and 2.
