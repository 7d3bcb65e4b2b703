# Notes
README.md explains the game and its terms, such as *seam*, *cut off*, *sure*, *holds* and *turning point*.

## Rules that must always hold
1. The lion escapes exactly when the cheapest cut between him and the stakes is below his strength. A tie holds him.
2. Mending never adds to the total number of strands, and a bite takes exactly one. A move changes only the cords that it names.
3. If a bite would free the lion, the computer mouse and a mouse's hint choose one that does. Failing that, if a bite is sure, they choose one that is.
4. If any move holds, counting a pass, the computer hunter and a hunter's hint choose one that does.
5. The computer plays by the same rules as I do. Its hunter never frees the lion himself, and neither its mouse nor a hint cuts the mouse off, unless that bite frees the lion.
6. A move is refused only if the rules forbid it. A refused move, or a line that I mistype, costs me nothing.
7. The seam that I'm shown really parts the lion from every stake, and no seam is weaker.
8. Whenever my position is shown, I'm told that I'm cut off exactly when holes part the mouse from the lion or from every stake.
9. The seed alone decides the net, whatever the side, the level or `--turns`. The options in the line that names a game start that same game again.
10. No game is lost before I've moved. If I follow every hint from the first move, I win, on either side, at any level and with any `--turns` that starts a game.
11. With `--turns N`, dawn comes after exactly N turns of the mouse, unless the lion is free by then.
12. Once moves are taken back, the game is exactly as it was before them, and goes on as if I had never made them.
13. Every lost game has a turning point. After `retry`, following every hint wins, and `retry` takes back no more moves than that needs.

## Other rules

### Setting up
- The weakest seam starts with three strands more than the lion's strength, and the mouse starts on the lion's middle knot.
- A net is only used if the lion gets free on turn 10 to 14 of a rehearsal, in which the computer plays itself. If that's turn T, a mouse player gets T turns on hard, T + 2 on normal and T + 5 on easy, and may ask for T or more with `--turns`. A hunter player has to last T - 1, T - 2 or T - 4, and may ask for fewer than T.
- A seed keeps its net and its dawn from version to version, except where a change to the computer's play changes its rehearsals.
- A night that the hints would lose is refused as a wrong option. If I'm asked for my side, that refusal comes after my answer.
- A `--turns` that's missing its value, or isn't a whole number from 2 to 25, is refused with the range for the side and the seed, if `--side` is given and nothing else is wrong. With no side, or with another mistake such as a `--level`, the range is just 2 to 25, and no side is asked for.

### Playing
- The mouse may run over the lion and the stakes.
- A hunter player may borrow a strand that frees the lion, with no warning, and loses by it. The net is judged once the strand is tied in its new place, and not while it's in his hand.
- Commands ignore case, hyphens, commas and the word "to", and a move may begin with `gnaw` or `mend`. `?` is short for `help` and `q` for `quit`, and `m` or `h` chooses a side.

### The computer
- It plays the same way at every level, however near the dawn is.
- Its mouse's usual move is the one that its search chooses or, if that would cut it off, the best-rated one that wouldn't. It may miss a win that takes longer than a sure bite does.
- When the mouse gives up its usual move, or the hunter his plan, a tie goes to the move that's first in alphabetical order, as a hint spells it. A hunter's pass comes before any mend.

### Going back
- My moves are numbered from 1. A pass or a run is a move, and a refused or mistyped line isn't. Moves are always shown as a hint spells them.
- `undo N` names my moves that it takes back, newest first. If I haven't made that many, it says so and changes nothing, however large N is. A hunter can't take back the mouse's opening move.
- Only a number from 1 up, in plain digits, may follow `undo`. So `undo -1` and `undo to 3` aren't understood.
- Whether the hints would win is judged with the turns that are left. A game can stop being winnable by them and become so again, so the turning point needn't be my first mistake.

### Ending
- The ending of a loss is printed before its turning point is looked for, which is done afresh for each loss. Then any line but `retry`, `undo`, `moves` or `quit` just gets the question again.
- Quitting, or the end of the input, ends the game with no winner, and after a loss it prints nothing more.
- The exit code is 0 after any game, even one with no winner, 1 if the input can't be read, and 2 for a wrong option. If output can't be written, it's 141 for a closed pipe, and otherwise 101 once I win or quit, or the input ends.
