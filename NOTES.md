# Notes

## Open questions
None.

## Rules that must always hold
1. The lion escapes exactly when the cheapest cut between him and the stakes is below his strength. A tie holds him.
2. The seam that I'm shown really parts the lion from every stake, and no seam is weaker.
3. Mending never adds to the total number of strands, and a bite takes exactly one.
4. If one bite would free the lion, the computer mouse takes it.
5. The computer plays by the same rules as I do, and its hunter never frees the lion himself.
6. A move that's refused, or a line that I mistype, costs me nothing.
7. The same seed gives the same net, and it's never lost before I've moved.
8. A move is refused only if the rules forbid it, and it changes only the cords that it names.
9. If I follow every hint from the first move, I win, on either side, at any level and with any `--turns` that starts a game.
10. Neither the computer nor a hint maroons the mouse, with holes between it and the lion or every stake, unless that bite frees the lion.
11. If any move of the hunter's would leave the lion held and the mouse with no bite that frees him, the computer hunter makes such a move, and a hunter's hint gives one. Such a move *holds*, and a pass counts as a move.
12. Once moves are taken back, the game is exactly as it was before them, and goes on as if I had never made them.
13. After `retry`, following every hint wins, and `retry` takes back no more moves than that needs. Every lost game has a turning point.
14. In a game with `--turns N`, dawn comes after exactly N turns of the mouse, unless the lion is free by then.
15. A seed gives the same net with or without `--turns`.
16. The options in the line that names a game start that same game again.
17. If no bite frees the lion and some bite is sure, the computer mouse takes a sure bite, and a mouse's hint gives one. A legal bite is *sure* if it doesn't free the lion, but no move of the hunter's then holds.
18. I'm told that I'm cut off, whenever my position is shown, exactly when holes part the mouse from the lion or from every stake.

## Other rules
- A player may borrow a strand that frees the lion, with no warning, and loses by it. The net is judged once the strand is tied in its new place, and not while it's in his hand.
- A seed gives the same net for either side and at every level. The level only moves the dawn, and the computer always plays the same way.
- A seed keeps its net and its dawn from version to version, except where a change to the computer's play changes its rehearsals.
- The computer hunter makes the move that his search chooses, unless it doesn't hold and another does. Then he takes the one that holds and leaves the most strands in the weakest seam. Of equals, a pass comes first, and then the mend that's first in alphabetical order, as a hint spells it.
- The computer mouse makes the move that its search chooses, or the best-rated one that doesn't maroon it if that would. But if that move neither frees the lion nor is sure, and another bite is sure, it takes the sure bite that's first in alphabetical order, as a hint spells it. It does so however near the dawn is, and it may miss a win that takes longer.
- Without `--turns`, dawn is set by a rehearsal in which the computer plays itself, and only nets where the lion gets free on turn 10 to 14 are used. If that's turn T, a mouse player gets T turns on hard, T + 2 on normal and T + 5 on easy. A hunter player has to last T - 1, T - 2 or T - 4.
- `--turns N` takes a whole number from 2 to 25, and can't be given with `--level`. A mouse needs N to be at least T, and a hunter needs it to be below T. Any other N is refused as a wrong option, and the line gives the range for that side and seed. If I'm asked for my side, that refusal comes after my answer.
- A `--turns` that's missing its value, or isn't a whole number from 2 to 25, is refused with that same range if `--side` is given and nothing else is wrong. With no side, or with another mistake such as a `--level`, the line just says 2 to 25, and no side is asked for.
- With `--turns` and no seed, the program picks a net on which the hints win that night. It refuses only a night that no net would suit, which is under 10 turns for a mouse or over 13 for a hunter.
- The weakest seam starts with three strands more than the lion's strength, and the mouse starts on the lion's middle knot.
- The mouse may run over the lion and the stakes. A player may maroon it, and the game still goes on until dawn.
- Of several equally weak seams, the one closest to the lion is shown.
- My moves are numbered from 1. A pass or a run is a move, and a refused or mistyped line isn't. Moves are always shown as a hint spells them, and those that were taken back no longer count.
- `undo N` takes back my last N moves with the computer's replies, and names mine, newest first. If I haven't made that many, it says so and changes nothing, however large N is. A hunter can't take back the mouse's opening move.
- A position on my turn is *winnable* if following every hint from there would win, with the turns that are left. The *turning point* is the latest of my moves that I made from a winnable position. A game can stop being winnable and become so again.
- `retry` takes back the turning point and every later move, unless the present position is winnable. Then it changes nothing.
- A win ends the program at once. After a loss, the ending is printed before the turning point is looked for, which may take a few seconds, and is done afresh for each loss. Then only `retry`, `undo`, `moves` and `quit` work, and any other line just gets the question again.
- Commands ignore case, hyphens, commas and the word "to", and a move may begin with `gnaw` or `mend`. `?` is short for `help` and `q` for `quit`, and `m` or `h` chooses a side.
- `undo` is stricter: only a number from 1 up, in plain digits, may follow it. So `undo -1` and `undo to 3` aren't understood, and take nothing back.
- Quitting, or the end of the input, ends the game with no winner, and after a loss it prints nothing more. The exit code is 0 then and after any game, 1 if the input can't be read, and 2 for a wrong option. If output can't be written, it's 141 for a closed pipe, and otherwise 101 once I win or quit, or the input ends.
