# Reviews

## 2027-01-08, of ddcaf08
No bug was found.

### What was tried
- 2,326 games through the built program, checked screen by screen against a separate model of the rules with its own minimum cut. They used both sides, every level, `--turns`, and small and 64-bit seeds. They mixed hints with legal and illegal moves, `seam`, `moves`, `undo` and `retry`, and had 1,850 losses. The pictures, seams, turns left, endings and lists of moves all agreed. The computer mouse never missed a freeing bite, and following the hints after `retry` never lost. In 202 positions where the hunter's choice didn't hold, no move did.
- Options: the edges of `--turns`, odd spellings of numbers, a missing value, repeats, `--turns` with `--level`, and seeds out of range.
- Input and output: CRLF, tabs, a NUL, a byte order mark, no final newline, odd forms of `undo`, closed input, closed or full output, and the program piped into itself.
- Times, with four runs at once: setting up took at most 0.7 s on seeds 0 to 1499. Passing through a 25-turn night and retrying it took at most 2.2 s on seeds 0 to 59. Picking a net for `--side hunter --turns 13` took at most 6.4 s in 60 runs.

### For the owner to decide
Each of these is as NOTES.md describes it, so none is counted as a bug.
1. **Many nights from 2 to 25 are refused**, though the ticket allows that range. `--seed 5 --side mouse --turns 10` and `--seed 5 --side hunter --turns 11` both exit with 2. So a player can never try to beat the hints. This is the open question in NOTES.md. A refusal can also take two tries to get past: `--side hunter --turns 26` is told "from 2 to 25", and 14 to 25 are then refused too.
2. **`retry` and the turning point can blame a move that didn't lose the game**, since they only ask whether the hints would win. With `--seed 5 --side mouse --level hard`, type `b3 a3`. `retry` takes it back, and passing until dawn gets `The game turned on your move 1, b3 a3.` Yet `b3 a3`, `c3 b3` and then nine hints wins. In play, `retry` doesn't ask first, and the moves can only be had back by typing them again.
3. **A marooned mouse isn't told that it can't win.** With `--seed 5 --side mouse`, type `d4 d5` and `d5 d4`. The game goes on with 11 turns left, and `hint` just says `Try: pass`. `retry` does rescue it.
4. **A hunter can free the lion with no warning.** With `--seed 40 --side hunter --turns 4`, type `pass`, `pass` and `a1-b1 a1-a2`. He loses at once, though he's then offered `undo` and `retry`.

### What's called proved
Two slips were made in a scratch copy, and `stet prove` passed with each. Neither is in the program, and README.md now lists both jobs as only tested.
- Recording each of the player's moves as a pass, so that the turning point names a move that wasn't made.
- Taking back one more move in the main loop, after an `undo` or a `retry` in play.
