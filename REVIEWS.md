# Reviews

## 2027-01-08, of ddcaf08
No bug was found.

### What was tried
- 2,326 games through the built program, checked screen by screen against a separate model of the rules with its own minimum cut. They used both sides, every level, `--turns`, and small and 64-bit seeds. They mixed hints with legal and illegal moves, `seam`, `moves`, `undo` and `retry`, and had 1,850 losses. The pictures, seams, turns left, endings and lists of moves all agreed. The computer mouse never missed a freeing bite, and following the hints after `retry` never lost. In 202 positions where the hunter's choice didn't hold, no move did.
- Options: the edges of `--turns`, odd spellings of numbers, a missing value, repeats, `--turns` with `--level`, and seeds out of range.
- Input and output: CRLF, tabs, a NUL, a byte order mark, no final newline, odd forms of `undo`, closed input, closed or full output, and the program piped into itself.
- Times, with four runs at once: setting up took at most 0.7 s on seeds 0 to 1499. Passing through a 25-turn night and retrying it took at most 2.2 s on seeds 0 to 59. Picking a net for `--side hunter --turns 13` took at most 6.4 s in 60 runs.

### For the owner to decide
Each of these is as NOTES.md describes it, so none is counted as a bug.
1. **Many nights from 2 to 25 are refused**, though the ticket allows that range. `--seed 5 --side mouse --turns 10` and `--seed 5 --side hunter --turns 11` both exit with 2. So a player can never try to beat the hints. This is the open question in NOTES.md. A refusal can also take two tries to get past: `--side hunter --turns 26` is told "from 2 to 25", and 14 to 25 are then refused too.
2. **`retry` and the turning point can blame a move that didn't lose the game**, since they only ask whether the hints would win. With `--seed 5 --side mouse --level hard`, type `b3 a3`. `retry` takes it back, and passing until dawn gets `The game turned on your move 1, b3 a3.` Yet `b3 a3`, `c3 b3` and then nine hints wins. In play, `retry` doesn't ask first, and the moves can only be had back by typing them again.
3. **A marooned mouse isn't told that it can't win.** With `--seed 5 --side mouse`, type `d4 d5` and `d5 d4`. The game goes on with 11 turns left, and `hint` just says `Try: pass`. `retry` does rescue it.
4. **A hunter can free the lion with no warning.** With `--seed 40 --side hunter --turns 4`, type `pass`, `pass` and `a1-b1 a1-a2`. He loses at once, though he's then offered `undo` and `retry`.

### What's called proved
Two slips were made in a scratch copy, and `stet prove` passed with each. Neither is in the program, and README.md now lists both jobs as only tested.
- Recording each of the player's moves as a pass, so that the turning point names a move that wasn't made.
- Taking back one more move in the main loop, after an `undo` or a `retry` in play.

## 2027-01-08, of 5556881
No bug was found. This review looked where the one above didn't.

### What was tried
- Earlier versions. 240 games on both sides and every level, with hints, random moves, `undo` and `retry`, printed exactly the same as a build from before `--turns` (0045a20). The moves that were left in each gave the same ending in a build from before `undo` (643415d). 40 of them were also run in a `--dev` build, and printed the same.
- The computer mouse and its hints, in 23,316 positions from 2,000 games, against a separate full search of two turns. While the cords that it could get to were enough to free the lion, it never passed or cut itself off from them. It did miss some wins in two (see 1 below). No hint took over 0.2 s.
- Seeds 2000 to 2999. Their nets all differ, and a hunter who only passes loses by turn 5, which is before dawn at any level. Seeds that differ only in a high bit give different nets. 20 games started at once picked 20 seeds, and each one's `This game is` line started it again.
- A real terminal: Ctrl-D at the side and move questions and in mid-line, Ctrl-C, a hang-up, stopping and resuming, an arrow key and non-blocking input. In a pipe, an interrupt during the search for the turning point.
- 26 odd or nearly right commands, such as `run e3 e4`, `e3e4`, `undo, 1` and `retry 2`. None that was refused made a move or took one back. Lines of 100 MB, with up to 50 million words, were refused within 2 s, using at most 1.1 GB. A move and `undo`, 3,000 times over, always printed the same, and memory didn't grow.

### For the owner to decide
None of these breaks a rule in SPEC.md or NOTES.md.
1. **A hint, or the computer mouse, can miss a sure win in two bites.** It did in 20 of the 1,534 positions that had one, counted without regard to dawn. With `--seed 43 --side mouse --level hard`, type `e2 f2`, `f1 e1`, `e2 e1`, `e3 f3` three times, `e3 e4` twice and `e4 e3`. Two turns are left, and after `c4 c3` no move of the hunter's holds. But the hint is `d4 e4`, which loses, and the loss is blamed on move 2. A `retry` there takes back eight moves of a game that was as good as won. Only a win in one bite is promised.
2. **A stake can start out loose from the net.** On `--seed 2619`, holes part the stake at g1 from the lion, so three stakes hold him where README.md speaks of four. It was the only one of those 1,000 seeds, and does no harm to the game.
3. **The example in the hunter's prompt is often illegal.** `a2-a3 c2-c3` can't be his first move on 687 of those seeds, or on seed 5. He's told why, and it costs no turn.

Item 4 of the review above is already settled: the ticket in 403b3ae says that a hunter may free the lion with no warning. Its item 2 follows the definition of *winnable* in the ticket in 9329c16.
