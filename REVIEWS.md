# Reviews

## 2027-01-07, at f5330a5
Tried from a separate project that imports the package:
- 6,000 random games for two, with chance, weights up to 300,000,000, ties and moves that are texts. Half had cycles, and limits of 1 to 30. Across advances, bounds enclosed what value iteration gives, visits added up, no tree passed its limit, and no game was asked for a turn or a reward out of place. In the games without cycles, all 3,917 recommendations were within 0.04 of the best.
- Whole games in which pieces can shuffle, played by `best_move()`. That found both bugs.
- Very deep and very wide trees, moves of 3 KB at a depth of 10,000, README.md's two examples, and odd arguments to the demo.

### Bugs
In both, each turn is `run`, `best_move()` and `advance`, as in README.md. Each happened for all of the seeds 1 to 10.

**1. A player who can win in one move never does, if `win_decides_all` is false.**
- Input: two players take turns. Player 0 may `win`, which ends the game and pays (1, 0), or `wait`. Player 1 can only `wait`. `win_decides_all` is false, the move limit is 200, and each turn has 100 playouts.
- Right answer: player 0 wins, sooner or later. NOTES.md says that "a proven win is always taken, though it may not be the quickest", and README.md that false "is always safe".
- What it did: after the first run, `wait` has 99 visits and `win` has 1, and both have bounds of 1 to 1. It recommends `wait` at every turn, and the game was still going after 1,000 moves. With no limit and 10 playouts a turn, it was still going after 500. With `win_decides_all` true, it wins on the first move.
- A game of two hunters and their prey on a 3 by 3 board went the same way. It ends in 3 moves with true, and was still going after 300 with false.

**2. A puzzle is never finished, if its best ending pays less than 1 and a move can be undone.**
- Input: one player walks a 2 by 2 room, a step at a time in any direction, from one corner to the exit in the opposite one. The exit pays 0.9, and is the only ending. The move limit is 20, the unfinished reward is 0, and each turn has 1,000 playouts. `win_decides_all` is true.
- Right answer: walk to the exit, and get 0.9. Walking for ever pays nothing, and the options say that an unfinished game is worth 0. README.md offers that setting for puzzles, and says to scale a score to a reward.
- What it did: it was still walking after 1,000 moves. So it was in a 3 by 3 room, with the limit or without. If the exit pays 1, it leaves in 2 moves, and in 4 from the larger room.
- The smallest case is a choice between stopping for 0.9 and waiting to choose again. After 100 playouts, waiting has 99 visits and bounds of 0.9 to 1, and it's recommended for 1,000 turns running (tried with one seed).
- Each single choice follows NOTES.md's rule that "a move that's sure of a reward and could pay more is chosen over one that pays just that reward". So that rule is in question too.

### For the owner to decide
- **A player who can wait makes a search take minutes, unless it has a limit.** README.md names this gap. In the stop-or-wait game with no limit, 10,000 playouts took 2 s, 50,000 took 66 s and 90,000 took 242 s, by when the tree was 45,000 deep. With a limit of 200, 100,000 took 1.2 s.
- **Rounding can give a bystander a certain reward that a true tie leaves open.** README.md names this too. Player 0 picks one of two fair dice, whose faces pay it 0.3, 0.2, 0.1 and 0.1, 0.2, 0.3. The first die pays player 1 a reward of 1, and the second 0. The dice tie, so player 1's bounds should be 0 to 1. The root is solved with bounds of 0 to 0, a proven loss.
- **Time grows with the square of a position's width.** README.md gives no limit on width. With one choice among n moves that each end the game, n playouts took 0.4 s for 10,000, 9 s for 30,000 and 110 s for 100,000. One draw among n outcomes took about as long.
