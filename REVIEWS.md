# Reviews
Each review describes the code at its own commit. The four bugs below have since been fixed, and README.md gives the limits that remain.

## 2027-01-07, at f5330a5
Tried from a separate project that imports the package:
- 6,000 random games for two, with chance, weights up to 300,000,000, ties and moves that are texts. Half had cycles, and limits of 1 to 30. Across advances, bounds enclosed what value iteration gives, visits added up, no tree passed its limit, and no game was asked for a turn or a reward out of place. In the games without cycles, all 3,917 recommendations were within 0.04 of the best.
- Whole games in which pieces can shuffle, played by `best_move()`. That found both bugs.
- Very deep and very wide trees, moves of 3 KB at a depth of 10,000, README.md's two examples, and odd arguments to the demo.

### Bugs
In both, each turn is `run`, `best_move()` and `advance`, as in README.md. Each happened for all of the seeds 1 to 10.

**1. A player who can win in one move never does, if `win_decides_all` is false.**
- Input: two players take turns. Player 0 may `win`, which ends the game and pays (1, 0), or `wait`. Player 1 can only `wait`. `win_decides_all` is false, the move limit is 200, and each turn has 100 playouts.
- Right answer: player 0 wins, sooner or later. NOTES.md says that "a proven win is always taken, though it may not be the quickest", and README.md that false "is always safe".
- What it did: after the first run, `wait` has 99 visits and `win` has 1, and both have bounds of 1 to 1. It recommends `wait` at every turn, and the game was still going after 1,000 moves. With no limit and 10 playouts a turn, it was still going after 500. With `win_decides_all` true, it wins on the first move.
- A game of two hunters and their prey on a 3 by 3 board went the same way. It ends in 3 moves with true, and was still going after 300 with false.

**2. A puzzle is never finished, if its best ending pays less than 1 and a move can be undone.**
- Input: one player walks a 2 by 2 room, a step at a time in any direction, from one corner to the exit in the opposite one. The exit pays 0.9, and is the only ending. The move limit is 20, the unfinished reward is 0, and each turn has 1,000 playouts. `win_decides_all` is true.
- Right answer: walk to the exit, and get 0.9. Walking for ever pays nothing, and the options say that an unfinished game is worth 0. README.md offers that setting for puzzles, and says to scale a score to a reward.
- What it did: it was still walking after 1,000 moves. So it was in a 3 by 3 room, with the limit or without. If the exit pays 1, it leaves in 2 moves, and in 4 from the larger room.
- The smallest case is a choice between stopping for 0.9 and waiting to choose again. After 100 playouts, waiting has 99 visits and bounds of 0.9 to 1, and it's recommended for 1,000 turns running (tried with one seed).
- Each single choice follows NOTES.md's rule that "a move that's sure of a reward and could pay more is chosen over one that pays just that reward". So that rule is in question too.

### For the owner to decide
- **A player who can wait makes a search take minutes, unless it has a limit.** README.md names this gap. In the stop-or-wait game with no limit, 10,000 playouts took 2 s, 50,000 took 66 s and 90,000 took 242 s, by when the tree was 45,000 deep. With a limit of 200, 100,000 took 1.2 s.
- **Rounding can give a bystander a certain reward that a true tie leaves open.** README.md names this too. Player 0 picks one of two fair dice, whose faces pay it 0.3, 0.2, 0.1 and 0.1, 0.2, 0.3. The first die pays player 1 a reward of 1, and the second 0. The dice tie, so player 1's bounds should be 0 to 1. The root is solved with bounds of 0 to 0, a proven loss.
- **Time grows with the square of a position's width.** README.md gives no limit on width. With one choice among n moves that each end the game, n playouts took 0.4 s for 10,000, 9 s for 30,000 and 110 s for 100,000. One draw among n outcomes took about as long.

## 2027-01-07, a second review, at b49bd78
The code is as it was for the first review, so that review's bugs are still open. Tried from a separate project that imports the package:
- 2,390 random games, most for one to six players and with chance, against a full search. The recommendation was watched as the tree grew, and not just at the end. One random number in 97 was bad, and some of the games were run again with an exploration of 0 and of 1e308. The root's moves had the right values within their bounds, and no failed playout was counted.
- Small games built from a known answer, with one thing changed between two runs: a rare outcome, a tie, or a tree kept from the turn before.
- 1,200 whole games of Connect Four in which a disc may miss.
- These all worked: moves that are optionals (`none` for a pass) or sets, 1,000 players, a copy of a search, trees 40,000 deep inside tasks, and an importer's `stet test` and `stet release`.

### Bugs
Each happened for all of the seeds 1 to 10, with the default options and `win_decides_all` true.

**1. It recommends a move that it has proven to lose 99 times in 100, over moves that win half the time.**
- Input: two players, and the winner gets 1. Player 0 has 21 moves. Twenty lead to an even game, which is decided by whether 30 coin tosses give an odd number of heads. The other is a trap, and leads to a draw with weights of 1 and 99. The 1 leads to the even game. After the 99, player 1 picks one of 20 moves, ten turns running. It wins if it picks the first every time, and any other pick loses at once. Run 1,000 playouts.
- Right answer: any move but the trap. They're worth 0.5, and the trap 0.005. The search has all that it needs, since it has proven that the trap pays at most 0.01.
- What it did: `best_move()` is the trap. With seed 1, `moves()` gives it 199 visits, a mean of 0.97 and bounds of 0 to 0.01, and the next move 89 visits and a mean of 0.65. It went on recommending the trap until 2,160 to 2,880 playouts, by the seed. Without the 1 in 100 outcome, it never chose the trap at 1,000.
- It's rare in games that weren't built for it. In 2 of 1,390 random games with chance, it at some point recommended a move whose ceiling was over 0.2 below both the mean and the true value of another. It never did in Connect Four.
- The choice follows NOTES.md's rule about "the most visited move that could pay more", so that rule is in question too. The trap isn't "proven to lose" as the claims define it, so they allow this.

**2. A tie that doesn't affect the mover hides its forced win, in a game of 105 positions, even after a billion playouts.**
- Input: three players. Player 0 may `settle` or `try`. After `settle`, player 1 picks one of two endings, which pay (0.6, 0.3, 0.1) and (0.6, 0.3, 0). After `try`, player 0 picks one of 10 moves, ten turns running. Picking the first every time pays (1, 0, 0), and any other pick ends the game with (0, 0.5, 0.5).
- Right answer: `try`, which wins by force. Three playouts show all that there is to know about `settle`, and README.md says that "playouts go to the moves that are still in doubt". If the second ending pays player 1 0.2, so that there's no tie, the game is solved in 95 to 104 playouts and under a millisecond, and `try` is recommended.
- What it did: it recommends `settle` after 10,000,000 playouts, of which `try` got 45. With seed 1 it still did after 1,000,000,000, which took 110 s. By then `try` had 58 visits and bounds of 0 to 1, and all the rest had gone to `settle`, whose bounds were 0.6 to 0.6.
- README.md warns that such a tie may leave bounds wide and a tiny game unsolved, but not that it may cost the mover a win.
- Something like it happens with chance and no ties. In a random game of 651 positions, 2,999,514 of 3,000,000 playouts went to a move with bounds of 0.666053 to 0.666056. That move was recommended, though the only other was worth 0.885.

### For the owner to decide
- **Games that were called off on earlier turns can make a kept tree choose worse than a new one.** One player makes a forced move, and then chooses A or B. A pays 0 after 29 more moves, and B pays 0.4 after 19, with two moves at each of those turns. The limit is 30, and each turn has 1,000 playouts. On the first turn, A is called off and pays 0.5. On the second, no playout runs into the limit and each one through A pays 0, but A is recommended, with 1,013 visits to B's 986. A new search there chooses B, by 970 to 30. Both held for all of ten seeds. The ticket's case 3 asks for the old visits to be kept, but README.md doesn't warn of this.
- **Rounding in a mean decides between a sure reward and a gamble that has only matched it.** One move ends the game, the other starts a long one, and every ending pays 0.3. The sure move is recommended after 10 playouts and after 100,000. After 100, the other is, with a mean of 0.3000000000000005. NOTES.md's rule 8 and README.md's proved "Averages" say that an average of equal values is exactly that value. That holds for chance's bounds, but not for `mean_reward`, and neither says so.
- **README.md's only figure for memory, 190 bytes a playout, is low for large games.** With 361 moves at each turn, or with 100 players, 200,000 playouts took about 1,000 bytes each.
