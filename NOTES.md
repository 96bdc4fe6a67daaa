# Notes

## Rules that must always hold
1. A node's visits equal its children's visits plus the playouts that stopped there.
2. A move proven to lose is never recommended while another is unproven or better.
3. Advancing to a child, by a move or by an outcome of chance, keeps that child's statistics and the tree below it unchanged.
4. Luck is never taken for proof. Whatever was drawn or called off, and however ties are broken, each player's expected reward under best play is within its bounds, apart from the rounding of averages.
5. Rounding never makes a sure win or a sure loss. In the bounds at chance's turn, an average of equal values is exactly that value, and an average is 1, or 0, only if all its values are. A mean's rounding alone never counts as paying more than a sure reward.
6. The recommended move is legal, and so is each move of the expected line, which starts with it. At chance's turn nothing is recommended, and the line starts with the most probable outcome.
7. The same game and the same random numbers give the same answers, with no move limit or with one that no playout runs into.
8. The search never loads the dice. In the tree, in trial games and for self-play, each outcome is drawn with exactly its probability, whoever it favors, and whether it's untried, solved or neither.
9. No playout makes more moves than the move limit, counted from the current position, so a game that never ends can't hang a search that has one.
10. No playout goes to a move whose reward for the mover is certain, while another move could pay the mover more.
11. A player who follows the recommendations, and keeps its search between turns, never puts off a sure reward for ever, if that reward isn't a loss and neither an ending nor an unfinished game pays more.

## Other rules that a user would notice
- Every move of a player's is tried once, in random order, before any is tried twice. Chance's outcomes are only tried as they're drawn.
- A draw takes one random number below the weights' total, and the outcomes share those numbers out in the order that the game lists them. A lone outcome takes no number, but its weight is still checked.
- A playout that draws a solved outcome stops there, and counts for that outcome's expected rewards.
- A move is settled if it's solved, or if its reward for the mover is certain while another move could pay the mover more. If a player has a settled move and a playout explores one that looks worse, the positions above count the settled move's rewards. For a player whose reward there is in doubt, that's its mean, kept within its bounds. So a mean reward isn't always the plain average of the trial games. An outcome that chance draws is never swapped for another.
- Where a game is called off, it's only asked for its legal moves, to see that it's still going. So a bad turn or weight there isn't refused until a playout or an advance needs it.
- In the fewest moves to a win or a sure reward, every player's moves count, and so do chance's. The other players are taken to pick the slowest move that isn't proven worse for them, and chance its slowest outcome.
- A turn uses up patience when the search advances past it, whichever move is made.
- When every move is proven to lose, the best is the one that loses least, and then the one that took most visits to refute.
- Before any playout, a player's best move is the first that the game lists.
- The expected line's last move may be untried.
- After `wins_differ`, bounds that were marked earlier may be wrong. Mend the game, and start a new search.
