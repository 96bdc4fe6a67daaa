# Notes

## Open questions about the spec
- **What does "lose" mean when rewards aren't just won or lost?** Here a reward runs from 0 to 1, and a loss is 0. A game that pays by score can count more as a loss, with the option `losing_reward`.
- **What is certain when a player doesn't care which move it makes?** With three players, one who has lost may pick the winner. Here an outcome is certain only if it holds whichever way such ties are broken.
- **Are dice and hidden cards in scope?** We took the user's random numbers to be for the playouts. So a move has one effect, and everybody sees the whole position. A game that rolls dice in `play` isn't refused, and one lucky roll is marked as a certain win. Supporting dice would take chance nodes.
- **Must every certain outcome be marked?** Here each player has bounds of its own, which lose track of which rewards go together. So a fully searched game with ties may stay unsolved though best play has one outcome, and `run` spends all its playouts on it. The alternative is to keep each node's set of outcomes, at a cost in memory.
- **Should a playout have a limit on its length?** Here it has none, so a game that can't end hangs `run`. The alternative is an option, with a failure when it's reached.
- **Should a low ceiling count against the most visited move?** Here visits decide among unsolved moves, even if the leader is proven to pay less than another's mean. The alternative is to pass it over, as a solved move would be.

## Rules that must always hold
1. A node's visits equal its children's visits plus the playouts that stopped there.
2. A move proven to lose is never recommended while another is unproven or better.
3. Advancing to a child keeps that child's statistics unchanged.
4. An outcome that's marked as certain is what best play really gives, however ties are broken.
5. The recommended move is legal, and so is each move of the expected line, which starts with it.
6. The same game and the same random numbers give the same answers.

## Other rules that a user would notice
- Every move of a position is tried once, in random order, before any is tried twice.
- The best move is the one that's sure to pay most, unless the most visited move that could pay more has a higher mean than that. So a proven win is always taken, though it may not be the quickest.
- A move that's sure of a reward and could pay more is chosen over one that pays just that reward, whatever their visits and means.
- When every move is proven to lose, the best is the one that loses least, and then the one that took most visits to refute.
- Before any playout, the best move is the first that the game lists.
- If a player has a solved move and a playout explores one that looks worse, the positions above count the solved move's rewards. So a mean reward isn't always the plain average of the trial games.
- A move's mean reward isn't rewritten when the move is solved. Its bounds say what it's really worth.
- The expected line may stop before the game does, and its last move may be untried.
- After `wins_differ`, bounds that were marked earlier may be wrong. Mend the game, and start a new search.
