// The terms that claims about a game are stated in. The search itself calls none of them.
part of game

// A position's moves, as the game lists them.
pub spec fn legal_moves<G: Game>(position: G) -> List<G.Move> { ask_for_moves(position) else [] }

// To a proof, this is none if the game's `add_legal_moves` doesn't return.
fn ask_for_moves<G: Game>(position: G) -> List<G.Move>? {
  var moves = List<G.Move>()
  position.add_legal_moves(edit moves)
  moves
}

// The position that a move leads to. To a proof, this is none if the game's `play` doesn't return.
pub fn after_move<G: Game>(position: G, move: G.Move) -> G? {
  var next = copy position
  next.play(move)
  next
}

// What a finished game pays a player. To a proof, this is none if the game's `reward` doesn't
// return.
pub fn final_reward(position: any Game, player: Int) -> Reward? { position.reward(player) }

// Whether the game goes on, and it's chance's turn.
pub spec fn awaits_chance(position: any Game) -> Bool {
  not legal_moves(position).is_empty() and ask_if_chance(position) == true
}

// To a proof, this is none if the game's `is_chance_turn` doesn't return.
fn ask_if_chance(position: any Game) -> Bool? { position.is_chance_turn() }

// The weights of a position's outcomes, as the game lists them.
pub spec fn outcome_weights(position: any Game) -> List<Int> {
  weights_of(position, legal_moves(position))
}

// The weights that the game gives some of a position's outcomes.
pub spec fn weights_of<G: Game>(position: G, outcomes: [G.Move]) -> List<Int> {
  outcomes.map(outcome => ask_for_weight(position, outcome) else 0)
}

// To a proof, this is none if the game's `outcome_weight` doesn't return.
fn ask_for_weight<G: Game>(position: G, outcome: G.Move) -> Int? {
  position.outcome_weight(outcome)
}

// Whether a game may give these weights to a position's outcomes.
pub spec fn are_legal_weights(weights: [Int]) -> Bool {
  (every weight in weights { weight >= 1 }) and weights.sum() <= 1_000_000_000
}

// The position that a line of play leads to.
pub spec fn after_line<G: Game>(position: G, line: [G.Move]) -> G? {
  last = line.last() else return position
  after_move(try after_line(position, line[..line.size - 1]), last)
}

// Whether each move of a line is legal once those before it have been played.
pub spec fn is_legal_line<G: Game>(position: G, line: [G.Move]) -> Bool {
  last = line.last() else return true
  earlier = line[..line.size - 1]
  is_legal_line(position, earlier)
    and after_line(position, earlier) is some(reached)
    and legal_moves(reached).has(last)
}

// Whether the game goes on, and gives the turn to a player that it doesn't have, or to chance with
// weights that it may not give.
pub spec fn has_bad_turn(position: any Game, player_count: Int) -> Bool {
  if awaits_chance(position) { return not are_legal_weights(outcome_weights(position)) }
  not legal_moves(position).is_empty() and not 0 <= position.player_to_move() < player_count
}
