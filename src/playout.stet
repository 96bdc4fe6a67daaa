// Plays trial games to their end.
import ./bounds { Bounds }
import ./game { BadAnswer, Game, RandomSource, Reward, pick_index }

// One trial game. Its lists are reused from one trial to the next.
pub type Playout<G: Game> {
  pub position: G,
  // What each player got from the trial, once it has finished.
  pub rewards: List<Reward>,
  moves: List<G.Move>,
}

pub fn Playout.new(take position: G, player_count: Size) -> Playout<G> {
  Playout { position, rewards: List.filled(player_count, Reward(0.0)), moves: [] }
}

// Plays random moves until the game is over, and sets the rewards. Returns how many it played.
pub fn Playout.finish(edit self, edit source: any RandomSource) -> Int fails BadAnswer {
  var played = 0
  loop {
    @moves.clear()
    @position.add_legal_moves(edit @moves)
    if @moves.is_empty() { break }
    @position.play(@moves[pick_index(edit source, @moves.size)])
    played += 1
  }

  for player in 0..@rewards.size { @rewards[player] = @position.reward(player) }
  played
}

// Sets the rewards to an outcome that's certain, with no need to play.
pub fn Playout.pay(edit self, outcome: [Bounds]) {
  for player, bounds in outcome { @rewards[player] = bounds.low }
}
