// Games that are written out in full, as in `turn(0, [ending([0.5]), delayed(9, ending([1.0]))])`.
// A move is a position in a turn's list, or in a draw's.
import mcts { Game, Reward }

// What happens next. It's frozen, so that a script costs nothing to copy, or to use twice.
type Step = ending(List<Reward>) | turn(Int, List<Script>) | draw(List<(Int, Script)>) | go_to(Int)

pub data Script {
  step: Frozen<Step>,
  players: Int,
  win_decides_all: Bool = true,
  // What `go_to` can lead to.
  scenes: Frozen<List<Script>>? = none,
}

// The game is over, and pays each player its reward.
pub fn ending(rewards: List<Reward>) -> Script {
  Script { players: rewards.size, step: Frozen.of(Step.ending(rewards)) }
}

// A player picks what comes next.
pub fn turn(player: Int, next: List<Script>) -> Script {
  Script { players: players_in(next), step: Frozen.of(Step.turn(player, next)) }
}

// Chance picks what comes next, by these weights.
pub fn draw(outcomes: List<(Int, Script)>) -> Script {
  players = players_in(outcomes.map(outcome => outcome.1))
  Script { players, step: Frozen.of(Step.draw(outcomes)) }
}

// A whole game that can go round in circles. It starts with the first of these scenes.
pub fn circling(scenes: List<Script>) -> Script {
  Script { step: scenes[0].step, players: players_in(scenes), scenes: Frozen.of(scenes) }
}

// The game goes on from one of the scenes that `circling` was given.
pub fn go_to(scene: Int) -> Script { Script { players: 0, step: Frozen.of(Step.go_to(scene)) } }

// Only an ending says how many players there are.
fn players_in(scripts: [Script]) -> Int {
  scripts.map(script => script.players).max() else panic("something has to come next")
}

// The same game, but it doesn't say that a win decides all.
pub fn Script.without_deciding_wins(self) -> Script { Script { ..self, win_decides_all: false } }

// A line of player 0's forced moves, which takes that many playouts to solve.
pub fn delayed(moves: Int, next: Script) -> Script {
  if moves == 0 { next } else { turn(0, [delayed(moves - 1, next)]) }
}

// 30 turns of player 0's, with two moves at each, which is too many for a search to prove anything
// about.
pub fn long_game(rewards: List<Reward>) -> Script {
  var next = ending(rewards)
  for _ in 0..30 { next = turn(0, [next, next]) }
  next
}

// Ten turns of a player's. It gets through by picking the first move every time, and any other pick
// fails at once.
pub fn lock(player: Int, moves: Size, opened: Script, failed: Script) -> Script {
  var next = opened
  for _ in 0..10 {
    next = turn(player, List.filled(1, next) + List.filled(moves - 1, failed))
  }

  next
}

// A square room. It starts in one corner, and the only ending is in the opposite one.
pub fn room(side: Int, reward: Reward) -> Script {
  squares = List.filled_by(side * side - 1, square => {
    var next = List<Script>()
    if square % side > 0 { next.push(go_to(square - 1)) }
    if square % side < side - 1 { next.push(go_to(square + 1)) }
    if square / side > 0 { next.push(go_to(square - side)) }
    if square / side < side - 1 { next.push(go_to(square + side)) }
    turn(0, next)
  })

  circling(squares + [ending([reward])])
}

// Outcome n ends the game and pays n / 8.
pub fn lottery(weights: [Int]) -> Script {
  draw(List.filled_by(weights.size, n => (weights[n], ending([Reward(F64(n) / 8.0)]))))
}

// Player 0 shares the prize with player 1, or tosses a coin with player 2 for all of it.
pub fn coin_or_split() -> Script {
  coin = draw([(1, ending([1.0, 0.0, 0.0])), (1, ending([0.0, 0.0, 1.0]))])
  turn(0, [ending([0.5, 0.5, 0.0]), coin])
}

pub Script is Game {
  Move = Int

  fn player_count(self) -> Int { @players }
  fn win_decides_all(self) -> Bool { @win_decides_all }

  fn player_to_move(self) -> Int {
    :turn(player, _) = @step.value else panic("it's no player's turn")
    player
  }

  fn is_chance_turn(self) -> Bool {
    if @step.value is :ending(_) { panic("the game is over") }
    @step.value is :draw(_)
  }

  fn outcome_weight(self, outcome: Int) -> Int {
    :draw(outcomes) = @step.value else panic("it isn't chance's turn")
    outcomes[outcome].0
  }

  fn add_legal_moves(self, edit moves: List<Int>) {
    count = match @step.value {
      :ending(_) => 0
      :turn(_, next) => next.size
      :draw(outcomes) => outcomes.size
      :go_to(_) => panic("a scene can't start with go_to")
    }

    for move in 0..count { moves.push(move) }
  }

  fn play(edit self, move: Int) {
    @step = match @step.value {
      :turn(_, next) => next[move].step
      :draw(outcomes) => outcomes[move].1.step
      :ending(_) | :go_to(_) => panic("there's no move to make")
    }

    if @step.value is :go_to(scene) {
      @step = (@scenes else panic("go_to is only for a game that's circling"))[scene].step
    }
  }

  fn reward(self, player: Int) -> Reward {
    :ending(rewards) = @step.value else panic("the game isn't over")
    rewards[player]
  }
}
