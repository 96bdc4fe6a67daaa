// Random games under a move limit, watched one playout at a time.
import mcts { Game, Node, Options, Reward, Search }
import random
import ./helpers/mazes { Depth, Gamble, Maze }
import ./helpers/models { best_play }
import ./helpers/searching { play_through }

// Is told of each move that a game makes.
port Arbiter {
  record(move: Int)
}

shared type Scoresheet { moves: List<Int> = [] }

Scoresheet is Arbiter {
  fn record(edit self, move: Int) { @moves.push(move) }
}

with Arbiter = Scoresheet {}

data Watched { gamble: Gamble }

Watched is Game {
  Move = Int

  fn player_count(self) -> Int { @gamble.player_count() }
  fn player_to_move(self) -> Int { @gamble.player_to_move() }
  fn is_chance_turn(self) -> Bool { @gamble.is_chance_turn() }
  fn outcome_weight(self, outcome: Int) -> Int { @gamble.outcome_weight(outcome) }
  fn add_legal_moves(self, edit moves: List<Int>) { @gamble.add_legal_moves(edit moves) }
  fn reward(self, player: Int) -> Reward { @gamble.reward(player) }
  fn win_decides_all(self) -> Bool { @gamble.win_decides_all() }

  fn play(edit self, move: Int) {
    Arbiter.record(move)
    @gamble.play(move)
  }
}

fn start(maze: Maze) -> Watched { Watched { gamble: maze.gamble() } }

// Runs one playout, and returns the moves that it made.
fn watch_playout(edit search: Search<Watched>, edit rng: random.Rng) -> List<Int> {
  Arbiter.moves.clear()
  search.run(1, edit rng)
  Arbiter.moves
}

// The last node of a tree that a line goes through.
fn last_node(node: Node<Int>, line: [Int]) -> Node<Int> {
  move = line.first() else return node
  last_node(node.child(move) else return node, line[1..])
}

test "a playout goes on to an ending, a solved position or the limit, and is paid for that" (
  maze: Maze,
  move_limit: Depth,
  seed: u8,
) {
  unfinished_reward = each(Reward(0.0), Reward(0.3), Reward(1.0))
  options = Options { move_limit, unfinished_reward }
  play_through(Search.new(start(maze), options), seed, (edit search, edit rng) => {
    for _ in 0..rng.below(40) {
      if search.root.is_solved() { break }
      before = search.root
      line = watch_playout(edit search, edit rng)
      expect line.size <= move_limit and search.root.visits == before.visits + 1

      var reached = search.position.gamble
      for move in line { reached = reached.after(move) }
      if last_node(before, line).is_solved() { continue }
      is_over = reached.moves().is_empty()
      expect is_over or line.size == move_limit

      // It left the tree at a new node, or at one that only games called off have reached.
      stop = last_node(search.root, line)
      expect stop.visits == stop.stopped
      for player in 0..maze.players {
        paid = if is_over { reached.reward(player) } else { unfinished_reward }
        expect stop.mean_reward(player) is some(mean) and (mean - paid).abs() <= 1e-12
      }
    }
  })
}

test "whatever was called off, the whole game's best play is within every node's bounds" (
  maze: Maze,
  move_limit: Depth,
  seed: u8,
) {
  options = Options { move_limit, unfinished_reward: each(Reward(0.0), Reward(1.0)) }
  play_through(Search.new(maze.gamble(), options), seed, (edit search, edit rng) => {
    search.run(rng.below(100), edit rng)
    _ = best_play(search.position, search.root, edit rng)
  })
}

test "a limit that the longest playout just reaches grows the same tree as none" (
  maze: Maze,
  playouts: u8,
  seed: u8,
) {
  var free = Search.new(start(maze)), rng = random.new(seed), longest = 1
  for _ in 0..playouts {
    longest = max(longest, watch_playout(edit free, edit rng).size)
  }

  var limited = Search.new(start(maze), Options { move_limit: longest, unfinished_reward: 0.3 })
  var same_rng = random.new(seed)
  limited.run(playouts, edit same_rng)
  expect limited.root == free.root and same_rng.next() == rng.next()
}
