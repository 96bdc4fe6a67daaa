// Plays Connect Four against textbook UCT, with the same playouts for each move. Proofs, skipping
// solved moves and keeping the tree should make the package the stronger player.
import mcts { Game, Search }
import random
import ../demo/connect_four { Board }

const games = 400
const playouts = 1000

// Textbook UCT, which proves nothing, and starts afresh on each turn.
type Plain { move: Int, visits: Int = 0, total: F64 = 0.0, children: List<Plain> = [] }

fn legal_moves(board: Board) -> List<Int> {
  var moves = List<Int>()
  board.add_legal_moves(edit moves)
  moves
}

// Leaves the board at the end of the trial game.
fn Plain.visit(edit self, edit board: Board, edit rng: random.Rng) {
  if @visits > 0 and @children.is_empty() {
    @children = legal_moves(board).map(move => Plain { move })
    rng.shuffle(edit @children)
  }

  if @children.find_max_by(child => child.urgency(@visits)) is some(index) {
    mover = board.turn
    edit child = @children[index]
    board.play(child.move)

    // allow(may-not-terminate): each call puts another disc on the board.
    child.visit(edit board, edit rng)
    child.total += board.reward(mover)
  } else {
    while rng.choice(legal_moves(board)) is some(move) { board.play(move) }
  }

  @visits += 1
}

fn Plain.urgency(self, parent_visits: Int) -> F64 {
  if @visits == 0 { return F64.infinity() }
  @total / F64(@visits) + (F64(parent_visits).ln() / F64(@visits)).sqrt()
}

fn plain_move(board: Board, edit rng: random.Rng) -> Int? {
  var root = Plain { move: 0, visits: 1 }
  for _ in 0..playouts {
    var trial = board
    root.visit(edit trial, edit rng)
  }

  root.children.max_by(child => child.visits)?.move
}

// Plays one game, and returns the package's reward.
fn play(seat: Int, edit rng: random.Rng) -> F64 {
  var search = Search.new(Board.new(2))
  loop {
    is_ours = search.position.turn == seat
    if is_ours { search.run(playouts, edit rng) }
    move = if is_ours { search.best_move() } else { plain_move(search.position, edit rng) }
    search.advance(move else return search.position.reward(seat))
  }
}

fn main() -> u8 {
  var rng = random.new(1), points = 0.0
  for game in 0..games { points += play(game % 2, edit rng) }
  Console.print("The package scored {points} of {games}.")
  if points > F64(games) / 2.0 { 0 } else { 1 }
}
