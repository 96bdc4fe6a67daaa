// Connect Four for any number of players, as a game that the package can search.
import mcts { Game, Reward }

const width = 7
const height = 6
const marks = ['X', 'O', '#', '@']

pub type Players = Int where 1 <= it <= 4

// Each set of discs has a bit for each cell, a column at a time from the bottom. A spare bit at the
// top of each column keeps a line from running on into the next.
pub type Board {
  players: Players,
  discs: [u64; 4] = [0; 4],
  heights: [u8; width] = [0; width],
  pub readonly turn: Size = 0,
  pub readonly winner: Size? = none,
}

pub fn Board.new(players: Players) -> Board { Board { players } }

pub Board is Game {
  Move = Int  // A column, from 1 to 7.

  fn player_count(self) -> Int { @players }
  fn player_to_move(self) -> Int { @turn }
  fn win_decides_all(self) -> Bool { true }

  fn add_legal_moves(self, edit moves: List<Int>) {
    if @winner is not none { return }
    for column in 1..=width {
      if @heights[column - 1] < height { moves.push(column) }
    }
  }

  fn play(edit self, column: Int) {
    @discs[@turn] |= cell(column, @heights[column - 1])
    @heights[column - 1] += 1
    if has_four(@discs[@turn]) { @winner = @turn }
    @turn = if @turn + 1 == @players { 0 } else { @turn + 1 }
  }

  fn reward(self, player: Int) -> Reward {
    winner = @winner else return Reward(1.0 / F64(max(@players, 2)))
    if winner == player { 1.0 } else { 0.0 }
  }
}

fn cell(column: Int, row: Int) -> u64 { u64(1) << ((column - 1) * (height + 1) + row) }

fn has_four(discs: u64) -> Bool {
  [1, height, height + 1, height + 2].any(step => {
    pairs = discs & (discs >> step)
    pairs & (pairs >> (2 * step)) != 0
  })
}

pub fn mark(player: Size) -> Char { marks[player] }

pub fn Board.picture(self) -> Text {
  var picture = ""
  for row in reverse 0..height {
    for column in 1..=width {
      owner = @discs.find_where(discs => discs & cell(column, row) != 0)
      picture.add(" {owner.map(player => mark(player)) else '.'}")
    }

    picture.add("\n")
  }

  picture + " 1 2 3 4 5 6 7"
}
