// The search plays Connect Four against itself, and says what it thinks of each move.
import mcts { MoveStats, Search }
import random
import ./connect_four { Board, Players, mark }

data Settings { players: Players, playouts: Size, seed: Int }

fn read_settings() -> Settings? {
  var numbers = [2, 50_000, 1]
  arguments = Env.args()
  if arguments.size > numbers.size { return none }
  for index, argument in arguments { numbers[index] = try argument.to_int() }
  Settings {
    players: try Players.of(numbers[0]),
    playouts: try Size.of(numbers[1]),
    seed: numbers[2],
  }
}

fn verdict(stats: MoveStats<Int>) -> Text {
  if stats.bounds.is_certain() { return "certain {stats.bounds.low.to_fixed(2)}" }
  mean = stats.mean_reward else return "untried"
  "about {mean.to_fixed(2)}"
}

fn report(search: Search<Board>, move: Int) -> Text {
  stats = search.moves().first_where(stats => stats.move == move) else panic("the move is legal")
  line = search.expected_line().first_items(12).map(column => "{column}").join(" ")
  visits = "{stats.visits} of {search.root.visits} visits"
  "{mark(search.position.turn)} plays {move}  {verdict(stats).pad_end(13)} {visits.pad_end(25)} expects {line}"
}

fn main() -> u8 {
  settings = read_settings() else {
    Log.line("usage: demo [PLAYERS, from 1 to 4] [PLAYOUTS for each move] [SEED]")
    return 2
  }

  var search = Search.new(Board.new(settings.players)), rng = random.new(settings.seed)
  loop {
    search.run(settings.playouts, edit rng)
    move = search.best_move() else break
    Console.print(report(search, move))
    search.advance(move)
  }

  Console.print("\n{search.position.picture()}\n")
  Console.print(search.position.winner.map(winner => "{mark(winner)} wins.") else "It's a draw.")
  0
}
