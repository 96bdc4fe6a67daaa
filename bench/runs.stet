// What the programs in this folder share. Each has just one game, as a user's program would, since
// a second game changes how the compiler builds the search.
import mcts { Game, MoveLimit, Options, Search }
import random

// The whole number that follows an option such as --playouts, if the option is given.
pub fn option(name: Str) -> Int? {
  arguments = Env.args()
  at = try arguments.find_where(argument => argument == name)
  arguments.get(at + 1)?.to_int() else panic("{name} takes a number")
}

// Runs one search by --playouts, and any --limit or --exploration, and prints what it found.
pub fn search_and_report<G: Game of Int>(position: G) {
  playouts = option("--playouts") else panic("--playouts has to be given")
  move_limit = option("--limit").map(limit => MoveLimit(limit))
  exploration = F64(option("--exploration") else 1)
  var search = Search.new(position, Options { move_limit, exploration }), rng = random.new(1)
  search.run(playouts, edit rng)
  Console.print("{search.root.visits} visits, and a line of {search.expected_line().size} moves")
  for stats in search.moves() { Console.print("move {stats.move}: {stats.visits} visits") }
}
