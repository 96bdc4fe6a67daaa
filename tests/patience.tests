// The fifty-turn rule: how long a player who can wait puts off a sure reward.
import mcts { Bounds, Game, IllegalMove, Options, Reward, Search }
import random
import ./helpers/scripts { Script, circling, ending, go_to, long_game, room, turn }
import ./helpers/searching { moves_to_finish, puzzle, searched }
import ./helpers/tangles { Tangle }

test "it leaves a room whose exit pays 0.9" {
  set_time_limit(120s)
  (side, options) = each((2, puzzle), (3, puzzle), (3, Options {}))
  expect moves_to_finish(Search.new(room(side, 0.9), options), 1000, each(1..=10), 200) is not none
}

// Move 0 stops, and move 1 waits to choose again.
fn stop_or_wait(reward: Reward) -> Script { circling([turn(0, [ending([reward]), go_to(0)])]) }

test "it stops waiting for 0.9, but never for a loss" {
  seed = each(1..=10)
  expect moves_to_finish(Search.new(stop_or_wait(0.9), puzzle), 100, seed, 200) is not none
  expect moves_to_finish(Search.new(stop_or_wait(0.0), puzzle), 100, seed, 300) is none
}

// Move 0 takes 0.5. After move 1 the player may still take it, or start a long game that pays 0.
fn free_chance() -> Script {
  turn(0, [ending([0.5]), turn(0, [ending([0.5]), long_game([0.0])])])
}

test "at first, it goes on by a move that's sure of as much as stopping, and could pay more" {
  search = searched(free_chance(), 100, each(1..=10))
  expect search.root.child(1)?.bounds(0) == Bounds { low: 0.5, high: 1.0 }
  expect search.best_move() == 1
}

test "each player puts off a sure reward for 50 turns of its own, and the expected line says so" {
  // Player 1 can only wait.
  game = circling([turn(0, [ending([0.9, 0.1]), turn(1, [go_to(0)])])])
  var search = Search.new(game), rng = random.new(each(1..=10))
  search.run(300, edit rng)
  line = List.filled_by(101, played => if played % 2 == 0 and played < 100 { 1 } else { 0 })
  for played, move in line {
    expect search.expected_line() == line[played..] and search.best_move() == move
    expect search.advance(7) fails IllegalMove {}
    search.advance(move)
  }
}

test "a player who has waited long for one reward has its patience back for a higher one" {
  // Each of the first 200 turns offers 0.1, and going on leads to a free chance with 0.5 in hand.
  // The searches are too short to see that before patience has run out.
  var game = free_chance()
  for _ in 0..200 { game = turn(0, [ending([0.1]), game]) }

  var search = Search.new(game), rng = random.new(each(1..=10))
  for played in 0..200 {
    search.run(4, edit rng)
    if played == 60 { expect search.best_move() == 0 }
    search.advance(1)
  }

  search.run(100, edit rng)
  expect search.root.child(0)?.bounds(0) == Bounds.exactly(0.5) and search.best_move() == 1
}

test "a long way to a sure reward uses up no patience, if there's no other way" {
  var game = free_chance()
  for _ in 0..60 { game = turn(0, [ending([0.0]), game]) }
  search = searched(game, 300, each(1..=10))
  expect search.root.bounds(0).low == 0.5 and search.expected_line()[..61] == List.filled(61, 1)
}

test "each player has its own patience" {
  // Players 0 and 1 can only wait, so player 2's 51st turn is move 153.
  game = circling([turn(0, [turn(1, [turn(2, [ending([0.1, 0.1, 0.9]), go_to(0)])])])])
  expect moves_to_finish(Search.new(game, puzzle), 100, each(1..=10), 300) == 153
}

test "a lower reward doesn't bring patience back" {
  (stop, wait, step_down) = (0, 1, 2)
  game =
    circling([turn(0, [ending([0.5]), go_to(0), go_to(1)]), turn(0, [ending([0.3]), go_to(1)])])

  seed = each(1..=10)
  var search = Search.new(game, puzzle), rng = random.new(seed)
  for _ in 0..50 {
    search.run(100, edit rng)
    search.advance(wait)
  }

  search.advance(step_down)
  for _ in 0..3 {
    search.run(100, edit rng)
    expect search.best_move() == stop
    search.advance(wait)
  }

  var fresh = Search.new(game, puzzle), fresh_rng = random.new(seed)
  fresh.advance(step_down)
  fresh.run(100, edit fresh_rng)
  expect fresh.best_move() == wait
}

test "patience only runs out for a reward that's above the losing reward" {
  (losing_reward, moves) = each<(Reward, Int?)>((0.39, 51), (0.4, none))
  search = Search.new(stop_or_wait(0.4), Options { ..puzzle, losing_reward })
  expect moves_to_finish(search, 100, each(1..=10), 300) == moves
}

test "an unfinished game that pays more is worth waiting for" {
  (unfinished_reward, moves) = each<(Reward, Int?)>((0.4, 51), (0.5, none))
  search = Search.new(stop_or_wait(0.4), Options { move_limit: 20, unfinished_reward })
  expect moves_to_finish(search, 100, each(1..=10), 300) == moves
}

test "a blunder that the playouts have seen is worth waiting for" {
  wait_or_resign = turn(1, [go_to(0), ending([1.0, 0.0])])
  game = circling([turn(0, [ending([0.5, 0.5]), wait_or_resign])])
  search = Search.new(game, Options { move_limit: 20 })
  expect moves_to_finish(search, 100, each(1..=10), 300) is none
}

// Player 0 follows the recommendations. So do the others, or else they make any move that isn't
// proven worse for them, and may well be putting off the end.
fn next_move(search: Search<Script>, all_follow: Bool, edit rng: random.Rng) -> Int? {
  some(:player(mover)) = search.root.turn() else return search.draw_outcome(edit rng)
  if mover == 0 or all_follow { return search.best_move() }
  rng.choice(
    search.moves().filter(stats => stats.bounds.high >= search.root.bounds(mover).low)
  )?.move
}

test "once a player is sure of the most that a game pays, it collects that" (
  tangle: Tangle,
  seed: u8,
) {
  top = each(Reward(0.3), Reward(0.9), Reward(1.0))
  options = Options { move_limit: 8, unfinished_reward: each(Reward(0.0), top) }
  all_follow = each(true, false)
  var search = Search.new(tangle.start(top), options), rng = random.new(seed), was_sure = false
  for played in 0..500 {
    search.run(rng.below(30), edit rng)
    was_sure = was_sure or search.root.bounds(0).low == top
    if played == 20 and not was_sure { return }
    search.advance(next_move(search, all_follow, edit rng) else break)
  }

  if was_sure {
    expect search.root.turn() is some(:game_over) and search.position.reward(0) == top
  }
}
