import random
import ../tests/helpers/games { Nim }
import ../tests/helpers/sources { Stuck }

test "a playout follows the random numbers to the end, and pays every player" {
  var playout = Playout.new(Nim { stones: 5, players: 3 }, 3, none, 0.5)
  var source = Stuck { number: 0 }
  expect playout.finish(edit source) is :played_out and playout.played == 5
  expect playout.rewards == [0.0, 1.0, 0.0]
}

test "a game that's over is paid without a move" {
  var playout = Playout.new(Nim { stones: 0, turn: 1 }, 2, none, 0.5), rng = random.new(1)
  expect playout.finish(edit rng) is :already_over and playout.played == 0
  expect playout.rewards == [1.0, 0.0]
}

test "a random number that's out of range is refused" {
  number = each(-1, 3)
  var playout = Playout.new(Nim { stones: 5 }, 2, none, 0.5), source = Stuck { number }
  expect playout.finish(edit source) fails BadAnswer.random_number(number)
}

test "a playout counts its moves from the restart, whoever chose them" {
  var playout = Playout.new(Nim { stones: 9 }, 2, none, 0.5), source = Stuck { number: 0 }
  playout.play(3)
  expect playout.finish(edit source) is :played_out and playout.played == 7
  playout.restart(Nim { stones: 2 })
  expect playout.finish(edit source) is :played_out and playout.played == 2
}
