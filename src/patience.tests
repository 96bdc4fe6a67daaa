import ../tests/helpers/scripts { circling, ending, go_to, turn }
import ../tests/helpers/searching { searched }

test "patience runs out after 50 turns, but not for a loss or for a higher reward" {
  spent = Patience { highest: 0.5, turns: 50 }
  expect spent.has_run_out(0.5, losing_reward: 0.0) and spent.has_run_out(0.3, losing_reward: 0.2)
  expect not Patience { ..spent, turns: 49 }.has_run_out(0.5, losing_reward: 0.0)
  expect not spent.has_run_out(0.3, losing_reward: 0.3)
  expect not spent.has_run_out(0.6, losing_reward: 0.0)
}

test "a turn on which a player is only sure of a loss uses up none of its patience" {
  (losing_reward, turns) = each((Reward(0.2), 11), (Reward(0.3), 10))
  root = searched(circling([turn(0, [ending([0.3]), go_to(0)])]), 10, 1).root
  after = patience_after([Patience { highest: 0.5, turns: 10 }], root, losing_reward)
  expect after == [Patience { highest: 0.5, turns }]
}
