// Random games of a few scenes. Any move may lead to any scene, so most have circles.
import mcts { Reward }
import random
import ./mazes { Players }
import ./scripts { Script, circling, draw, ending, go_to, turn }

pub data Tangle { id: u32, players: Players, has_chance: Bool }

// Its endings pay each player `top`, or now and then half of that or nothing.
pub fn Tangle.start(self, top: Reward) -> Script {
  var scenes = List<Script>(), rng = random.new(@id)
  turns = 2 + rng.below(5)
  size = turns + 1 + rng.below(3)
  for _ in 0..turns {
    next = List.filled_by(1 + rng.below(3), _ => go_to(rng.below(size)))
    if @has_chance and rng.below(4) == 0 {
      scenes.push(draw(next.map(outcome => (1 + rng.below(3), outcome))))
    } else {
      scenes.push(turn(rng.below(@players), next))
    }
  }

  for _ in turns..size {
    shares = List.filled_by(@players, _ => [1.0, 1.0, 1.0, 0.5, 0.0][rng.below(5)])
    scenes.push(ending(shares.map(share => Reward(share * top))))
  }

  circling(scenes).without_deciding_wins()
}
