// Sources of random numbers that a test controls.
import mcts { RandomSource }

// Gives the same number every time, whether or not it's in range.
pub data Stuck { number: Int }

pub Stuck is RandomSource {
  fn number_below(edit self, _count: Size) -> Int { @number }
}

// Always gives the same number, and notes how many it was asked to choose among.
pub data Noting { number: Int, counts: List<Int> = [] }

pub Noting is RandomSource {
  fn number_below(edit self, count: Size) -> Int {
    @counts.push(count)
    @number
  }
}

// Gives the numbers in a list, in order.
pub data Listed { numbers: List<Int> }

pub Listed is RandomSource {
  fn number_below(edit self, _count: Size) -> Int { @numbers.remove(0) }
}
