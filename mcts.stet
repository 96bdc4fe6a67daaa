// Chooses moves for any number of players by Monte Carlo tree search.

pub module

import ./src/bounds
import ./src/game
import ./src/node
import ./src/playout
import ./src/recommend
import ./src/search

pub trait Game = game.Game
pub trait RandomSource = game.RandomSource
pub type Reward = game.Reward
pub type BadAnswer = game.BadAnswer

pub type Search<G: Game> = search.Search<G>
pub type Options = search.Options
pub type MoveLimit = playout.MoveLimit
pub type IllegalMove = search.IllegalMove
pub type Node<Move: Owned + Copy + Equal> = node.Node<Move>
pub type Turn = node.Turn
pub type MoveStats<Move: Owned + Copy + Equal> = recommend.MoveStats<Move>
pub type Bounds = bounds.Bounds
