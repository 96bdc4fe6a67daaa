// Chooses moves for any number of players by Monte Carlo tree search.

pub module

import ./src/game

pub trait Game = game.Game
pub trait RandomSource = game.RandomSource
pub type Reward = game.Reward
pub type BadAnswer = game.BadAnswer
