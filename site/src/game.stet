// The state of the game, and everything that a player can do to it.
import ./rules/levels { levels }
import ./rules/trial { Trial }

pub var level_index = 0
pub live level = levels[@level_index]

live trial = Trial(@level.given, @level.silhouette, @level.cuts())
pub live dish = @trial.stages[0].last()

pub fn open_level(index: Int) { @level_index = index }
