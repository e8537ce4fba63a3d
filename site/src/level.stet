// A street as it's offered to the player, with its name and its par.
import ./game { Game }
import ./plans { is_fewest, starting_aims, wins }
import ./shouting { Shout }
import ./solver { solve }
import ./street { Street }

pub type Level {
  pub readonly name: Text,
  pub readonly story: Text,
  pub readonly par: Size,
  pub readonly street: Street,
}
  // The street can be cleared in par, and in no fewer shouts.
  claim is_fewest(@street, starting_aims(@street), @par)

// Returns none if the street can't be cleared.
pub fn Level.solved(name: Str, story: Str, take street: Street) -> Level? {
  claim if result is some(level) { level.street == street and level.name == name }
  claim every plan: List<Shout> {
    if wins(street, starting_aims(street), plan) { result is not none }
  }

  game = Game(street)
  plan = try solve(game)
  Level { name, story, par: plan.size, street }
}
