// What to tell a player who asks for help.
import ./game { Game }
import ./plans { is_all_clear, is_fewest, wins }
import ./shouting { Shout }
import ./solver { solve }

pub type Hint = next(shout: Shout, shouts_left: Int) | dead_end

pub spec fn is_true_of(hint: Hint?, game: Game) -> Bool {
  (street, aims) = (game.street, game.aims())
  match hint {
    none => is_all_clear(street, aims)
    some(:dead_end) => every plan: List<Shout> { not wins(street, aims, plan) }
    some(:next(shout, shouts_left)) => is_fewest(street, aims, shouts_left)
      and any plan: List<Shout> {
        wins(street, aims, plan) and plan.first() == shout and plan.size == shouts_left
      }
  }
}

// Returns none once the game is won.
pub fn hint_for(game: Game) -> Hint? {
  claim is_true_of(result, game)
  claim (result is none) == game.is_won()

  prove wins(game.street, game.aims(), List<Shout>()) == game.is_won()
  plan = solve(game) else return :dead_end
  :next(try plan.first(), plan.size)
}
