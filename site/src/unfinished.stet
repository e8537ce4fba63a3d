// A game in progress, as it's saved. Only its shouts are kept, and they're made again when it's
// read, so no text can give a position that the street doesn't allow.
import json { Json }
import ./game { Game }
import ./plans { can_play, starting_aims, wins }
import ./shouting { Shout }
import ./street { Street }

data Unfinished { shouts: List<Shout> }

Unfinished is Json { is_saved = true }

// Returns none for a game that isn't in progress.
pub fn text_of(game: Game) -> Text? {
  claim (result is none) == (game.shouts.is_empty() or game.is_won())

  if not game.is_in_progress() { return none }
  json.encode(Unfinished { shouts: game.shouts })
}

// The game that was saved, or a new one if the text isn't a game in progress on this street.
pub fn game_from(street: Street, text: Str?) -> Game {
  spec start = starting_aims(street)
  claim result.street == street
  claim if text is some(written)
      and json.try_decode<Unfinished>(written) is some(saved)
      and can_play(street, start, saved.shouts)
      and not wins(street, start, saved.shouts) {
    result.shouts == saved.shouts
  } else {
    result.shouts.is_empty()
  }

  saved = json.try_decode<Unfinished>(text else "") else return Game(street)
  game = Game.replayed(street, saved.shouts)
  if game.shouts == saved.shouts and not game.is_won() { game } else { Game(street) }
}
