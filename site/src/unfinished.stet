// A game in progress, as it's saved. Only its shouts are kept, and they're made again when it's
// read, so no text can give a position that the street doesn't allow.
import json { Json }
import ./game { Game }
import ./plans { can_play, starting_aims, wins }
import ./shouting { Shout }
import ./street { Street }

data Unfinished { shouts: List<Shout> }

Unfinished is Json { is_saved = true }

spec fn lists(text: Str?, shouts: List<Shout>) -> Bool {
  text is some(written) and json.means(written, Unfinished { shouts })
}

// The game has all the shouts that the text lists if they can be made and don't win, and else none.
pub spec fn is_opened_from(game: Game, text: Str?) -> Bool {
  start = starting_aims(game.street)
  (game.shouts.is_empty() or (lists(text, game.shouts) and not game.is_won()))
    and every shouts: List<Shout> {
      if lists(text, shouts)
          and can_play(game.street, start, shouts)
          and not wins(game.street, start, shouts) {
        game.shouts == shouts
      }
    }
}

// Returns none for a game that isn't in progress.
pub fn text_of(game: Game) -> Text? {
  claim (result is none) == (game.shouts.is_empty() or game.is_won())
  claim result is none or lists(result, game.shouts)

  if not game.is_in_progress() { return none }
  json.encode(Unfinished { shouts: game.shouts })
}

// The game that was saved, or a new one if the text isn't a game in progress on this street.
pub fn game_from(street: Street, text: Str?) -> Game {
  claim result.street == street and is_opened_from(result, text)

  written = text else return Game(street)
  saved = json.try_decode<Unfinished>(written) else return Game(street)
  game = Game.replayed(street, saved.shouts)
  if game.shouts == saved.shouts and not game.is_won() { game } else { Game(street) }
}
