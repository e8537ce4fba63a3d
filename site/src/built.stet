// A street that somebody has built, and that can be played.
import ./draft { Draft }
import ./level { Level }
import ./link
import ./plans { is_fewest, starting_aims }

const story = "Somebody built this street. To pass it on, send its address."

// A link has no par to believe, so a Level's is always one that the solver has found.
pub type Built { pub readonly draft: Draft, pub readonly level: Level }
  claim @level.street == @draft.street and @level.par >= 1

// Returns none if the street has no par.
pub fn Built.of(take draft: Draft) -> Built? {
  claim if result is some(built) { built.draft == draft and built.level.name == draft.title() }
  claim every par: Size {
    if par >= 1 and is_fewest(draft.street, starting_aims(draft.street), par) {
      result is some(built) and built.level.par == par
    }
  }

  level = try Level.solved(draft.title(), story, draft.street)
  if level.par == 0 { return none }
  Built { draft, level }
}

pub fn address_of(draft: Draft) -> Href { "?built={link.code_of(draft)}" }

// The name under which a built street's best and game are saved.
pub fn built_key(draft: Draft) -> Text { "player-built-{link.fingerprint(draft)}" }
