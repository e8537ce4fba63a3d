// Streets for tests.
import ./draft { Draft }
import ./game { Game }
import ./levels { levels }
import ./sight { Notch, Point }
import ./street { Facing, House, Landmark, Street, Transmitter, Voice }

// The only transmitter is so far overhead that every screen is clear at notch 0, and at no other.
pub fn plain_street(houses: [House]) -> Street {
  Street {
    houses: houses.map(house => House { ..house, aerial_y: 2000 }),
    transmitters: [Transmitter { name: "Overhead", lamp: Point { x: 540, y: 0 } }],
  }
}

// A game on a plain street whose helpers all face away, with its aerials at these notches.
pub fn facing_away(starts: [Notch]) -> Game {
  Game(plain_street(starts.map(start => House { facing: :away, start })))
}

pub fn copy_of(number: Int) -> Draft {
  Draft.of(levels[number - 1].name, levels[number - 1].street) else panic("it breaks the limits")
}

// An edit whose numbers are likely to name a house, a piece and a place that are there.
pub type Tweak =
  | copy_street(Number)
  | rename(Text)
  | add_house
  | remove_house
  | set_house(Index, Facing, Voice, Notch)
  | add_transmitter
  | add_landmark(Landmark)
  | move(Index, Across, Down)
  | remove(Index)

type Number = Int where 1 <= it <= 12
type Index = Int where 0 <= it < 6
type Across = Int where -50 <= it <= 1100
type Down = Int where 0 <= it <= 350

// The first draft, after these edits.
pub fn tweaked(tweaks: [Tweak]) -> Draft {
  var draft = Draft.first()
  for tweak in tweaks {
    pieces = draft.pieces()
    match tweak {
      :copy_street(number) => draft = copy_of(number)
      :rename(text) => draft.apply(:rename(text))
      :add_house => draft.apply(:add_house)
      :remove_house => draft.apply(:remove_house)
      :set_house(house, facing, voice, start) => {
        draft.apply(:set_facing(house, facing))
        draft.apply(:set_voice(house, voice))
        draft.apply(:set_start(house, start))
      }
      :add_transmitter => draft.apply(:add_transmitter)
      :add_landmark(landmark) => draft.apply(:add_landmark(landmark))
      :move(index, x, y) => draft.apply(:move(pieces[index % pieces.size], x, y))
      :remove(index) => draft.apply(:remove(pieces[index % pieces.size]))
    }
  }

  draft
}

// The first draft, with Gran at No. 2. Its par is 4.
pub fn grans_street(name: Str = "<b>Zoë & Co? #1") -> Draft {
  tweaked([:set_house(1, :away, :whisper, 3), :rename(name)])
}
