// One attempt at a street: where the aerials are now, and the shouts that put them there.
import ./plans {
  after_plan, after_shout, can_play, can_shout, is_all_clear, pictures_at, starting_aims,
}
import ./shouting { Audience, Shout, audience_of, hears, turn_for }
import ./sight { Notch, notch_count }
import ./street { Street }

// `turns` has the notches that each aerial has gone clockwise since the start. It doesn't wrap
// round, so that a drawing can follow an aerial past the top.
pub type Game {
  pub readonly street: Street,
  pub readonly turns: List<Int>,
  pub readonly shouts: List<Shout>,
}
  claim @turns.size == @street.houses.size
  // However a game is played, no aerial has moved by more notches than there have been shouts.
  claim every turn in @turns { turn.abs() <= @shouts.size }
  // Every shout came from an open window, and the aerials are where those shouts put them.
  claim can_play(@street, starting_aims(@street), @shouts)
  claim aims_of(@street, @turns) == after_plan(@street, starting_aims(@street), @shouts)

spec fn aims_of(street: Street, turns: [Int]) -> [Int] {
  range_list(0, street.houses.size).map(house => {
    ((street.houses.get(house)?.start else 0) + (turns.get(house) else 0)).floor_mod(notch_count)
  })
}

pub spec fn Game.aims(self) -> [Int] { aims_of(@street, @turns) }

pub fn Game.new(take street: Street) -> Game {
  claim result.street == street and result.shouts.is_empty()
  claim result.aims() == starting_aims(street)
  claim every roof, house in street.houses {
    result.turns[roof] == 0 and result.aim(roof) == house.start
  }

  Game { turns: List.filled(street.houses.size, 0), street, shouts: [] }
}

pub fn Game.aim(self, house: Int) -> Notch {
  require 0 <= house < @turns.size
  claim result == @aims()[house]

  (@street.houses[house].start + @turns[house]).floor_mod(notch_count)
}

// Which screens are clear.
pub fn Game.pictures(self) -> List<Bool> {
  claim result.size == @turns.size
  claim every house in 0..result.size { result[house] == @street.is_clear(house, @aim(house)) }
  claim result == pictures_at(@street, @aims())

  List.filled_by(@turns.size, house => @street.is_clear(house, @aim(house)))
}

pub fn Game.is_won(self) -> Bool {
  claim result == every house in 0..@turns.size { @street.is_clear(house, @aim(house)) }
  claim result == is_all_clear(@street, @aims())

  @pictures().all(is_clear => is_clear)
}

pub fn Game.is_in_progress(self) -> Bool { not @shouts.is_empty() and not @is_won() }

// A household with a clear picture has shut its window.
pub fn Game.is_open(self, window: Int) -> Bool {
  claim result == (0 <= window < @turns.size and not @pictures()[window])

  0 <= window < @turns.size and not @street.is_clear(window, @aim(window))
}

// Who would hear the next shout from this window.
pub fn Game.audience(self, window: Int) -> Audience {
  require 0 <= window < @turns.size
  claim every roof in 0..@turns.size {
    result.has(roof) == hears(@pictures(), window, @street.houses[window].voice.reach, roof)
  }

  // With nobody to relay, Gran is heard on her own roof, others next door, and a megaphone two
  // away.
  claim if not @pictures().has(true) {
    every roof in 0..@turns.size {
      doors = (roof - window).abs()
      result.has(roof) == match @street.houses[window].voice {
        :whisper => doors == 0
        :ordinary => doors <= 1
        :megaphone => doors <= 2
      }
    }
  }

  audience_of(@pictures(), window, @street.houses[window].voice.reach)
}

// Returns false, and changes nothing, unless the window is open.
pub fn Game.shout(edit self, shout: Shout) -> Bool {
  claim result == old @is_open(shout.window)
  claim if result { @shouts == old @shouts + [shout] } else { identical(self, old self) }
  claim @street == old @street
  claim result == can_shout(@street, old @aims(), shout)
  claim @aims() == after_shout(@street, old @aims(), shout)

  // Each helper who hears turns one notch his own way, and the rest stay still. Who hears goes by
  // the pictures before the shout.
  claim if result {
    every roof, house in @street.houses {
      reach = @street.houses[shout.window].voice.reach
      is_heard = hears(old @pictures(), shout.window, reach, roof)
      turn = if is_heard { turn_for(house.facing, shout.word) } else { 0 }
      @turns[roof] == old @turns[roof] + turn
        and @aim(roof) == (old @aim(roof) + turn).floor_mod(notch_count)
    }
  }

  // No relay makes an aerial skip a notch, no shout is wasted, and none can spoil a win.
  claim every roof in 0..@turns.size {
    (@aim(roof) - old @aim(roof)).floor_mod(notch_count) is 0 | 1 | 7
  }

  claim if result { @aim(shout.window) != old @aim(shout.window) }
  claim if old @is_won() { not result }

  if not @is_open(shout.window) { return false }
  audience = @audience(shout.window)
  for roof in audience.first..=audience.last {
    @turns[roof] += turn_for(@street.houses[roof].facing, shout.word)
  }

  @shouts.push(shout)
  true
}

// Makes the shout until its own window shuts, and returns who heard it each time.
pub fn Game.keep_going(edit self, shout: Shout) -> List<Audience> {
  proved require @is_open(shout.window) and @street.can_receive(shout.window)
  spec window = shout.window
  spec turn = turn_for((old @street).houses[window].facing, shout.word)
  claim terminates
  claim @street == old @street
  claim 1 <= result.size <= 7 and @shouts == old @shouts + List.filled(result.size, shout)

  // The aerial turns a notch for each shout, and stops at the first picture that it comes to.
  claim @turns[window] == old @turns[window] + result.size * turn
  claim @street.receives(window, @aim(window))
  claim every notches in 0..result.size {
    not @street.receives(window, (old @aim(window) + notches * turn).floor_mod(notch_count))
  }

  // Every helper turns his own way, a notch for each time that he heard.
  claim every roof, house in @street.houses {
    times = result.count(audience => audience.has(roof))
    @turns[roof] == old @turns[roof] + times * turn_for(house.facing, shout.word)
  }

  var audiences = List<Audience>()
  while @is_open(shout.window) {
    invariant @street == old @street and audiences.size <= 7
    invariant @shouts == old @shouts + List.filled(audiences.size, shout)
    invariant @turns[window] == old @turns[window] + audiences.size * turn
    invariant every notches in 0..audiences.size {
      not @street.receives(window, (old @aim(window) + notches * turn).floor_mod(notch_count))
    }

    invariant every roof, house in @street.houses {
      times = audiences.count(audience => audience.has(roof))
      @turns[roof] == old @turns[roof] + times * turn_for(house.facing, shout.word)
    }

    decreases 7 - audiences.size

    proof eight_notches_go_round(@street, window, old @aim(window), turn)
    audiences.push(@audience(shout.window))
    _ = @shout(shout)
  }

  audiences
}

proof fn eight_notches_go_round(street: Street, house: Int, from: Int, turn: Int) {
  require street.can_receive(house) and turn.abs() == 1

  claim any notches in 0..notch_count {
    street.receives(house, (from + notches * turn).floor_mod(notch_count))
  }

  prove every aim: Notch {
    notches = ((aim - from) * turn).floor_mod(notch_count)
    (from + notches * turn).floor_mod(notch_count) == aim
  }
}

// A new game in which these shouts have been tried.
pub fn Game.replayed(street: Street, shouts: [Shout]) -> Game {
  spec start = starting_aims(street)
  claim result.street == street and result.aims() == after_plan(street, start, shouts)
  claim if can_play(street, start, shouts) { result.shouts == shouts }

  var game = Game(street)
  for index, shout in shouts {
    invariant if can_play(street, start, shouts[..index]) { game.shouts == shouts[..index] }

    _ = game.shout(shout)
  }

  game
}
