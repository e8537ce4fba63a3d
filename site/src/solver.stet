// Finds the fewest shouts that win, for hints and for a street's par.
import ./game { Game }
import ./plans { after_plan, after_shout, can_play, can_shout, is_all_clear, pictures_at, wins }
import ./position { Position, after, aim_in, aims_in, position_count, position_of }
import ./shouting { Shout, Word }
import ./street { Street }

part proofs/solver

// Returns one of the shortest ways to win from here, or none if there's no way.
pub fn solve(game: Game) -> List<Shout>? {
  claim if result is some(plan) { wins(game.street, game.aims(), plan) }
  claim every other: List<Shout> {
    if wins(game.street, game.aims(), other) { result is some(plan) and plan.size <= other.size }
  }

  claim terminates
  claim never panics except ["deep recursion"]

  street = game.street
  size = street.houses.size
  clear_notches = List.filled_by(size, house => street.clear_notches(house))

  // Each round has the positions that take one more shout, so the first win is one of the nearest.
  start = position_of(game)
  var search = Search { street, start, arrivals: List.filled(position_count(size), none) }
  var pictures = List.filled(size, false)
  var round: List<Position> = [start]
  while not round.is_empty() {
    invariant search.street == street and search.start == start and pictures.size == size
    invariant search.is_at(round) and search.found.is_empty()
    invariant search.count + round.size + search.unvisited() <= search.arrivals.size + 1
    decreases round.size + search.unvisited()

    spec at_first = search

    for index, position in round {
      invariant search.street == street and search.start == start and pictures.size == size
      invariant search.count == at_first.count and search.unvisited() == at_first.unvisited()
      invariant search.is_at(round) and every p in round[..index] { search.has_expanded(p) }

      for house in 0..size {
        invariant pictures.size == size
        invariant every earlier in 0..house {
          pictures[earlier] == pictures_at(street, aims_in(street, position))[earlier]
        }

        pictures[house] = clear_notches[house][aim_in(position, house)]
      }

      if not pictures.has(false) {
        proof no_win_sooner(search, search.count)
        return search.route(position)
      }

      spec before = search
      search.expand(position, pictures)
      proof stays_expanded(before, search)
    }

    spec before = search
    round = search.next_round()
    proof stays_expanded(before, search)
  }

  // Every position that can be reached has been tried.
  prove every other: List<Shout> { not wins(street, game.aims(), other) } by {
    no_win_sooner(search, other.size + 1)
  }

  none
}

// How the search first reached a position, and after how many shouts.
data Arrival { from: Position, shout: Shout, count: Int }

// The round that's being tried is `count` shouts from the start, and `found` has the next so far.
type Search {
  street: Street,
  start: Position,
  arrivals: List<Arrival?>,
  count: Int = 0,
  found: List<Position> = [],
}
  claim @start < @arrivals.size == position_count(@street.houses.size)
  claim is_linked(@street, @start, @arrivals)
  claim @count >= 0 and is_round(@start, @arrivals, @count + 1, @found)
  claim every p: Position { distance_to(@start, @arrivals, p) <= @count + 1 }

// Tries every shout from a position.
fn Search.expand(edit self, position: Position, pictures: [Bool]) {
  proved require @distance(position) == @count <= @arrivals.size
  proved require pictures == pictures_at(@street, aims_in(@street, position))
  claim @adds_to(old self)
  claim every shout: Shout { @has_followed(position, shout) }

  for window in 0..pictures.size {
    invariant @adds_to(old self)
    invariant every shout: Shout {
      if shout.window < window { @has_followed(position, shout) }
    }

    if pictures[window] { continue }
    spec before = self
    @follow(position, pictures, Shout { window, word: :left })
    spec between = self
    proof stays_followed(before, between)
    @follow(position, pictures, Shout { window, word: :right })
    proof stays_followed(between, self)
  }
}

fn Search.follow(edit self, position: Position, pictures: [Bool], shout: Shout) {
  proved require @distance(position) == @count <= @arrivals.size
  proved require pictures == pictures_at(@street, aims_in(@street, position))
  proved require can_shout(@street, aims_in(@street, position), shout)
  claim @adds_to(old self) and @has_followed(position, shout)

  next = after(@street, position, pictures, shout)
  if next != @start and @arrivals[next] is none {
    @arrivals[next] = Arrival { from: position, shout, count: @count + 1 }
    @found.push(next)
  }
}

fn Search.next_round(edit self) -> List<Position> {
  @count += 1
  replace(edit @found, [])
}

// The shouts by which the search got from the start to a position.
fn Search.route(self, end: Position) -> List<Shout> {
  proved require @distance(end) >= 0
  claim result.size == @distance(end) and can_play(@street, aims_in(@street, @start), result)
  claim after_plan(@street, aims_in(@street, @start), result) == aims_in(@street, end)

  decreases @distance(end)

  if end == @start { return [] }
  arrival = @arrivals[end] else panic("the search never reached this position")
  var shouts = @route(arrival.from)
  shouts.push(arrival.shout)
  shouts
}
