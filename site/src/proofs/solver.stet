// What the solver's notes say while it searches, and why its first win is one of the nearest.
part of solver

// The shouts in which the search has reached a position, or -1 if it hasn't.
spec fn distance_to(start: Position, arrivals: [Arrival?], position: Position) -> Int {
  if position == start { return 0 }
  if position < arrivals.size and arrivals[position] is some(arrival) { arrival.count } else { -1 }
}

// Each arrival is by a real shout, from a position that's one shout nearer the start.
spec fn is_linked(street: Street, start: Position, arrivals: [Arrival?]) -> Bool {
  every p: Position {
    if p != start and p < arrivals.size and arrivals[p] is some(arrival) {
      aims = aims_in(street, arrival.from)
      arrival.count >= 1
        and distance_to(start, arrivals, arrival.from) == arrival.count - 1
        and can_shout(street, aims, arrival.shout)
        and after_shout(street, aims, arrival.shout) == aims_in(street, p)
    }
  }
}

// The round has just the positions that were reached in `count` shouts.
spec fn is_round(start: Position, arrivals: [Arrival?], count: Int, round: [Position]) -> Bool {
  (every p in round { distance_to(start, arrivals, p) == count }) and every p: Position {
    if distance_to(start, arrivals, p) == count { round.has(p) }
  }
}

spec fn Search.distance(self, position: Position) -> Int {
  distance_to(@start, @arrivals, position)
}

// This limits how many more positions the search can try, once it has finished this round.
spec fn Search.unvisited(self) -> Int { @found.size + @arrivals.count(arrival => arrival is none) }

spec fn Search.keeps(self, before: Search) -> Bool {
  @street == before.street and @start == before.start and every p: Position {
    if before.distance(p) >= 0 { @distance(p) == before.distance(p) }
  }
}

// All that has changed is that some positions have joined the next round.
spec fn Search.adds_to(self, before: Search) -> Bool {
  @keeps(before)
    and @count == before.count
    and @unvisited() == before.unvisited()
    and every p: Position {
      @distance(p) == before.distance(p) or @distance(p) == @count + 1
    }
}

spec fn Search.has_reached(self, aims: [Int], within: Int) -> Bool {
  any p: Position { 0 <= @distance(p) <= within and aims_in(@street, p) == aims }
}

spec fn Search.has_followed(self, from: Position, shout: Shout) -> Bool {
  aims = aims_in(@street, from)
  @distance(from) >= 0
    and if can_shout(@street, aims, shout) {
      @has_reached(after_shout(@street, aims, shout), @distance(from) + 1)
    }
}

// The position isn't a win, and every shout from it has been tried.
spec fn Search.has_expanded(self, position: Position) -> Bool {
  @distance(position) >= 0
    and not is_all_clear(@street, aims_in(@street, position))
    and every shout: Shout { @has_followed(position, shout) }
}

spec fn Search.has_explored(self, count: Int) -> Bool {
  every p: Position {
    if 0 <= @distance(p) < count { @has_expanded(p) }
  }
}

// This is the round to try, and all the earlier ones are finished.
spec fn Search.is_at(self, round: [Position]) -> Bool {
  is_round(@start, @arrivals, @count, round) and @has_explored(@count)
}

proof fn stays_followed(before: Search, now: Search) {
  require now.keeps(before)
  claim every p: Position {
    every shout: Shout {
      if before.has_followed(p, shout) { now.has_followed(p, shout) }
    }
  }
}

proof fn stays_expanded(before: Search, now: Search) {
  require now.keeps(before)
  claim every p: Position {
    if before.has_expanded(p) { now.has_expanded(p) }
  }
}

// A short plan stays among the positions that have been explored.
proof fn stays_in_reach(search: Search, count: Int, plan: [Shout]) {
  spec aims = aims_in(search.street, search.start)

  require search.has_explored(count) and plan.size < count and can_play(search.street, aims, plan)

  claim search.has_reached(after_plan(search.street, aims, plan), plan.size)

  if plan.size > 0 { stays_in_reach(search, count, plan[..plan.size - 1]) }
}

// None of those positions is a win.
proof fn no_win_sooner(search: Search, count: Int) {
  spec aims = aims_in(search.street, search.start)

  require search.has_explored(count)

  claim every plan: List<Shout> {
    if wins(search.street, aims, plan) { plan.size >= count }
  } by {
    if plan.size < count { stays_in_reach(search, count, plan) }
  }
}
