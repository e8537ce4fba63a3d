import ./levels { levels }
import ./model
import ./unfinished { text_of }

type Door = Int where 0 <= it < 3
type Number = Int where 1 <= it <= 4

type Step =
  | shout(Door, Word)
  | keep_going(Door, Word)
  | undo
  | redo
  | restart
  | follow_hint
  | go_to(Number)
  | reload

// What the player sees of a game. `passed` has the positions that its last move went through.
data Sight { notches: List<Int>, shouts: Int, passed: List<List<Int>> = [] }

fn first_sight(number: Number) -> Sight {
  Sight { notches: levels[number - 1].street.houses.map(house => Int(house.start)), shouts: 0 }
}

// What's left of a line of positions after a break: one for each shout since the last Restart,
// unless it's won.
fn line_after_break(number: Number, line: [Sight]) -> List<Sight> {
  good = model.good_notches(levels[number - 1].street)
  last = line[line.size - 1]
  is_won = List.filled_by(good.size, house => good[house].has(last.notches[house])).all(it => it)
  if is_won { return [first_sight(number)] }
  positions = line.flat_map(sight => sight.passed + [sight.notches])
  kept = positions[positions.size - 1 - last.shouts..]
  List.filled_by(kept.size, shouts => Sight { notches: kept[shouts], shouts })
}

test "Undo, Redo, Restart, a reload and a change of street go as a plain list of positions says" (
  steps: List<Step>,
) {
  var number: Number = 1
  var play = Play(:street(number)), line: List<Sight> = [first_sight(number)], at = 0
  var texts = Map<Int, Text?>(), lines = Map<Int, List<Sight>>()
  for step in steps {
    street = levels[number - 1].street
    var wanted: Shout? = none, next: Sight? = none
    match step {
      :shout(window, word) => {
        play.pick(window)
        wanted = Shout { window, word }
      }
      :keep_going(window, word) => {
        play.pick(window)
        good = model.good_notches(street)
        var passed = model.keep_going(street, good, line[at].notches, Shout { window, word })
        expect (play.keep_going(word) is none) == passed.is_empty()
        shouts = line[at].shouts + passed.size
        if passed.pop() is some(notches) { next = Sight { notches, shouts, passed } }
      }
      :follow_hint => {
        play.ask_for_hint()
        if play.hint is some(:next(best, _)) { wanted = best }
      }
      :undo => {
        expect play.undo() == (at > 0)
        at = max(at - 1, 0)
      }
      :redo => {
        expect play.redo() == (at < line.size - 1)
        at = min(at + 1, line.size - 1)
      }
      :restart => {
        play.restart()
        if line[at].shouts > 0 { next = first_sight(number) }
      }
      :go_to(other) => {
        _ = play.go_to(:street(other), texts.get(other) else none)
        if other != number {
          (number, line) = (other, copy lines.get(other) else [first_sight(other)])
          at = line.size - 1
        }
      }
      :reload => {
        play = Play(:street(number), text_of(play.game))
        line = line_after_break(number, line[..at + 1])
        at = line.size - 1
      }
    }

    if wanted is some(shout) {
      acted = model.act_out(street, model.good_notches(street), line[at].notches, shout)
      expect (play.shout(shout.word) is none) == (acted is none)
      if acted is some(notches) { next = Sight { notches, shouts: line[at].shouts + 1 } }
    }

    if next is some(sight) {
      line.truncate(at + 1)
      line.push(sight)
      at += 1
    }

    game = play.game
    notches = List.filled_by(game.turns.size, house => Int(game.aim(house)))
    expect notches == line[at].notches and game.shouts.size == line[at].shouts
    expect play.can_undo() == (at > 0) and play.can_redo() == (at < line.size - 1)
    texts[number] = text_of(game)
    lines[number] = line_after_break(number, line[..at + 1])
  }
}

test "after a break, Undo takes the shouts back one at a time, for 1,000 steps at most" {
  count = each(999, 1000, 1001, 1200)
  shouts =
    List.filled_by(count, i => Shout { window: 1, word: if i % 2 == 0 { :right } else { :left } })
  var play = Play(:street(1), text_of(Game.replayed(levels[0].street, shouts)))
  for undone in 1..=min(count, 1000) {
    expect play.undo() and play.game.shouts == shouts[..count - undone]
  }

  expect not play.can_undo()
}

test "Undo leaves an aerial wound as far round as it was, so that its drawing doesn't spin" {
  var play = Play(:street(2))
  play.pick(0)
  expect play.shout(:right) is not none
  before = copy play.game
  play.restart()
  expect play.undo() and play.game == before and play.game.turns == [1, -1, 0]
}

test "only a game that's won gives a win" {
  var play = Play(:street(1))
  play.pick(1)
  expect play.shout(:left) is not none and play.win() is none
  expect play.shout(:left) is not none and play.win()?.shouts.size == 2
  expect play.undo() and play.win() is none
}

test "on all twelve streets, keeping going is acted out notch for notch, and is one step" (
  presses: List<(u8, Word)>,
) {
  var play = Play(:street(each(1..=12)))
  street = copy play.level.street
  good = model.good_notches(street)
  var notches = street.houses.map(house => Int(house.start))
  for (door, word) in presses[..min(presses.size, 8)] {
    shout = Shout { window: Int(door) % notches.size, word }
    positions = model.keep_going(street, good, notches, shout)
    before = copy play.game
    play.pick(shout.window)
    expect (play.keep_going(word)?.audiences.size else 0) == positions.size
    notches = positions.last() else continue
    after = copy play.game
    expect List.filled_by(notches.size, house => Int(after.aim(house))) == notches
    expect play.undo() and play.game == before and play.redo() and play.game == after
  }
}
