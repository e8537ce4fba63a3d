// The list of streets, with the stars won on each.
import icons { Icon }
import storage
import ./levels { levels }
import ./popup { Popup }
import ./progress { stars_for }
import ./puzzle { Puzzle }
import ./saved
import ./session
import ./stars { StarRow }

fn stars_on(number: Int) -> Int {
  best = saved.best(:street(number)) else return 0
  stars_for(best, levels[number - 1].par)
}

pub view Directory(on.close) {
  var tonight = session.tonight()
  live total = List.filled_by(levels.size, index => stars_on(index + 1)).sum()

  <Popup title="Streets" subtitle="{@total} of {3 * levels.size} stars" on.close={on.close()}>
    <ol>
      for index, level in levels key index {
        puzzle = Puzzle.street(index + 1)
        <li>
          <a
            href={puzzle.address()}
            aria-current={if puzzle == session.puzzle { "page" }}
            on.click={on.close()}
          >
            <strong>"{index + 1}. {level.name}"</strong>
            <small>
              "Par {level.par}"
              if saved.best(puzzle) is some(best) { ", best {best}" }
            </small>
            <StarRow earned={stars_on(index + 1)}/>
            <ShoutsIn puzzle={puzzle}/>
          </a>
        </li>
      }
    </ol>
    <a
      class="tonight"
      href={@tonight.address()}
      aria-current={if @tonight == session.puzzle { "page" }}
      on.click={on.close()}
    >
      <strong><Icon name={icons.moon}/>" Tonight's street"</strong>
      <small>
        if saved.best(@tonight) is some(best) {
          "Cleared in {best} shouts. There's another tomorrow."
        } else {
          "A new one every night, the same for everybody."
        }
      </small>
      <ShoutsIn puzzle={@tonight}/>
    </a>
  </Popup>
}

// The game that a puzzle's link leads to. For the one on show that's this tab's own, whatever
// another has saved.
view ShoutsIn(puzzle: Puzzle) {
  var kept = saved.shouts_kept(puzzle)
  live other_tabs =
    storage.watch(saved.game_prefix, on.outside_change: @kept = saved.shouts_kept(puzzle))
  live on_show = if session.game.is_in_progress() { session.game.shouts.size } else { 0 }
  live shouts = if puzzle == session.puzzle { @on_show } else { @kept }

  if @shouts > 0 {
    <span class="shouts-in">"{@shouts.with_noun("shout", "shouts")} in"</span>
  }
}
