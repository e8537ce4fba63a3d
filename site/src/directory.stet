// The list of streets, with the stars won on each.
import icons { Icon }
import storage
import ./built { address_of, built_key }
import ./draft { Draft }
import ./drafting
import ./levels { levels }
import ./listing { Listing }
import ./popup { Popup }
import ./progress { stars_for }
import ./puzzle { Puzzle }
import ./question
import ./saved/entries
import ./saved/games
import ./saved/results
import ./session
import ./stars { StarRow }

fn stars_on(number: Int) -> Int {
  best = results.best(:street(number)) else return 0
  stars_for(best, levels[number - 1].par)
}

pub view Directory(on.close) {
  var tonight = session.tonight()
  live total = List.filled_by(levels.size, index => stars_on(index + 1)).sum()

  <Popup title="Streets" subtitle="{@total} of {3 * levels.size} stars" on.close={on.close()}>
    <ol>
      for index, level in levels key index {
        puzzle = Puzzle.street(index + 1)
        <li>
          <a
            href={puzzle.address()}
            aria-current={if session.is_on_show(puzzle.key()) { "page" }}
            on.click={on.close()}
          >
            <strong>"{index + 1}. {level.name}"</strong>
            <small>
              "Par {level.par}"
              if results.best(puzzle) is some(best) { ", best {best}" }
            </small>
            <StarRow earned={stars_on(index + 1)}/>
            <ShoutsIn puzzle={puzzle}/>
          </a>
        </li>
      }
    </ol>
    <a
      class="tonight"
      href={@tonight.address()}
      aria-current={if session.is_on_show(@tonight.key()) { "page" }}
      on.click={on.close()}
    >
      <strong><Icon name={icons.moon}/>" Tonight's street"</strong>
      <small>
        if results.best(@tonight) is some(best) {
          "Cleared in {best} shouts. There's another tomorrow."
        } else {
          "A new one every night, the same for everybody."
        }
      </small>
      <ShoutsIn puzzle={@tonight}/>
    </a>
    <BuiltStreets on.choose={on.close()}/>
  </Popup>
}

fn listed_games() -> List<(Listing, Size)> {
  entries.listings().map(listing => (listing, games.shouts_listed(listing)))
}

view BuiltStreets(on.choose) {
  var listed = listed_games()
  live other_tabs = storage.watch("left-a-bit.", on.outside_change: @listed = listed_games())

  action ask_to_forget(draft: Draft) {
    skip if running

    is_sure = await question.ask(
      "Forget “{draft.title()}”?",
      "Forget",
      detail: "Its best and its game go too. Its link will still open it.",
    )

    if not is_sure { return }
    session.forget(draft)
    @listed = listed_games()
  }

  <section class="built" aria-label="Built streets" tabindex="-1">
    <header>
      <h3>"Built streets"</h3>
      <a class="build" href={drafting.address} on.click={on.choose()}>
        <Icon name={icons.hammer}/>"Build a street"
      </a>
    </header>
    if @listed.is_empty() {
      <p>"Once you've shouted on a built street, it's listed here."</p>
    }
    <ul>
      for (listing, kept) in @listed key built_key(listing.draft) {
        <BuiltStreet
          listing={listing}
          kept={kept}
          on.choose={on.choose()}
          on.forget={ask_to_forget(listing.draft)}
        />
      }
    </ul>
  </section>
}

view BuiltStreet(listing: Listing, kept: Size, on.choose, on.forget) {
  live best = results.progress.best_listed(listing)
  live is_on_show = session.is_on_show(built_key(listing.draft))

  <li>
    <a
      href={address_of(listing.draft)}
      aria-current={if @is_on_show { "page" }}
      on.click={on.choose()}
    >
      <strong><bdi>{listing.draft.title()}</bdi></strong>
      <small>
        "Par {listing.par}"
        if @best is some(best) { ", best {best}" }
      </small>
      <StarRow earned={if @best is some(best) { stars_for(best, listing.par) } else { 0 }}/>
      <ShoutCount kept={kept} is_on_show={@is_on_show}/>
    </a>
    <button class="ghost small" on.click={on.forget()}>
      "Forget"<span class="sr-only">" {listing.draft.title()}"</span>
    </button>
  </li>
}

view ShoutsIn(puzzle: Puzzle) {
  var kept = games.shouts_kept(puzzle)
  live other_tabs =
    storage.watch(games.game_prefix, on.outside_change: @kept = games.shouts_kept(puzzle))

  <ShoutCount kept={@kept} is_on_show={session.is_on_show(puzzle.key())}/>
}

// The game that a puzzle's link leads to. For the one on show that's this tab's own, whatever
// another has saved.
view ShoutCount(kept: Size, is_on_show: Bool) {
  live on_show = if session.game.is_in_progress() { session.game.shouts.size } else { 0 }
  live shouts = if is_on_show { @on_show } else { kept }

  if @shouts > 0 {
    <span class="shouts-in">"{@shouts.with_noun("shout", "shouts")} in"</span>
  }
}
