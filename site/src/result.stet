// What takes the place of the controls once every screen is clear.
import icons { Icon }
import ./drafting
import ./progress { Stars, stars_for }
import ./saved/results
import ./session
import ./stars { StarRow }

table headline(stars: Stars) -> Str {
  3    => "In time for kick-off!"
  2    => "Only missed the first goal."
  else => "There's still the second half."
}

pub view Result(on.browse) {
  live shouts = session.game.shouts.size
  live stars = stars_for(@shouts, session.level.par)

  <section class="result" aria-label="Result">
    <div class="earned"><StarRow earned={@stars}/></div>
    <div role="status">
      <h2>{headline(@stars)}</h2>
      <p>
        "Every screen clear in {@shouts.with_noun("shout", "shouts")}. "
        if @stars == 3 { "It can't be done in fewer." } else { "Par is {session.level.par}." }
        if results.progress.best_in(session.play) is some(best) and best < @shouts {
          " Your best is {best}."
        }
      </p>
    </div>
    <div class="row">
      <button on.click={session.start_over()}><Icon name={icons.rotate_ccw}/>"Play again"</button>
      if session.puzzle.next() is some(next) {
        <a class="button onward" href={next.address()} autofocus>
          if next is :night(_) { "The night before" } else { "Next street" }
          <Icon name={icons.arrow_right}/>
        </a>
      } else if session.puzzle is :built(_) {
        <button class="onward" autofocus on.click={drafting.change_street(session.level)}>
          "Change this street"
        </button>
      } else {
        <button class="onward" autofocus on.click={on.browse()}>"See your stars"</button>
      }
    </div>
  </section>
}
