// The bar along the road, with the shouts and the score.
import icons { Icon }
import ./session
import ./shouting { Word }
import ./wording

pub view Controls() {
  <p class="advice" role="status">
    if session.hint is some(hint) {
      {wording.hint_text(hint)}
    } else {
      {wording.advice(session.game, session.picked)}
    }
  </p>
  <Score/>
  <div class="shouts">
    <ShoutButton word={:left}/>
    <ShoutButton word={:right}/>
    <KeepGoingButton word={:left}/>
    <KeepGoingButton word={:right}/>
  </div>
  <Tools/>
}

view Score() {
  live pictures = session.game.pictures()

  <dl class="score">
    <div><dt>"Shouts"</dt><dd>{session.game.shouts.size}</dd></div>
    <div><dt>"Par"</dt><dd>{session.level.par}</dd></div>
    <div><dt>"Clear"</dt><dd>"{@pictures.count(is_clear => is_clear)}/{@pictures.size}"</dd></div>
  </dl>
}

// It's never truly disabled, since it would then lose the focus each time that a window shut.
view ShoutButton(word: Word) {
  <button
    class="shout {word.name}"
    class.hinted={session.hint is some(:next(best, _)) and best.word == word}
    aria-disabled={session.shouter is none}
    on.click={session.shout(word, :a_bit)}
  >
    <Icon name={icons.megaphone}/>
    {wording.cry(word, :a_bit)}
  </button>
}

view KeepGoingButton(word: Word) {
  <button
    class="keep-going {word.name}"
    aria-disabled={session.shouter is none}
    on.click={session.shout(word, :keep_going)}
  >
    {wording.cry(word, :keep_going)}
  </button>
}

view Tools() {
  <div class="tools">
    <button class="ghost" disabled={not session.play.can_undo()} on.click={session.step_back()}>
      <Icon name={icons.undo_2}/>"Undo"
    </button>
    <button class="ghost" disabled={not session.play.can_redo()} on.click={session.step_forward()}>
      <Icon name={icons.redo_2}/>"Redo"
    </button>
    <button class="ghost" disabled={session.game.shouts.is_empty()} on.click={session.start_over()}>
      <Icon name={icons.rotate_ccw}/>"Restart"
    </button>
    <button class="ghost" disabled={session.game.is_won()} on.click={session.ask_for_hint()}>
      <Icon name={icons.lightbulb}/>"Hint"
    </button>
  </div>
}
