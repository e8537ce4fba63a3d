// The bar along the road, with the two shouts and the score.
import icons { Icon }
import ./session
import ./shouting { Word }
import ./wording

pub view Controls() {
  <p class="advice" role="status">{wording.advice(session.game, session.picked)}</p>
  <Score/>
  <div class="shouts">
    <ShoutButton word={:left}/>
    <ShoutButton word={:right}/>
  </div>
}

view Score() {
  live pictures = session.game.pictures()

  <dl class="score">
    <div><dt>"Shouts"</dt><dd>{session.game.shouts.size}</dd></div>
    <div><dt>"Par"</dt><dd>{session.level.par}</dd></div>
    <div><dt>"Clear"</dt><dd>"{@pictures.count(is_clear => is_clear)}/{@pictures.size}"</dd></div>
  </dl>
}

// It's never truly disabled, since it would then lose the focus each time that a window shut.
view ShoutButton(word: Word) {
  <button
    class="shout {word.name}"
    aria-disabled={session.shouter is none}
    on.click={session.shout(word)}
  >
    <Icon name={icons.megaphone}/>
    {wording.cry(word)}
  </button>
}
