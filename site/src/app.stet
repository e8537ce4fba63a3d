import icons { Icon }
import locale
import site
import widgets/dialog
import ./builder/builder { Builder }
import ./controls { Controls }
import ./directory { Directory }
import ./drafting
import ./help { Help }
import ./keys
import ./question { Questions }
import ./result { Result }
import ./saved/entries
import ./saved/games
import ./saved/saved
import ./scene/scene { Scene }
import ./session
import ./sound
import ./speaker { Speaker, WebAudio }
import ./workshop { Workshop }

const config = site.Config { base: "./" }

with Speaker = WebAudio {}

// Only a winning shout or Forget changes the saved results, only a move saves a game or lists its
// street, and only the builder's draft and the Mute button save anything else.
claim never uses Storage.set except [
  saved.record_win,
  games.keep_game,
  entries.list_first,
  saved.forget,
  drafting.keep_draft,
  sound.toggle,
]

claim never uses saved.record_win except [session.shout]
claim before saved.forget(_) { dialog.confirm returned true }

// Every question is one that ignores a hasty yes.
claim never uses dialog.confirm except [question.ask]

// A copy replaces the draft only after a yes, or when there's nothing to lose. No edit can make
// one, and a workshop starts afresh only from what's saved.
claim before Workshop.replace(bench, incoming) {
  not bench.would_lose_work(incoming) or dialog.confirm returned true
}

claim never uses Workshop.new except [drafting.reopened]

claim never uses games.keep_game except [
  session.shout,
  session.step_back,
  session.step_forward,
  session.start_over,
]

claim never uses entries.list_first except [
  session.shout,
  session.step_back,
  session.step_forward,
  session.start_over,
]

// Every note goes by way of the one function that knows about Mute.
claim never uses Speaker.play except [sound.play]

type Popup = directory | help

var popup: Popup? = none

view Page() {
  <main
    class="game dark"
    class.playing={not session.is_building}
    class.building={session.is_building}
    on.keydown={if session.is_building { drafting.press(event) } else { keys.press(event) }}
  >
    <Masthead/>
    if session.is_building { <Builder/> } else { <Playing/> }
    if @popup == :directory { <Directory on.close={@popup = none}/> }
    if @popup == :help { <Help on.close={@popup = none}/> }
    <Questions/>
  </main>
}

view Playing() {
  <Scene
    key={session.picture_key}
    game={session.game}
    shouter={session.shouter}
    echo={session.echo}
    on.pick={session.pick(value)}
  />
  <footer>
    if session.shows_result { <Result on.browse={@popup = :directory}/> } else { <Controls/> }
  </footer>
}

view Masthead() {
  <header>
    <h1>"Left " <span>"a Bit"</span></h1>
    <div class="name">
      if session.is_building { <h2><bdi>{drafting.draft.title()}</bdi></h2> } else { <PuzzleName/> }
    </div>
    <nav>
      <button class="ghost" on.click={@popup = :directory}>
        <Icon name={icons.signpost}/>"Streets"
      </button>
      <button
        class="ghost icon"
        aria-label={if sound.is_on { "Mute" } else { "Unmute" }}
        on.click={sound.toggle()}
      >
        <Icon name={if sound.is_on { icons.volume_2 } else { icons.volume_x }}/>
      </button>
      <button class="ghost icon" aria-label="How to play" on.click={@popup = :help}>
        <Icon name={icons.circle_question_mark}/>
      </button>
    </nav>
    if not session.is_building {
      <div class="story">
        if session.stand_in is not none {
          <p class="refusal" role="alert">"That link doesn't hold a playable street"</p>
        }
        // An unsaved best has the slot's own notice, in the same words.
        if session.unsaved == :entry {
          <p class="unsaved" role="alert">"Your changes couldn't be saved on this device."</p>
        }
        <p>{session.level.story}</p>
      </div>
    }
  </header>
}

view PuzzleName() {
  <h2>
    if session.puzzle is :street(number) { "{number}. " }
    <bdi>{session.level.name}</bdi>
    if session.puzzle is :night(date) { <small>" {locale.date(date)}"</small> }
  </h2>
  <button class="ghost small change" on.click={drafting.change_street(session.level)}>
    <Icon name={icons.pencil}/><span>"Change this street"</span>
  </button>
}
