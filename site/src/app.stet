import ./controls { Controls }
import ./scene/scene { Scene }
import ./session

view Page() {
  <main class="game dark">
    <header>
      <h1>"Left " <span>"a Bit"</span></h1>
      <h2>{session.level.name}</h2>
      <p class="story">{session.level.story}</p>
    </header>
    <Scene
      game={session.game}
      shouter={session.shouter}
      echo={session.echo}
      on.pick={session.pick(value)}
    />
    <footer><Controls/></footer>
  </main>
}
