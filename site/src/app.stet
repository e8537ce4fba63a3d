import ./game { Game }
import ./levels { levels }
import ./scene/scene { Scene }

view Page() {
  <main class="game dark">
    <h1>"Left a Bit"</h1>
    <Scene game={Game(levels[11].street)}/>
  </main>
}
