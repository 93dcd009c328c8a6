// A puzzle in which the player stands three-legged ladders under the fruit of an orchard.
import site
import ./advice { Advice }
import ./board { Board }
import ./game
import ./panel { Panel }

const config = site.Config { base: "./" }

view Page() {
  <div class="page">
    <header class="top"><h1>"Three Legs " <em>"in the Orchard"</em></h1></header>
    <main>
      <title>"{game.level.name} · Three Legs in the Orchard"</title>
      <div class="title">
        <p class="caption">{game.puzzle.caption()}</p>
        <h2>{game.level.name}</h2>
        <p>{game.level.note}</p>
      </div>
      <div class="play-area"><Board key={game.puzzle.key()}/><Advice/></div>
      <Panel/>
    </main>
  </div>
}
