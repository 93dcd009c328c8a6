// A puzzle in which the player stands three-legged ladders under the fruit of an orchard.
import site
import ./advice { Advice }
import ./board { Board }
import ./game
import ./panel { Panel }
import ./progress

const config = site.Config { base: "./" }

view Page() {
  <div class="page">
    <header class="top"><h1>"Three Legs " <em>"in the Orchard"</em></h1></header>
    <main>
      <OrchardTitle/>
      <div class="play-area"><Board key={game.puzzle.key()}/><Advice/></div>
      <Panel/>
    </main>
  </div>
}

view OrchardTitle() {
  live best = progress.record_of(game.puzzle).best

  <title>"{game.level.name} · Three Legs in the Orchard"</title>
  <div class="title">
    <p class="caption">
      <span>{game.puzzle.caption()}</span>
      if @best > 0 { <span>"Your best: {@best}"</span> }
    </p>
    <h2>{game.level.name}</h2>
    <p>{game.level.note}</p>
  </div>
}
