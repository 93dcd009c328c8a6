// A puzzle in which the player stands three-legged ladders under the fruit of an orchard.
import icons { Icon }
import site
import ./advice { Advice }
import ./board { Board }
import ./copier { BrowserCopier, Copier }
import ./drawing
import ./gallery { Gallery }
import ./game
import ./help { Help }
import ./keys
import ./panel { Panel }
import ./progress
import ./sound
import ./visit  // Nothing calls it, but its tasks start with the page.

with Copier = BrowserCopier {}

const config = site.Config { base: "./" }

// A killed browser can lose a minute of Storage's texts, so only the sound switch is kept there.
// The old saves' text is never written over. Today's saves are files, which the limits in
// package.stet let only progress.stet write.
claim never uses Storage.set except [Storage.set_file, sound.toggle]

var shows_gallery = false
var shows_help = false

// Nothing can be played until the saves have been read, or a move would replace ladders unseen.
view Page() {
  <div
    class="page"
    style.--board-aspect={drawing.aspect}
    on.keydown={if progress.is_loaded { keys.press(event) }}
  >
    <TopBar/>
    if progress.is_loaded {
      <main>
        <OrchardTitle/>
        <div class="play-area">
          <Board class="board-place" key={game.puzzle.key()}/>
          <Advice class="advice-place"/>
        </div>
        <Panel class="panel-place"/>
      </main>
    }
    if @shows_help { <Help on.close={@shows_help = false}/> }
    if @shows_gallery { <Gallery on.close={@shows_gallery = false}/> }
  </div>
}

view TopBar() {
  <header class="top">
    <h1>"Three Legs " <em>"in the Orchard"</em></h1>
    <button class="ghost" aria-label="Orchards" on.click={@shows_gallery = true}>
      <Icon name={icons.trees}/><span class="wide-only">"Orchards"</span>
    </button>
    <button class="ghost" aria-label="How to play" on.click={@shows_help = true}>
      <Icon name={icons.book_open}/><span class="wide-only">"How to play"</span>
    </button>
    <button
      class="ghost icon"
      aria-label="Sound"
      aria-pressed={sound.is_on}
      on.click={sound.toggle()}
    >
      <Icon name={if sound.is_on { icons.volume_2 } else { icons.volume_x }}/>
    </button>
  </header>
}

view OrchardTitle() {
  live best = progress.best_in(game.puzzle)

  <title>"{game.level.name} · Three Legs in the Orchard"</title>
  <div class="title">
    <p class="caption">
      <span>{game.puzzle.caption()}</span>
      if game.round.grade is some(grade) { <b class="badge grade">{grade.title}</b> }
      if @best > 0 { <span class="end">"Your best: {@best}"</span> }
    </p>
    <h2>{game.level.name}</h2>
    <p>{game.level.note}</p>
  </div>
}
