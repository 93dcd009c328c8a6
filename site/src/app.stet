// A puzzle in which the player stands three-legged ladders under the fruit of an orchard.
import icons { Icon }
import site
import ./advice { Advice }
import ./board { Board }
import ./copier { BrowserCopier, Copier }
import ./gallery { Gallery }
import ./game
import ./help { Help }
import ./keys
import ./panel { Panel }
import ./progress
import ./sound

with Copier = BrowserCopier {}

const config = site.Config { base: "./" }

// Nothing goes around these. The two saves must change the records only by the methods of Records,
// since no claim stops them from replacing the whole value.
claim never uses Storage.set except [progress.save_ladders, progress.save_harvest, sound.toggle]

var shows_gallery = false
var shows_help = false

view Page() {
  <div class="page" on.keydown={keys.press(event)}>
    <TopBar/>
    <main>
      <OrchardTitle/>
      <div class="play-area"><Board key={game.puzzle.key()}/><Advice/></div>
      <Panel/>
    </main>
    if @shows_help { <Help on.close={@shows_help = false}/> }
    if @shows_gallery { <Gallery on.close={@shows_gallery = false}/> }
  </div>
}

view TopBar() {
  <header class="top">
    <h1>"Three Legs " <em>"in the Orchard"</em></h1>
    <button class="ghost" aria-label="Orchards" on.click={@shows_gallery = true}>
      <Icon name={icons.trees}/><span class="wide-only">"Orchards"</span>
    </button>
    <button class="ghost" aria-label="How to play" on.click={@shows_help = true}>
      <Icon name={icons.book_open}/><span class="wide-only">"How to play"</span>
    </button>
    <button
      class="ghost icon"
      aria-label="Sound"
      aria-pressed={sound.is_on}
      on.click={sound.toggle()}
    >
      <Icon name={if sound.is_on { icons.volume_2 } else { icons.volume_x }}/>
    </button>
  </header>
}

view OrchardTitle() {
  live best = progress.record_of(game.puzzle).best

  <title>"{game.level.name} · Three Legs in the Orchard"</title>
  <div class="title">
    <p class="caption">
      <span>{game.puzzle.caption()}</span>
      if game.round.grade is some(grade) { <b class="badge grade">{grade.title}</b> }
      if @best > 0 { <span class="end">"Your best: {@best}"</span> }
    </p>
    <h2>{game.level.name}</h2>
    <p>{game.level.note}</p>
  </div>
}
