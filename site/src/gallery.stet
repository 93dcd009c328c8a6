// A dialog that has a small picture of each orchard, and the stars that it has earned.
import icons { Icon }
import locale
import widgets/dialog
import ./address
import ./drawing { pace }
import ./game
import ./grade { Grade }
import ./progress
import ./puzzle { Puzzle, season_puzzles }
import ./scenery { Crowns, Grass }
import ./season
import ./star_views { StarRow, TrailTotal }
import ./trail
import ./trail_list { TrailList }

pub view Gallery(on.close) {
  var today = locale.local_date(Clock.now())
  var listed: Grade? = none

  <dialog.Dialog class="gallery" aria-label="Choose an orchard" on.close={on.close()}>
    <header>
      <h2>"The season"</h2>
      <p class="muted">"{progress.season_stars} of {season.levels.size * 3} stars"</p>
      <button class="ghost icon" aria-label="Close" on.click={on.close()}>
        <Icon name={icons.x}/>
      </button>
    </header>
    <div class="tiles">
      for puzzle in season_puzzles() key puzzle.key() {
        <Tile puzzle={puzzle} on.open={on.close()}/>
      }
    </div>
    <h2>"The trails"</h2>
    <div class="trails">
      for grade in Grade.all {
        <Trail grade={grade} on.open={on.close()} on.list={@listed = grade}/>
      }
    </div>
    <h2>"Over the hedge"</h2>
    <div class="tiles">
      if @today is some(today) {
        <Tile puzzle={Puzzle.daily(today)} on.open={on.close()}/>
      }
      <button
        class="plain tile"
        on.click={
          address.open_wild()
          on.close()
        }
      >
        <span class="thumbnail unknown"><Icon name={icons.dices}/></span>
        <strong>"Grow a wild one"</strong>
      </button>
    </div>
  </dialog.Dialog>
  if @listed is some(grade) {
    <TrailList grade={grade} on.close={@listed = none} on.open={on.close()}/>
  }
}

view Trail(grade: Grade, on.open, on.list) {
  <div class="trail {grade.name}" role="group" aria-label="{grade.title} trail">
    <Tile puzzle={progress.next_on(grade)} prefix="Continue: " on.open={on.open()}/>
    <div>
      <h3>"{grade.title} trail"</h3>
      <TrailTotal grade={grade}/>
      <button
        class="small"
        aria-label="See all {trail.length} {grade.title} orchards"
        on.click={on.list()}
      >
        "See all {trail.length}"
      </button>
    </div>
  </div>
}

view Tile(puzzle: Puzzle, prefix: Str = "", on.open) {
  live level = puzzle.level()

  <a
    class="tile"
    href={puzzle.address()}
    aria-current={if puzzle == game.puzzle { "page" }}
    on.click={on.open()}
  >
    <svg class="thumbnail" viewBox={drawing.view_box} aria-hidden="true">
      <Grass/>
      <Crowns crop={@level.orchard.crop}/>
      for i, fruit in @level.orchard.crop key i {
        <circle
          class="reaches-{fruit.kind.name}"
          cx={fruit.at.x * pace}
          cy={fruit.at.y * pace}
          r="32"
        />
      }
    </svg>
    <strong>{prefix}<span>{@level.name}</span></strong>
    <StarRow stars={progress.stars_in(puzzle)}/>
  </a>
}
