// A dialog that has a link to every orchard on a trail, with the stars that it has earned.
import icons { Icon }
import widgets/dialog
import ./game
import ./grade { Grade }
import ./progress
import ./puzzle { Puzzle }
import ./star_views { StarRow, TrailTotal }
import ./trail { TrailNumber }

pub view TrailList(grade: Grade, on.close, on.open) {
  var start = progress.next_on(grade)

  <dialog.Dialog class="trail-list" aria-label="{grade.title} trail" on.close={on.close()}>
    <header>
      <h2>"{grade.title} trail"</h2>
      <TrailTotal grade={grade}/>
      <button class="ghost icon end" aria-label="Back to the orchards" on.click={on.close()}>
        <Icon name={icons.x}/>
      </button>
    </header>
    <div class="stops">
      for number in 1..=trail.length {
        puzzle = Puzzle.trail(grade, number)
        stars = progress.stars_in(puzzle)
        <a
          id="stop-{number}"
          href={puzzle.address()}
          aria-label="{grade.title} {number}, {stars.with_noun("star", "stars")}"
          aria-current={if puzzle == game.puzzle { "page" }}
          autofocus={puzzle == @start}
          on.click={on.open()}
          on.keydown={move_focus(number, event)}
        >
          <strong>"{number}"</strong>
          <StarRow stars={stars}/>
        </a>
      }
    </div>
  </dialog.Dialog>
}

// Tab would take up to 199 presses, so the arrows go by ones and by tens.
fn move_focus(from: TrailNumber, event: KeyEvent) {
  if event.alt or event.ctrl or event.meta { return }
  to = match event.key {
    "ArrowLeft" => from - 1
    "ArrowRight" => from + 1
    "ArrowUp" => from - 10
    "ArrowDown" => from + 10
    "Home" => 1
    "End" => trail.length
    else => return
  }

  event.prevent_default()
  if TrailNumber.of(to) is some(number) { Window.focus("stop-{number}") }
}
