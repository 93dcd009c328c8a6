// The harvest as it plays out: its timing, its sounds and its reward.
import ./game
import ./notice
import ./progress
import ./sound

const climb_time = 1100ms
const pick_time = 130ms
const landing_time = 500ms

// The pickers climb, and then fill their baskets a fruit at a time.
pub action play() {
  skip if running

  game.start_picking()
  await sleep(climb_time)
  while game.pick_one() { await sleep(pick_time) }
  await sleep(landing_time)
  finish()
}

pub fn skip_to_end() {
  play.stop()
  finish()
}

// The verdict takes the place of any word about a link that was copied during the harvest.
fn finish() {
  notice.clear()
  game.finish_picking()
}

pub fn call_off() {
  play.stop()
  game.call_off_picking()
}

task sound_each_pick {
  run while game.phase == :picking and game.count > 0
  restart on game.count

  sound.pluck(game.count, game.best_possible)
}

task reward_harvest {
  run while game.phase == :finished

  progress.save_harvest(game.round)
  sound.fanfare(game.round.stars())
}
