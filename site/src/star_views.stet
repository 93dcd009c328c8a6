// The stars that have been earned, as the gallery and a trail's list both show them.
import icons { Icon }
import ./grade { Grade }
import ./harvest { Stars }
import ./progress
import ./trail

pub view StarRow(stars: Stars) {
  <span class="stars" role="img" aria-label={stars.with_noun("star", "stars")}>
    for star in 1..=3 {
      <span class.won={star <= stars}><Icon name={icons.star}/></span>
    }
  </span>
}

pub view TrailTotal(grade: Grade) {
  <p class="total muted">"{progress.trail_stars(grade)} of {trail.length * 3} stars"</p>
}
