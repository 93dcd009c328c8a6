// Every orchard has a short key, which names it in the page's address and in what's saved.
import time { Date }
import ./grade { Grade }
import ./season { Level }
import ./trail { TrailNumber }
import ./wild

pub type LevelNumber = Int where 1 <= it <= 12
pub type Puzzle = numbered(LevelNumber) | trail(Grade, TrailNumber) | daily(Date) | wild(u32)

pub fn season_puzzles() -> List<Puzzle> {
  List.filled_by(season.levels.size, i => Puzzle.numbered(i + 1))
}

// Returns none for a key that names no orchard.
pub fn Puzzle.from_key(key: Str) -> Puzzle? {
  if key.strip_prefix("wild-") is some(seed) { return :wild(try u32.of(try seed.to_int())) }
  for grade in Grade.all {
    if key.strip_prefix("{grade.name}-") is some(number) {
      return :trail(grade, try TrailNumber.of(try number.to_int()))
    }
  }

  if Date.parse(key) is some(date) { return :daily(date) }
  :numbered(try LevelNumber.of(try key.to_int()))
}

pub fn Puzzle.key(self) -> Text {
  match self {
    :numbered(number) => "{number}"
    :trail(grade, number) => "{grade.name}-{number}"
    :daily(date) => "{date}"
    :wild(seed) => "wild-{seed}"
  }
}

pub fn Puzzle.address(self) -> Href { "?orchard={@key()}" }

pub fn Puzzle.caption(self) -> Text {
  match self {
    :numbered(number) => "Orchard {number} of {season.levels.size}"
    :trail(grade, number) => "{grade.title} trail, {number} of {trail.length}"
    :daily(date) => "{date}"
    :wild(seed) => "Seed {seed}"
  }
}

// The season leads on to the trails, from the easiest to the hardest, and nothing follows those.
pub fn Puzzle.next(self) -> Puzzle? {
  match self {
    :numbered(number) if LevelNumber.of(number + 1) is some(later) => :numbered(later)
    :numbered(_) => :trail(:gentle, 1)
    :trail(grade, number) if TrailNumber.of(number + 1) is some(later) => :trail(grade, later)
    :trail(:gentle, _) => :trail(:tricky, 1)
    :trail(:tricky, _) => :trail(:knotty, 1)
    :trail(:knotty, _) | :daily(_) | :wild(_) => none
  }
}

pub fn Puzzle.level(self) -> Level {
  match self {
    :numbered(number) => season.levels[number - 1]
    :trail(grade, number) => Level {
      name: "{grade.title} {number}",
      note: trail.note(grade),
      orchard: trail.orchard(grade, number),
    }
    :daily(date) => Level {
      name: "Orchard of the Day",
      note: "Everyone gets the same one, and a new one grows overnight.",
      orchard: wild.grow(Int(date.year) * 10_000 + Int(date.month) * 100 + date.day),
    }
    :wild(seed) => Level {
      name: "A Wild Orchard",
      note: "Nobody planted this one. Send a friend its address, and compare baskets.",
      orchard: wild.grow(seed),
    }
  }
}

// A link opens the orchard that it was made for, so no two orchards share a link or a save.
pub proof fn key_reads_back(puzzle: Puzzle) { claim Puzzle.from_key(puzzle.key()) == puzzle }
