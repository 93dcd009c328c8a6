// An orchard is one puzzle: its ground, its crop and how many ladders it has.
import ./geometry { Column, Point, Row }
import ./ladder { Fruit }

pub type LadderCount = Int where 1 <= it <= 5

// Each firm spot is named by a letter. The page draws it as a stone, and the advice calls it one.
pub type Spots = List<Point> where it.size <= 26

pub type Orchard {
  pub readonly ladder_count: LadderCount,
  pub readonly spots: Spots = [],
  pub readonly molehills: List<Point> = [],
  pub readonly crop: List<Fruit> = [],
}
  // No two fruit hang over one point, where they would look like one and count as two.
  claim @crop.all_distinct(fruit => fruit.at)

pub fn Orchard.new(
  ladder_count: LadderCount,
  spots: Spots,
  molehills: List<Point>,
  crop: List<Fruit>,
) -> Orchard {
  proved require crop.all_distinct(fruit => fruit.at)

  Orchard { ladder_count, spots, molehills, crop }
}

// Reads a map that has a word for each point of the grid. `o` is a firm spot and `^` a molehill,
// while `1`, `2` and `3` are an apple, a pear and a plum.
pub fn Orchard.from_map(ladder_count: LadderCount, map: Str) -> Orchard {
  var orchard = Orchard { ladder_count }
  for y, line in map.lines() {
    for x, mark in line.split(' ').list() {
      invariant every fruit in orchard.crop {
        fruit.at.y < y or (fruit.at.y == y and fruit.at.x < x)
      }

      at = Point(Column(x), Row(y))
      match mark {
        "o" => orchard.spots.push(at)
        "^" => orchard.molehills.push(at)
        "1" => orchard.crop.push(Fruit { at, kind: :apple })
        "2" => orchard.crop.push(Fruit { at, kind: :pear })
        "3" => orchard.crop.push(Fruit { at, kind: :plum })
        "." => continue
        else => panic("a map has an unknown mark")
      }
    }
  }

  orchard
}

pub fn Orchard.letter_of(self, spot: Point) -> Text {
  claim result.size == 1 and @spot_with(result.bytes[0]) == spot

  index = @spots.find(spot) else panic("only firm spots have letters")
  "{Char('A' + u8(index))}"
}

pub fn Orchard.spot_with(self, letter: u8) -> Point? { @spots.get(Int(letter) - 'A') }
