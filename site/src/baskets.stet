// Where the baskets hang. Fruit that's drawn over a basket would seem to be in it, so a basket is
// swung out from its hook to the nearest place that's clear of all that won't be picked.
import ./drawing { Position, pace, position_of }
import ./geometry { grid_height, grid_width }
import ./harvest
import ./ladder_picture { Frame }
import ./plan { Plan }

// A basket's center has to be `gap` from here.
data Obstacle { at: Position, gap: F64 }

const fruit_gap = 98.0
const foot_gap = 75.0
const picker_gap = 85.0
const basket_gap = 115.0

const steps_a_pace = 4

// The place of each picker's basket, or none if their ladder is down.
pub fn places(plan: Plan) -> List<Position?> {
  left = plan.orchard.crop.filter(fruit => harvest.picker_of(plan, fruit) is none)
  var obstacles = left.map(fruit => Obstacle { at: position_of(fruit.at), gap: fruit_gap })
  for standing in plan.ladders {
    feet = standing?.feet else continue
    obstacles.push(Obstacle { at: Frame(feet).top_rung(), gap: picker_gap })
    for foot in feet.corners() {
      obstacles.push(Obstacle { at: position_of(foot), gap: foot_gap })
    }
  }

  plan.ladders.map(standing => {
    place = clear_place(Frame(try standing?.feet), obstacles)
    obstacles.push(Obstacle { at: place, gap: basket_gap })
    some(place)
  })
}

fn clear_place(frame: Frame, obstacles: [Obstacle]) -> Position {
  var best = frame.hook(), best_cost = cost(frame.hook(), frame, obstacles)
  if best_cost.0 == 0 { return best }
  for y in 0..=grid_height * steps_a_pace {
    for x in 0..=grid_width * steps_a_pace {
      place = Position { x: F64(x), y: F64(y) } * F64(pace / steps_a_pace)
      place_cost = cost(place, frame, obstacles)
      if place_cost < best_cost { (best, best_cost) = (place, place_cost) }
    }
  }

  best
}

// What's in the way matters first, and then how far it is from the picker.
fn cost(place: Position, frame: Frame, obstacles: [Obstacle]) -> (Int, F64) {
  (obstacles.count(it => (it.at - place).length() < it.gap), (place - frame.top_rung()).length())
}
