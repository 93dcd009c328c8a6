// What the player was last told, which the line of advice puts into words.
import ./geometry { Point }
import ./hints { Hint }
import ./nudge { Arrival }
import ./plan { Refusal }

// A link has a save unless it couldn't be read.
pub type Notice =
  | refused(Refusal)
  | hint(Hint)
  | third_foot(Point)
  | arrived(arrival: Arrival, save_id: Text?)
  | link_copied
  | link_to_copy(Text)

pub var shown: Notice? = none

pub fn show(news: Notice) { @shown = news }

pub fn clear() { @shown = none }
