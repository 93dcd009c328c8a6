import random
import ./notation
import ./samples { orchard_at }

const knotty_7 = Puzzle.trail(:knotty, 7)

fn saved(order: Int, deed: Deed, orchard_key: Str = "knotty-7") -> Save {
  Save { orchard_key, order, deed }
}

fn moved(ladder: Str) -> Deed { :moved(Move { ladders: [ladder] }) }

// Each save's id is its letter in the list. Tabs hear of saves in different orders.
fn heard_in_any_order(saves: [Save], seed: u8) -> Map<Text, Save> {
  var positions = List.filled_by(saves.size, i => i)
  var rng = random.new(seed)
  rng.shuffle(edit positions)
  Map.of(positions, i => ("{Char(u8('a' + i))}", saves[i]))
}

fn joined_to(ladders: [Text], saves: Map<Text, Save>) -> Joined {
  join_links(saves, knotty_7, notation.restore(orchard_at("knotty-7"), ladders))
}

fn standing_spots(plan: Plan) -> List<Text> {
  plan.ladders.filter_map(ladder => nudge.write(plan.orchard, try ladder))
}

test "every tab takes the same move for the last, even in a tie" (seed: u8) {
  saves = heard_in_any_order(
    [
      saved(5, moved("KQS")),
      saved(5, moved("ELM")),
      saved(4, moved("AHI")),
      saved(6, :opened_link("DJP")),
      saved(7, moved("ADE"), orchard_key: "1"),
    ],
    seed,
  )
  expect last_move(saves, knotty_7)?.ladders == ["ELM"]
  expect last_move(saves, :numbered(2)) is none
}

test "links join my ladders oldest first, and one with no room is left down" (seed: u8) {
  saves = heard_in_any_order(
    [
      saved(3, :opened_link("DJP")),
      saved(3, :opened_link("BKQ")),
      saved(1, :opened_link("sqk")),
      saved(3, :opened_link("JPD")),
      saved(0, :opened_link("AHI"), orchard_key: "knotty-70"),
    ],
    seed,
  )
  joined = joined_to(["ELM"], saves)
  expect standing_spots(joined.plan) == ["ELM", "KQS", "DJP"]
  expect ["a", "b", "c", "d", "e"].map(id => copy joined.arrivals.get(id)) == [
    some(:stood(2)), some(:refused("BKQ", :foot_taken(1))), some(:stood(1)), some(:already_up),
    none,
  ]
}

test "a new link never takes an older one's place, whatever the clock says" (then: i32, now: i32) {
  var saves = Map.of([saved(then, :opened_link("KQS"))], save => (Text("b"), save))
  saves["a"] = saved(next_order(saves, now), :opened_link("BKQ"))
  expect standing_spots(joined_to(["ELM"], saves).plan) == ["ELM", "KQS"]
}

test "a move replaces its own orchard's moves and links, and no harvest" {
  saves = heard_in_any_order(
    [
      saved(1, moved("ELM")),
      saved(2, :harvested(7, 0)),
      saved(3, :opened_link("KQS")),
      saved(4, moved("ADE"), orchard_key: "1"),
    ],
    0,
  )
  expect replaced_by_move(saves, knotty_7).sorted() == ["a", "c"]
}

// Players' browsers hold these, so if this test fails, mend the code and not the text.
test "each kind of save is stored as it always has been" {
  (deed, text) = each(
    (
      Deed.moved(Move { ladders: ["ELM", ""], old_ladders: ["KQS"] }),
      `{"moved":{"ladders":["ELM",""],"earlier":["KQS"]}}`,
    ),
    (:opened_link("sqk"), `{"opened_link":"sqk"}`),
    (:harvested(17, 1), `{"harvested":[17,1]}`),
  )
  stored = `{"orchard_key":"knotty-7","order":5,"deed":` + text + "}"
  expect json.encode(saved(5, deed)) == stored and json.try_decode<Save>(stored) == saved(5, deed)
}
