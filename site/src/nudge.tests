import ./samples { sample_plan, stand }

test "a ladder is written in alphabetical order, however it was stood" {
  var plan = sample_plan()
  stand(edit plan, 0, each("ABF", "AFB", "BAF", "BFA", "FAB", "FBA"))
  expect plan.ladders[0].map(ladder => write(plan.orchard, ladder)) == "ABF"
}

test "a link's ladder stands for the first picker who's waiting, in any order and either case" {
  var plan = sample_plan()
  stand(edit plan, 1, "CDH")
  expect receive(edit plan, each("ABF", "fba", "bFa")) == :stood(0)
  expect notation.write(plan) == ["ABF", "CDH"]
}

test "a ladder that doesn't stand changes nothing, and gets the first reason that applies" {
  (first, letters, arrival) = each(
    ("ABF", "ABFF", Arrival.unreadable),
    ("ABF", "hdc", :already_up),
    ("ABF", "cba", :refused("ABC", :none_spare)),
    ("ABF", "GBE", :refused("BEG", :none_spare)),
    ("", "DHC", :already_up),
    ("", "cba", :refused("ABC", :in_a_line)),
    ("", "FDA", :refused("ADF", :too_wide)),
    ("", "GCB", :refused("BCG", :foot_taken(1))),
    ("", "GEB", :refused("BEG", :tangles(1))),
  )
  start = notation.restore(sample_plan().orchard, [first, "CDH"])
  var plan = copy start
  expect receive(edit plan, letters) == arrival and plan == start
}

test "nothing but three different spots can be read" {
  // The spots run from A to H. "Aé" has three bytes, and @ and ` come just before A and a.
  letters = each("", "AB", "ABFG", "AAB", "ABa", "ABI", "ABF7", "AB F", " AB", "Aé", "@BF", "`bf")
  var plan = sample_plan()
  expect receive(edit plan, letters) == :unreadable and plan == sample_plan()
}
