import ./samples { sample_plan, stand }

test "a plan reads back as it was, with each ladder in the same hands" {
  var plan = sample_plan()
  stand(edit plan, 1, each("ABF", "FBA", "CDH"))
  expect restore(plan.orchard, write(plan)) == plan
}

test "a saved ladder that breaks a rule is left down" {
  bad = each("BCG", "CD", "CDHE", "CDZ", "C!é", "CCC")
  expect write(restore(sample_plan().orchard, ["ABF", bad, "CDH"])) == ["ABF", ""]
}
