import ./samples { cowboy }

test "the desk is told the same whichever meaning is true, until an answer differs" {
  truths = [cowboy(:supper, :vega), cowboy(:work, :vega), cowboy(:supper, :pollux)]
  expect truths.all(case => gather(case, []) == gather(truths[0], []))
  expect truths.map(case => gather(case, [:crime]) == gather(truths[0], [:crime]))
    == [true, false, true]
}
