import ./career { Stage }
import ./samples { played_to }
import ./week

test "only Saturday's postcards are overtime, however many have come" {
  (number, stage, sizes) = each(
    (0, Stage.memo, (0, 0)),
    (5, Stage.postcards, (6, 0)),
    (17, Stage.stamped, (15, 0)),
    (17, Stage.postcards, (15, 3)),
  )

  post = outcomes.delivered(week.generate(35), played_to(35, number, stage))
  (weekdays, overtime) = split_overtime(post)
  expect (weekdays.size, overtime.size) == sizes
  expect overtime.all(outcome => outcome.day == :saturday)
}
