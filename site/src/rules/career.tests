import ./samples { played_to }

test "a day is a memo, three visitors and then their postcards" {
  var career = Career(1), seen = List<(Stage, Int)>()
  for _ in 0..9 {
    seen.push((career.stage, career.postcards_delivered()))
    if career.stage == :interview { career.stamp(:work) } else { career.move_on() }
  }

  visit: List<(Stage, Int)> = [(:interview, 0), (:stamped, 0)]
  expect seen == [(Stage.memo, 0)] + visit.repeat(3) + [(Stage.postcards, 3), (Stage.memo, 3)]
}

test "a question that's asked twice counts once" {
  var career = played_to(1, 0, :interview)
  career.ask(:quiz)
  career.ask(:quiz)
  expect career.asked == [:quiz] and career.questions_left() == 2
}

test "Friday allows one question, and the week ends in a review" {
  var career = played_to(1, 14, :interview)
  career.ask(:quiz)
  career.ask(:soap)
  career.stamp(:family)
  expect career.rulings.last() == Ruling { asked: [:quiz], visa: :family }
  for _ in 0..5 { career.move_on() }
  expect career.stage == :review and career.postcards_delivered() == 15
}

test "a save that has skipped a visitor can't be read" {
  text = json.encode(played_to(1, 1, :interview))
  expect json.try_decode<Career>(text) == played_to(1, 1, :interview)
  expect json.try_decode<Career>(text.replace(`"number":1`, `"number":2`)) is none
}

test "there are three questions on Monday, one on Friday, and two in between" {
  allowed = List.filled_by(15, number => {
    var career = played_to(1, number, :interview)
    for cue in Show.all { career.ask(cue) }
    career.asked.size
  })

  expect allowed == [3, 3, 3, 2, 2, 2, 2, 2, 2, 2, 2, 2, 1, 1, 1]
}

test "Saturday is a memo, three visitors and their postcards, and then the review for good" {
  var career = played_to(1, 14, :review), seen = List<(Stage, Int)>()
  for _ in 0..10 {
    career.work_saturday()
    seen.push((career.stage, career.postcards_delivered()))
    if career.stage == :interview { career.stamp(:work, home: :vega) } else { career.move_on() }
  }

  visit: List<(Stage, Int)> = [(:interview, 15), (:stamped, 15)]
  ending: List<(Stage, Int)> = [(:postcards, 18), (:review, 18), (:review, 18)]
  expect seen == [(Stage.memo, 15)] + visit.repeat(3) + ending
}

test "Saturday allows two questions, and takes no visa without a home" {
  var career = played_to(1, 14, :review)
  career.work_saturday()
  career.move_on()
  for cue in Show.all { career.ask(cue) }
  career.stamp(:work)
  expect career.stage == :interview
  career.stamp(:work, home: :vega)
  expect career.rulings.last() == Ruling { asked: [:western, :quiz], visa: :work, home: :vega }

  text = json.encode(career)
  expect json.try_decode<Career>(text) == career
  expect json.try_decode<Career>(text.replace(`"vega"`, "null")) is none
}

test "a weekday takes no home, and has no way to Saturday" {
  before = played_to(1, each(0, 14), :interview)
  var career = copy before
  career.stamp(:work, home: :vega)
  career.work_saturday()
  expect career == before
}
