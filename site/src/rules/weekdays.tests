import ./week { generate }

test "each day's cases turn on its lesson, and nothing is borrowed before Wednesday" {
  set_time_limit(120s)
  for number, case in generate(each(1..=8)).cases {
    sources = case.cues.filter_map(cue => case.visitor.recall(case.guide, :cue(cue)))
    borrows_twin = sources.any(source => source.subject != case.visitor.need)
    match number {
      0..=2 => expect sources.size == 3 and not borrows_twin
      3..=5 => expect has_decoy(case) and not borrows_twin
      6..=8 => expect borrows_twin
      9..=11 => expect sources.size < 3 and case.visitor.world.light_years >= 25
      else => expect case.best_cues().size == 1
    }
  }
}

test "a weekday's visitors differ in world, costume and need" {
  for day in generate(each(1..=4)).cases[..15].chunks(3) {
    expect Set.of(day.map(case => case.visitor.world)).size == 3
    expect Set.of(day.map(case => case.visitor.costume)).size == 3
    expect Set.of(day.map(case => case.visitor.need)).size == 3
  }
}

test "no visitor is dealt the card for its own costume's show" {
  for case in generate(each(1..=4)).cases { expect not case.cues.has(case.visitor.costume) }
}
