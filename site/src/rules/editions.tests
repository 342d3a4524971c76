// If one of these fails, the change would alter weeks that people have saved. See "Changing the
// dealer" in README.md before recording anything anew.
const record: Str = embed "editions.txt"
const saturdays: Str = embed "saturdays.txt"

test "editions are dealt as they always have been" {
  set_time_limit(180s)

  // These are the first batch, the last, and the one with edition 759, which is the hardest to
  // deal. slow/every_edition.sh checks them all.
  index = each(0, 7, 99)
  expect fingerprint(batches()[index]) == record.lines()[index]
}

test "the record covers every edition that can be chosen, with fifteen cases for each" {
  expect batches().sum(batch => batch.size) == 9999
  expect record.lines().map(line => "{line.cut(',').0}")
    == batches().map(batch => "{batch[0]} to {batch[batch.size - 1]}: {15 * batch.size} cases")
}

// A fingerprint only says that something changed. This shows what.
test "edition 42 has the visitors, cards and answers that it always has had" {
  expect week.generate(42).cases[..15].map(describe_case) == [
    "sirius supper, western 1961: crime 1957, cookery 1970, soap 1980",
    "altair romance, crime 1965: western 1975, quiz 1976, cookery 1974",
    "tau_ceti work, space 1969: quiz 1958, crime 1983, soap 1974",
    "pavonis repairs, space 1975: western 1979, quiz 1960, soap 1968",
    "groombridge family, western 1953: quiz 1968, cookery static, space static",
    "altair supper, soap 1980: western 1961, crime 1957, cookery 1970",
    "pavonis supper, crime 1957: western 1961, space 1967, soap 1970",
    "pollux work, western 1957: crime 1959, cookery static, space 1963",
    "groombridge doctor, quiz 1952: crime 1961, space static, soap 1968",
    "arcturus repairs, crime 1961: western static, quiz 1960, cookery static",
    "vega doctor, cookery 1964: western static, crime 1961, soap 1968",
    "groombridge party, western 1963: crime 1969, cookery static, space 1967",
    "pavonis repairs, western 1979: quiz 1960, cookery 1964, space 1975",
    "groombridge refuge, crime 1959: western 1957, space 1963, soap static",
    "sirius work, soap 1974: crime 1983, cookery 1984, space 1969",
  ]
}

test "Saturdays are dealt as they always have been" {
  set_time_limit(180s)

  // The second of these has edition 4662, whose guide allows only two costumes.
  index = each(0, 46, 99)
  expect saturday_fingerprint(batches()[index]) == saturdays.lines()[index]
}

fn recorded_total(noun: Str) -> Int {
  saturdays.lines().sum(line => {
    figure = line.cut_text(" {noun},").0.words().list().last() else panic("the line is blank")
    figure.to_int() else panic("the record doesn't count that")
  })
}

test "all 9,999 Saturdays keep the rules, and a quarter to a half come from the farther home" {
  expect recorded_total("cases") == 3 * 9999 and recorded_total("faults") == 0
  expect 3 * 9999 / 4 < recorded_total("farther") < 3 * 9999 / 2
}
