import test_tabs { css }
import ../playing { open_desk, work_monday }
import ../rules/outcomes { cowboy, on_saturday }

with test_tabs

test "each postcard shows where the visa led, and how that suited the visitor" {
  tab = open_desk()
  work_monday(tab)
  expect tab.texts(css("hgroup p"))[0].starts_with("You understood 1 of Monday’s 3 visitors.")
  expect tab.texts(css(".verdict")) == [
    "Delighted. It wanted a square meal.",
    "Making do. It wanted someone to love.",
    "Bewildered. It wanted a steady job.",
  ]
  expect tab.texts(css(".postcard text:last-child"))
    == ["The Starlite Diner", "The Reunion Bureau", "Jolly’s Party Barn"]
  expect tab.texts(css(".postmark strong")) == ["Supper", "Family", "Party"]
  expect tab.count(
    css("[data-world=sirius][data-mood=happy], [data-world=tau_ceti][data-mood=glum]")
  ) == 2
  expect tab.count(css(".star")) == 1 and tab.count(css(".postcard:first-child .star")) == 1

  expect tab.texts(css(".postcard blockquote")) == [
    "“Say your prayers, and say them quick.”",
    "“I know where you live, and I know when you’re home.”",
    "“Bring me your leader, and a large box.”",
  ]
  expect tab.texts(css(".sender"))[0] == "Love, Living Color"

  written = tab.texts(css(".letter"))
  expect written[0].contains("nineteen plates of beans")
  expect written[1].contains("a great-aunt who knows a nice boy")
  expect written[2].contains("handed its résumé to a six-year-old")
}

test "a case file retraces the interview, and owns up to a guess" {
  tab = open_desk()
  work_monday(tab)
  expect tab.texts(css("summary")) == ["Case file", "Case file", "Case file: you were guessing"]
  tab.click(css(".postcard:nth-child(2) summary"))
  expect tab.texts(css(".postcard:nth-child(2) li")) == [
    "Its greeting was from “Kiss Me, Suspect” (1965), and could mean Doctor or Romance.",
    "Your Quiz card got “Hearts Are Trumps” (1976). That left Doctor or Romance.",
    "Your Western card got “The Lonesome Heart” (1975). That left Romance.",
    "The card to tell every meaning apart was Western or Cookery.",
  ]
}

test "the luggage goes by the home that was stamped, whatever the visa" {
  case = cowboy(:supper, :pollux)
  for visa in [case.visitor.need, case.visitor.need.twin()] {
    expect luggage(on_saturday(case, [:cookery], visa, :pollux))
      == "Its luggage went home to Pollux."
    expect luggage(on_saturday(case, [:cookery], visa, :vega))
      == "Its luggage went to Vega. It lives on Pollux."
  }
}
