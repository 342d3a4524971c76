import test_tabs { BrowserTab, css, wait }
import ../layouts { edge_of, fits_sideways, large_monitor, smallest_phone }
import ../playing {
  mixed_monday, open_at, open_desk, open_old_save, open_saturday, saved_text, work_day,
}
import ../rules/career { Ruling }
import ../rules/needs { Need }
import ../rules/samples { cowboy, on_saturday, played_to }
import ../rules/shows { Show }
import ../rules/worlds { World }

with test_tabs

test "each postcard shows where the visa led, and how that suited the visitor" {
  tab = open_desk()
  work_day(tab, rulings: mixed_monday)
  expect tab.texts(css("hgroup p"))[0].starts_with("You understood 1 of Monday’s 3 visitors.")
  expect tab.texts(css(".verdict")) == [
    "Delighted. It wanted a square meal.",
    "Making do. It wanted someone to love.",
    "Bewildered. It wanted a steady job.",
  ]
  expect tab.texts(css(".postcard text:last-child"))
    == ["The Starlite Diner", "The Reunion Bureau", "Jolly’s Party Barn"]
  expect tab.texts(css(".postmark strong")) == ["Supper", "Family", "Party"]
  expect tab.count(
    css("[data-world=sirius][data-mood=happy], [data-world=tau_ceti][data-mood=glum]")
  ) == 2
  expect tab.count(css(".star")) == 1 and tab.count(css(".postcard:first-child .star")) == 1

  expect tab.texts(css(".postcard blockquote")) == [
    "“You and me are going for a little ride.”",
    "“We beat them until they are quite stiff.”",
    "“You are about to lose everything you own!”",
  ]
  expect tab.texts(css(".credit")) == [
    "From “Farewell, My Sandwich” (1957)",
    "From “Coq au Valentine” (1974)",
    "From “The Grand Prize Is Dental” (1958)",
  ]
  expect tab.texts(css(".sender"))[0] == "Love, Living Color"

  written = tab.texts(css(".letter"))
  expect written[0].contains("nineteen plates of beans")
  expect written[1].contains("a great-aunt who knows a nice boy")
  expect written[2].contains("handed its résumé to a six-year-old")
}

test "a case file retraces the interview, and owns up to a guess" {
  tab = open_desk()
  work_day(tab, rulings: mixed_monday)
  expect tab.texts(css("summary")) == ["Case file", "Case file", "Case file: you were guessing"]
  tab.click(css(".postcard:nth-child(2) summary"))
  expect tab.texts(css(".postcard:nth-child(2) li")) == [
    "Its greeting was from “Kiss Me, Suspect” (1965), and could mean Doctor or Romance.",
    "Your Quiz card got “Hearts Are Trumps” (1976). That left Doctor or Romance.",
    "Your Western card got “The Lonesome Heart” (1975). That left Romance.",
    "The card to tell every meaning apart was Western or Cookery.",
  ]
}

test "the luggage goes by the home that was stamped, whatever the visa" {
  case = cowboy(:supper, :pollux)
  for visa in [case.visitor.need, case.visitor.need.twin()] {
    expect luggage(on_saturday(case, [:cookery], visa, :pollux))
      == "Its luggage went home to Pollux."
    expect luggage(on_saturday(case, [:cookery], visa, :vega))
      == "Its luggage went to Vega. It lives on Pollux."
  }
}

// Returns a postcard's quotation and credit. Positions are counted from 1.
fn quotation(tab: BrowserTab, position: Int) -> List<Text> {
  tab.texts(css(".postcard:nth-child({position}) :is(blockquote, .credit)"))
}

test "a postcard answers the first unasked card, and its credit is read out before the name" {
  tab = open_desk(edition: 35)
  expect tab.texts(css(".cue .eyebrow"))
    == ["Crime · Mallory After Dark", "Space · Rocket Squadron Nine", "Soap · Crypt of Our Lives"]
  work_day(tab, rulings: [Ruling { asked: [:space], visa: :romance }])
  expect tab.screen().contains(
    "“We can do this the easy way or the hard way.” From “An Inside Job of the Heart” (1957) Love, Studio Audience"
  )
  expect tab.count(css(".credit:not([aria-hidden], [aria-hidden] *, [role=img] *)")) == 3
  expect tab.texts(css(".verdict strong"))[0] == "Delighted."
  expect tab.count(css(".postcard:first-child .star")) == 1
}

test "the visa makes no difference to the quotation or its credit" {
  (visa, news) =
    each((Need.party, "Bewildered."), (Need.romance, "Delighted."), (Need.family, "Making do."))
  tab = open_desk(edition: 35)
  work_day(tab, rulings: [Ruling { asked: [:space, :crime], visa }])
  expect quotation(tab, 1)
    == ["“I have waited three hundred years for this night.”", "From “Love at First Fright” (1982)"]
  expect tab.texts(css(".verdict strong"))[0] == news
}

test "a postcard quotes and credits the greeting if all three cards were held up" {
  tab = open_desk(edition: 35)
  work_day(tab, rulings: [Ruling { asked: [:crime, :space, :soap], visa: :romance }])
  expect quotation(tab, 1)
    == ["“You are about to lose everything you own!”", "From “Hearts Are Trumps” (1972)"]
}

test "a case file still begins with the greeting, whatever the postcard quotes" {
  tab = open_at(played_to(35, 1, :interview))
  is_asked = each(false, true)
  asked: List<Show> = if is_asked { [:western] } else { [] }
  work_day(tab, rulings: [Ruling { asked, visa: :supper }])
  expect quotation(tab, 2)
    == if is_asked {
      ["“Somebody in this room is going to talk.”", "From “Farewell, My Sandwich” (1983)"]
    } else {
      ["“This town ain’t big enough for the both of us.”", "From “A Fistful of Beans” (1955)"]
    }

  tab.click(css(".postcard:nth-child(2) summary"))
  expect tab.texts(css(".postcard:nth-child(2) li"))[0]
    .starts_with("Its greeting was from “The Last Food Pill” (1969)")
}

test "a postcard reads the same in the evening, in both reviews and after a reload" {
  set_time_limit(120s)
  written: List<Text> = [
    "“Reach for the sky, and keep reaching.”",
    "From “The Man Who Sat on a Cactus” (1959)",
  ]
  tab = open_at(played_to(35, 13, :interview))
  work_day(tab, rulings: [Ruling { asked: [:soap], visa: :doctor }])
  expect quotation(tab, 2) == written
  friday = tab.texts(css(".back"))

  tab.click("See your review")
  expect quotation(tab, 14) == written
  weekdays = tab.texts(css(".back"))
  expect weekdays[12..] == friday
  tab.reload()
  expect tab.texts(css(".back")) == weekdays

  tab.click("Work Saturday")
  work_day(tab, rulings: [Ruling { asked: [], visa: :work, home: :vega }])
  saturday = tab.texts(css(".back"))
  tab.click("See your review")
  expect quotation(tab, 14) == written
  expect tab.texts(css(".back")) == weekdays + saturday
  expect tab.count(css(".postcard .quotation + .sender")) == 18
}

test "the stamped home makes no difference to the quotation or its credit" {
  (home, news) = each(
    (World.pollux, "Its luggage went to Pollux. It lives on Vega."),
    (World.vega, "Its luggage went home to Vega."),
  )

  tab = open_saturday()
  work_day(tab, rulings: [Ruling { asked: [:space, :quiz], visa: :work, home }])
  expect quotation(tab, 1)
    == ["“I have waited three hundred years for this night.”", "From “A Position of Trust” (1970)"]
  expect tab.texts(css(".verdict"))[0].ends_with(news)
}

test "no postcard quotes an episode that hasn't reached its writer" {
  tab = open_at(played_to(35, 11, :postcards))

  // The first cards' scenes are from 1973 and 1971, too late for Groombridge and Pollux.
  expect tab.texts(css(".credit")) == [
    "From “The Dark Side of the Moon” (1965)",
    "From “The Wheel Comes Off” (1962)",
    "From “The End of the Diet” (1966)",
  ]
}

// The page saved this when every postcard quoted the greeting, so don't edit it to suit a change.
const mondays_post = `{"career":{"edition":35,"stage":"postcards","number":2,"asked":["soap"],`
  + `"rulings":[{"asked":["space"],"visa":"romance"},{"asked":[],"visa":"party"},`
  + `{"asked":["soap"],"visa":"work"}]},"notes":{}}`

test "an older save keeps its verdicts and stars, and its postcards get their new lines" {
  tab = open_old_save(mondays_post)
  expect tab.texts(css(".verdict strong")) == ["Delighted.", "Making do.", "Delighted."]
  expect [1, 2, 3].map(place => tab.count(css(".postcard:nth-child({place}) .star"))) == [1, 0, 1]
  expect quotation(tab, 3)
    == ["“You are about to lose everything you own!”", "From “Situations Vacant” (1956)"]
  expect saved_text(tab) == mondays_post
  tab.click("On to tomorrow")
  expect tab.has_text(css(".memo"), "Tuesday’s memo")
}

test "the longest quotation and the longest credit fit, clear of the postmark" {
  set_time_limit(120s)
  scripts = Show.all.map(show => show.script())
  longest_line = scripts.flat_map(script => script.lines).max_by(line => line.char_count())
    else panic("there are no lines")
  longest_title = scripts
      .flat_map(script => script.plots.map(plot => plot.title))
      .max_by(title => title.char_count())
    else panic("there are no titles")

  // They're from different shows, so each comes with its own show's longest of the other.
  (edition, longest) = each((78, longest_line), (32, longest_title))
  tab = open_at(played_to(edition, 2, :interview))
  asked: List<Show> = if edition == 32 { [:western, :crime] } else { [] }
  work_day(tab, rulings: [Ruling { asked, visa: :romance }])
  wait(1s)
  expect quotation(tab, 3).any(words => words.contains(longest))

  // The cards are narrowest on a phone, and where they first go two and three abreast. That comes
  // of their own least width at 620 and 920 pixels, before any media query asks for it.
  for width in [smallest_phone, 620, 920, edge_of("three postcards abreast").wider, large_monitor] {
    tab.resize(width, 740)
    expect fits_sideways(tab)
    postmarks = tab.bounding_boxes(css(".postmark"))
    for box in tab.bounding_boxes(css("blockquote, .credit")) {
      expect not postmarks.any(postmark => postmark.overlaps(box))
    }
  }
}
