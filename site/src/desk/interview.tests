import test_tabs { css }
import ../playing {
  ask_cookery, ask_crime, hold_up, mixed_monday, open_at, open_desk, open_saturday, stamp, work_day,
}
import ../rules/samples { played_to }

with test_tabs

test "the picture, the passport and the greeting are all the first visitor's" {
  tab = open_desk()
  expect tab.texts(css(".clock")) == ["Monday · visitor 1 of 3"]
  expect tab.count(css(".alien[data-world=sirius][data-costume=western]")) == 1
  expect tab.count(css(".waiting")) == 2
  expect tab.texts(css(".passport dd")) == ["Living Color", "Sirius, 9 light-years", "1990"]
  expect tab.texts(css(".answer blockquote")) == ["“Say your prayers, and say them quick.”"]
}

test "each cue card gets an answer from its show, uses up a question, and outlasts a reload" {
  tab = open_desk()
  expect tab.is_visible("Cue cards · 3 questions left")
  tab.click(ask_cookery)
  tab.click(ask_crime)
  tab.reload()
  expect tab.texts(css(".answer blockquote"))[1..]
    == ["“Soon everything you see will be in flames.”", "“You and me are going for a little ride.”"]
  expect tab.is_visible("Cue cards · 1 question left")
  expect not tab.is_visible(ask_crime)
}

test "a double click spends only one question, though the cards move" {
  tab = open_desk()
  tab.double_click(each(css(".show-crime .ask"), css(".show-soap .ask")))
  expect tab.is_visible("Cue cards · 2 questions left")
}

test "the supervisor's note follows the first interview, and says where the visa leads" {
  tab = open_desk()
  expect tab.has_text(css(".reminder"), "Look up its line")
  tab.click(ask_cookery)
  expect tab.has_text(css(".reminder"), "Now look up that answer")
  stamp(tab, "Repairs")
  expect tab.has_text(css(".reminder"), "Next stop: Sal’s Garage.")
}

test "on Friday the supervisor's note warns of the one question, and says when it's spent" {
  tab = open_at(played_to(35, 12, :interview))
  expect tab.texts(css(".reminder"))
    == ["One question only. Find the show that has a different answer for each of your guesses."]
  hold_up(tab, [:cookery])
  expect tab.texts(css(".reminder"))
    == ["That was your last question. Look up what it said, and pick a stamp."]
}

test "on Tuesday a far visitor can answer with static, and there's no third question" {
  tab = open_desk()
  work_day(tab, rulings: mixed_monday)
  tab.click("On to tomorrow")
  tab.click("Open the desk")
  stamp(tab, "Party")
  tab.click("Next visitor")
  tab.click(ask_cookery)
  expect tab.is_visible("It opens its mouth, and static comes out.")
  expect tab.count(css(".alien[data-mood=blank]")) == 1
  tab.click("See what it missed")
  expect tab.texts(css(".tally")) == ["Madame Flambé: 8 episodes. Groombridge has received 2."]
  hold_up(tab, [:quiz])
  expect tab.is_visible("Cue cards · 0 questions left") and tab.count(css(".ask")) == 0
}

test "Saturday's visitor has two homes in its passport, and a suit over its face" {
  tab = open_saturday()
  expect tab.texts(css(".clock")) == ["Saturday · visitor 1 of 3"]
  expect tab.texts(css(".passport dd"))[1..]
    == ["Vega, 25 light-years", "TV up to 1974", "Pollux, 34 light-years", "TV up to 1965"]
  expect tab.count(css(".alien, [data-world]")) == 0
  expect tab.count(css(".suit[data-costume=western]")) == 1
  expect tab.attribute(css(".window svg"), "aria-label")
    == "A visitor in a quarantine suit, dressed as a cowboy"
  expect tab.texts(css(".answer blockquote"))
    == ["“This town ain’t big enough for the both of us.”"]
}

test "Saturday offers three cards, and no third question" {
  tab = open_saturday()
  expect tab.is_visible("Cue cards · 2 questions left") and tab.count(css(".ask")) == 3
  hold_up(tab, [:quiz, :space])
  expect tab.texts(css(".answer blockquote"))[1..] == [
    "“You are about to lose everything you own!”",
    "“The rest of the fleet is right behind me.”",
  ]
  expect tab.is_visible("Cue cards · 0 questions left") and tab.count(css(".ask")) == 0
  expect tab.has_text(css(".reminder"), "pick a stamp and a home.")
}
