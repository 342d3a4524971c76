import test_tabs { BrowserTab, css }
import ../playing { open_desk, open_saturday }

with test_tabs

test "looking up a line lists its scenes, even if another book was open" {
  tab = open_desk()
  tab.click("Handbook")
  expect tab.is_visible("How visitors talk")
  tab.click("Look up “Say your prayers, and say them quick.”")
  expect tab.texts(css(".episode h3"))
    == ["Two of a Kind", "The Biscuit Trail", "Lie Low, Sweet Outlaw"]
  expect tab.texts(css(".episode .year")) == ["1953", "1961", "1971"]
  expect tab.texts(css(".episode mark")) == tab.texts(css(".answer blockquote")).repeat(3)
  expect tab.texts(css(".scene"))[1].ends_with("The chuck wagon serves him until dawn.")
}

test "a show's page marks what hasn't reached the visitor, and costs no question" {
  tab = open_desk()
  tab.type("Search the guide", "prayers")
  tab.click(each("Episodes of Crypt of Our Lives", "Soap"))
  expect tab.texts(css(".tally")) == ["Crypt of Our Lives: 8 episodes. Sirius has received 7."]
  expect tab.texts(css(".in-transit h3")) == ["Eternally Yours"]
  expect tab.texts(css(".delay")) == ["Won’t reach Sirius until 2003"]
  expect tab.is_visible("Cue cards · 3 questions left")
}

test "a show's exclamation mark isn't followed by a colon" {
  tab = open_desk()
  tab.click("Quiz")
  expect tab.texts(css(".tally")) == ["Bet the Farm! 8 episodes. Sirius has received 8."]
}

test "a title is found without its hyphen" {
  tab = open_desk(edition: 1)
  tab.type("Search the guide", "sixty four dollar kiss")
  expect tab.texts(css(".episode h3")) == ["The Sixty-Four Dollar Kiss"]
}

test "a search forgives punctuation, and says when it finds nothing" {
  tab = open_desk()
  tab.type("Search the guide", "this town aint")
  expect tab.texts(css(".episode .year")) == ["1977", "1979"]
  tab.type("Search the guide", "beam me up")
  expect tab.is_visible(
    "No episode has all those words in its line, title or show. Try fewer, or pick a show."
  )
}

test "a search for only punctuation finds everything, and one for only spaces is no search" {
  tab = open_desk(edition: 35)
  tab.type("Search the guide", "?!")
  expect tab.texts(css(".tally")) == ["Found: 48 episodes. Altair has received 43."]
  tab.type("Search the guide", "  ")
  expect tab.texts(css(".tally")) == ["Bet the Farm! 8 episodes. Altair has received 8."]
}

fn titles_found(tab: BrowserTab, typed: Str) -> List<Text> {
  tab.type("Search the guide", typed)
  tab.texts(css(".episode h3"))
}

test "a search takes words in any order, from a line, a title or a show" {
  tab = open_desk()
  tab.click("Western")
  westerns = tab.texts(css(".episode h3"))
  expect titles_found(tab, "prayers quick")
    == ["Two of a Kind", "The Biscuit Trail", "Lie Low, Sweet Outlaw"]
  expect titles_found(tab, "Dry Gulch") == westerns and westerns.size == 8
  expect titles_found(tab, "shov gulch")
    == ["Tin Star, Part Time", "Thirty Candles at Noon", "The Lonesome Heart"]
  expect titles_found(tab, "prayers shovel") == []
}

test "a search knows a show by its short name" {
  tab = open_desk(edition: 35)
  for (button, typed) in [("Western", "Western"), ("Soap", "SOAP")] {
    tab.click(button)
    listed = tab.texts(css(".episode h3"))
    expect titles_found(tab, typed) == listed and listed.size == 8
  }

  expect titles_found(tab, "town western") == ["A Fistful of Beans", "Tin Star, Part Time"]
  expect titles_found(tab, "western soap") == []
}

test "a phrase in a title wins over a show's title or short name" {
  (edition, typed, title) = each((35, "Crypt", "The Cryptwarming"), (42, "Space", "Dead in Space"))
  expect titles_found(open_desk(edition: edition), typed) == ["{title}"]
}

test "a phrase that's found isn't joined by lines that only have its words" {
  tab = open_desk()
  tab.type("Search the guide", "you know")
  expect tab.texts(css(".episode mark"))
    == List.filled(3, "“Wrong answer, and you know what that means!”")
  tab.type("Search the guide", "know you")
  expect tab.has_text(css(".episode mark"), "I know where you live")
}

test "Saturday's guide says which homes each scene has reached, and counts for both" {
  tab = open_saturday()
  for (title, notice) in [
    ("The Dark Side of the Moon", "Has reached both homes"),
    ("One I Made Earlier", "Has reached only Vega · Won’t reach Pollux until 2008"),
    ("The Missing Person", "Has reached neither home · Won’t reach Vega until 2000"),
  ] {
    tab.type("Search the guide", title)
    expect tab.texts(css(".delay")) == [notice]
  }

  tab.click("Cookery")
  expect tab.texts(css(".tally"))
    == ["Madame Flambé: 8 episodes. Vega has received 6, and Pollux 3."]
}

test "a cue card's Episodes brings the guide back from the handbook, and costs no question" {
  tab = open_saturday()
  tab.click("Handbook")
  expect tab.count(css(".tally")) == 0
  tab.click(css(".show-space .browse"))
  expect tab.texts(css(".tally"))
    == ["Rocket Squadron Nine: 8 episodes. Vega has received 6, and Pollux 2."]
  expect tab.is_visible("Cue cards · 2 questions left")
}
