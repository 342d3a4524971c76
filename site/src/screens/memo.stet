// Each morning's memo explains what that day's cases turn on.
import ../rules/calendar { Day }

table subject(day: Day) -> Str {
  :monday    => "Please stop sounding the alarm"
  :tuesday   => "Light is slow"
  :wednesday => "The next best thing"
  :thursday  => "Dead air"
  :friday    => "Cutbacks"
  :saturday  => "The smudged passports"
}

fn paragraphs(day: Day) -> List<Text> {
  match day {
    :monday => [
      "Welcome to Desk 9. Your predecessor evacuated the building four times, so let me be clear: the visitors are not threatening you. They are quoting.",
      "Ignore the words. Look the line up in the episode guide, and read what happened next. A visitor wants whatever that scene was about. Pencil in what you make of each scene, and your notes will last all week.",
      "The writers used every line more than once. So hold up a cue card to get a second line from another show, and see which need the two have in common. If there’s more than one, ask again.",
    ]
    :tuesday => [
      "Today, mind where your visitors live. Television travels one light-year a year, so a world 25 light-years away has seen nothing made after 1974.",
      "Nobody can quote an episode that hasn’t arrived. The guide marks those for you. However well one fits, leave it out.",
      "Check a show before you hold up its card. If it has the same line for both of your guesses, you’ve wasted a question, and if none of it has arrived, you’ll get only static. The signal chart shows all your notes at a glance.",
    ]
    :wednesday => [
      "Early this morning, Desk 4 sent a visitor with appendicitis to a muffler shop. It is recovering, and runs much more quietly.",
      "If a show’s scene about its need hasn’t arrived, a visitor borrows the scene about the twin need. Party goes with Supper, Doctor with Repairs, Romance with Family, and Work with Refuge.",
      "Twins sit together in your stamp rack. A greeting always means just what its scene does, but from today, an answer may be borrowed.",
    ]
    :thursday => [
      "The long-haul flight is in. These visitors have seen very little television, and are still excited about the hula hoop.",
      "If a show has brought them no scene about their need, and none about its twin, they open their mouths and static comes out. Do not thump them.",
      "Static is an answer. It rules out every need that they could have found a line for in that show.",
    ]
    :friday => [
      "The Treasury has discovered that questions cost money. You may ask each visitor one.",
      "Of your three cue cards, just one gets a different answer for everything that the greeting could mean. Work out which before you hold it up.",
      "Your review is at five. There is no use in locking the door. (Forgive me. It’s catching.)",
    ]
    :saturday => [
      "Thank you for coming in. Quarantine has hosed down today’s flight, passports and all. Each now seems to name two homes, of which one is true. Their owners are in sealed suits, so don’t expect to know them by their faces.",
      "One line means different things on different worlds. A greeting has a meaning for each of its scenes that has reached each home: Supper from Vega is one, and Supper from Pollux is another. The farther home has seen less, so it may borrow an answer, or give static, where the nearer has a line of its own.",
      "You have two questions, and just one card gets a different answer for every meaning. Pick a visa for the visitor and a home for its luggage, and stamp them together. A gold star takes both, with one question and no guessing.",
    ]
  }
}

pub view Memo(day: Day, on.done) {
  <main class="memo">
    <p class="eyebrow">"Earth Border Service · {day.label}’s memo"</p>
    <h2>{subject(day)}</h2>
    for paragraph in paragraphs(day) { <p>{paragraph}</p> }
    <p class="signature">"M. Okafor, Supervisor"</p>
    <button class="go" on.click={on.done()}>"Open the desk"</button>
  </main>
}
