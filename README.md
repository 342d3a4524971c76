# Arrivals From the Reruns

A deduction game in HTML and SVG. You staff Earth's border desk for a week in 1999. The fifteen
aliens in your queue, and three more if you work Saturday, learned to talk from our old television,
and speak only in its lines.

1. **Look up** a visitor's line in the episode guide. It wants whatever one of those scenes was
   about. Pencil in what you make of each, and your notes follow the line for the rest of the week.
2. **Hold up a cue card** to get a second line from another show. You have only a few questions.
3. **Stamp a visa.** That evening, a postcard tells you how the visitor fared.

Each morning's memo adds an idea, and the handbook has them all. Settling a case with one question
earns a gold star. An edition number sets the guide and the visitors, so a friend can play the same
week. Your place is saved in the browser.

It's written in Stet, whose pages are experimental. This one has been tried only in Chromium.

    stet run --watch    # serves the page, and needs Node 22.15 or later
    stet prove          # proves the claims
    stet test --scripts # runs the tests, many of which need Chromium
    stet release        # writes the site to site/dist

## The postcard's quotation

- **A postcard answers a question that was never asked.** It takes the first of the visitor's cue
  cards, in the desk's order, that wasn't held up, and quotes that show's scene about what the
  visitor wanted.
- **A card is passed over if that scene hasn't reached the visitor's true home.** If every card was
  held up or passed over, the postcard quotes the greeting. It never borrows the twin need's scene.
- **A credit gives the quoted episode's title and year,** in smaller type between the quotation and
  "Love,". A screen reader reads it too.
- **The visa and the stamped home make no difference to either.** They're the same in the evening,
  in the review and after a reload, on all six days. An older save's postcards get them too.

## Saturday overtime

Friday's review offers "Work Saturday", once. Saturday has a memo, three more visitors and their
postcards, and uses the week's guide and pencil notes.

- **A smudged passport names two homes,** nearer first, and one is true. The visitor speaks from its
  true home by Wednesday's rules, and wears a quarantine suit until its postcard shows its face.
- **A meaning is a need and a home,** such as Supper from Vega. A greeting has one for each of its
  scenes that has reached each home: at least one at the farther, and more at the nearer. An answer
  leaves the meanings that would have given it. Nothing else at the desk tells them apart.
- **There are two questions and three cards,** none for the costume's show. Just one card gets a
  different answer for every meaning.
- **The edition alone sets the visitors.** They wear as many different costumes as the guide allows,
  and no two share both greeting and pair of homes. Each of a greeting's meanings is as likely to be
  the true one, whoever else comes that day, so two visitors may share a need or a home.
- **A visa and a home are stamped together.** The verdict and the letter go by the visa, and the
  luggage goes to the home. A gold star takes both right, exactly one question and no guessing.
- **Overtime is counted apart.** The review gains Saturday's postcards, and a tally of right visas,
  right homes and gold stars. The masthead gains three lamps, which go by the visa. The week's
  rating and totals stay as they were.

## Limits

- **A double press is ignored for one second.** When a tap or click brings a different button to that
  spot, a second one there within a second never spends a question, stamps a visa or clears the week.
  "There" is within 32 pixels, and what counts is when the second press begins, however long a slow
  phone takes to get to it. "Work another week" ignores it too, so the review stays in sight. Later
  presses and the keyboard always count. Other buttons ignore it for half a second, as in any Stet page.
- A browser that's killed may lose its last minute of play.
- A save that was edited by hand, and can still be read, is played on. A card that wasn't dealt is
  judged with borrowing allowed, and is never one that a case file recommends.
- The page as it was before Saturday was added can't read a save that has begun one.

## The rules, and what's proved

The proofs cover the rules, and one thing about the page: **the step that clears the desk is taken
only after the player has said yes in a dialog.** It's only tested that no other step throws a week
away, and that the page shows the rules' answers, offers just the cards that were dealt, and saves
the moves.

A visitor's world is its true home. A meaning is a need and a home, though only Saturday's passports
leave the home in doubt. A card separates the meanings if each would get a different answer to it,
where static counts as an answer.

These are proved for any guide and any visitor.

- **A visitor quotes only episodes that have had time to reach its world, word for word.** A
  broadcast covers one light-year a year, and counts as received in the year that it arrives.
- **It picks the line whose scene best matches its need.** A scene about that need is best, and one
  about its twin, such as Repairs for Doctor, comes next. It never quotes an unrelated scene, and
  is silent only if it has nothing else. A greeting chooses among all the shows, and an answer
  among the episodes of the show that you asked about.
- **Every case offers a question that separates its possible meanings.** That question leaves just
  the true need and home, and no run of answers rules those out. This is checked each time a case is
  made. What's proved is that the check is right, and that no case can exist without passing it.

These are proved of every week that's dealt. The dealer tries cases until they suit, and what's
proved is that no other kind gets through.

- **A week has eighteen cases,** which all use that week's guide and have three different cue cards.
- **The dealer always stops,** either with a week or by giving up with a panic. That it never gives
  up is only tested, on all 9,999 editions, by a script that's too slow for `stet test`.
- **Each show has exactly one scene for each need,** and no two shows share a line.
- **A greeting is never borrowed, on any day.** Among its scenes that have reached a home in the
  passport, one is about the true need, and at least one is about another.
- **An answer may be borrowed from the twin need only from Wednesday on.** Monday's and Tuesday's
  visitors are dealt no cue card that would make them borrow.
- **Each day's cases suit its memo.** On Monday, no card gets static. On Tuesday, one of the
  greeting's scenes hasn't arrived. On Wednesday, any card that separates the meanings gets a
  borrowed answer. On Thursday, one that does gets static. On Friday, just one card does.
- **Saturday's passports name two homes, nearer first, and one is true.** The greeting has a meaning
  at the farther, and one at the nearer that the farther lacks. No card is for the costume's show,
  and just one separates the meanings. No two visitors share both greeting and homes.

These are proved of how a case is judged, on every day. They're stated in terms of what a player
has: the guide, the passport and the words heard. Only scenes that have reached a meaning's home
count for it.

- **A case file leaves open just the meanings that a player reads from the guide,** and so never
  rules out the true one. The nearer home's come first, and needs are in the order of the stamps. At
  each home:
  - The greeting leaves the needs that its scenes are about.
  - On Monday and Tuesday, so does a spoken answer.
  - From Wednesday on, an answer also leaves a need whose own scene in that show hasn't arrived, if
    its twin's scene has the line. An earlier case is read that way only if an edited save names a
    card that wasn't dealt.
  - Static leaves the needs for which that show has brought neither their own scene nor their
    twin's.
- **An interview counts as a guess** just when it leaves open some meaning besides the true one.
- **A gold star is earned** just when the visa is right, exactly one question was asked, and it
  wasn't a guess. On Saturday, the home has to be right too.
- **A player who follows the memos to one meaning is right,** and isn't counted as guessing.
- **A case file recommends just the dealt cards that separate the greeting's meanings,** and there's
  always one. On Monday and Tuesday, it ignores a meaning that could answer that card only by
  borrowing.
- **No star is out of reach.** Any recommended card, asked alone, earns it with the right visa, and
  on Saturday the right home. Another card may earn it too. On Monday and Tuesday, the case file
  leaves out such a card only if it would have confused two of the other meanings.
- **The desk isn't told which meaning is true.** With the same cue cards, it would be told the same
  for any meaning that the answers have left. That its views use nothing more isn't proved.

The choice of cards can still give the truth away. From Monday to Thursday, often just one meaning
would make the case suit the day's memo, though a visa found that way still counts as a guess. On
Saturday the truth is drawn after the cards, and that they don't give it away is only tested, on one
greeting.

These are proved of the scene that a postcard quotes, whichever cards were held up.

- **There always is one.** It's in the guide, has reached the visitor's true home, and is about
  what the visitor wanted.
- **It's from the show of the first unasked card whose scene about that need has arrived.** If there
  is no such card, it's the greeting's scene.

That the stamps can't change the scene, and that the postcard prints its line, title and year, is
only tested.

These are proved of the player's moves.

- **Every visitor can be asked a question, and none more than the day allows.** Only a new card
  spends a question, and no move takes one back.
- **Each visitor gets exactly one visa before the next comes.** It's recorded with the questions
  asked, and no move changes it. Each of Saturday's visas has a home, and no other visa does.
- **Each postcard comes that evening, and no sooner.** It goes by its own visitor's day, case and
  visa, and its letter tells of a mishap just when the visa is wrong. Its verdict, such as
  "Delighted", is only tested.
- **Saturday starts only from Friday's review,** and only once.

It's also proved that **looking up a whole line lists every episode that has it.** That it lists no
others is only tested, on all of the scripts.

## What's only tested

- Every edition can be dealt, and is dealt as it always has been. See "Changing the dealer" below.
  That runs the dealer as native code. The page's JavaScript is tested on a sample of them, and
  `stet test --js site/src/rules/editions.tests` tries it on 299.
- Each line is in two or three scenes, and each scene is told by a plot that's filed under its need.
  A weekday's visitors differ in world, costume and need.
- Saturday has as many costumes as the guide allows, by a plain model of its rules, in all 9,999
  editions. Of their 29,997 visitors, 9,115 (30%) come from the farther home. A week's eighteen
  names all differ.
- How a week starts, that a day opens with its memo, how many questions each day allows, and the
  review's ratings and its Overtime tally. What a postcard says of the luggage.
- Which sentence ends a case file. Without a star, it names the recommended cards. With one, it
  praises the player's card if that's among them, and otherwise says that it was enough this time,
  and names them.
- Searching, saving, and everything that the page draws. Page tests play a whole week, and read back
  the passport, the answers, the guide, the chart, the postcards, the case files and the totals.
  Every screen of the week shows its edition, and fits windows from 320 pixels wide. On a phone, the
  passport is above the cue cards. On Saturday, the guide and the notes under a quotation say in
  words whether a scene has reached both homes, only the nearer, or neither.
- With any font size from 16 to 24 pixels, in any window from 320 by 640 up, a lookup's scenes get at
  least 240 by 200 pixels, the shelf's three tabs show whole, and no screen scrolls sideways. Larger
  type gets the layout of a narrower window. test/every_size.mjs tries each kind of screen at 16, 20
  and 24 pixels, on both sides of each width at which the layout changes.
- A postcard reads the same in the evening, in both reviews and after a reload. The longest quotation
  and the longest credit fit from 320 pixels wide, clear of the postmark.
- A search lists the episodes that have the typed phrase in their line or title. If there are none,
  it lists those that have every typed word, in any order, among their line, their title and their
  show's title and short name, such as Western. Part of a word matches, and capitals and punctuation
  are ignored.
- If a save can't be read, the title screen says so, and the save is left as it is until the player
  reports for duty. A tab that had the week open goes to the title screen too, unless it holds moves
  that it couldn't save.
- "Start over" and "Work another week" ask first, in the same words, and declining keeps everything.
- The limit on double presses. Page tests press twice on each kind of button that changes the screen,
  and test/slow_phone.mjs does so with the processor slowed. No real phone has been tried.
- A move is dropped if its tab hasn't yet heard of another tab's, and the tab then catches up. So is
  starting or clearing a week. Such a tab's pencil note is kept only if the edition is the same.
  "Clear the desk" is also dropped if another tab has moved since "Start over?" was asked.

No test can say that a scene's prose suggests the need that it's filed under.

## The code

| In site/src | |
|-|-|
| rules/ | The game, with no vars or views. Start at speech.stet and cases.stet. reading.stet has the handbook's method, for the proofs. overtime.stet deals Saturday, evidence.stet is all that the desk is told, and postcards.stet chooses what a postcard quotes. |
| scripts/ | The six invented shows, and the postcards' letters. |
| game.stet | The saved week, and the steps that change it. |
| presses.stet | Drops the second half of a double press. A new button that spends or clears something needs the class `costly`. |
| screens/, desk/, shelf/, post/ | The views. |
| art/ | The drawings. |

The scripts in test/ drive Chromium themselves, since a page test can't set the browser's font size or
slow its processor.

The page uses Stet's look, tabs, dialog, tooltips and icons. It leaves out data_table, since the
guide's entries are paragraphs and not columns; combobox, since a search's results are read side by
side and not picked from; and panes, since the desk rearranges itself to fit the window.

## Changing the dealer

A save holds the edition and what the player did, and the week is dealt again from that. So a
change to how guides or cases are dealt changes any week that's under way. So does adding to a
script, reordering it or changing a title, though rewording a scene doesn't.

In site/src/rules, editions.txt records how every edition deals Monday to Friday, and saturdays.txt
how it deals Saturday. `stet test` compares 299 editions with each, and `slow/every_edition.sh`
compares all 9,999, in about two minutes on four cores. Run that after changing the rules, the
scripts or the version of Stet.

If you do mean to deal differently, use a new storage key in game.stet, and replace the records with
those that the script leaves in tmp/. The page tests' answers will change too.
