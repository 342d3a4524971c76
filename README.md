# Arrivals From the Reruns

This is a deduction game that runs in a browser, drawn in HTML and SVG. You staff Earth's border desk
for a week in 1999. The aliens in your queue learned to talk from our old television, and speak only
in its lines. You look up the scenes that they quote, work out what each one wants, and stamp its visa.

## Running it

The game is written in Stet, whose pages are experimental. It has been tried only in Chromium.

    stet run --watch    # serves the page at http://127.0.0.1:8080, and needs Node 22.15 or later
    stet prove          # proves the claims
    stet test --scripts # runs the tests, many of which need Chromium
    stet release        # writes the site to site/dist

Once the page is open, you can earn your first gold star like this.

1. Type 35 as the edition, press "Report for duty", and then press "Open the desk".
2. The first visitor says, "You are about to lose everything you own!" Press "Look up". The line is
   in three scenes, which are about getting a job, a declaration of love and a ham. So the visitor
   wants Work, Romance or Supper.
3. Press the Crime cue card. The visitor answers, "We can do this the easy way or the hard way."
   Look that up too. Its scenes are about Romance, Family and Party.
4. Only Romance is under both lines. Pick that stamp, and press "Stamp the Romance visa".
5. Press "Next visitor", give the other two any visas, and press "Close the desk". The first
   postcard says "Delighted", and has a gold star.

## The rules

### The week

An edition, from 1 to 9999, sets the episode guide and all the visitors, so a friend can play the same
week. Every screen of the week shows its number.

Each day opens with a memo that adds an idea, and the handbook on the desk has them all. Three
visitors then come, one at a time, and their postcards arrive that evening. The week runs from Monday
to Friday, and Saturday is overtime. A weekday's visitors differ in world, costume and need, and no
two of the week's eighteen have the same name.

### A visitor

A visitor wears the costume of one of six shows, and its passport names its home world. It has one of
eight needs, and there is a visa for each. The needs come in pairs, which are called twins.

| Need | Its twin |
|-|-|
| Party | Supper |
| Doctor | Repairs |
| Romance | Family |
| Work | Refuge |

A visitor quotes only episodes that have had time to reach its world, word for word. A broadcast
covers one light-year a year, and counts as received in the year that it arrives.

It greets you with a line from its costume's show, taken from the scene about its need. That line is
in other scenes too, so a greeting always has at least two possible *meanings*.

### The guide

Each show has exactly one scene about each need. Each line is in two or three scenes, and no two shows
share a line. The guide marks the scenes that haven't reached the visitor, and the signal chart shows
how far every broadcast has got.

Looking up a line lists just its scenes. A search lists the episodes that have the typed phrase in
their line or title. If there are none, it lists those that have every typed word, in any order, among
their line, their title and their show's title and short name, such as Western. Part of a word matches,
and capitals and punctuation are ignored.

You can pencil in what you think a scene is about. Your notes follow its line for the rest of the week.

### Questions

Each visitor comes with three different cue cards, none of which is for its costume's show. Holding
one up spends a question, which can't be taken back, and gets an answer from that card's show.

- The answer is the line from that show's scene about the visitor's need.
- If that scene hasn't arrived, the visitor *borrows* the line from the scene about the twin need. A
  greeting is never borrowed, and neither is the answer to any of Monday's or Tuesday's cards.
- If neither scene has arrived, the answer is *static*.

An answer leaves open the meanings that would have given it, and static counts as an answer. On Monday
and Tuesday, when nobody borrows, a spoken answer leaves just the needs that its own scenes are about.

A card *separates* the meanings if each would get a different answer to it. Every visitor has such a
card, so you never have to guess.

| Day | Questions for each visitor | What's true of each of the day's cases |
|-|-|-|
| Monday | 3 | No card gets static. |
| Tuesday | 2 | One of the greeting's scenes hasn't arrived. |
| Wednesday | 2 | Any card that separates the meanings gets a borrowed answer. |
| Thursday | 2 | A card that separates the meanings gets static. |
| Friday | 1 | Just one card separates the meanings. |
| Saturday | 2 | The passport is smudged, and just one card separates the meanings. |

### The visa and the postcard

Each visitor gets exactly one visa before the next comes, and it can't be changed. Its postcard says
"Delighted" if the visa was right, "Making do" if it was for the twin need, and "Bewildered" otherwise.
The letter on it tells of a mishap just when the visa was wrong. The visitor's lamp, at the top of the
page, takes its color from the same verdict.

An interview is a *guess* if it left more than one meaning open. You earn a gold star just when the
visa was right, you asked exactly one question, and it wasn't a guess.

A postcard quotes a scene about what its writer wanted. That scene is from the show of the first cue
card, in the desk's order, that wasn't held up and whose scene has reached the visitor's true home. If
there is no such card, it's the greeting's scene. What you stamped makes no difference to it. A credit
gives the episode's title and year, in smaller type between the quotation and "Love,", and a screen
reader reads it too. A postcard reads the same in the evening, in the review and after a reload.

### The case file

Under each postcard is a case file, which lists the meanings that were open after the greeting and
after each answer, in the order of the stamps.

It recommends the dealt cards that separate the greeting's meanings. On Monday and Tuesday, it ignores
a meaning that could answer a card only by borrowing. Without a star, it ends by naming those cards.
With a star, it praises your card if that's among them, and otherwise says that it was enough this
time, and names them.

### The review

After Friday's post, a review shows all the postcards, counts the verdicts and the stars, and rates
your week.

| Right visas | Rating |
|-|-|
| 15, with 15 gold stars | A National Treasure |
| 13 to 15 | Prime Time |
| 9 to 12 | Renewed for Another Season |
| 5 to 8 | Moved to a Late Slot |
| 0 to 4 | Canceled |

### Saturday

Friday's review offers "Work Saturday", once. Saturday uses the week's guide and pencil notes.

Each passport is smudged, so that it names two homes, nearer first, of which one is true. The visitor
speaks from its true home, and wears a quarantine suit until its postcard shows its face. The guide and
the notes under a quotation say whether each scene has reached both homes, only the nearer, or neither.

A meaning is now a need and a home, such as Supper from Vega. A greeting has one for each of its scenes
that has reached each home, which makes at least one at the farther and more at the nearer. Only the
answers tell them apart. Each is as likely to be the true one, whoever else comes that day, so two
visitors may share a need or a home. No two share both their greeting and their pair of homes, and they
wear as many different costumes as the guide allows.

You stamp a visa and a home together. The verdict, the letter and the lamp go by the visa, the luggage
goes to the home, and a gold star takes both. A case file lists the nearer home's meanings first.

Overtime is counted apart, and doesn't change the week's rating or totals. It has three lamps of its
own, and the review gains its postcards and a tally of right visas, right homes and gold stars.

### Saving and starting over

Your place is saved in the browser after each move. "Start over" and "Work another week" throw the week
away. Both ask first, in the same words, and declining keeps everything.

If a save can't be read, the title screen says so, and the save is left as it is until you report for
duty. A tab that had the week open goes to the title screen too, unless it holds moves that it couldn't
save.

Tabs share one week. If a tab hasn't yet heard of another's move, its own move is dropped, as is
starting or clearing a week, and it then catches up. Its pencil note is kept only if the edition is the
same. "Clear the desk" is also dropped if another tab has moved since "Start over?" was asked.

### A double press

When a tap or click brings a different button to that spot, a second one there within a second never
spends a question, stamps a visa, clears the week, replaces an unreadable save or presses "Work another
week". The spot reaches 32 pixels from the first press. What counts is when the second press begins,
however long a slow phone takes to get to it. Later presses and the keyboard always count. Other
buttons, including "Work Saturday", ignore a double press for half a second, as in any Stet page.

### Window and font sizes

With any font size from 16 to 24 pixels, in any window from 320 by 640 up, no screen scrolls sideways,
the three tabs above the guide show whole, and a lookup's scenes get at least 240 by 200 pixels. Larger
type gets the layout of a narrower window. On a phone, the passport is above the cue cards. In the usual
type, even the longest quotation and credit stay clear of a postcard's postmark.

## Limits

- The choice of cards can give the truth away. From Monday to Thursday, often just one meaning would
  make the case suit its day, though a visa found that way still counts as a guess.
- A browser that's killed may lose its last minute of play.
- A save that was edited by hand, and can still be read, is played on. A card that wasn't dealt is
  judged with borrowing allowed, on any day, and is never one that a case file recommends.
- The page as it was before Saturday was added can't read a save that has begun one.

## What's proved

The proofs cover the game's rules, and one thing about the page: the step that clears the desk is taken
only after the player has said yes in a dialog.

**What a visitor says** is proved for any guide and any visitor.

- It quotes only what has reached its world, word for word.
- It picks the scene that best matches its need, never quotes an unrelated one, and gives static only
  if it has nothing else.
- Every case has a card that separates its meanings. That card leaves just the true need and home, and
  no run of answers rules those out. This is checked each time a case is made. What's proved
  is that the check is right, and that no case can exist without passing it.

**What's dealt** is proved of every week. The dealer tries cases until they suit, and what's proved is
that no other kind gets through.

- A week has eighteen cases, which all use its guide and have three different cue cards.
- Each show has one scene for each need, and no two shows share a line.
- A greeting is from the costume's show, isn't borrowed, and could mean another need too. No card
  that's dealt on Monday or Tuesday gets a borrowed answer.
- Each case is as the last column of the table of days says.
- Saturday's passports name two homes, nearer first, and one is true. The greeting has a meaning at the
  farther, and one at the nearer that the farther lacks. No card is for the costume's show, and no two
  visitors share both greeting and homes.
- The dealer always stops, either with a week or by giving up with a panic.

**How a case is judged** is proved for every day, in terms of what a player has, which is the guide, the
passport and the words heard.

- A case file leaves open just the meanings that a player reads from the guide, in order, and so never
  rules out the true one.
- A guess, a gold star and the recommended cards are just as the rules say, and some card is always
  recommended.
- A player who follows the memos to one meaning is right, and isn't counted as guessing.
- No star is out of reach. Any recommended card, asked alone, earns it with the right stamps. If
  another dealt card earns it on Monday or Tuesday, the case file leaves that card out only if it would
  have confused two of the other meanings.
- The desk isn't told which meaning is true. With the same cue cards, it would be told the same for any
  meaning that the answers have left. That its views use nothing more isn't proved.

**The player's moves and the post** are proved too.

- Every visitor can be asked a question, and none more than the day allows. Only a new card spends a
  question, and no move takes one back.
- Each visitor gets one visa, which is recorded with the questions asked, and no move changes it. Each
  of Saturday's visas has a home, and no other visa does.
- Each postcard comes that evening, and no sooner. It goes by its own visitor's day, case and visa, and
  its letter tells of a mishap just when the visa is wrong.
- A postcard always has a scene to quote, and it's the one that the rules say, whichever cards were
  held up.
- Saturday starts only from Friday's review, and only once.
- Looking up a whole line lists every episode that has it.

## What's only tested

Every rule that isn't in the list above is only tested. That includes how many questions each day
allows, the verdicts, the luggage, the tallies and the ratings, the sentence that ends a case file,
searching, saving, and that no other step throws a week away. It also includes everything that the page
draws. Page tests play whole weeks, and read back the passport, the cards, the answers, the guide, the
chart, the postcards, the case files and the totals. These tests are worth knowing about:

- slow/every_edition.sh deals all 9,999 editions, which shows that the dealer never gives up, and
  compares each Saturday with a plain model of its rules. Of their 29,997 Saturday visitors, 9,115
  (30%) come from the farther home. That runs the dealer as native code. The page's JavaScript is
  tested on a sample, and `stet test --js site/src/rules/editions.tests` tries it on 299 editions.
- Saturday's truth is drawn after its cards. That they don't give it away is tested on one greeting.
- That looking up a line lists no other episodes is tested on all of the scripts.
- Page tests press twice on each kind of button that changes the screen, and test/slow_phone.mjs does
  so with the processor slowed. No real phone has been tried.
- test/every_size.mjs tries each kind of screen with fonts of 16, 20 and 24 pixels, on both sides of
  each width at which the layout changes.

Each scene is tested to be told by a plot that's filed under its need. No test can say that the prose
really suggests that need.

## The code

| In site/src | What's there |
|-|-|
| rules/ | This is the game, with no vars or views. The next table has its main files. |
| scripts/ | These are the six invented shows, and the postcards' letters. |
| game.stet | This has the saved week, and the steps that change it. |
| presses.stet | This drops the second half of a double press. A new button that spends or clears something needs the class `costly`. |
| screens/, desk/, shelf/, post/ | These are the views. site/style.css says how to move one of the layout's widths. |
| art/ | These are the drawings. |

| In rules/ | What's there |
|-|-|
| speech.stet, cases.stet | Start here, with how a visitor chooses a line, and what a case is. |
| homes.stet, meanings.stet | These say what a passport names, and what a line can mean. |
| borrowing.stet, literal.stet | These say when a visitor borrows, and how Monday's and Tuesday's cases are judged without it. |
| reading.stet | This is how a player reads a case, which the proofs compare the code with. |
| calendar.stet, week.stet, promises.stet | These have the days, a `Week`, and what it promises of its cases. |
| guide.stet, weekdays.stet, overtime.stet | These deal the guide, Monday to Friday, and Saturday. |
| career.stet, evidence.stet | These have the player's moves, and all that the desk is told. |
| outcomes.stet, postcards.stet, tallies.stet | These judge a case, choose what its postcard quotes, and add up the post. |

A function whose name ends in `_spec` says what the function without that ending has to return. Keep
the two apart, however alike they look, or one slip would change both. The same goes for
overtime_model.stet and the plain models in the tests.

Tests sit beside the code, and share three files of helpers. rules/samples.tests has sample guides and
visitors, and plays a career forward without a page. playing.tests opens the page, works the desk and
handles saves. layouts.tests has the widths to try, and checks the parts in must_fit.txt. The scripts in
test/ drive Chromium themselves, since a page test can't set the browser's font size or slow its
processor.

The page uses Stet's look, tabs, dialog, tooltips and icons. It leaves out data_table, since the
guide's entries are paragraphs and not columns; combobox, since a search's results are read side by
side and not picked from; and panes, since the desk rearranges itself to fit the window.

## Changing the dealer

A save holds the edition and what the player did, and the week is dealt again from that. So a
change to how guides or cases are dealt changes any week that's under way. So does adding to a
script, reordering it or changing a title, though rewording a scene doesn't.

In site/src/rules, editions.txt records how every edition deals Monday to Friday, and saturdays.txt
how it deals Saturday. `stet test` compares 299 editions with each, and `slow/every_edition.sh`
compares all 9,999, in about two minutes on four cores. Run that after changing the rules, the
scripts or the version of Stet.

If you do mean to deal differently, use a new storage key in game.stet, and replace the records with
those that the script leaves in tmp/. The key is also in playing.tests and in test/, and the page
tests' answers will change too.
