# Reviews

## 2027-01-08, at 4687ba4

One bug was found, in the page. None was found in the rules.

### Bug: a double tap on "See your review" can erase the week

**Input.** Use Chromium with touch, in a window of 360 by 640, with the CPU slowed six times to stand
for a slow phone. Play edition 35 to Friday evening, with about ten visas right, so that the rating
will be "Renewed for Another Season". Scroll to the bottom, and tap the middle of "See your review"
twice, 0.2 seconds apart.

**The right answer.** The review opens, and the week is kept. The player never chose to clear it, and
README.md says that their place is saved. A double tap on a cue card, just as slowed, spends only
one question.

**What happened.** The second tap pressed "Work another week", which had come under the finger. The
title screen appeared, and the save was `{"notes":{}}`. The visas, postcards and pencil notes were
gone for good, along with the unread review and the chance to work Saturday.

It also happens on Saturday evening at 390 by 664, with every visa stamped Party, if the taps are on
the button's lowest third. Whether the two buttons overlap depends on the window and the rating.
They didn't at any desktop or tablet size that was tried. No real phone was tried.

| CPU | Time between taps | Weeks lost, Friday | Weeks lost, Saturday |
|-|-|-|-|
| full speed | 0.2 s | 0 of 10 | 0 of 10 |
| full speed | 0.55 s | 10 of 10 | 10 of 10 |
| slowed 4 times | 0.2 s | not tried | 0 of 10 |
| slowed 4 times | 0.4 s | not tried | 2 of 10 |
| slowed 6 times | 0.2 s | 10 of 10 | 8 of 10 |

### For the owner to decide

- **Should "Work another week" ask first?** README.md says that it doesn't. On Friday it's just below
  "Work Saturday", and one stray press erases the week with no way back.
- **Should the cue cards give a weekday's answer away?** Every case is dealt to suit its day, so a
  player who notices that can often name the need without asking. In edition 35, Wednesday's second
  visitor could mean Party, Supper or Family. Only Space separates them, and only Family would have
  to borrow its answer, so it's Family. Over all editions, just one meaning suits the day in 81% of
  Wednesday's cases, 71% of Thursday's, 41% of Tuesday's, 12% of Monday's and none of Friday's. A
  right visa found that way, with no question, is marked "you were guessing".
- **What should a postcard quote when the first unasked card's scene hasn't arrived?** The ticket says
  that scene, and the page passes it over, as SPEC.md requires. This is README.md's open question.

### What was tried, and held

- The built page played 240 whole weeks with Saturdays in Chromium, with random cards and stamps. A
  separate model read the guide, passport and answers from the page, and each scene's need from the
  scripts. It agreed with every lookup, verdict, star, case file, quotation, credit and total.
- slow/every_edition.sh passes on all 9,999 editions.
- Odd edition numbers, and searches with accents, markup, only punctuation or 100,000 letters.
- Enter held down, and pressed twice on a cue card. Pencil notes changed by keyboard and from a
  second tab. Going Back to a tab after another had played on.
- Full storage, which is reported, and catches up once there's room. Hand-edited saves with a
  repeated card, cards that weren't dealt or an early review, which all open without a panic.
- Screenshots from 320 to 1366 pixels wide, on a phone held sideways and in dark mode.

## 2027-01-08, a second review, at 1e7bcb1

Two bugs were found, both in the page, and none in the rules. The code hasn't changed since the review
above, so its bug and its questions still stand. All of this was in Chromium, with touch emulated.

### Bug: with a very large font, the guide shows no episodes in a half-screen window

**Input.** Set the browser's font size to "Very large" (24 pixels), and leave the zoom at 100%. Use a
window of 768 by 730, which is half of a common laptop's screen. Start edition 35, open the desk, and
press "Look up" under the greeting.

**The right answer.** The line's three scenes can be read. SPEC.md has the player look up each
quotation, and README.md says that every screen fits windows from 320 pixels wide. With the same
font, a narrower window, of 740, gives the scenes 674 by 388 pixels.

**What happened.** The guide was a strip 131 pixels wide. It said "Found: 3 episodes", and showed
none, however far the page or the guide was scrolled. The search field showed one letter, and the
chart's and the handbook's tabs were out of sight. No case can be worked until the window or the zoom
is changed.

| Window | Room for scenes, usual font | Room for scenes, very large font |
|-|-|-|
| 741 by 730 | 297 by 453 | 74 by 0 |
| 768 by 730 | 324 by 496 | 116 by 0 |
| 800 by 730 | 356 by 496 | 148 by 20 |
| 840 by 730 | 396 by 496 | 188 by 148, and cut off at the side |
| 960 by 730 | 531 by 496 | 308 by 292 |

With "Large" (20 pixels), the scenes can be read at all of these sizes, though the handbook's tab is
cut off from 741 to 840.

### Bug: a double tap on "Next visitor" can spend Friday's only question

This is the same kind of bug as the first review's, but having "Work another week" ask first wouldn't
mend it.

**Input.** Use touch, in a window of 412 by 780, with the CPU slowed six times. In edition 35, stamp
Friday's first visitor. With "Next visitor" at the foot of the window, tap its middle twice, 0.2
seconds apart.

**The right answer.** The second visitor comes with its question unspent. Friday's memo has the player
work out the card before holding it up, and a question can't be taken back.

**What happened.** In 5 tries of 10, the second tap held up the Western card, which had come under the
finger, and the desk said "0 questions left". At full speed it never happened at 0.2 seconds, and
happened 10 times in 10 at 0.55 seconds.

"Back to the interview" does the same at 360 by 640, from the middle of the window. It held up the
Soap card for Friday's first visitor 10 times in 10 at 0.55 seconds, and never at 0.2, even slowed.

### For the owner to decide

- **Is it all right that a crash silently takes back visas?** README.md allows a minute's loss, and
  that held. With a move every few seconds, a browser that was killed after 15 visas came back with
  9, which was 43 seconds earlier, and said nothing. Postcards that had been read could then be
  played again with their answers known.
- **Should a search know a show by its button's name, or by part of its title?** The field offers
  "Words from a line, title or show". But "Western" finds nothing, just above the button of that name.
  In edition 5480, "Crypt" finds only "The Cryptwarming", and not the other seven episodes of Crypt of
  Our Lives. Both are as README.md describes.

### What was tried, and held

- The dealer, compiled to the page's JavaScript, matches both records on all 9,999 editions. README.md
  has only a sample tested that way. Edition 759, the hardest to deal, opens in under a second, or in
  three with the CPU slowed six times.
- A whole week and its Saturday by keyboard alone, with storage blocked and a Turkish locale. The page
  said that it couldn't save, and played on. All 18 credits are in the accessibility tree.
- Double taps and clicks at full speed, about 0.2 seconds apart, on the desk's links, on the buttons
  that change the screen and on the pencil marks. None made a second move or a wrong note.
- Going Back, with and without the browser's page cache, after another tab had changed the notes.
- High-contrast mode, a double click on the chart, and the guide's size in windows down to 217 high.
- All 96 plots were read against the needs that they're filed under, and none misleads.
