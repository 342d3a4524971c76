# Reviews

## 2027-01-08, at 4687ba4

One bug was found, in the page. None was found in the rules.

### Bug: a double tap on "See your review" can erase the week

**Input.** Use Chromium with touch, in a window of 360 by 640, with the CPU slowed six times to stand
for a slow phone. Play edition 35 to Friday evening, with about ten visas right, so that the rating
will be "Renewed for Another Season". Scroll to the bottom, and tap the middle of "See your review"
twice, 0.2 seconds apart.

**The right answer.** The review opens, and the week is kept. The player never chose to clear it, and
README.md says that their place is saved. A double tap on a cue card, just as slowed, spends only
one question.

**What happened.** The second tap pressed "Work another week", which had come under the finger. The
title screen appeared, and the save was `{"notes":{}}`. The visas, postcards and pencil notes were
gone for good, along with the unread review and the chance to work Saturday.

It also happens on Saturday evening at 390 by 664, with every visa stamped Party, if the taps are on
the button's lowest third. Whether the two buttons overlap depends on the window and the rating.
They didn't at any desktop or tablet size that was tried. No real phone was tried.

| CPU | Time between taps | Weeks lost, Friday | Weeks lost, Saturday |
|-|-|-|-|
| full speed | 0.2 s | 0 of 10 | 0 of 10 |
| full speed | 0.55 s | 10 of 10 | 10 of 10 |
| slowed 4 times | 0.2 s | not tried | 0 of 10 |
| slowed 4 times | 0.4 s | not tried | 2 of 10 |
| slowed 6 times | 0.2 s | 10 of 10 | 8 of 10 |

### For the owner to decide

- **Should "Work another week" ask first?** README.md says that it doesn't. On Friday it's just below
  "Work Saturday", and one stray press erases the week with no way back.
- **Should the cue cards give a weekday's answer away?** Every case is dealt to suit its day, so a
  player who notices that can often name the need without asking. In edition 35, Wednesday's second
  visitor could mean Party, Supper or Family. Only Space separates them, and only Family would have
  to borrow its answer, so it's Family. Over all editions, just one meaning suits the day in 81% of
  Wednesday's cases, 71% of Thursday's, 41% of Tuesday's, 12% of Monday's and none of Friday's. A
  right visa found that way, with no question, is marked "you were guessing".
- **What should a postcard quote when the first unasked card's scene hasn't arrived?** The ticket says
  that scene, and the page passes it over, as SPEC.md requires. This is README.md's open question.

### What was tried, and held

- The built page played 240 whole weeks with Saturdays in Chromium, with random cards and stamps. A
  separate model read the guide, passport and answers from the page, and each scene's need from the
  scripts. It agreed with every lookup, verdict, star, case file, quotation, credit and total.
- slow/every_edition.sh passes on all 9,999 editions.
- Odd edition numbers, and searches with accents, markup, only punctuation or 100,000 letters.
- Enter held down, and pressed twice on a cue card. Pencil notes changed by keyboard and from a
  second tab. Going Back to a tab after another had played on.
- Full storage, which is reported, and catches up once there's room. Hand-edited saves with a
  repeated card, cards that weren't dealt or an early review, which all open without a panic.
- Screenshots from 320 to 1366 pixels wide, on a phone held sideways and in dark mode.
