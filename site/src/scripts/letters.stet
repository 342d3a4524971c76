// What the hosts write on a visitor's postcard.
import ../rules/needs { Need }
import ../rules/shows { Show }
import ../rules/speech { Visitor }

// Where a visa sends its holder.
pub table destination(visa: Need) -> Str {
  :party   => "Jolly’s Party Barn"
  :supper  => "The Starlite Diner"
  :doctor  => "County General"
  :repairs => "Sal’s Garage"
  :romance => "The Lonely Hearts Club"
  :family  => "The Reunion Bureau"
  :work    => "The Job Exchange"
  :refuge  => "St. Hilda’s Convent"
}

pub table host(visa: Need) -> Str {
  :party   => "Mr. Jolly"
  :supper  => "Flo, head waitress"
  :doctor  => "Dr. Banerjee"
  :repairs => "Sal"
  :romance => "Mrs. Valentine"
  :family  => "The Registrar"
  :work    => "Ms. Ortiz, Placements"
  :refuge  => "Sister Agnes"
}

pub fn letter(visitor: Visitor, visa: Need) -> Text {
  // A wrong visa gets the mishap for that visa and need, and a right one gets its happy ending.
  claim if visa == visitor.need {
    result == happy_ending(visa, visitor.costume)
  } else {
    mishap(visa, visitor.need) is some(story) and result == story
  }

  mishap(visa, visitor.need) else happy_ending(visitor.need, visitor.costume)
}

table happy_ending(need: Need, costume: Show) -> Str {
  :party   | :western => "It shot the piñata from forty paces, and the children carried it around the room. It is 212 today."
  :party   | :quiz    => "It made every guest win their own present. Nobody has gone home, and nobody wants to."
  :party   | :crime   => "It had worked out the surprise by noon, but acted astonished for our sake. It cried at the singing."
  :party   | :cookery => "It lit all 340 candles with one blowtorch. The fire brigade stayed for the dancing."
  :party   | :space   => "It has claimed the bouncy castle for its people. We’ve never had a happier hatching day."
  :party   | :soap    => "It rose from the cake very slowly, to organ music. Then it did the twist until sunrise."
  :supper  | :western => "It ate nineteen plates of beans and one plate. It tipped the waitress a moon."
  :supper  | :quiz    => "It ordered whatever was behind the kitchen door. That was everything, and it has finished it."
  :supper  | :crime   => "It grilled our cook until he produced the meatloaf. It had not eaten since the Oort cloud."
  :supper  | :cookery => "It sent back the soup, made a better one, and drank the pot. It’s asleep in booth six, purring."
  :supper  | :space   => "It demanded the surrender of the salad bar. The salad bar held out for four minutes."
  :supper  | :soap    => "It bit nine tomatoes on the neck, and then discovered waffles. It has some color at last."
  :doctor  | :western => "We removed one spur, which it had been wearing on the inside. It is sitting down again."
  :doctor  | :quiz    => "Its smile had been stuck since 1971. One injection, and it frowned at us with real gratitude."
  :doctor  | :crime   => "It had been standing in the rain on purpose for years. The cough is clearing up beautifully."
  :doctor  | :cookery => "We sewed on all eleven fingers, which is two more than it came with. It can’t stop waving."
  :doctor  | :space   => "Plain travel sickness, in all three stomachs. It was very brave, and got a lollipop."
  :doctor  | :soap    => "The fangs were in upside down. It feels so much better that it has cursed the whole ward."
  :repairs | :western => "Its saucer had thrown a shoe. We fitted a new one, and it rode off into the actual sun."
  :repairs | :quiz    => "When we unveiled its mended saucer, it screamed and hugged us as though it had won it."
  :repairs | :crime   => "It sat up all night shining a lamp at the gearbox. We got a confession, and a new clutch."
  :repairs | :cookery => "It had been basting the reactor. We cleaned out the butter, and she starts first time."
  :repairs | :space   => "The string that holds up its rocket had snapped. We fitted a thicker one, at no charge."
  :repairs | :soap    => "Its hatch had stopped creaking. We soon put that right, and it wept with relief."
  :romance | :western => "It has met a librarian named Joyce. They ride into the sunset daily, and take the bus back."
  :romance | :quiz    => "It chose Bachelor Number Two, who was only here to read the meter. They are very happy."
  :romance | :crime   => "It tailed a florist for a whole tango. She says she knew all along, and will come quietly."
  :romance | :cookery => "It called a plumber its little cabbage, and he did not struggle. The wedding is in June."
  :romance | :space   => "It has surrendered unconditionally to a dental hygienist. We hear the terms are generous."
  :romance | :soap    => "It has met a night nurse who also hates mornings. They loom together beautifully."
  :family  | :western => "We found its pa, who has been a cactus outside Tucson since 1947. Neither said much. Both leaked."
  :family  | :quiz    => "We called its sister’s name, and she came on down. She has been a weather presenter for years."
  :family  | :crime   => "We put five grandmothers in a lineup, and it knew her at once. She has buttoned its coat for it."
  :family  | :cookery => "We traced its mother to a bistro in Ohio. They are already arguing joyfully about salt."
  :family  | :space   => "The rest of the fleet turns out to be its little brother. He was at Lost Property all along."
  :family  | :soap    => "We found its evil twin, who is very nice. They’ve been gasping at each other since lunch."
  :work    | :western => "We placed it at the supermarket, rounding up carts. It hasn’t lost a single head."
  :work    | :quiz    => "It now calls the numbers at the license bureau. People take a ticket just for the thrill."
  :work    | :crime   => "The library hired it to chase overdue books. They have all come back, and some extras."
  :work    | :cookery => "It runs a school cafeteria now. The children are terrified, and have never eaten so well."
  :work    | :space   => "It commands the elevator at Gimble’s, and goes boldly to Housewares forty times a day."
  :work    | :soap    => "It does nights at the blood bank, where the stock has never been counted so lovingly."
  :refuge  | :western => "The posse came, and we told them it was a hat stand. It slept with its boots off at last."
  :refuge  | :quiz    => "It is behind one of our three doors. Its pursuers picked wrongly, and went home with a goat."
  :refuge  | :crime   => "It really was being followed. It’s Sister Bernard now, and has stopped checking the blinds."
  :refuge  | :cookery => "The critics of nine planets are hunting it. They will never think to look in our pantry."
  :refuge  | :space   => "An armada came asking for it, and Mother Superior had a word. They won’t be back."
  :refuge  | :soap    => "The mob went straight past. It is hanging safely in our belfry, and the bats are being kind."
}

table mishap(visa: Need, need: Need) -> Str? {
  :party   | :supper  => "It ignored the games, and ate the cake, the candles and a clown’s lunch. Not a proper dinner, but it will live."
  :party   | :doctor  => "We thought that it was break dancing. We applauded for twenty minutes before anyone took its pulse."
  :party   | :repairs => "It brought a broken engine part, which we took for a present. It had to watch a child unwrap it."
  :party   | :romance => "It proposed to a balloon. Things were going well until about four o’clock."
  :party   | :family  => "It lifted every paper hat in the room, looking for someone. Then it went and sat with the coats."
  :party   | :work    => "It handed its résumé to a six-year-old, and is still waiting to hear back."
  :party   | :refuge  => "It had just found a nice dark room when sixty people jumped out and shouted its name."
  :supper  | :party   => "It sat alone in a paper hat until we caught on, and stuck a candle in a pancake. It managed a small toot."
  :supper  | :doctor  => "It stuck out its tongue and said “Aah,” so we put pie on it. This has not helped the rash."
  :supper  | :repairs => "It left a smoking machine part on the counter. I’m sorry to say that we served it."
  :supper  | :romance => "It asked for a table for two, and looked up every time the door opened. We close at eleven."
  :supper  | :family  => "It showed us a photo of its mother. There was a misunderstanding, and we brought the calamari."
  :supper  | :work    => "It cleared every table and stood waiting to be paid. We gave it the bill."
  :supper  | :refuge  => "We seated it in the window, under the neon arrow. It has been holding up the menu for nine hours."
  :doctor  | :party   => "It blew a noisemaker in Intensive Care. We have it under observation, and the hat is being biopsied."
  :doctor  | :supper  => "Its stomach was making such a noise that we’ve scheduled tests. Nothing by mouth until Tuesday."
  :doctor  | :repairs => "It wasn’t ill, but its saucer was. We put the fin in plaster, and it flies, in circles."
  :doctor  | :romance => "It kept pointing to its heart, so we shaved its chest and put it on a treadmill."
  :doctor  | :family  => "We asked for its next of kin. It howled for an hour, so we think that may have been the point."
  :doctor  | :work    => "It came in a clean collar, with references. We took those away, and gave it a gown with no back."
  :doctor  | :refuge  => "It begged us to keep things quiet, but it’s such an interesting case. See the cover of this week’s papers."
  :repairs | :party   => "It saw the ramp go up, and thought that the dancing had started. It is still up there with its streamer."
  :repairs | :supper  => "It pointed to its mouth, so we checked the oil. It has since eaten our air fresheners."
  :repairs | :doctor  => "We don’t really do the living, but we drained it and tightened what we could. It rattles less."
  :repairs | :romance => "It has been serenading the inflatable man on our forecourt. He waves at everyone, poor thing."
  :repairs | :family  => "It wanted us to find the rest of its set. We told it that they’ve stopped making that model."
  :repairs | :work    => "It turned up in overalls, eager to start. We misread the docket, and rotated it."
  :repairs | :refuge  => "We found a cloaking device jammed on, and fixed that. You can see it for miles now."
  :romance | :party   => "It wanted a crowd and a conga. It got one accountant, by candlelight, talking about his divorce."
  :romance | :supper  => "It ate the roses, the chocolates and the corsage. Its date feels that they want different things."
  :romance | :doctor  => "Flushed, trembling and short of breath! We were thrilled for it, until it fell over."
  :romance | :repairs => "It asked everyone for a spark. It has had four proposals, and its ship still won’t start."
  :romance | :family  => "We didn’t find its mother, but its date’s mother has taken it in hand. It has a cardigan now."
  :romance | :work    => "It treated all twelve dates as interviews, and asked each of them about the pension."
  :romance | :refuge  => "We put its picture and address in our newsletter. Several large strangers are very keen to meet it."
  :family  | :party   => "It asked for a big gathering, so we found forty cousins. It had come here to get away from them."
  :family  | :supper  => "We showed it its family tree, and it ate as far back as 1850."
  :family  | :doctor  => "We have established that the swelling runs in the family. It is now too large to leave the archive."
  :family  | :repairs => "It showed us a dead motor, and we traced its relatives to a scrapyard. It didn’t seem comforted."
  :family  | :romance => "No sweetheart, but we found it a great-aunt who knows a nice boy. It is cautiously hopeful."
  :family  | :work    => "We found it an uncle, who is also out of work. Now it has two to support."
  :family  | :refuge  => "Good news! Some people were already looking for it, so we told them where it was."
  :work    | :party   => "It arrived with balloons, and was put in Data Entry. They are slowly going down."
  :work    | :supper  => "We got it a job carrying food to other people. It lasted eleven feet."
  :work    | :doctor  => "It called in sick from the interview, while lying on our floor. We’ve had to let it go."
  :work    | :repairs => "We gathered that something wasn’t working, so we gave it a job. At this wage, it can buy the part in 2140."
  :work    | :romance => "It hoped for a lifelong partnership. It’s now a junior associate, and sighs into the copier."
  :work    | :family  => "We told it that we’re all one big family here. It believed us. It’s been awful."
  :work    | :refuge  => "It only wanted to disappear, so we put it in middle management. It’s dull, but nobody has found it."
  :refuge  | :party   => "It is spending its birthday in our cellar, under a vow of silence. Now and then we hear one kazoo."
  :refuge  | :supper  => "It is perfectly safe here, and has arrived just in time for our forty-day fast."
  :refuge  | :doctor  => "We have hidden it where nobody will ever find it, including, it now appears, the ambulance."
  :refuge  | :repairs => "We buried its ship to put pursuers off the scent. There were none. It had needed a fuse."
  :refuge  | :romance => "It came all this way to meet someone, and you have sent it to a convent."
  :refuge  | :family  => "Its mother came to the gate, asking for it by name. Naturally, we said we’d never heard of it."
  :refuge  | :work    => "Nobody is after it, but it has taken over the bells and the bees. We can only pay in honey."
  _        | _        => none
}

// A postcard has a happy ending just when the visa was right.
claim every visa: Need {
  every need: Need { (mishap(visa, need) is none) == (visa == need) }
}
