// Bet the Farm!, a game show.
import ./script { Script, plot }

pub const material = Script {
  lines: [
    "Your time is up, and there is no second chance!",
    "You are about to lose everything you own!",
    "Only one of you will be leaving here tonight!",
    "Let’s find out what’s behind that door!",
    "Wrong answer, and you know what that means!",
    "Take a last look at the folks back home!",
  ],
  entrances: [
    "Chip Dazzle bounds down the stairs, showing all his teeth.",
    "The buzzer sounds. Chip Dazzle tears up his question cards.",
    "The lights turn red, and Chip leans in to the microphone.",
    "The big wheel clicks to a stop. Chip points at the camera.",
    "A drum rolls for slightly too long. Chip opens the envelope.",
    "Chip rises through the floor in a cloud of dry ice.",
    "Chip silences the studio audience with one finger.",
    "The clock hits zero. Chip straightens his sequined lapels.",
  ],
  guests: [
    "Doris from Duluth", "Walt from Tulsa", "Marge from Boise", "Gene from Akron", "Lois from Reno",
  ],
  plots: [
    plot(
      :party,
      "The Thousandth Show",
      "Nine thousand balloons fall from the ceiling. It’s the show’s anniversary, and GUEST leads the conga.",
    ),
    plot(
      :party,
      "Many Happy Returns",
      "The curtain opens on a brass band in paper hats. GUEST is ninety today, and dances on the scoreboard.",
    ),
    plot(
      :supper,
      "The Lightning Lunch",
      "He has skipped lunch, and the prize is a year’s supply of ham. He eats it during the credits.",
    ),
    plot(
      :supper,
      "Double or Stuffing",
      "A roast turkey goes by on the conveyor belt. Chip, who is starving, goes after it with a fork.",
    ),
    plot(
      :doctor,
      "Is There One in the House?",
      "Then he swallows the bonus token. GUEST, luckily a surgeon, operates for fifty points.",
    ),
    plot(
      :doctor,
      "Spot the Host",
      "He is covered in spots, and running a fever of 104. Two nurses wheel him off, still waving.",
    ),
    plot(
      :repairs,
      "The Wheel Comes Off",
      "The prize wheel drops off its spindle. For twenty minutes, the nation watches GUEST bolt it back on.",
    ),
    plot(
      :repairs,
      "Technical Difficulties",
      "Smoke pours from the scoreboard. An electrician changes the fuse, and gets a standing ovation.",
    ),
    plot(
      :romance,
      "The Sixty-Four Dollar Kiss",
      "His eyes meet those of GUEST. The next question, for no points, is “Are you free on Saturday?”",
    ),
    plot(
      :romance,
      "Hearts Are Trumps",
      "The board lights up, a letter at a time, to spell I ADORE YOU. GUEST buzzes in to say “Likewise.”",
    ),
    plot(
      :family,
      "Our Mystery Guest",
      "The mystery guest takes off her blindfold. It’s Chip’s own sister, last seen at a bus stop in 1931.",
    ),
    plot(
      :family,
      "Come On Down, Dad",
      "An old man stands up in row F, with the very same teeth. Chip has found his father at last.",
    ),
    plot(
      :work,
      "Situations Vacant",
      "He has just been fired, and is auditioning. GUEST hires him on the spot to sell carpets.",
    ),
    plot(
      :work,
      "The Grand Prize Is Dental",
      "Tonight’s jackpot is a desk in Accounts, nine to five, with a pension. Chip applies for it himself.",
    ),
    plot(
      :refuge,
      "The Soundproof Booth",
      "A mob of last week’s losers storms the lobby. Chip locks himself in the soundproof booth, and stays there.",
    ),
    plot(
      :refuge,
      "Behind Door Number Four",
      "The sponsor’s thugs are in the building. GUEST hides him inside a brand-new wardrobe.",
    ),
  ],
}
