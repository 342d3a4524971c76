// Crypt of Our Lives, a gothic soap opera.
import ./script { Script, plot }

pub const material = Script {
  lines: [
    "You will not live to see the morning.",
    "I have waited three hundred years for this night.",
    "There is no use in locking the door.",
    "What a very lovely neck you have.",
    "A curse upon this house, and all who dwell in it!",
    "Come closer. Closer. Closer than that.",
  ],
  entrances: [
    "Thunder. Count Orlando sits bolt upright in his coffin.",
    "An organ chord. The Count is suddenly on the staircase.",
    "The candles blow out, and the Count spreads his cape.",
    "A rubber bat hits the window, and becomes the Count.",
    "The Count glides out of the fog, apparently on wheels.",
    "The clock strikes thirteen. The Count bares his fangs.",
    "The eyes of a portrait move. The Count steps out of it.",
    "Wolves howl. The Count flings his goblet into the fire.",
  ],
  guests: ["Lady Lavinia", "Igor", "Reverend Mold", "Baron Strudel", "Miss Pallor"],
  plots: [
    plot(
      :party,
      "Six Hundred Years Young",
      "It’s how he opens every masked ball. The skeletons strike up a polka, and GUEST hands out balloons.",
    ),
    plot(
      :party,
      "The Cryptwarming",
      "Everyone cheers the traditional toast. There is bunting on the tombs, and musical chairs until cockcrow.",
    ),
    plot(
      :supper,
      "A Bite at Midnight",
      "He is always like this on an empty stomach. GUEST makes him tomato soup and a grilled cheese.",
    ),
    plot(
      :supper,
      "The Hunger",
      "He lunges past GUEST and falls upon the buffet. Not one dumpling survives.",
    ),
    plot(
      :doctor,
      "The Wobbly Fang",
      "He clutches his jaw. The left fang is badly infected, and GUEST drives him to the all-night clinic.",
    ),
    plot(
      :doctor,
      "A Touch of the Sun",
      "He dozed off by a window, and is burned to a crisp. A nurse prescribes ointment and bandages.",
    ),
    plot(
      :repairs,
      "The Creaking Lid",
      "The drawbridge motor has failed again. GUEST turns up with a toolbox, and replaces a sprocket.",
    ),
    plot(
      :repairs,
      "The Organ Transplant",
      "The pipe organ answers with a wheeze. He holds the flashlight while GUEST patches the bellows.",
    ),
    plot(
      :romance,
      "Love at First Fright",
      "GUEST swoons, but happily. They waltz on the battlements, and he has a heartbeat for the first time in ages.",
    ),
    plot(
      :romance,
      "Eternally Yours",
      "He is dictating a lonely hearts advertisement. GUEST, who has always adored him, answers it.",
    ),
    plot(
      :family,
      "The Thing in the West Wing",
      "A bricked-up door gives way, and out totters his aunt, missing since 1640. She says he looks thin.",
    ),
    plot(
      :family,
      "Blood Relations",
      "A small bat drops from the rafters, and squeaks “Grandpapa!” He has searched for her for a century.",
    ),
    plot(
      :work,
      "The Graveyard Shift",
      "The fortune is gone, and he needs a wage. GUEST takes him on as a night watchman.",
    ),
    plot(
      :work,
      "A Position of Trust",
      "The employment agency notes that he has “people skills.” By Friday he is a clerk at the tax office.",
    ),
    plot(
      :refuge,
      "Torches and Pitchforks",
      "The villagers are coming up the drive with torches. GUEST hides him in the coal cellar.",
    ),
    plot(
      :refuge,
      "Sanctuary!",
      "Then he spots the vampire hunter, and begs to be let in. He passes a safe winter in the linen closet.",
    ),
  ],
}
