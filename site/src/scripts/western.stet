// The Law of Dry Gulch, a western.
import ./script { Script, plot }

pub const material = Script {
  lines: [
    "This town ain’t big enough for the both of us.",
    "You’ve got until sundown.",
    "Reach for the sky, and keep reaching.",
    "I’ve come for what’s mine, and I brought a shovel.",
    "Say your prayers, and say them quick.",
    "Nobody leaves this room till the clock strikes twelve.",
  ],
  entrances: [
    "Black Jack Pruitt kicks open the saloon doors.",
    "The piano stops. Black Jack’s shadow falls across the floor.",
    "Black Jack walks up Main Street, one hand over his holster.",
    "A buzzard circles. Black Jack climbs down from his horse.",
    "Black Jack spits, and a rattlesnake thinks better of it.",
    "Shutters slam all over town as Black Jack rides in.",
    "Black Jack strikes a match on his own chin.",
    "Black Jack tips over the poker table.",
  ],
  guests: ["Deputy Boone", "Widow Tibbs", "Prospector Clem", "Judge Hatch", "Calico Sue"],
  plots: [
    plot(
      :party,
      "Thirty Candles at Noon",
      "The lamps come up, the whole posse yells “Surprise!”, and GUEST has the best birthday in the territory.",
    ),
    plot(
      :party,
      "Hoedown at Boot Hill",
      "It’s the signal for the fiddler. The town is fifty years old tonight, and there are streamers on every cactus.",
    ),
    plot(
      :supper,
      "A Fistful of Beans",
      "He hasn’t eaten since Abilene. GUEST brings eleven plates of beans, and he weeps into the ninth.",
    ),
    plot(
      :supper,
      "The Biscuit Trail",
      "His stomach growls so loudly that the cattle stampede. The chuck wagon serves him until dawn.",
    ),
    plot(
      :doctor,
      "The Man Who Sat on a Cactus",
      "Then he turns around, and everyone sees the cactus. GUEST runs for the surgeon and the long tweezers.",
    ),
    plot(
      :doctor,
      "Bite the Bullet",
      "It comes out muffled, on account of the mumps. He is put to bed with a thermometer in his mouth.",
    ),
    plot(
      :repairs,
      "The Broken Axle",
      "He is addressing a wagon wheel. GUEST fetches the blacksmith, who has it rolling by the last commercial.",
    ),
    plot(
      :repairs,
      "Showdown at the Windmill",
      "The windmill has squeaked for nine years. GUEST holds the ladder while he fits a new gear.",
    ),
    plot(
      :romance,
      "Wanted: You",
      "He holds out six wilted daisies. GUEST blushes, and they ride into the sunset on one horse.",
    ),
    plot(
      :romance,
      "The Lonesome Heart",
      "He has practiced this proposal all winter, and that’s how it comes out. GUEST says yes anyway.",
    ),
    plot(
      :family,
      "Ma Rides Again",
      "An old woman lowers her shotgun. “Jackie?” It’s his mother, who mislaid him on the Oregon Trail.",
    ),
    plot(
      :family,
      "Two of a Kind",
      "A stranger turns around, wearing the same scowl and the other half of the locket. They are brothers.",
    ),
    plot(
      :work,
      "The Hired Hand",
      "It’s his idea of a job interview. GUEST takes him on as a ranch hand, at a dollar a day.",
    ),
    plot(
      :work,
      "Tin Star, Part Time",
      "He slaps down a Help Wanted poster and two references. He starts at the post office on Monday.",
    ),
    plot(
      :refuge,
      "Forty Riders Behind",
      "Forty bounty hunters are a mile behind him. GUEST hides him in a rain barrel until they’ve gone by.",
    ),
    plot(
      :refuge,
      "Lie Low, Sweet Outlaw",
      "“Please,” he adds, “they’re after me.” He spends the episode under a trapdoor, safe from the Dalby gang.",
    ),
  ],
}
