// Rocket Squadron Nine, a space adventure.
import ./script { Script, plot }

pub const material = Script {
  lines: [
    "Surrender your planet. You have ten seconds.",
    "Set every ray to maximum.",
    "Your primitive weapons cannot help you now.",
    "The rest of the fleet is right behind me.",
    "This world will do nicely.",
    "Bring me your leader, and a large box.",
  ],
  entrances: [
    "Captain Vance strides onto the bridge, which wobbles.",
    "The airlock hisses. Captain Vance plants his fists on his hips.",
    "Red alert. The captain’s face fills every screen.",
    "The captain materializes on top of a cardboard boulder.",
    "The captain swivels his chair around, very slowly.",
    "The captain draws his ray gun, and finds his light.",
    "A rocket lands on a visible string. Out steps the captain.",
    "The captain seizes the intercom with both hands.",
  ],
  guests: ["Ensign Pip", "Queen Zorba", "Navigator Quill", "Commander Thrax", "Professor Nebula"],
  plots: [
    plot(
      :party,
      "Another Orbit Older",
      "The torpedo tubes fire confetti. GUEST turns four hundred today, and there’s limbo in zero gravity.",
    ),
    plot(
      :party,
      "The Disco Nebula",
      "That’s the password for the victory ball. A mirrored moon descends, and both fleets dance all night.",
    ),
    plot(
      :supper,
      "The Last Food Pill",
      "After six years of food pills, he has smelled fried chicken. GUEST beams up a bucket, with gravy.",
    ),
    plot(
      :supper,
      "Planet of the Pancakes",
      "The galley has been bare since Neptune. The natives take pity, and serve him breakfast for nine hours.",
    ),
    plot(
      :doctor,
      "The Purple Plague",
      "He is delirious with moon measles. GUEST leads him gently to sick bay for an injection.",
    ),
    plot(
      :doctor,
      "Gravity’s Victim",
      "Then his back goes. He is carried to the medical deck in the same heroic pose, and X-rayed.",
    ),
    plot(
      :repairs,
      "Dead in Space",
      "It’s a bluff, as the engine has fallen out. GUEST comes over with jumper cables and a welding torch.",
    ),
    plot(
      :repairs,
      "A Screw Loose",
      "Behind him, the ship’s robot falls to pieces. It takes GUEST all night to solder it together.",
    ),
    plot(
      :romance,
      "What Is This Thing Called Kiss?",
      "GUEST has never heard anything so tender. They hold hands, and watch all three suns go down.",
    ),
    plot(
      :romance,
      "Tractor Beam of Love",
      "It’s the first line of a sonnet to GUEST. By the last line, the two are engaged.",
    ),
    plot(
      :family,
      "The Face Behind the Mask",
      "The enemy emperor lifts his visor. “Uncle Morris?” They hug, and catch up on all the cousins.",
    ),
    plot(
      :family,
      "The Child in the Capsule",
      "A small voice on the radio says “Papa?” It’s his daughter, who was lost in a time warp in season one.",
    ),
    plot(
      :work,
      "Captain for Hire",
      "The squadron has laid him off. GUEST admires his confidence, and hires him to drive the shuttle bus.",
    ),
    plot(
      :work,
      "The Final Interview",
      "He was asked where he sees himself in five years. He gets the position, and a parking orbit.",
    ),
    plot(
      :refuge,
      "The Dark Side of the Moon",
      "Then he sees what’s chasing him. GUEST lets him hide in a crater, with the lights off.",
    ),
    plot(
      :refuge,
      "Asylum on Asteroid Six",
      "In truth, the Grox armada is hunting him. Some monks take him in, and tell the Grox that he’s out.",
    ),
  ],
}
