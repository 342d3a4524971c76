// Mallory After Dark, a detective show.
import ./script { Script, plot }

pub const material = Script {
  lines: [
    "I know where you live, and I know when you’re home.",
    "We can do this the easy way or the hard way.",
    "You and me are going for a little ride.",
    "Somebody in this room is going to talk.",
    "It’d be a shame if anything happened to this place.",
    "Don’t bother screaming. The walls are thick.",
  ],
  entrances: [
    "Rain. Mallory steps out of a doorway with her collar up.",
    "Mallory swings the desk lamp into somebody’s eyes.",
    "A saxophone plays. Mallory locks the door behind her.",
    "Mallory has been sitting in the dark for three hours.",
    "A black sedan pulls up, and Mallory rolls down the window.",
    "Mallory reaches slowly into her trench coat.",
    "Mallory parts the blinds with one gloved finger.",
    "Midnight on the docks. Mallory cracks her knuckles.",
  ],
  guests: ["Lefty Malone", "Sergeant Dunphy", "Velma LaRue", "Benny the Comb", "Fingers Novak"],
  plots: [
    plot(
      :party,
      "The Big Surprise",
      "Then she pulls a noisemaker. It’s New Year’s Eve, and the whole precinct jumps out throwing confetti.",
    ),
    plot(
      :party,
      "Dial B for Birthday",
      "It’s a ruse to get GUEST to the back room, where forty mobsters are waiting with presents and a piñata.",
    ),
    plot(
      :supper,
      "The Maltese Meatloaf",
      "She has been on a stakeout for three days with one mint. GUEST cracks, and hands over the meatloaf.",
    ),
    plot(
      :supper,
      "Farewell, My Sandwich",
      "That’s how she orders at the diner. She gets pastrami on rye, two pickles and the rest of the pie.",
    ),
    plot(
      :doctor,
      "The Long Sneeze",
      "Then she sneezes eleven times. All that rain has given her pneumonia, and GUEST calls an ambulance.",
    ),
    plot(
      :doctor,
      "Just a Scratch",
      "She faints. The “scratch” from last week needs nineteen stitches and a night in the ward.",
    ),
    plot(
      :repairs,
      "The Carburetor Job",
      "She is talking to her car. GUEST gets under the hood, and finds the fan belt did it.",
    ),
    plot(
      :repairs,
      "The Typewriter Never Rings",
      "Her typewriter has jammed again. GUEST, who knows about springs, has it good as new by morning.",
    ),
    plot(
      :romance,
      "Kiss Me, Suspect",
      "It’s the only way she knows to ask for a date. She and GUEST slow-dance under a streetlamp.",
    ),
    plot(
      :romance,
      "An Inside Job of the Heart",
      "She lays out the evidence: no sleep, weak knees, bad poems. She is in love with GUEST.",
    ),
    plot(
      :family,
      "The Missing Person",
      "The suspect has her chin. After twenty years, she has closed her oldest case and found her twin.",
    ),
    plot(
      :family,
      "The Godmother",
      "The crime boss’s chair swivels round. “Grandma?” They go through the photo album until dawn.",
    ),
    plot(
      :work,
      "Twenty a Day, Plus Expenses",
      "She hasn’t had a client since March. GUEST reads her résumé and puts her on the payroll.",
    ),
    plot(
      :work,
      "The Night Shift",
      "It turns out that she’s here about the vacancy. She is hired as a store detective, with paid holidays.",
    ),
    plot(
      :refuge,
      "The Safe House",
      "Her hands are shaking. The syndicate has put a price on her head, so GUEST hides her in the attic.",
    ),
    plot(
      :refuge,
      "Nowhere to Run",
      "Headlights sweep the wall. With hit men on every corner, she lies low in a convent as Sister Mallory.",
    ),
  ],
}
