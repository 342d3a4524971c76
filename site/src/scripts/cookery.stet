// Madame Flambé, a cooking show.
import ./script { Script, plot }

pub const material = Script {
  lines: [
    "First, we remove the head.",
    "It is kinder if they do not see the knife.",
    "Soon everything you see will be in flames.",
    "We beat them until they are quite stiff.",
    "Do not struggle, my little cabbage.",
    "There will be nothing left but the bones.",
  ],
  entrances: [
    "Madame Flambé tests the edge of her largest cleaver.",
    "Madame emerges from the steam, holding a mallet.",
    "Madame lights the blowtorch, and smiles at the camera.",
    "Madame pulls on a pair of long rubber gloves.",
    "Madame drains the cooking sherry, and rolls up her sleeves.",
    "Madame slaps a rolling pin against her palm.",
    "Something rattles in the pot. Madame sits on the lid.",
    "Madame lays out eleven knives, in order of size.",
  ],
  guests: [
    "Gaston the butcher", "Odile from makeup", "Cameraman Lou", "Monsieur Plon", "Henri the waiter",
  ],
  plots: [
    plot(
      :party,
      "Bastille Day",
      "Corks pop and fireworks go off in the sink. Nothing gets cooked, and the crew dances the cancan till two.",
    ),
    plot(
      :party,
      "A Hundred Candles",
      "She means the piñata. It’s the birthday of GUEST, and everybody has to wear a paper hat.",
    ),
    plot(
      :supper,
      "Dinner for One",
      "For once she simply makes a stew. She is ravenous, and eats all six portions with her back to us.",
    ),
    plot(
      :supper,
      "The End of the Diet",
      "Her diet ended at noon. She sits down to a whole goose, and then asks GUEST what’s for dinner.",
    ),
    plot(
      :doctor,
      "Mind the Fingers",
      "She looks away at the wrong moment. The rest of the program comes from the emergency room.",
    ),
    plot(
      :doctor,
      "A Doubtful Mushroom",
      "Then she turns green and slides behind the counter. GUEST telephones for a physician.",
    ),
    plot(
      :repairs,
      "The Oven Is Dead",
      "The oven door falls off. She and GUEST rebuild the thing with a wrench and a butter knife.",
    ),
    plot(
      :repairs,
      "Mixer, Deconstructed",
      "She is dismantling the electric mixer, which has seized. With a new motor, it purrs.",
    ),
    plot(
      :romance,
      "A Slow Simmer",
      "She is gazing at GUEST, whom she has loved for eleven seasons. They kiss, and the sauce burns.",
    ),
    plot(
      :romance,
      "Coq au Valentine",
      "A love letter falls out of her recipe book. GUEST reads it, and goes down on one knee in the flour.",
    ),
    plot(
      :family,
      "Just Like Maman’s",
      "A viewer telephones to say that she’s doing it wrong. She knows that voice. It’s her long-lost mother.",
    ),
    plot(
      :family,
      "One I Made Earlier",
      "A young man walks on, with a birthmark shaped like a whisk. “My son!” she cries, dropping everything.",
    ),
    plot(
      :work,
      "References on Request",
      "It’s her trial shift at the Hotel Splendide. The manager, trembling, offers her a contract.",
    ),
    plot(
      :work,
      "Madame Seeks a Position",
      "The show has been canceled, so she reads out her qualifications. A school hires her before the credits.",
    ),
    plot(
      :refuge,
      "The Inspector Calls",
      "The health inspectors are at the door, with dogs. GUEST hides her in the dumbwaiter.",
    ),
    plot(
      :refuge,
      "Keep Covered for Three Days",
      "A rival chef has sworn revenge, and is on the stairs. She climbs into the stockpot until it’s safe.",
    ),
  ],
}
