// The raw material of a show. Any of its entrances, lines and plots make a scene together.
import ../rules/needs { Need }

// What happens after the line is spoken. GUEST stands for the name of a guest character.
pub data Plot { subject: Need, title: Text, payoff: Text }

pub data Script { lines: List<Text>, entrances: List<Text>, guests: List<Text>, plots: List<Plot> }

pub fn plot(subject: Need, title: Str, payoff: Str) -> Plot { Plot { subject, title, payoff } }
