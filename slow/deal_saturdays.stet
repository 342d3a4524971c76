// Deals every edition, and prints what site/src/rules/saturdays.txt should hold.
import parallel
import /site/src/rules/editions { batches, saturday_fingerprint }

fn main() {
  for line in parallel.map(batches(), batch => saturday_fingerprint(batch)) { Console.print(line) }
}
