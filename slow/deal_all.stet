// Deals every edition, and prints what site/src/rules/editions.txt should hold.
import parallel
import /site/src/rules/editions { batches, fingerprint }

fn main() {
  for line in parallel.map(batches(), batch => fingerprint(batch)) { Console.print(line) }
}
