// Checks what an `or` of many `and`s costs on a large volume, and prints it.
import livefolders { Volume }
import ./checks
import ./library

fn ask(volume: Volume, motions: Int, second: Str, ranking: Str) {
  sides = List.filled_by(motions, n => "(topic = \"motion {n + 1}\" and {second})")
  label = "{motions} motions with {second} {ranking}"
  checks.ask(volume, "{sides.join(" or ")} {ranking}", max_percent: 200, label: label)
}

fn main() {
  volume = library.new()
  for motions in [10, 100, 190, 1000] { ask(volume, motions, `side = "against"`, "") }

  // The dearest have nearly too many sides to weigh one by one, twice over or once.
  for motions in [52, 90] {
    for ranking in [
      "",
      "limit 10",
      "order by strength desc limit 10",
      "order by year, size limit 10",
    ] {
      ask(volume, motions, "year = 2020", ranking)
    }
  }
}
