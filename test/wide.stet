// Checks what an `or` of many `and`s costs on a large volume, and prints it.
import livefolders { Volume }
import ./library { Wrong }

fn ask(volume: Volume, motions: Int, second: Str, ranking: Str) {
  sides = List.filled_by(motions, n => "(topic = \"motion {n + 1}\" and {second})")
  query = livefolders.parse("{sides.join(" or ")} {ranking}")
  (found, scanned) = (volume.find(query), volume.scan(query))
  Console.print("{motions} motions with {second} {ranking}")
  Console.print("  {found.blocks_read} blocks, where a scan reads {scanned.blocks_read}")
  if found.files != scanned.files { fail Wrong { what: "a scan disagrees" } }
  if found.blocks_read > 2 * scanned.blocks_read { fail Wrong { what: "that's over two scans" } }
}

fn main() {
  volume = library.new()
  for motions in [10, 100, 190, 1000] { ask(volume, motions, `side = "against"`, "") }

  // The dearest have nearly too many sides to weigh one by one, twice over or once.
  for motions in [52, 90] {
    for ranking in [
      "",
      "limit 10",
      "order by strength desc limit 10",
      "order by year, size limit 10",
    ] {
      ask(volume, motions, "year = 2020", ranking)
    }
  }
}
