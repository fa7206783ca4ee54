// Checks what an `or` of many `and`s costs on a large volume, and prints it.
import livefolders
import ./library { Wrong }

fn main() {
  volume = library.new()
  for motions in [10, 100, 190, 1000] {
    sides = List.filled_by(motions, n => "(topic = \"motion {n + 1}\" and side = \"against\")")
    query = livefolders.parse(sides.join(" or "))
    (found, scanned) = (volume.find(query), volume.scan(query))
    Console.print("{motions} motions read {found.blocks_read} blocks, a scan {scanned.blocks_read}")
    if found.files != scanned.files { fail Wrong { what: "a scan disagrees" } }
    if found.blocks_read > 2 * scanned.blocks_read { fail Wrong { what: "that's over two scans" } }
  }
}
