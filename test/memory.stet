// Checks how much memory ranked folders keep on a large volume, and prints it. Its argument is the
// number of top tens, and slow/memory.sh gives it one for every motion.
import livefolders
import random
import unix { Process }
import ./checks { Wrong }
import ./library

fn peak_megabytes() -> Int {
  :ok(_, _, bytes) = Process.resource_usage() else fail Wrong { what: "can't measure memory" }
  bytes / 1_000_000
}

// Every size is 0, so each folder has the ten oldest cards that aren't on its motion.
fn save_top_tens(count: Int) {
  var volume = library.new()
  for n in 0..count {
    condition = "topic != \"motion {n}\""
    volume.save_folder("{n}", livefolders.parse("{condition} order by size desc limit 10"))
    if volume.list("{n}").files != volume.find(livefolders.parse("{condition} limit 10")).files {
      fail Wrong { what: "the folder {n} has the wrong cards" }
    }

    if peak_megabytes() >= 200 { fail Wrong { what: "{n + 1} top tens took 200 MB" } }
  }

  Console.print("With {count} top tens, the program took {peak_megabytes()} MB")
}

const conditions: List<Text> = ["has name", "not has reviewed", `side = "for"`, "year >= 2010"]

// Some have no index, some end with one that has none, and some are followed by their index.
const orders: List<Text> = [
  "",
  "order by size",
  "order by size, strength desc",
  "order by side, size",
  "order by reviewed, size desc",
  "order by strength desc",
]

// A search may hold every match for a moment, but a folder keeps only a few, however it found them.
// So folders of any shape, once saved and refilled, add next to nothing to the largest search.
fn save_all_sorts() {
  var volume = library.new()
  _ = volume.find(livefolders.parse("has name order by size limit 1"))
  allowed = peak_megabytes() + 20
  var rng = random.new(2)
  for n in 0..40 {
    condition = conditions[rng.below(conditions.size)]
    text = "{condition} {orders[rng.below(orders.size)]} limit {1 + rng.below(100)}"
    volume.save_folder("{n}", livefolders.parse(text))
    if peak_megabytes() > allowed { fail Wrong { what: "{n + 1} folders took over 20 MB" } }
  }

  for n in 0..20 { volume.remove(library.card(n)) }
  if peak_megabytes() > allowed { fail Wrong { what: "refilling folders took over 20 MB" } }
}

fn main() {
  count = library.count_argument("top tens") else 30
  save_all_sorts()
  save_top_tens(count)
}
