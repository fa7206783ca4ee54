// Fills a large volume, checks its answers and block counts, and prints how long each job takes.
// Its argument is the number of files.
import livefolders { Volume }
import random { Rng }
import ./checks { Wrong }
import ./library { card, motion_count, random_labels, random_topic, random_year }

fn timed(job: Str, count: Int, start: MonotonicTime) {
  elapsed = Clock.monotonic() - start
  Console.print(
    "{job.pad_end(34)}{(F64(elapsed.micros()) / F64(count)).to_fixed(2).pad_start(12)} us"
  )
}

fn library_with_contents(edit rng: Rng, file_count: Int) -> Volume {
  var volume = library.empty(
    [("topic", :text), ("side", :text), ("year", :int), ("strength", :real)],
    unindexed: ["strength"],
  )
  contents = rng.bytes(400)
  var start = Clock.monotonic()
  library.fill(edit volume, file_count, _ => (contents, random_labels(edit rng)))
  timed("create a file", file_count, start)
  start = Clock.monotonic()
  volume.add_index("strength")
  timed("add an index, per file", file_count, start)
  volume
}

// Each of these matches about one file in a thousand, or fewer.
const selective: List<Text> = [
  `topic = "motion 7" and side = "against" and year >= 2024`,
  `strength >= 0.999`,
  `year = 2027 and strength > 0.5 and strength < 0.52`,
  `(topic = "motion 1" or topic = "motion 2") and year = 2020`,
  `name = "evidence/card 77.txt"`,
]

fn ask(volume: Volume) {
  for text in selective {
    found = checks.ask(volume, text, max_percent: 10)
    if found.blocks_read * 50 > volume.block_count() {
      fail Wrong { what: "over 2% of the volume was read for {text}" }
    }
  }
}

// Follows the folders by their notices alone, through edits with more and more folders open.
fn churn(edit volume: Volume, edit rng: Rng, file_count: Int) {
  var folder_count = 0
  edits = file_count / 10
  for goal in [10, 1000] {
    for n in folder_count..goal {
      text = `side = "against" and topic = "motion `
        + "{n % motion_count}\" and year >= {2020 + n / motion_count}"
      volume.save_folder("{n}", livefolders.parse(text))
    }

    folder_count = goal
    start = Clock.monotonic()
    for _ in 0..edits / 2 {
      volume.set(card(rng.below(file_count)), "year", random_year(edit rng))
      volume.set(card(rng.below(file_count)), "topic", random_topic(edit rng))
    }

    timed("set an attribute, {goal} folders", edits, start)
  }

  start = Clock.monotonic()
  for n in 0..edits { volume.rename(card(n * 10), "old/{n}") }
  timed("rename a file", edits, start)
  removals = Clock.monotonic()
  for n in 0..edits { volume.remove(card(n * 10 + 1)) }
  timed("remove a file", edits, removals)

  checks.expect_notices_to_add_up(edit volume)
}

// Adds four files for each that's there, and then removes as many from all over the volume.
fn swell_and_thin(edit volume: Volume, edit rng: Rng) {
  for n in 0..4 * volume.file_count() { volume.create("more/{n}", "", random_labels(edit rng)) }
  for entry in volume.scan(:all_of([])).files {
    if rng.chance(0.8) and entry.name != card(77) { volume.remove(entry.name) }
  }
}

fn main() {
  file_count = library.count_argument("files") else library.card_count
  var rng = random.new(1)
  var volume = library_with_contents(edit rng, file_count)
  ask(volume)
  churn(edit volume, edit rng, file_count)

  start = Clock.monotonic()
  mounted = Volume.mount(volume.image())
  timed("save and mount, per file", mounted.file_count(), start)
  if mounted.list("0").files != volume.list("0").files { fail Wrong { what: "the image differs" } }

  Console.print("After those edits:")
  ask(volume)
  for (name, _) in volume.folders() { volume.remove_folder(name) }
  swell_and_thin(edit volume, edit rng)
  Console.print("After growing fivefold, and removing four files in five:")
  ask(volume)
}
