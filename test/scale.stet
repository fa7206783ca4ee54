// Fills a large volume, checks its answers and block counts, and prints how long each job takes.
// Its argument is the number of files.
import livefolders { Answer, Query, Value, Volume }
import random { Rng }

const topic_count = 200

data Wrong { what: Text }

Wrong is Shown {
  fn text(self) -> Text { @what }
}

fn file_name(n: Int) -> Text { "evidence/card {n}.txt" }

fn random_topic(edit rng: Rng) -> Value { :text("motion {rng.below(topic_count)}") }

fn random_year(edit rng: Rng) -> Value { :int(2000 + rng.below(28)) }

fn random_labels(edit rng: Rng) -> [(Str, Value); 4] {
  [
    ("topic", random_topic(edit rng)),
    ("side", :text(if rng.chance(0.5) { "for" } else { "against" })),
    ("year", random_year(edit rng)),
    ("strength", :real(rng.float())),
  ]
}

fn timed(job: Str, count: Int, start: MonotonicTime) {
  elapsed = Clock.monotonic() - start
  Console.print(
    "{job.pad_end(34)}{(F64(elapsed.micros()) / F64(count)).to_fixed(2).pad_start(12)} us"
  )
}

fn fill(edit volume: Volume, edit rng: Rng, file_count: Int) {
  volume.declare("topic", :text)
  volume.declare("side", :text)
  volume.declare("year", :int)
  volume.declare("strength", :real)
  for attribute in ["topic", "side", "year"] { volume.add_index(attribute) }

  contents = rng.bytes(400)
  var start = Clock.monotonic()
  for n in 0..file_count {
    volume.create(file_name(n), contents, random_labels(edit rng))
  }

  timed("create a file", file_count, start)
  start = Clock.monotonic()
  volume.add_index("strength")
  timed("add an index, per file", file_count, start)
}

// Each of these matches about one file in a thousand, or fewer.
const selective: List<Text> = [
  `topic = "motion 7" and side = "against" and year >= 2024`,
  `strength >= 0.999`,
  `year = 2027 and strength > 0.5 and strength < 0.52`,
  `(topic = "motion 1" or topic = "motion 2") and year = 2020`,
  `name = "evidence/card 77.txt"`,
]

fn ask(volume: Volume) {
  for text in selective {
    query = livefolders.parse(text)
    start = Clock.monotonic()
    found = volume.find(query)
    between = Clock.monotonic()
    scanned = volume.scan(query)
    Console.print("{text}: {found.files.size} files, by {found.indexes.join(", ")}")
    Console.print(
      "  {found.blocks_read} of {volume.block_count()} blocks in {between - start}, "
        + "where a scan reads {scanned.blocks_read} in {Clock.monotonic() - between}"
    )

    if found.files != scanned.files { fail Wrong { what: "a scan disagrees on {text}" } }
    if found.blocks_read * 50 > volume.block_count()
        or found.blocks_read * 10 > scanned.blocks_read {
      fail Wrong { what: "too many blocks were read for {text}" }
    }
  }
}

// Follows a folder by its notices alone, through edits with more and more folders open.
fn churn(edit volume: Volume, edit rng: Rng, file_count: Int) {
  var members = Set<Int>(), folder_count = 0
  edits = file_count / 10
  for goal in [10, 1000] {
    for n in folder_count..goal {
      text = `side = "against" and topic = "motion `
        + "{n % topic_count}\" and year >= {2020 + n / topic_count}"
      volume.save_folder("{n}", livefolders.parse(text))
    }

    folder_count = goal
    start = Clock.monotonic()
    for _ in 0..edits / 2 {
      volume.set(file_name(rng.below(file_count)), "year", random_year(edit rng))
      volume.set(file_name(rng.below(file_count)), "topic", random_topic(edit rng))
    }

    timed("set an attribute, {goal} folders", edits, start)
  }

  start = Clock.monotonic()
  for n in 0..edits { volume.rename(file_name(n * 10), "old/{n}") }
  timed("rename a file", edits, start)
  removals = Clock.monotonic()
  for n in 0..edits { volume.remove(file_name(n * 10 + 1)) }
  timed("remove a file", edits, removals)

  for notice in volume.take_notices() {
    if notice.folder != "0" { continue }
    is_news = if notice.crossing == :entered {
      members.add(notice.id)
    } else {
      members.swap_remove(notice.id)
    }

    if not is_news { fail Wrong { what: "a notice was repeated" } }
  }

  if members.keys().sorted() != volume.list("0").files.map(entry => entry.id) {
    fail Wrong { what: "the notices don't add up to the folder" }
  }
}

// Adds four files for each that's there, and then removes as many from all over the volume.
fn swell_and_thin(edit volume: Volume, edit rng: Rng) {
  for n in 0..4 * volume.file_count() { volume.create("more/{n}", "", random_labels(edit rng)) }
  for entry in volume.scan(:all_of([])).files {
    if rng.chance(0.8) and entry.name != file_name(77) { volume.remove(entry.name) }
  }
}

fn main() {
  file_count = if Env.args() is [count] {
    count.to_int() else fail Wrong { what: "expected a number of files" }
  } else {
    200_000
  }

  var volume = Volume(), rng = random.new(1)
  fill(edit volume, edit rng, file_count)
  ask(volume)
  churn(edit volume, edit rng, file_count)

  start = Clock.monotonic()
  mounted = Volume.mount(volume.image())
  timed("save and mount, per file", mounted.file_count(), start)
  if mounted.list("0").files != volume.list("0").files { fail Wrong { what: "the image differs" } }

  Console.print("After those edits:")
  ask(volume)
  for (name, _) in volume.folders() { volume.remove_folder(name) }
  swell_and_thin(edit volume, edit rng)
  Console.print("After growing fivefold, and removing four files in five:")
  ask(volume)
}
