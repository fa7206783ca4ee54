// Checks what ranked queries and folders cost on a large volume, and prints it. Its argument is the
// number of files.
import livefolders { Volume }
import random { Rng }
import ./checks { Wrong, ask }
import ./library { Labels, card, motion_count }

const authored_count = 35

// The last fifth of the files share the newest year, so a search can't find them by starting at the
// oldest. Motion 0 is five times as popular as the others.
fn skewed_labels(edit rng: Rng, n: Int, file_count: Int) -> Labels {
  [
    ("topic", if rng.chance(0.02) { :text("motion 0") } else { library.random_topic(edit rng) }),
    ("side", library.random_side(edit rng)),
    ("year", :int(if n >= file_count * 4 / 5 { 2027 } else { 2000 + rng.below(27) })),
    ("strength", :real(rng.float())),
  ]
}

fn skewed_library(edit rng: Rng, file_count: Int) -> Volume {
  var volume = library.empty([
    ("topic", :text),
    ("side", :text),
    ("author", :text),
    ("year", :int),
    ("strength", :real),
  ])

  library.fill(edit volume, file_count, n => ([], skewed_labels(edit rng, n, file_count)))
  for n in 0..authored_count {
    volume.set(card(n * (file_count / authored_count)), "author", :text("Ada"))
  }

  volume
}

const cheap: List<Text> = [
  `side = "against" order by strength desc limit 10`,
  `side = "against" order by strength limit 10`,
  `side = "against" order by year desc limit 10`,
  `side = "against" order by year limit 10`,
  `side = "against" order by year desc, strength desc limit 10`,
  `side = "against" and strength < 0.5 order by strength desc limit 10`,
  `side = "against" order by name desc limit 10`,
  `side = "against" order by author, strength desc limit 30`,
  `side = "against" limit 10`,
  `not side = "for" order by strength desc limit 10`,
  `author = "Ada" order by strength desc limit 10`,
  `has author order by strength desc limit 10`,
  `topic = "motion 0" and side = "against" order by strength desc, year desc limit 10`,
  `topic = "motion 7" order by strength desc limit 10`,
]

// These have no limit, no index to follow, or matches that aren't where they're looked for.
const dear: List<Text> = [
  `side = "against" order by strength desc`,
  `side = "against" order by size, strength desc limit 10`,
  `side = "against" order by strength desc limit 5000`,
  `name contains "77777" order by strength desc limit 10`,
  `name contains "77777" order by year desc, side, strength limit 10`,
]

fn save_folders(edit volume: Volume, ranking: Str) {
  for n in 0..motion_count {
    volume.save_folder(
      "{n}",
      livefolders.parse(`side = "against" and topic = ` + "\"motion {n}\" {ranking}"),
    )
  }
}

// Returns how many microseconds an edit takes.
fn edit_strengths(edit volume: Volume, edit rng: Rng, edits: Int) -> F64 {
  file_count = volume.file_count()
  start = Clock.monotonic()
  for _ in 0..edits {
    volume.set(card(rng.below(file_count)), "strength", :real(rng.float()))
  }

  F64((Clock.monotonic() - start).micros()) / F64(edits)
}

fn main() {
  file_count = library.count_argument("files") else library.card_count
  var rng = random.new(1)
  var volume = skewed_library(edit rng, file_count)
  for text in cheap { ask(volume, text, max_percent: 10) }
  for text in dear { ask(volume, text, max_percent: 300) }

  var unranked = copy volume
  save_folders(edit unranked, "")
  save_folders(edit volume, "order by strength desc limit 10")
  plain_time = edit_strengths(edit unranked, edit rng, file_count)
  ranked_time = edit_strengths(edit volume, edit rng, file_count)
  Console.print(
    "An edit takes {ranked_time.to_fixed(1)} us with top tens, and {plain_time.to_fixed(1)} us unranked"
  )
  if ranked_time > 10.0 * plain_time { fail Wrong { what: "edits are too slow" } }
  checks.expect_notices_to_add_up(edit volume)

  Console.print("After those edits:")
  for text in cheap { ask(volume, text, max_percent: 10) }
}
