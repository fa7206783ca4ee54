// Checks what ranked queries and folders cost on a large volume, and prints it. Its argument is the
// number of files.
import livefolders { Value, Volume }
import random { Rng }

const motion_count = 200
const authored_count = 35

data Wrong { what: Text }

Wrong is Shown {
  fn text(self) -> Text { @what }
}

fn file_name(n: Int) -> Text { "evidence/card {n}.txt" }

// The last fifth of the files share the newest year, so a search can't find them by starting at the
// oldest. Motion 0 is five times as popular as the others.
fn library(edit rng: Rng, file_count: Int) -> Volume {
  var volume = Volume()
  for attribute in ["topic", "side", "author"] { volume.declare(attribute, :text) }
  volume.declare("year", :int)
  volume.declare("strength", :real)
  for attribute in ["topic", "side", "author", "year", "strength"] { volume.add_index(attribute) }
  for n in 0..file_count {
    volume.create(file_name(n), "", [
      ("topic", :text("motion {if rng.chance(0.02) { 0 } else { rng.below(motion_count) }}")),
      ("side", :text(if rng.chance(0.5) { "for" } else { "against" })),
      ("year", :int(if n >= file_count * 4 / 5 { 2027 } else { 2000 + rng.below(27) })),
      ("strength", :real(rng.float())),
    ])
  }

  for n in 0..authored_count {
    volume.set(file_name(n * (file_count / authored_count)), "author", :text("Ada"))
  }

  volume
}

const cheap: List<Text> = [
  `side = "against" order by strength desc limit 10`,
  `side = "against" order by strength limit 10`,
  `side = "against" order by year desc limit 10`,
  `side = "against" order by year limit 10`,
  `side = "against" order by year desc, strength desc limit 10`,
  `side = "against" and strength < 0.5 order by strength desc limit 10`,
  `side = "against" order by name desc limit 10`,
  `side = "against" order by author, strength desc limit 30`,
  `side = "against" limit 10`,
  `not side = "for" order by strength desc limit 10`,
  `author = "Ada" order by strength desc limit 10`,
  `has author order by strength desc limit 10`,
  `topic = "motion 0" and side = "against" order by strength desc, year desc limit 10`,
  `topic = "motion 7" order by strength desc limit 10`,
]

// These have no limit, no index to follow, or matches that aren't where they're looked for.
const dear: List<Text> = [
  `side = "against" order by strength desc`,
  `side = "against" order by size, strength desc limit 10`,
  `side = "against" order by strength desc limit 5000`,
  `name contains "77777" order by strength desc limit 10`,
  `name contains "77777" order by year desc, side, strength limit 10`,
]

fn ask(volume: Volume, text: Str, most_scans: F64) {
  query = livefolders.parse(text)
  start = Clock.monotonic()
  found = volume.find(query)
  elapsed = Clock.monotonic() - start
  scanned = volume.scan(query)
  Console.print(
    "{text}\n  {found.blocks_read} blocks in {elapsed}, where a scan reads {scanned.blocks_read}"
  )
  if found.files != scanned.files { fail Wrong { what: "a scan disagrees on {text}" } }
  if F64(found.blocks_read) > most_scans * F64(scanned.blocks_read) {
    fail Wrong { what: "too many blocks were read for {text}" }
  }
}

fn save_folders(edit volume: Volume, ranking: Str) {
  for n in 0..motion_count {
    volume.save_folder(
      "{n}",
      livefolders.parse(`side = "against" and topic = ` + "\"motion {n}\" {ranking}"),
    )
  }
}

// Returns how many microseconds an edit takes.
fn edit_strengths(edit volume: Volume, edit rng: Rng, edits: Int) -> F64 {
  file_count = volume.file_count()
  start = Clock.monotonic()
  for _ in 0..edits {
    volume.set(file_name(rng.below(file_count)), "strength", :real(rng.float()))
  }

  F64((Clock.monotonic() - start).micros()) / F64(edits)
}

// Checks that the notices alone give each folder's files, and never more than ten.
fn follow(edit volume: Volume) {
  var members = Map<Text, Set<Int>>()
  for notice in volume.take_notices() {
    edit held = members.get_or_insert(notice.folder, Set())
    is_news = if notice.crossing == :entered {
      held.add(notice.id)
    } else {
      held.swap_remove(notice.id)
    }

    if not is_news or held.size > 10 {
      fail Wrong { what: "a notice for {notice.folder} is wrong" }
    }
  }

  for (name, _) in volume.folders() {
    if members[name] != Set.of(volume.list(name).files.map(entry => entry.id)) {
      fail Wrong { what: "the notices don't add up to the folder {name}" }
    }
  }
}

fn main() {
  file_count = if Env.args() is [count] {
    count.to_int() else fail Wrong { what: "expected a number of files" }
  } else {
    200_000
  }

  var rng = random.new(1)
  var volume = library(edit rng, file_count)
  for text in cheap { ask(volume, text, 0.1) }
  for text in dear { ask(volume, text, 3.0) }

  var unranked = copy volume
  save_folders(edit unranked, "")
  save_folders(edit volume, "order by strength desc limit 10")
  plain_time = edit_strengths(edit unranked, edit rng, file_count)
  ranked_time = edit_strengths(edit volume, edit rng, file_count)
  Console.print(
    "An edit takes {ranked_time.to_fixed(1)} us with top tens, and {plain_time.to_fixed(1)} us unranked"
  )
  if ranked_time > 10.0 * plain_time { fail Wrong { what: "edits are too slow" } }
  follow(edit volume)

  Console.print("After those edits:")
  for text in cheap { ask(volume, text, 0.1) }
}
