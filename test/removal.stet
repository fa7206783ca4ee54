// Removes attributes from a large volume, checks what's left, and prints how long each took. Its
// argument is the number of files.
import livefolders { Volume }
import random { Rng }
import ./checks { Wrong }
import ./library { Labels, motion_count }

fn judged_labels(edit rng: Rng) -> Labels {
  [
    ("judge", :text("judge {rng.below(50)}")),
    ("notes", :text("n".repeat(rng.below(1200)))),
    ("topic", library.random_topic(edit rng)),
    ("strength", :real(rng.float())),
  ]
}

// The two to be removed come first, so that all the others are renumbered.
fn judged_library(edit rng: Rng, file_count: Int) -> Volume {
  var volume = library.empty(
    [("judge", :text), ("notes", :text), ("topic", :text), ("strength", :real)],
    unindexed: ["notes"],
  )

  library.fill(edit volume, file_count, n => (copy "{n}".bytes, judged_labels(edit rng)))
  for n in 0..motion_count {
    volume.save_folder(
      "{n}",
      livefolders.parse("topic = \"motion {n}\" order by strength limit 10"),
    )
  }

  _ = volume.take_notices()
  volume
}

fn remove(edit volume: Volume, attribute: Str) {
  before = copy volume
  start = Clock.monotonic()
  volume.remove_attribute(attribute)
  elapsed = Clock.monotonic() - start
  Console.print("Removing {attribute} from {volume.file_count()} files took {elapsed}")
  if elapsed > 50us * volume.file_count() { fail Wrong { what: "the removal is too slow" } }
  checks.expect_told(edit volume, "")

  mounted = Volume.mount(volume.image())
  for entry in before.scan(:has("name")).files {
    var expected = before.file_by_id(entry.id) else panic("it was just found")
    expected.attributes.swap_remove(attribute)
    if mounted.file(entry.name) != expected or mounted.read(entry.name) != before.read(entry.name) {
      fail Wrong { what: "{entry.name} has changed" }
    }
  }

  for (folder, _) in before.folders() {
    if volume.list(folder).files != before.list(folder).files {
      fail Wrong { what: "the folder {folder} has changed" }
    }
  }
}

fn main() {
  file_count = library.count_argument("files") else library.card_count
  var rng = random.new(1)
  var volume = judged_library(edit rng, file_count)
  for attribute in ["judge", "notes"] { remove(edit volume, attribute) }

  // The records are now far shorter, and a selective query still has to be cheap beside a scan.
  checks.ask(volume, "strength >= 0.999", max_percent: 10)
}
