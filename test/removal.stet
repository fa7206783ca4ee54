// Removes attributes from a large volume, checks what's left, and prints how long each took. Its
// argument is the number of files.
import livefolders { Value, Volume }
import random { Rng }

const motion_count = 200

data Wrong { what: Text }

Wrong is Shown {
  fn text(self) -> Text { @what }
}

// The two to be removed come first, so that all the others are renumbered.
fn library(edit rng: Rng, file_count: Int) -> Volume {
  var volume = Volume()
  for attribute in ["judge", "notes", "topic"] { volume.declare(attribute, :text) }
  volume.declare("strength", :real)
  for attribute in ["judge", "topic", "strength"] { volume.add_index(attribute) }
  for n in 0..file_count {
    volume.create("evidence/card {n}.txt", "{n}", [
      ("judge", :text("judge {rng.below(50)}")),
      ("notes", :text("n".repeat(rng.below(1200)))),
      ("topic", :text("motion {rng.below(motion_count)}")),
      ("strength", :real(rng.float())),
    ])
  }

  for n in 0..motion_count {
    volume.save_folder(
      "{n}",
      livefolders.parse("topic = \"motion {n}\" order by strength limit 10"),
    )
  }

  _ = volume.take_notices()
  volume
}

fn remove(edit volume: Volume, attribute: Str) {
  before = copy volume
  start = Clock.monotonic()
  volume.remove_attribute(attribute)
  elapsed = Clock.monotonic() - start
  Console.print("Removing {attribute} from {volume.file_count()} files took {elapsed}")
  if elapsed > 50us * volume.file_count() { fail Wrong { what: "the removal is too slow" } }
  if not volume.take_notices().is_empty() { fail Wrong { what: "the removal gave a notice" } }

  mounted = Volume.mount(volume.image())
  for entry in before.scan(:has("name")).files {
    var expected = before.file_by_id(entry.id) else panic("it was just found")
    expected.attributes.swap_remove(attribute)
    if mounted.file(entry.name) != expected or mounted.read(entry.name) != before.read(entry.name) {
      fail Wrong { what: "{entry.name} has changed" }
    }
  }

  for (folder, _) in before.folders() {
    if volume.list(folder).files != before.list(folder).files {
      fail Wrong { what: "the folder {folder} has changed" }
    }
  }
}

fn main() {
  file_count = if Env.args() is [count] {
    count.to_int() else fail Wrong { what: "expected a number of files" }
  } else {
    200_000
  }

  var rng = random.new(1)
  var volume = library(edit rng, file_count)
  for attribute in ["judge", "notes"] { remove(edit volume, attribute) }

  // The records are now far shorter, and a selective query still has to be cheap beside a scan.
  query = livefolders.parse("strength >= 0.999")
  (found, scanned) = (volume.find(query), volume.scan(query))
  Console.print("A query reads {found.blocks_read} blocks, and a scan {scanned.blocks_read}")
  if found.files != scanned.files { fail Wrong { what: "a scan disagrees" } }
  if found.blocks_read * 10 > scanned.blocks_read { fail Wrong { what: "a query is too dear" } }
}
