// A debater's evidence files, and a folder of recent evidence against a motion.
import livefolders { Value, Volume }

const folder = "Recent against nuclear"

fn add_card(edit volume: Volume, name: Str, topic: Str, side: Str, year: Int, strength: F64) {
  volume.create(name, "The text of {name}.", [
    ("topic", :text(topic)),
    ("side", :text(side)),
    ("year", :int(year)),
    ("strength", :real(strength)),
  ])
}

fn evidence() -> Volume {
  var volume = Volume()
  volume.declare("topic", :text)
  volume.declare("side", :text)
  volume.declare("year", :int)
  volume.declare("strength", :real)
  add_card(edit volume, "cost overruns", "nuclear", "against", 2025, 0.9)
  add_card(edit volume, "waste storage", "nuclear", "against", 2012, 0.7)
  add_card(edit volume, "low emissions", "nuclear", "for", 2026, 0.8)
  for n in 0..5000 {
    side = if n % 2 == 0 { "for" } else { "against" }
    add_card(edit volume, "archive/{n}", "motion {n % 97}", side, 2000 + n % 27, 0.5)
  }

  volume
}

fn show_listing(volume: Volume, heading: Str) {
  listing = volume.list(folder)
  Console.print("{heading}: {listing.files.map(entry => entry.name).join(", ")}")
  Console.print("  read {listing.blocks_read} of {volume.block_count()} blocks")
}

fn show_notices(edit volume: Volume, action: Str) {
  Console.print(action)
  notices = volume.take_notices()
  if notices.is_empty() { Console.print("  no notice") }
  for notice in notices { Console.print("  {notice.name} {notice.crossing.name}") }
}

fn main() {
  var volume = evidence()
  volume.save_folder(
    folder,
    livefolders.parse(`topic = "nuclear" and side = "against" and year >= 2024`),
  )
  show_notices(edit volume, "Save the folder")
  show_listing(volume, "With no index")
  volume.add_index("topic")
  show_listing(volume, "With an index of topics")

  volume.update("waste storage", [("year", Value.int(2026)), ("strength", Value.real(0.95))])
  show_notices(edit volume, "Update an old card")
  volume.rename("waste storage", "waste storage, revised")
  show_notices(edit volume, "Rename it")
  volume.remove("cost overruns")
  show_notices(edit volume, "Remove another")
  show_listing(Volume.mount(volume.image()), "From the blocks alone")
}
