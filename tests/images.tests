import crc
import livefolders { Damaged, Volume }
import random
import ./model { Model }

test "a volume carries on from its image, with its files, indexes and folders" (seed: u32) {
  var rng = random.new(seed), volume = model.empty_volume(), plain = Model {}
  for _ in 0..8 {
    model.toggle_an_index(edit volume, edit rng)
    for _ in 0..3 { model.change_a_folder(edit volume, edit plain, edit rng) }
    for _ in 0..20 { model.edit_at_random(edit volume, edit plain, edit rng) }

    attributes = volume.attributes()
    volume = Volume.mount(volume.image())
    expect volume.attributes() == attributes and volume.take_notices().is_empty()
    model.expect_same_files(volume, plain)
    model.expect_same_folders(volume, plain)

    members = plain.members()
    model.edit_at_random(edit volume, edit plain, edit rng)
    model.expect_notices(volume.take_notices(), members, plain.members())
  }
}

// It was written before a query could be ranked, so it mustn't be made again.
const unranked_image: [u8] = embed "unranked.image"

test "an image from before ranked folders still mounts, and gives notices" {
  var volume = Volume.mount(unranked_image)
  recent = livefolders.parse(`side = "against" and (year >= 2024 or not has year)`)
  expect volume.folders() == [("recent", recent)] and volume.read("b") == "second".bytes
  volume.set("c", "side", :text("against"))
  expect volume.take_notices().map(notice => (notice.name, notice.crossing)) == [("c", :entered)]
  expect volume.list("recent").files.map(entry => entry.name) == ["b", "c"]
}

// It was written before an attribute could be removed, so it mustn't be made again.
const ranked_image: [u8] = embed "ranked.image"

test "an image from before attributes could be removed still mounts, and can lose one" {
  var volume = Volume.mount(ranked_image)
  indexed = volume.attributes().filter(attribute => attribute.is_indexed)
  expect indexed.map(attribute => attribute.name) == ["name", "year", "strength"]
  expect (try volume.file("b")).attributes["year"] == :text("2025")
  expect volume.list("best").files.map(entry => entry.name) == ["a"]

  volume.remove_attribute("year")
  volume = Volume.mount(volume.image())
  expect volume.attributes().map(attribute => attribute.name)
    == ["name", "size", "side", "strength"]
  expect (try volume.file("b")).attributes.keys() == ["side", "strength"]
  expect volume.list("best").files.map(entry => entry.name) == ["a"]
}

test "any size of block works" {
  var volume = Volume(each(512, 1000, 32_768))
  for n in 0..40 { volume.create("{n}", List.filled(n * 500, u8(n))) }
  volume = Volume.mount(volume.image())
  for n in 0..40 { expect volume.read("{n}") == List.filled(n * 500, u8(n)) }
}

test "an image that's cut short or has a changed byte is refused" {
  image = model.empty_volume().image()
  for at in 0..image.size {
    if at >= 32 and at % 64 != 0 { continue }
    var changed = copy image
    changed[at] ^= 1
    expect Volume.mount(changed) fails Damaged { .. }
    expect Volume.mount(image[..at]) fails Damaged { .. }
  }
}

test "nothing of a removed file's contents stays on the disk" {
  var volume = Volume(512)
  for name in ["a", "b", "c"] { volume.create(name, "{name} secret".repeat(300)) }
  volume.remove("b")
  expect volume.image().contains("a secret") and not volume.image().contains("b secret")
}

test "nothing of a removed attribute's name or values stays on the disk" {
  var volume = Volume(512)
  for attribute in ["judge", "topic"] { volume.declare(attribute, :text) }
  volume.add_index("judge")
  for n in 0..300 {
    volume.create("{n}", "", [
      ("judge", :text("secret {n}".repeat(n % 40))),
      ("topic", :text("kept")),
    ])
  }

  volume.remove_attribute("judge")
  image = volume.image()
  expect image.contains("kept") and not image.contains("secret") and not image.contains("judge")
}

fn busy_image() -> List<u8> {
  var rng = random.new(5), volume = model.empty_volume(), plain = Model {}
  for attribute in ["topic", "year", "cited"] { volume.add_index(attribute) }
  for _ in 0..3 { model.change_a_folder(edit volume, edit plain, edit rng) }
  for _ in 0..50 { model.edit_at_random(edit volume, edit plain, edit rng) }
  volume.drop_index("cited")
  volume.image()
}

// Picks a byte that isn't padding. Half of them are in a block's header or its first offsets.
fn telling_byte(busy: [u8], edit rng: random.Rng) -> Int {
  if rng.chance(0.5) { return rng.below(busy.size / 512) * 512 + rng.below(28) }
  start = rng.below(busy.size)
  start + (busy[start..].find_where(byte => byte != 0) else 0)
}

test "a forged image is refused, or else it works like any other" (seed: u32) {
  busy = busy_image()
  var rng = random.new(seed)
  for _ in 0..12 {
    var image = copy busy
    at = telling_byte(busy, edit rng)
    image[at] = image[at] +% [u8(1), 255, 128, u8.wrap(rng.next())][rng.below(4)]
    image.store_le32(8, crc.crc32c(0, image[12..]))
    var volume = Volume.mount(image) catch _ { continue }

    for attribute in volume.attributes() {
      volume.save_folder("all", :has(attribute.name))
      expect volume.list("all").files == volume.scan(:has(attribute.name)).files
    }

    var bare = copy volume
    for (folder, _) in volume.folders() { bare.remove_folder(folder) }
    for attribute in volume.attributes()[2..] { bare.remove_attribute(attribute.name) }
    expect Volume.mount(bare.image()).attributes().size == 2

    volume.create("new", List.filled(2000, u8(1)))
    for entry in volume.scan(:all_of([])).files {
      expect volume.read(entry.name).size == (try volume.file(entry.name)).size
      volume.remove(entry.name)
    }

    expect Volume.mount(volume.image()).file_count() == 0
  }
}

test "the largest blocks can index the longest labels" {
  var volume = Volume(32_768)
  for n in 0..100 { volume.create("{n}".pad_end(4090 + n, '.')) }
  expect Volume.mount(volume.image()).find(:starts_with("name", "7")).files.size == 11
}
