import livefolders { Damaged, Volume }
import random
import ./model { Model }

test "a volume carries on from its image, with its files, indexes and folders" (seed: u32) {
  var rng = random.new(seed), volume = model.empty_volume(), plain = Model {}
  for _ in 0..8 {
    model.toggle_an_index(edit volume, edit rng)
    for _ in 0..3 { model.change_a_folder(edit volume, edit plain, edit rng) }
    for _ in 0..20 { model.edit_at_random(edit volume, edit plain, edit rng) }

    attributes = volume.attributes()
    volume = Volume.mount(volume.image())
    expect volume.attributes() == attributes and volume.take_notices().is_empty()
    model.expect_same_files(volume, plain)
    model.expect_same_folders(volume, plain)

    members = plain.members()
    model.edit_at_random(edit volume, edit plain, edit rng)
    model.expect_notices(volume.take_notices(), members, plain.members())
  }
}

test "any size of block works" {
  var volume = Volume(each(512, 1000, 32_768))
  for n in 0..40 { volume.create("{n}", List.filled(n * 500, u8(n))) }
  volume = Volume.mount(volume.image())
  for n in 0..40 { expect volume.read("{n}") == List.filled(n * 500, u8(n)) }
}

test "an image that's cut short or has a changed byte is refused" {
  image = model.empty_volume().image()
  for at in 0..image.size {
    if at >= 32 and at % 64 != 0 { continue }
    var changed = copy image
    changed[at] ^= 1
    expect Volume.mount(changed) fails Damaged { .. }
    expect Volume.mount(image[..at]) fails Damaged { .. }
  }
}

test "nothing of a removed file's contents stays on the disk" {
  var volume = Volume(512)
  for name in ["a", "b", "c"] { volume.create(name, "{name} secret".repeat(300)) }
  volume.remove("b")
  expect volume.image().contains("a secret") and not volume.image().contains("b secret")
}
