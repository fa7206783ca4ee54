// Times edits that move nothing into or out of a folder whose order has no index.
import livefolders { Volume }
import ./library { Wrong, card }

const edit_count = 2000

fn told(edit volume: Volume) -> List<Text> {
  volume.take_notices().map(notice => "{notice.name} {notice.crossing.name}")
}

fn check_time(job: Str, start: MonotonicTime) {
  if Clock.monotonic() - start >= 1s { fail Wrong { what: "{job} took over a second" } }
}

fn edit_two_spares(take volume: Volume) {
  for n in 0..3 { volume.write(card(n), "x".repeat(100 - n)) }
  volume.save_folder("top", livefolders.parse("has name order by size desc limit 1"))
  _ = volume.take_notices()
  start = Clock.monotonic()
  for n in 0..edit_count {
    volume.set(card(2 - n % 2), "strength", :real(F64(n) / F64(edit_count)))
    check_time("setting strengths", start)
  }

  Console.print("Setting {edit_count} strengths took {Clock.monotonic() - start}")
  if told(edit volume).size > 0 or volume.list("top").files.map(entry => entry.name) != [card(0)] {
    fail Wrong { what: "the folder has changed" }
  }

  volume.write(card(2), "x".repeat(101))
  if told(edit volume) != ["{card(0)} left", "{card(2)} entered"] {
    fail Wrong { what: "the largest card didn't take the place" }
  }
}

fn main() {
  volume = library.new()
  edit_two_spares(volume)
}
