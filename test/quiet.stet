// Times edits that move nothing into or out of a folder whose order has no index.
import livefolders { Volume }
import random
import ./checks { Wrong, expect_told }
import ./library { card, time_used }

const edit_count = 2000

fn check_time(job: Str, start: Duration) {
  if time_used() - start >= 1s { fail Wrong { what: "{job} took over a second" } }
}

fn edit_two_spares(take volume: Volume) {
  for n in 0..3 { volume.write(card(n), "x".repeat(100 - n)) }
  volume.save_folder("top", livefolders.parse("has name order by size desc limit 1"))
  _ = volume.take_notices()
  start = time_used()
  for n in 0..edit_count {
    volume.set(card(2 - n % 2), "strength", :real(F64(n) / F64(edit_count)))
    check_time("setting strengths", start)
  }

  Console.print("Setting {edit_count} strengths took {time_used() - start}")
  expect_told(edit volume, "")
  if volume.list("top").files.map(entry => entry.name) != [card(0)] {
    fail Wrong { what: "the folder has changed" }
  }

  volume.write(card(2), "x".repeat(101))
  expect_told(edit volume, "{card(0)} left, {card(2)} entered")
}

// The first three leave a card where it is in the order.
type Edit = relabel | rename | rewrite | shrink | remove

// Edits the cards in the folder and just behind it. Those that are in it keep their places.
fn edit_near_the_top(take volume: Volume, limit: Int, edits: [Edit]) {
  var rng = random.new(limit), ranking = List.filled_by(2 * edit_count, n => card(n))
  for n, name in ranking { volume.write(name, "x".repeat(ranking.size - n)) }
  volume.save_folder("top", livefolders.parse("has name order by size desc limit {limit}"))
  _ = volume.take_notices()
  job = "{edits} with a limit of {limit}"
  start = time_used()
  for n in 0..edit_count {
    kind = edits[rng.below(edits.size)]
    at = if kind is :shrink | :remove { limit + rng.below(limit) } else { rng.below(3 * limit) }
    match kind {
      :relabel => volume.set(ranking[at], "strength", :real(rng.float()))
      :rename => volume.rename(replace(edit ranking[at], "renamed {n}"), "renamed {n}")
      :rewrite => volume.write(ranking[at], volume.read(ranking[at]).reversed())
      :shrink => volume.write(ranking.remove(at), "")
      :remove => volume.remove(ranking.remove(at))
    }

    check_time(job, start)
  }

  Console.print("{job} took {time_used() - start}")
  expect_told(edit volume, "")
  volume.remove(ranking[0])
  expect_told(edit volume, "{ranking[0]} left, {ranking[limit]} entered")
}

fn main() {
  volume = library.new()
  for limit in [1, 2, 10] {
    for kind in Edit.all { edit_near_the_top(copy volume, limit, [kind]) }
    edit_near_the_top(copy volume, limit, Edit.all)
  }

  edit_two_spares(volume)
}
