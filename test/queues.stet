// Works through folders that have a limit, always dealing with the first card, and times it.
import livefolders { Volume }
import random
import ./checks { Wrong, expect_told }
import ./library { card, time_used }

type Deal = remove | review | rename

fn deal(edit volume: Volume, how: Deal, name: Str) {
  match how {
    :remove => volume.remove(name)
    :review => volume.set(name, "reviewed", :flag(true))
    :rename => volume.rename(name, "done/{name.cut('/').1 else name}")
  }
}

// Deals with the first few matches, if there are that many. Each has to leave the folder and let in
// the next, in the order that a scan gave at the start.
fn work_through(edit volume: Volume, ranking: Str, limit: Int, how: Deal, most: Int) {
  names = volume.scan(livefolders.parse(ranking)).files.map(entry => entry.name)
  text = "{ranking} limit {limit}"
  volume.save_folder("next", livefolders.parse(text))
  _ = volume.take_notices()
  count = min(most, names.size)
  start = time_used()
  for done, name in names[..count] {
    deal(edit volume, how, name)
    if (count - 1 - done) % 100 == 0 and time_used() - start > 5s {
      fail Wrong { what: "{text} took five seconds for {done} of {count} edits" }
    }
  }

  Console.print("{text}\n  {count} edits ({how.name}) in {time_used() - start}")
  var expected = List<Text>()
  for done, name in names[..count] {
    expected.push("{name} left")
    if names.get(done + limit) is some(next) { expected.push("{next} entered") }
  }

  expect_told(edit volume, expected.join(", "))
  if volume.list("next").files.map(entry => entry.name) != names[count..].first_items(limit) {
    fail Wrong { what: "{text} ends with the wrong cards" }
  }
}

fn empty_the_inbox(limit: Int) {
  var volume = Volume()
  for n in 0..library.card_count { volume.create("inbox/card {n}") }
  work_through(edit volume, `name starts_with "inbox/"`, limit, :rename, library.card_count)
  volume.rename("done/card 7", "inbox/card 7")
  expect_told(edit volume, "inbox/card 7 entered")
}

fn review_the_oldest(take volume: Volume, limit: Int) {
  work_through(edit volume, "not has reviewed", limit, :review, 100_000)
  last = card(100_000 + limit - 1)
  volume.unset(card(5), "reviewed")
  expect_told(edit volume, "{last} left, {card(5)} entered")
  deal(edit volume, :review, card(5))
  expect_told(edit volume, "{card(5)} left, {last} entered")
}

fn work_on_a_copy(volume: Volume, ranking: Str, limit: Int, how: Deal, most: Int) {
  var worked = copy volume
  work_through(edit worked, ranking, limit, how, most)
}

// However many of its first cards have gone, an index that can tell them from the rest keeps a top
// ten cheap to find.
fn find_after_removals(take volume: Volume, ranking: Str) {
  names = volume.scan(livefolders.parse(ranking)).files.map(entry => entry.name)
  var removed = 0
  for goal in [30, 100, 300, 600, 1000, 2000, 5000] {
    for name in names[removed..goal] { volume.remove(name) }
    removed = goal
    label = "{ranking} limit 10, after {removed} removals"
    checks.ask(volume, "{ranking} limit 10", max_percent: 25, label: label)
  }
}

// Some of each delivery land among the cards that have been dealt with, and push out the spares. So
// the folder has to cross those cards again, once for each delivery.
fn work_through_deliveries(take volume: Volume, limit: Int) {
  volume.save_folder(
    "next",
    livefolders.parse("not has reviewed order by strength desc limit {limit}"),
  )
  var rng = random.new(4), held = List<Text>()
  start = time_used()
  for delivery in 0..50 {
    for n in 0..100 {
      volume.create("new {delivery} {n}", "", [("strength", :real(rng.float()))])
    }

    for _ in 0..200 {
      for notice in volume.take_notices() {
        if notice.crossing == :entered {
          held.push(notice.name)
        } else {
          held.retain(name => name != notice.name)
        }
      }

      deal(edit volume, :review, held[0])
    }

    if time_used() - start > 5s {
      fail Wrong { what: "{delivery + 1} deliveries took five seconds" }
    }
  }

  Console.print(
    "50 deliveries, with a limit of {limit}\n  10000 edits (review) in {time_used() - start}"
  )
}

// Between them they have every kind of plan, and every width from one card in 200 to nearly all.
const conditions: List<Text> = [
  `side = "against"`,
  `topic = "motion 7"`,
  `year >= 2010`,
  `strength >= 0.98`,
  `name starts_with "evidence/card 1"`,
  `name contains "7"`,
  `not side = "for"`,
  `size = 0`,
  `side = "against" and year >= 2014`,
  `year >= 2014 and strength < 0.5`,
  `(topic = "motion 1" or topic = "motion 2" or year > 2020)`,
]

// These have no ties, long runs of them, and a first attribute that every card lacks.
const indexed_orders: List<Text> = [
  " order by strength desc",
  " order by strength",
  " order by name desc",
  " order by topic",
  " order by year desc",
  " order by year desc, strength desc",
  " order by reviewed, side, strength",
]

// A card that's removed is out of the way, but one that's reviewed stays among the candidates.
fn work_through_all_sorts(volume: Volume, orders: [Text]) {
  var rng = random.new(3)
  for condition in conditions {
    for how in [Deal.remove, :review] {
      order = orders[rng.below(orders.size)]
      ranking = "{condition}{if how == :review { " and not has reviewed" } else { "" }}{order}"
      work_on_a_copy(volume, ranking, [1, 1, 3, 10][rng.below(4)], how, 20_000)
    }
  }
}

fn main() {
  volume = library.new()
  strongest_against = `side = "against" order by strength desc`
  for ranking in [
    strongest_against,
    `side = "for" order by strength`,
    `side = "against" order by name desc`,
    `year >= 2020 order by strength desc`,
  ] {
    find_after_removals(copy volume, ranking)
  }

  work_through_all_sorts(volume, [""])
  work_through_all_sorts(volume, indexed_orders)
  for limit in [1, 10] {
    work_on_a_copy(volume, strongest_against, limit, :remove, 20_000)
    work_on_a_copy(volume, "not has reviewed order by strength desc", limit, :review, 20_000)
    work_through_deliveries(copy volume, limit)
    empty_the_inbox(limit)
    review_the_oldest(copy volume, limit)
    work_on_a_copy(volume, "year >= 2010", limit, :remove, 100_000)
  }
}
