// Large volumes of debaters' cards, and what the scripts need to measure them.
import livefolders { Kind, Value, Volume }
import random { Rng }
import unix { Process }
import ./checks { Wrong }

pub const card_count = 200_000
pub const motion_count = 200

pub fn card(n: Int) -> Text { "evidence/card {n}.txt" }

// Returns the number that the script was given, if any.
pub fn count_argument(counted: Str) -> Int? {
  [given] = Env.args() else return none
  given.to_int() else fail Wrong { what: "expected a number of {counted}" }
}

// Scripts run side by side, so they go by their own processor time and not by the clock.
pub fn time_used() -> Duration {
  :ok(user, system, _) = Process.resource_usage() else fail Wrong { what: "can't measure time" }
  1us * (user + system)
}

// Declares the attributes in this order, and indexes all but the `unindexed` ones.
pub fn empty(attributes: [(Str, Kind)], unindexed: [Str] = []) -> Volume {
  var volume = Volume()
  for (name, kind) in attributes { volume.declare(name, kind) }
  for (name, _) in attributes {
    if not unindexed.has(name) { volume.add_index(name) }
  }

  volume
}

pub type Labels = List<(Str, Value)>

// Creates the cards from 0 up to the count, each with the contents and labels that `make` gives it.
pub fn fill(edit volume: Volume, count: Int, make: fn(Int) -> (List<u8>, Labels)) {
  for n in 0..count {
    (contents, labels) = make(n)
    volume.create(card(n), contents, labels)
  }
}

pub fn random_topic(edit rng: Rng) -> Value { :text("motion {rng.below(motion_count)}") }

pub fn random_side(edit rng: Rng) -> Value {
  :text(if rng.chance(0.5) { "for" } else { "against" })
}

pub fn random_year(edit rng: Rng) -> Value { :int(2000 + rng.below(28)) }

pub fn random_labels(edit rng: Rng) -> Labels {
  [
    ("topic", random_topic(edit rng)),
    ("side", random_side(edit rng)),
    ("year", random_year(edit rng)),
    ("strength", :real(rng.float())),
  ]
}

// The volume that most scripts use. Every attribute but `size` is indexed, and no card has been
// reviewed.
pub fn new() -> Volume {
  var volume = empty([
    ("topic", :text),
    ("side", :text),
    ("year", :int),
    ("strength", :real),
    ("reviewed", :flag),
  ])
  var rng = random.new(1)
  fill(edit volume, card_count, _ => ([], random_labels(edit rng)))
  volume
}
