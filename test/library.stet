// A large volume for the scripts to share.
import livefolders { Volume }
import random
import unix { Process }

pub const card_count = 200_000
const motion_count = 200

pub data Wrong { what: Text }

pub Wrong is Shown {
  fn text(self) -> Text { @what }
}

pub fn card(n: Int) -> Text { "evidence/card {n}.txt" }

// Scripts run side by side, so they go by their own processor time and not by the clock.
pub fn time_used() -> Duration {
  :ok(user, system, _) = Process.resource_usage() else fail Wrong { what: "can't measure time" }
  1us * (user + system)
}

// Every attribute but `size` is indexed, and no card has been reviewed.
pub fn new() -> Volume {
  var volume = Volume(), rng = random.new(1)
  for attribute in ["topic", "side"] { volume.declare(attribute, :text) }
  volume.declare("year", :int)
  volume.declare("strength", :real)
  volume.declare("reviewed", :flag)
  for attribute in ["topic", "side", "year", "strength", "reviewed"] { volume.add_index(attribute) }
  for n in 0..card_count {
    volume.create(card(n), "", [
      ("topic", :text("motion {rng.below(motion_count)}")),
      ("side", :text(if rng.chance(0.5) { "for" } else { "against" })),
      ("year", :int(2000 + rng.below(28))),
      ("strength", :real(rng.float())),
    ])
  }

  volume
}
