// Checks how much memory ranked folders keep on a large volume, and prints it.
import livefolders { Volume }
import unix { Process }
import ./library { Wrong }

fn peak_megabytes() -> Int {
  :ok(_, _, bytes) = Process.resource_usage() else fail Wrong { what: "can't measure memory" }
  bytes / 1_000_000
}

// Every size is 0, so each folder has the ten oldest cards that aren't on its motion.
fn save_top_tens(edit volume: Volume) {
  for n in 0..library.motion_count {
    condition = "topic != \"motion {n}\""
    volume.save_folder("{n}", livefolders.parse("{condition} order by size desc limit 10"))
    if volume.list("{n}").files != volume.find(livefolders.parse("{condition} limit 10")).files {
      fail Wrong { what: "the folder {n} has the wrong cards" }
    }

    if peak_megabytes() >= 200 { fail Wrong { what: "{n + 1} top tens took 200 MB" } }
  }

  Console.print("With {library.motion_count} top tens, the program took {peak_megabytes()} MB")
}

fn main() {
  var volume = library.new()
  save_top_tens(edit volume)
}
