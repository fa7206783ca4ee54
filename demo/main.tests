import system { FakeLog, FakeStdout }

test "the folder follows the edits, and the index makes it cheap" {
  var stdout = FakeStdout.new()
  code = with Console = edit stdout, Log = FakeLog.new() { main() }
  expect code == 0
  expect stdout.out.utf8_lossy().lines() == [
    "Save the folder",
    "  cost overruns entered",
    "With no index: cost overruns",
    "  read 86 of 173 blocks",
    "With an index of topics: cost overruns",
    "  read 8 of 193 blocks",
    "Update an old card",
    "  waste storage entered",
    "Rename it",
    "  no notice",
    "Remove another",
    "  cost overruns left",
    "From the blocks alone: waste storage, revised",
    "  read 8 of 193 blocks",
  ]
}
