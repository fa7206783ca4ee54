// Works out which folders an edit moves a file into or out of.
//
// Nothing stores a folder's members, so there's no list that could go stale. An edit tests the
// file's old and new records with the same filter that lists the folder.
import ../files/record { Record }
import ./filter { Filter }
import ./query { Query }

pub type Crossing = entered | left

// `name` is the one that the file had while it was in the folder.
pub data Notice { folder: Text, crossing: Crossing, id: Int, name: Text }

pub data Folder { question: Query, wanted: Filter }

// A file that doesn't exist has no record, and is in no folder.
fn Folder.lists(self, file: Record?) -> Bool { file is some(found) and @wanted.matches(found) }

// Returns the notices for one edit of one file.
pub fn notices(
  folders: Map<Text, Folder>,
  id: Int,
  before: Record?,
  after: Record?,
) -> List<Notice> {
  var found = List<Notice>()
  for name, folder in folders {
    was_in = folder.lists(before)
    if was_in == folder.lists(after) { continue }
    file = (if was_in { before } else { after }) else panic("it's listed, so it exists")
    found.push(Notice {
      folder: name,
      crossing: if was_in { :left } else { :entered },
      id,
      name: file.name(),
    })
  }

  found
}
