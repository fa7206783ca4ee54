# livefolders
A file system whose folders are questions. Files have typed attributes, and a folder is a saved query that always lists the files that match, with a notice whenever one enters or leaves. Everything is kept on simulated blocks, with a B+ tree for each indexed attribute.

Add it to a program with `stet add PATH/TO/livefolders you/livefolders`, and then:

```stet
import you/livefolders { Volume }

fn main() {
  var volume = Volume()
  volume.declare("side", :text)
  volume.declare("year", :int)
  volume.add_index("year")
  volume.save_folder("recent against", livefolders.parse(`side = "against" and year >= 2024`))

  volume.create("costs", "It ran over budget.", [("side", :text("against")), ("year", :int(2019))])
  volume.set("costs", "year", :int(2026))
  for notice in volume.take_notices() {
    Console.print("{notice.name} {notice.crossing.name} {notice.folder}")  // costs entered recent against
  }

  for entry in volume.list("recent against").files { Console.print(entry.name) }  // costs
}
```

demo/main.stet is a longer example. Build and run it with `stet build demo/main.stet -o tmp/demo && tmp/demo`.

## Calls
| Call | What it does |
|-|-|
| `Volume(block_size = 4096)` | Makes an empty volume, which grows as needed. A block is 512 to 32,768 bytes. |
| `declare(attribute, kind)`, `attributes()` | Declares an attribute as `:text`, `:int`, `:real` or `:flag`, and lists them. Every file also has `name` and `size`. |
| `create(name, contents, attributes)`, `rename(name, new_name)`, `remove(name)` | Makes, renames and removes a file. |
| `write(name, contents)`, `append(name, more)`, `read(name, start = 0, limit = none)` | Changes and reads its contents. |
| `set(name, attribute, value)`, `unset(name, attribute)`, `update(name, attributes)` | Changes its attributes. `update` changes several as one edit. |
| `file(name)`, `file_by_id(id)` | Returns its id, name, size and attributes, or none. |
| `add_index(attribute)`, `drop_index(attribute)` | Changes what queries cost, and never what they find. Names are always indexed. |
| `find(query)`, `scan(query)` | Returns the matching files, oldest first, and the blocks and indexes that were read. `scan` uses no index. |
| `save_folder(name, query)`, `list(name)`, `remove_folder(name)`, `folders()` | Saves or changes a folder, lists its files as `find` does, removes it, and lists the folders. |
| `take_notices()` | Returns the notices since the last call. They pile up in memory until you take them. |
| `image()`, `Volume.mount(image)` | Copies out the blocks, and opens a volume from such a copy. A damaged one fails with `Damaged`. |
| `file_count()`, `block_count()` | Says how large the volume is. |

A call that's refused fails with a `Problem`, and changes nothing.

## Queries
    topic = "nuclear" and (strength > 0.8 or cited = true) and not has retracted
    name starts_with "cases/" and notes contains "the \"real\" cost" and size < 1000

The comparisons are `=`, `!=`, `<`, `<=`, `>` and `>=`. `not` binds tightest, then `and`, then `or`. A condition on an attribute that a file lacks is false, so `year != 2020` leaves out a file with no year, and `not year = 2020` takes it in. To put someone else's text in a query, build the `Query` itself, as in `:all_of([:compare("topic", :equal, :text(typed)), :has("year")])`.

A query counts each indexed condition's files, starts from the one with the fewest, and reads other indexes where that's likely to save blocks. It scans if no index rules anything out, as with a bare `not`, or an `or` with a side that has no index.

## Speed
Measured on one core with a million files of 400 bytes and five indexes, by `stet build test/scale.stet -o tmp/scale && tmp/scale 1000000`. The volume has 149,606 blocks, and a full scan reads 20,096 of them in about 50 ms.

| Job | Files found | Blocks read | Time |
|-|-:|-:|-:|
| `topic = "motion 7" and side = "against" and year >= 2024` | 329 | 1,345 | 6 ms |
| `strength >= 0.999` | 1,028 | 1,111 | 2 ms |
| `name = "evidence/card 77.txt"` | 1 | 17 | 0.02 ms |
| Create a file | | | 5 µs |
| Set an attribute, with 1,000 folders | | | 20 µs |
| Save and mount the volume, which checks all of it | | | 6 s |

An edit skips the folders that ask for an exact value that the file doesn't have. A folder with no such value, such as `year >= 2024`, is tested on every edit.

## What's proved, and what's tested
Proved:
- No notice of an edit is false. Given the file's attributes before and after, each notice is for a folder whose filter changed its answer, in the direction that the notice says. That none is missed or repeated is only tested.
- The byte ranges behind the comparisons hold exactly the stored values that they should, and joining two bounds on an attribute loses and adds none. Turning values into bytes, and queries into those ranges, is only tested.

Tested, by making random edits to a volume and to a plain list of files (tests/model.tests):
- Folders and queries list what the plain list does, whichever indexes are added or dropped on the way.
- After each edit, the notices are exactly the differences between the old and new listings.
- Files, indexes and folders survive an image.

Also tested: the block counts of selective queries, refused calls, the B+ tree against a map, the query syntax, and forged images. No part of the storage is proved. Its indexing and arithmetic are checked at run time, and `mount` checks the structure of every block.

## Layout
livefolders.stet and its parts (questions, folders, image) are the interface. storage/ has the blocks, trees and tables, files/ has values, records and indexes, and queries/ has the parser, the planner and the notices.
