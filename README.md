# livefolders
A file system whose folders are questions. Files have typed attributes, and a folder is a saved query that always lists the files that match, with a notice whenever one enters or leaves. Everything is kept on simulated blocks, with a B+ tree for each indexed attribute.

Add it to a program with `stet add PATH/TO/livefolders you/livefolders`, and then:

```stet
import you/livefolders { Volume }

fn main() {
  var volume = Volume()
  volume.declare("side", :text)
  volume.declare("year", :int)
  volume.add_index("year")
  volume.save_folder("recent against", livefolders.parse(`side = "against" and year >= 2024`))

  volume.create("costs", "It ran over budget.", [("side", :text("against")), ("year", :int(2019))])
  volume.set("costs", "year", :int(2026))
  for notice in volume.take_notices() {
    Console.print("{notice.name} {notice.crossing.name} {notice.folder}")  // costs entered recent against
  }

  for entry in volume.list("recent against").files { Console.print(entry.name) }  // costs
}
```

demo/main.stet is a longer example. Build and run it with `stet build demo/main.stet -o tmp/demo && tmp/demo`.

## Calls
| Call | What it does |
|-|-|
| `Volume(block_size = 4096)` | Makes an empty volume, which grows as needed. A block is 512 to 32,768 bytes. |
| `declare(attribute, kind)`, `attributes()` | Declares an attribute as `:text`, `:int`, `:real` or `:flag`, and lists them. Every file also has `name` and `size`. |
| `create(name, contents, attributes)`, `rename(name, new_name)`, `remove(name)` | Makes, renames and removes a file. |
| `write(name, contents)`, `append(name, more)`, `read(name, start = 0, limit = none)` | Changes and reads its contents. |
| `set(name, attribute, value)`, `unset(name, attribute)`, `update(name, attributes)` | Changes its attributes. `update` changes several as one edit. |
| `file(name)`, `file_by_id(id)` | Returns its id, name, size and attributes, or none. |
| `add_index(attribute)`, `drop_index(attribute)` | Changes what queries cost, and never what they find. Names are always indexed. |
| `find(query)`, `scan(query)` | Returns the matching files, oldest first, and the blocks and indexes that were read. `scan` uses no index. |
| `save_folder(name, query)`, `list(name)`, `remove_folder(name)`, `folders()` | Saves or changes a folder, lists its files as `find` does, removes it, and lists the folders. |
| `take_notices()` | Returns the notices since the last call. They pile up in memory until you take them. |
| `image()`, `Volume.mount(image)` | Copies out the blocks, and opens a volume from such a copy. A damaged one fails with `Damaged`. |
| `file_count()`, `block_count()` | Says how large the volume is. |

A call that's refused fails with a `Problem`, and changes nothing.

## Queries
    topic = "nuclear" and (strength > 0.8 or cited = true) and not has retracted
    name starts_with "cases/" and notes contains "the \"real\" cost" and size < 1000

The comparisons are `=`, `!=`, `<`, `<=`, `>` and `>=`. `not` binds tightest, then `and`, then `or`. A condition on an attribute that a file lacks is false, so `year != 2020` leaves out a file with no year, and `not year = 2020` takes it in. To put someone else's text in a query, build the `Query` itself, as in `:all_of([:compare("topic", :equal, :text(typed)), :has("year")])`.

A query's conditions on one attribute count as one, however they're joined, as in `side != "for" and side != "against"`. It counts each indexed condition's files, starts from the one with the fewest, and reads other indexes where that's likely to save blocks. A list of values costs up to about three blocks for each. It scans if no index rules anything out, as with a bare `not`, or an `or` with a side that has no index. A query that matches much of the volume may read somewhat more than a scan.

## Speed
Measured on one core with a million files of 400 bytes and five indexes, by `stet build test/scale.stet -o tmp/scale && tmp/scale 1000000`. The volume has 149,606 blocks, and a full scan reads 20,096 of them in about 50 ms.

| Job | Files found | Blocks read | Time |
|-|-:|-:|-:|
| `topic = "motion 7" and side = "against" and year >= 2024` | 329 | 1,341 | 6 ms |
| `strength >= 0.999` | 1,028 | 1,110 | 2 ms |
| `name = "evidence/card 77.txt"` | 1 | 13 | 0.02 ms |
| Create a file | | | 5 µs |
| Set an attribute, with 1,000 folders | | | 20 µs |
| Save and mount the volume, which checks all of it | | | 6 s |

An edit skips the folders that ask for an exact value that the file doesn't have. A folder with no such value, such as `year >= 2024`, is tested on every edit.

## What's proved, and what's tested
In short, reading a volume is proved, and most of writing to its trees is only tested. The proofs are about calls that return: they don't rule out a panic, and indexing and arithmetic are checked at run time.

Call a volume *consistent* if the trees of its records and indexes are in order and rightly counted, and each index lists every file that has its attribute. A volume that `mount` accepts is proved to be consistent. **That a new volume is, and that edits keep it so, is only tested,** by mounting its image after every random edit.

Proved of a consistent volume:
- `find`, `scan` and `list` give exactly the stored files that pass the query's filter, in order of id and under their own names. So `find` agrees with `scan`, whichever indexes there are. That ids rise with each new file, and that adding or dropping an index leaves the files alone, are only tested.
- Saving, changing or removing a folder gives one notice for each file that it gains or loses, and no others.

Proved of any volume:
- A query's filter passes just the records whose values the query is true of, as `Query.is_true_of` in queries/query.stet defines it. That covers the order of texts, whole numbers, real numbers and flags. Reading a query from text, which queries are refused, and rebuilding folders on `mount` are only tested.
- A change to a file's record gives one notice for each folder that it enters or leaves, in order of the folders' names, and no others. That includes the folders that an edit skips. No call makes two such changes or stores a record without one, and only the calls on folders give any other notice. That each edit starts from the file's old record, and builds the new one that was asked for, is only tested.
- A call that's refused changes nothing. Which calls are refused, and why, is mostly only tested.
- The plan for an `and` starts from a part with no more files than any of its conditions on one attribute has in that attribute's index, if that index is sound. That a query follows its plan and doesn't scan, that its conditions on one attribute are joined, the counts for an `or` of several attributes, and how many blocks it reads, are only tested.
- Choosing a plan and gathering its candidates always ends. That rests on a check at run time, which panics if a step down a tree doesn't reach the next level.

Proved of the storage, a layer at a time:
- A value reads back from its stored form, and a record gives back the value that was last set for each attribute.
- A well-formed page holds the right cells after each insert, overwrite and removal.
- Allocating, freeing or copying a block leaves the others alone, apart from the header. The image of a disk whose header is intact loads, with the same blocks.
- In a sound tree, lookups, counts and cursors are right, and a table's whole rows are put together from their pieces. An index offers every file that it lists in a range, however long the value.

Only tested: putting into and removing from trees, tables and indexes, with their splits and merges; that no block in use is handed out again; reading and writing files' contents; saving the attributes and folders; and that `mount` accepts every real image. So no proof goes all the way from a write to the next read.

The tests make random edits to a volume and to a plain list of files (tests/model.tests), and compare their files, answers and notices as indexes come and go and images are mounted. Others cover plans that read several indexes, every kind of refused call, deep B+ trees against a map, the query syntax and forged images. The block counts of selective queries are checked on new volumes, with long lists of values, and after heavy editing, shrinking and removal (tests/selective.tests and test/scale.stet).

## Layout
livefolders.stet and its parts (questions, folders, image) are the interface. storage/ has the blocks, trees and tables, files/ has values, records and indexes, and queries/ has the parser, the planner and the notices. The longer lemmas are in the folders named proofs/.
