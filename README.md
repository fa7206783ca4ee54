# livefolders
A file system whose folders are questions. Files have typed attributes, and a folder is a saved query that always lists the files that match, with a notice whenever one enters or leaves. Everything is kept on simulated blocks, with a B+ tree for each indexed attribute.

Add it to a program with `stet add PATH/TO/livefolders you/livefolders`, and then:

```stet
import you/livefolders { Volume }

fn main() {
  var volume = Volume()
  volume.declare("side", :text)
  volume.declare("year", :int)
  volume.add_index("year")
  volume.save_folder("recent against", livefolders.parse(`side = "against" and year >= 2024`))

  volume.create("costs", "It ran over budget.", [("side", :text("against")), ("year", :int(2019))])
  volume.set("costs", "year", :int(2026))
  for notice in volume.take_notices() {
    Console.print("{notice.name} {notice.crossing.name} {notice.folder}")  // costs entered recent against
  }

  for entry in volume.list("recent against").files { Console.print(entry.name) }  // costs
}
```

demo/main.stet is a longer example. Build and run it with `stet build demo/main.stet -o tmp/demo && tmp/demo`.

## Calls
| Call | What it does |
|-|-|
| `Volume(block_size = 4096)` | Makes an empty volume, which grows as needed. A block is 512 to 32,768 bytes. |
| `declare(attribute, kind)`, `attributes()` | Declares an attribute as `:text`, `:int`, `:real` or `:flag`, and lists them. Every file also has `name` and `size`. |
| `remove_attribute(attribute)` | Takes an attribute off every file, drops its index and leaves it undeclared, with no notices. Declaring the name again makes a new attribute, of any kind, that no file has. It's refused for `name` and `size`, and with `:used_by_folder(attribute, folder)` while a folder's condition or order names it, so change or remove that folder first. |
| `create(name, contents, attributes)`, `rename(name, new_name)`, `remove(name)` | Makes, renames and removes a file. |
| `write(name, contents)`, `append(name, more)`, `read(name, start = 0, limit = none)` | Changes and reads its contents. |
| `set(name, attribute, value)`, `unset(name, attribute)`, `update(name, attributes)` | Changes its attributes. `update` changes several as one edit. |
| `file(name)`, `file_by_id(id)` | Returns its id, name, size and attributes, or none. |
| `add_index(attribute)`, `drop_index(attribute)` | Changes what queries cost, and never what they find. Names are always indexed. |
| `find(query)`, `scan(query)` | Returns the matching files, in the query's order or else oldest first, and the blocks and indexes that were read. `scan` uses no index. |
| `save_folder(name, query)`, `list(name)`, `remove_folder(name)`, `folders()` | Saves or changes a folder, lists its files as `find` does, removes it, and lists the folders with their queries, including any order and limit. |
| `take_notices()` | Returns the notices since the last call. They pile up in memory until you take them. |
| `image()`, `Volume.mount(image)` | Copies out the blocks, and opens a volume from such a copy. A damaged one fails with `Damaged`. |
| `file_count()`, `block_count()` | Says how large the volume is. |

A call that's refused fails with a `Problem`, and changes nothing.

**An image may keep a removed name,** or an indexed value that no file has any more. Don't hand out an image of a volume that once held a secret one.

## Queries
    topic = "nuclear" and (strength > 0.8 or cited = true) and not has retracted
    name starts_with "cases/" and notes contains "the \"real\" cost" and size < 1000

The comparisons are `=`, `!=`, `<`, `<=`, `>` and `>=`. `not` binds tightest, then `and`, then `or`. A condition on an attribute that a file lacks is false, so `year != 2020` leaves out a file with no year, and `not year = 2020` takes it in. To put someone else's text in a query, build the `Query` itself, as in `:all_of([:compare("topic", :equal, :text(typed)), :has("year")])`.

A query's conditions on one attribute count as one, however they're joined, as in `side != "for" and side != "against"`. It counts each indexed condition's files, starts from the one with the fewest, and reads other indexes where that's likely to save blocks. A list of values costs up to about three blocks for each. It scans if no index rules anything out, as with a bare `not`, or an `or` with a side that has no index. A query that matches much of the volume may read somewhat more than a scan. An `or` of `and`s stays within two scans, however many sides it has: beyond some 200 conditions on 200,000 files, each side keeps just one for the planner, and those on one attribute are read together.

## Ranked folders
Any query can end with an order, a limit or both. This folder holds the ten strongest cards against a motion:

```stet
volume.save_folder("best against", livefolders.parse(
  `topic = "nuclear" and side = "against" order by strength desc, year desc limit 10`
))
```

Without text, that's `:ranked(condition, [("strength", :descending), ("year", :descending)], 10)`, where the order may be `[]` and the limit may be `none`. It has to be the whole query, and not a part of one.

Each attribute is `asc` unless it says `desc`, and `name` and `size` count. A file that lacks the attribute comes last in either direction. Ties go to the next attribute, and in the end to the oldest file, so a limit with no order keeps the oldest.

A folder with a limit holds only the files that it lists. If an eleventh card becomes the strongest, you're told that the tenth left and then that the new one entered. Moving up or down inside the folder gives no notice.

These were measured on 200,000 files with an index on each attribute, by `stet build test/ranked.stet -o tmp/ranked && tmp/ranked`. Half the files are against, 40,000 share the newest year, and a scan reads 3,994 blocks.

| Query | Blocks read | Time |
|-|-:|-:|
| `side = "against" order by strength desc limit 10` | 93 | 0.15 ms |
| `side = "against" order by strength limit 10` | 91 | 0.2 ms |
| `side = "against" order by year desc limit 10` | 50 | 0.1 ms |
| `has author order by strength desc limit 10`, where 35 files have one | 59 | 0.1 ms |
| The folder above, for a motion with about 2,500 cards against | 130 | 0.3 ms |
| `side = "against" order by strength desc`, which sorts every match | 4,340 | 170 ms |

With a top ten for each of 200 motions, a random edit to strength takes about 7 µs, against 6 to 7 µs with those folders unranked. A folder with a limit keeps the records of up to three times that many files in memory, and searches again on `mount`, or when one of its own files leaves or drops behind its last one and the spare ones are used up. A very large limit slows edits: they took 30 µs with a limit of 20,000.

**A folder with a limit works as a queue.** When it needs more files, it goes on from the last one that it has, and not from the top. Take the next card from the notices, since `list` runs the whole query, past all the cards that you've dealt with. These are from test/queues.stet, on 200,000 files:

| Folder | Dealing with its first file | Time |
|-|-|-:|
| `side = "against" order by strength desc limit 10` | 20,000 removals | 0.3 s |
| `not has reviewed order by strength desc limit 10` | Setting `reviewed` on 20,000 | 0.15 s |
| `name starts_with "inbox/" limit 1` | 200,000 renames | 1.1 s |
| `not has reviewed limit 1` | Setting `reviewed` on 100,000 | 0.4 s |
| `year >= 2010 limit 1` | 100,000 removals | 0.8 s |

After 1,000 of those removals, finding the first query reads about 790 blocks, which is a fifth of a scan.

**These ranked queries still read every match,** and sort them:
- One with an order and no limit, and any `scan`.
- One whose order starts with an attribute that has no index. If a later one has none, it reads every match that ties on those before it, and likewise for texts that are too long for an index to order.
- One with few matches, up to a few hundred, or whose limit is a large share of a scan's blocks, such as 5,000 here. Reading them all then costs little more than following the order.
- One whose matches turn out to be rare or far down the order, which the indexes' counts didn't show. If the condition's indexes can tell the matches from the rest, it reads those once and skips down the order. Otherwise it follows the order for a while and then gives up, so `name contains "77777" order by strength desc limit 10` read about 5,750 blocks.

## Speed
Measured on one core with a million files of 400 bytes and five indexes, by `stet build test/scale.stet -o tmp/scale && tmp/scale 1000000`. The volume has 149,606 blocks, and a full scan reads 20,096 of them in about 50 ms.

| Job | Files found | Blocks read | Time |
|-|-:|-:|-:|
| `topic = "motion 7" and side = "against" and year >= 2024` | 329 | 1,341 | 6 ms |
| `strength >= 0.999` | 1,028 | 1,110 | 2 ms |
| `name = "evidence/card 77.txt"` | 1 | 13 | 0.02 ms |
| Create a file | | | 5 µs |
| Set an attribute, with 1,000 folders | | | 20 µs |
| Save and mount the volume, which checks all of it | | | 6 s |

Removing an attribute reads every file's attributes once, and holds the records that change in memory until it has written them. On 200,000 files with about 600 bytes of attributes each and 200 top tens, it takes about 0.5 s, and on a million about 2 s (test/removal.stet).

An edit skips the folders that ask for an exact value that the file doesn't have. A folder with no such value, such as `year >= 2024`, is tested on every edit.

On a large volume, an indexed query for one file in a thousand, or a top ten whose order is indexed, reads at most a tenth of a scan's blocks. **These are the limits on that, and on the speed of edits:**
- A query may miss the tenth if files have very few attributes, since a scan of them is short.
- So may a top ten whose matches lie far down its order, and any query that only a mix of attributes makes selective.
- Edits may be slow with a huge limit, or when they take files out of a folder whose order has no index.

## What's proved, and what's tested
In short, answering a query from the stored blocks is proved, and so is most of working out notices. Writing to the blocks, and reading back a single file, are mostly only tested, so no proof goes all the way from a write to the next read. The proofs are about calls that return: they don't rule out a panic, and indexing and arithmetic are checked at run time.

A file's *record* holds its name, size and attributes. A volume is *consistent* if the trees of its records and indexes are in order and rightly counted, and each index lists every file that has its attribute. A volume that `mount` accepts is proved to be consistent. **That a new volume is, and that edits and removing an attribute keep it so, is only tested,** by mounting its image after every random edit. The rules below on queries, notices and removing an attribute assume a consistent volume. They also assume that each record is well formed, with only declared attributes and values of their kinds, which is only tested too.

Proved of queries:
- `find`, `scan` and `list` give exactly the stored files that the query is true of, under their own names and in order of id. With an order or a limit, they give exactly the first of those files in that order, up to the limit. So `find` agrees with `scan`, whichever indexes there are. What a condition and an order mean is written out in queries/query.stet. A search with a limit also rests on a check at run time, that an index gives one value's ids in order.
- The plan for an `and` starts from a part with no more files than any of its indexed conditions on one attribute has. A query that's loosened for the planner keeps those conditions. That a query follows its plan and doesn't scan, that its conditions on one attribute are joined, and the counts for an `or` of several attributes, are only tested.
- Choosing a plan and gathering its candidates always ends, though a check at run time panics if a step down a tree doesn't reach the next level. That a search with a limit ends is only tested.

Proved of notices:
- Saving, changing or removing a folder gives one notice for each file that it loses and then for each that it gains, each in order of id, and no others. That includes changing its order or limit.
- An edit gives one notice for each folder without a limit that the file enters or leaves, in order of the folders' names, and none for the other such folders. That goes by the file's records before and after. That an edit starts from the stored record, and builds the new one that was asked for, is only tested.
- No call changes more than one file's record, apart from `remove_attribute`. Only an edit, or saving or removing a folder, gives notices.
- **An edit's notices for a folder with a limit are only partly proved.** Such a folder keeps a shortlist of its first files in memory. Given a right shortlist, with a spare file if the edit needs one, it's proved to name just the file that leaves and the one that enters, and to be right afterwards. Refilling an empty or a right one is proved to leave it right, with a spare file or every match. That each edit hands it the right records, and that each edit, save and `mount` updates or refills every shortlist that needs it, is only tested. `list` doesn't use the shortlist.

Proved of removing an attribute:
- It gives no notices and removes no file. The other attributes keep their order, their kinds and which index they have, and the folders keep their names and what their queries mean.
- It writes a new record for every file that needs one, with the same name, size and other values. That record has no value for the attribute, even if its name is then declared again. That those records and the shorter list of attributes reach the blocks and later images, and that contents, other indexes and shortlists stay right, is only tested.
- It's refused for `name`, `size`, an undeclared attribute, and one that a folder's condition depends on. That it's refused for one in a folder's order, and isn't for one that no folder names, is only tested.

Proved of every call on a volume:
- A call that's refused changes nothing.

Proved of the storage, a layer at a time:
- A value reads back from its stored form, and a record gives back the value that was last set for each attribute.
- A well-formed page holds the right cells after each insert, overwrite and removal.
- Allocating, freeing or copying a block leaves the others alone, apart from the header. The image of a disk whose header is intact loads, with the same blocks.
- In a tree that's in order and rightly counted, lookups, counts and cursors are right, and a table's whole rows are put together from their pieces. An index offers every file that it lists in a range, however long the value.

Only tested, besides what's said above:
- Finding a file by its name, what `file` and `file_by_id` return, and reading and writing contents.
- Reading a query from text, which other calls are refused, and every cost in blocks, time or memory.
- That ids rise with each new file, so that the order of id is oldest first.
- That declaring an attribute, or adding or dropping an index, leaves the files and the meaning of folders alone.
- Putting into and removing from trees, tables and indexes, with their splits and merges, and that no block in use is handed out again.
- Saving the attributes and folders, rebuilding them on `mount`, and that `mount` accepts every real image.

The tests make random edits to a volume and to a plain list of files (tests/model.tests), and compare their files, answers and notices as indexes come and go and images are mounted. Others cover plans that read several indexes, every kind of refused call, deep B+ trees against a map, the query syntax and forged images. The block counts of selective queries are checked on new volumes, with long lists of values, and after heavy editing, shrinking and removal (tests/selective.tests and test/scale.stet). Ranked queries and folders are in the random tests too, with their own cases in tests/ranked.tests and their costs in test/ranked.stet, and an image from before them is kept and mounted. The same goes for removing attributes, in tests/attributes.tests and test/removal.stet. Four more scripts check the costs of working through folders (test/queues.stet), edits that move nothing (test/quiet.stet), folders' memory (test/memory.stet, which slow/memory.sh runs at full size) and wide `or`s (test/wide.stet).

## Layout
livefolders.stet and its parts (questions, ranked, folders, image) are the interface. storage/ has the blocks, trees and tables, files/ has values, records and indexes, and queries/ has the parser, the planner, orders and the notices. The longer lemmas are in the folders named proofs/.
