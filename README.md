# livefolders
This is a Stet package for programs that sort many labeled files into groups, and have to keep those groups up to date. It gives you a file system whose folders are questions. You label files with typed attributes, save a query as a folder, and the folder always lists just the files that match. You also get a notice whenever a file enters or leaves.

It was made for debaters, who label their evidence by topic, side, year and strength, and want folders such as "recent evidence against this motion". It would suit an inbox, a review queue or a top ten just as well. A volume lives in memory, on simulated blocks, and you keep it by saving its image.

## Keeping a folder up to date
Add the package to your program with `stet add PATH/TO/livefolders you/livefolders`. This program saves a folder, edits a file so that it belongs there, and hears about it:

```stet
import you/livefolders { Volume }

fn main() {
  var volume = Volume()
  volume.declare("side", :text)
  volume.declare("year", :int)
  volume.add_index("year")
  volume.save_folder("recent against", livefolders.parse(`side = "against" and year >= 2024`))

  volume.create("costs", "It ran over budget.", [("side", :text("against")), ("year", :int(2019))])
  volume.set("costs", "year", :int(2026))
  for notice in volume.take_notices() {
    Console.print("{notice.name} {notice.crossing.name} {notice.folder}")
  }

  for entry in volume.list("recent against").files { Console.print(entry.name) }
}
```

It prints `costs entered recent against`, and then `costs`. There's a longer example in demo/main.stet, which you can run with `stet run demo/main.stet`.

Saving, changing or removing a folder also gives a notice for each file that it gains or loses. A file that stays in a folder gives none, even if it's renamed or moves up or down.

## Calls
| Call | What it does |
|-|-|
| `Volume(block_size = 4096)` | Makes an empty volume, which grows as needed. A block is 512 to 32,768 bytes. |
| `declare(attribute, kind)`, `attributes()` | Declares an attribute as `:text`, `:int`, `:real` or `:flag` before you use it, and lists them. Every file also has `name` and `size`. |
| `remove_attribute(attribute)` | Takes an attribute off every file, drops its index and leaves it undeclared, with no notices. It's refused for `name`, `size`, and one that's undeclared or is in a folder's condition or order. |
| `add_index(attribute)`, `drop_index(attribute)` | Changes what queries cost, and never what they find. Names are always indexed. |
| `create(name, contents, attributes)`, `rename(name, new_name)`, `remove(name)` | Makes, renames and removes a file. There are no directories, but a name may hold slashes. |
| `write(name, contents)`, `append(name, more)`, `read(name, start = 0, limit = none)` | Changes and reads its contents. |
| `set(name, attribute, value)`, `unset(name, attribute)`, `update(name, attributes)` | Changes its attributes. `update` changes several as one edit. |
| `file(name)`, `file_by_id(id)` | Returns its id, name, size and attributes, or none. An id is never used again. |
| `find(query)`, `scan(query)` | Returns the matching files, in the query's order or else oldest first, and the blocks and indexes that were read. `scan` uses no index. |
| `save_folder(name, query)`, `list(name)`, `remove_folder(name)`, `folders()` | Saves or changes a folder, lists its files as `find` does, removes it, and lists the folders with their queries. |
| `take_notices()` | Returns the notices since the last call. They pile up in memory until you take them. |
| `image()`, `Volume.mount(image)` | Copies out the blocks, and opens a volume from such a copy. A damaged one fails with `Damaged`. |
| `file_count()`, `block_count()` | Says how large the volume is. |

A call that's refused fails with a `Problem`, and changes nothing.

An image has everything but the notices, and mounting gives none, so list a folder to learn where it starts. **An image may keep a removed name,** or an indexed value that no file has any more. Don't hand out an image of a volume that once held a secret one.

## Queries
    topic = "nuclear" and (strength > 0.8 or cited = true) and not has retracted
    name starts_with "cases/" and notes contains "the \"real\" cost" and size < 1000
    side = "against" order by strength desc, year desc limit 10

The comparisons are `=`, `!=`, `<`, `<=`, `>` and `>=`. `not` binds tightest, then `and`, then `or`. A condition on an attribute that a file lacks is false, so `year != 2020` leaves out a file with no year, and `not year = 2020` takes it in. Every query needs a condition, and `has name` is true of every file.

An order, a limit or both may follow the whole condition, with the order first. Each attribute is `asc` unless it says `desc`, and a file that lacks it comes last either way. Ties go to the next attribute, and in the end to the oldest file, so a limit with no order keeps the oldest.

A folder with a limit holds only the files that it lists. If an eleventh card becomes the strongest, you're told that the tenth left and then that the new one entered. Such a folder also works as a queue, since dealing with its first file lets the next one in.

To put someone else's text in a query, build the `Query` itself, as in `:all_of([:compare("topic", :equal, :text(typed)), :has("year")])`. An order and a limit are then `:ranked(condition, [("strength", :descending)], 10)`, where the order may be `[]` and the limit may be `none`.

## What it costs
Index the attributes that you ask about or order by. On a large volume with the default blocks, an indexed query for one file in a thousand then reads at most a tenth of the blocks that a scan does, and so does a top ten. The scripts in test/ measured these on 200,000 files, where a scan reads about 4,000 blocks:

| Job | Blocks read | Time |
|-|-:|-:|
| Find one file by its name | 11 | 0.02 ms |
| Find `strength >= 0.999`, which has 226 files | 251 | 0.5 ms |
| Find `side = "against" order by strength desc limit 10` | 93 | 0.15 ms |
| Find that with no limit, which sorts 100,000 files | 4,340 | 140 ms |
| Create a file | | 3 µs |
| Set an attribute, with 1,000 folders or 200 top tens | | 10 µs |
| Remove the first file of a top ten, 20,000 times | | 0.3 s |
| Remove an attribute, which goes through every file | | 0.4 s |
| Save and mount the volume, which checks all of it | | 0.6 s |

Some queries cost more than that tenth:
- A query scans if no index rules anything out, as with an `or` that has a side with no index. So does `not cited = true`, since no index lists the files with no `cited`, while `cited != true` uses the index. `contains` tests every file that has the attribute.
- A query may miss the tenth if only a mix of attributes makes it selective, or if files have so few attributes that a scan is short. A list of values costs up to about three blocks for each.
- A query that matches much of the volume may read somewhat more than a scan. An `or` of `and`s stays within two scans, however many sides it has.
- An order reads and sorts every match if it has no limit or a large one, or if its first attribute has no index. If a later one has none, it reads every match that ties on those before it.
- A top ten costs more if its matches are rare or lie far down its order. So when you work through a queue, take the next file from the notices, since `list` runs the whole query again.

Folders have costs of their own:
- An edit skips the folders that ask for an exact value that the file doesn't have. Any other folder, such as `year >= 2024`, is tested on every edit.
- A folder with a limit keeps a *shortlist* in memory, of up to three times that many files. With 200 top tens on 200,000 files, a program stays under 200 MB.
- A shortlist is refilled by a search when it runs out. So edits may be slow when they take files out of a folder whose order has no index. They may also be slow with a huge limit.

## What's proved
The proofs cover reading far more than writing, so none goes all the way from a write to the next read. They're about calls that return, and don't rule out a panic.

A file's *record* holds its name, size and attributes. A volume is *consistent* if its trees are in order and rightly counted, and each index lists every file that has its attribute. The rules on queries, notices and removing an attribute assume a consistent volume, whose records have only declared attributes with values of their kinds.

- A call that's refused changes nothing.
- A volume that `mount` accepts is consistent.
- `find`, `scan` and `list` give exactly the stored files that the query is true of, under their own names, in the query's order or else in order of id, and up to any limit. So no index changes an answer. A search with a limit also checks as it runs that an index gives one value's ids in order.
- The plan for an `and` starts from a part with no more files than any of its indexed conditions on one attribute has. Choosing a plan and listing its candidates always ends, given a check at run time that each step down a tree reaches the next level.
- Saving, changing or removing a folder gives one notice for each file that it loses and then for each that it gains, and no others.
- An edit gives one notice for each folder without a limit that the file enters or leaves, going by its records before and after, and none for the other such folders. Apart from those calls on folders, only an edit gives notices, and no call but `remove_attribute` changes more than one record.
- If a shortlist is right, and has a spare file where an edit needs one, it names just the files that leave and enter, and is still right afterwards. Refilling an empty or a right shortlist leaves it right, with a spare file or every match.
- Removing an attribute removes no file, and writes a new record for every file that needs one, with all its other values and without that one. The other attributes keep their order, kinds and indexes, and the folders keep their meanings. It's refused for `name`, `size`, an undeclared attribute, and one that a folder's condition depends on.
- The storage is proved a layer at a time. A value or a record reads back as it was set, a well-formed page holds the right cells after each change, allocating or freeing a block leaves the other blocks of data alone, and a disk with an intact header loads from its image with the same blocks. Lookups, counts and cursors are right in a tree that's in order and rightly counted.

## What's only tested
Most tests make random edits to both a volume and a plain list of files, and compare their files, answers and notices while indexes come and go and images are mounted. These things rest on tests alone:

- A new volume is consistent, every call keeps it so, and its records stay well formed.
- Putting into and removing from trees, tables and indexes works, and no block in use is handed out again.
- Files are found by name or id, their contents read back, and their ids rise with age.
- An edit starts from the stored record, and builds the new one that was asked for.
- Every shortlist is handed the right records, and is updated or refilled whenever it needs to be. So an edit's notices for a folder with a limit are only partly proved, though `list` doesn't use the shortlist.
- A query's text is read rightly, and its conditions on one attribute count as one. It follows its plan, an `or` of several attributes is counted rightly, and a search with a limit ends.
- Declaring an attribute, or adding or dropping an index, leaves the files and folders alone.
- An attribute's removal reaches the blocks and later images, and leaves contents, other indexes and shortlists right. It's refused for one in a folder's order, and allowed for one that no folder names.
- Attributes and folders are saved in an image and rebuilt from it, and `mount` accepts every real image.
- Other calls are refused when they should be, and every cost in blocks, time or memory is as given above.

## Working on the package
The calls are in livefolders.stet and the parts beside it. Below them, queries/ has the parser, the planner and the folders, files/ has values, records and indexes, and storage/ has the blocks and trees. NOTES.md has the finer rules. Check a change with `stet prove --thorough` and then `stet test --thorough --scripts`.
