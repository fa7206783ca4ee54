# Reviews

## 2027-01-08, at 4cc39a4
No wrong answer, wrong notice, lost data or panic was found. Both bugs are about cost.

### What was tried
- 80 random runs of up to 24,000 steps against a plain list of files, with blocks of 512 to 32,768 bytes. They grew, drained and refilled volumes while folders, indexes and attributes came and went, edited ranked folders' own files, and compared answers, notices, contents and mounted images.
- Odd query text, the widest numbers and limits, a saved `or` of a million values, and ranked folders 64 levels deep.
- A file of 300 MB, a value of 20 MB, a name of 1 MB, and removing one of 5,000 attributes beside 50,000 folders.
- Images cut short, doubled, and stored inside a volume.
- The costs of some 60 queries on 200,000 files, and of working through ranked folders from the top.

### Bugs
**1. Working through a top ten takes minutes, where the same edits take a fraction of a second with the folder unranked.**

Input: `library(random.new(1), 200_000)` from test/ranked.stet, which indexes every attribute. For the second row, also declare and index a flag, `reviewed`. Save the one folder, and edit its files in its own order, strongest first, as someone does who keeps dealing with the top card.

| Folder | Edit | 20,000 edits take | With no order or limit |
|-|-|-:|-:|
| `side = "against" order by strength desc limit 10` | `remove` | 139 s | 0.2 s |
| `not has reviewed order by strength desc limit 10` | set `reviewed` | 234 s | 0.13 s |

It starts early: 5,000 edits take 22 s in the first row, and 2,000 take 12 s in the second. Once just the 1,000 strongest cards against are gone, `find` of the first query reads 5,358 blocks in 170 ms, where a scan reads 3,994 and it had read 93. With 200 gone it reads 990.

Right answer: seconds at most for the edits, and at most 399 blocks for that `find`. NOTES.md promises a tenth of a scan for the first ten by strength "though half the files match", and half still do. README.md does warn that a query whose matches are "far down the order" reads every match, but these start about 1,000 places down in 199,000, and it gives an edit with top tens as 7 µs. These average 7 to 12 ms. The listings were right.

**2. With few attributes, a query for one file in a thousand reads more than a tenth of a scan, even on a million files.**

Input: in a new `Volume()`, declare and index `year` as a whole number. For each `i` below N, create an empty file `card {i}` with the year `1000 + i % 1000`. Find `year = 1500`.

| N | Files found | Blocks read | A scan reads |
|-:|-:|-:|-:|
| 60,000 | 60 | 72 | 563 |
| 200,000 | 200 | 222 | 1,933 |
| 1,000,000 | 1,000 | 1,063 | 9,813 |

Right answer: at most 56, 193 and 981 blocks. NOTES.md says that the tenth "holds from about 60,000 files when new", and makes no exception for files with few attributes. This is a small miss, and the promise may be what's wrong. With four attributes it held at all three sizes.

### Known gaps, for the owner to decide
- **An image keeps some removed names and values.** After removing 1,000 of 4,000 files, at least 8 of their names and 7 of their indexed authors were still in its bytes. README.md warns of this, and you've accepted it, but no call makes an image that's safe to hand out. `remove_attribute` did wipe every author.
- **A ranked folder whose order has no index stalls edits.** On 200,000 files, with `side = "against" order by size desc limit 1`, removing the top file 200 times took 5 s.
- **A huge limit slows every edit.** With a folder `has s order by s limit 1000000`, creating 200,000 files took 18 s.
- **A ranked query that only a mix of attributes makes selective misses the tenth.** On bug 1's volume, `topic = "motion 7" and side = "against" and year >= 2024 order by strength desc limit 10` has about 150 matches, and reads 542 blocks to a scan's 3,994. One line of NOTES.md promises a tenth for "the ten strongest of a selective condition", and another excuses such a mix.

## 2027-01-08, second review, at fd7a714
No wrong answer, wrong notice, lost data or panic was found. All three bugs are about cost. The code is as the first review saw it, so its bugs are still open.

### What was tried
- Adding the package to another program with `stet add`, and running README.md's example. All that follows was called from there.
- 150 random runs of 4,000 steps, with odd block sizes such as 513 and 32,767, contents and names within a byte or two of the sizes at which they're cut up, over 127 attributes, and ids that pass 2^16, 2^24, 2^32 and 2^48. They compared contents, partial reads, notices, ranked folders and mounted images.
- A volume of 4.7 GB with a file of 2.55 GB, which mounted and read back. Three million creations with 20,000 files kept, where the volume stopped growing.
- Folders of every shape on both sides of the depth limit, through a removed attribute and an image, and some 40 odd or mistaken query texts.
- The memory that ranked folders hold, limits with no order, top tens whose condition is a range or an `or`, and `or`s of `and`s.

### Bugs
"The library" is `library(random.new(1), 200_000)` from test/ranked.stet. It has no index on `size`.

**1. Working through a folder that has a limit and no order takes minutes, where the same edits take a fraction of a second without the limit.**

Input: in a new `Volume()`, create 200,000 empty files, `inbox/card 0` onwards. Save the folder `name starts_with "inbox/" limit 1`, which is the next card to deal with. Rename each file to `done/card {n}`, oldest first. The other rows use the library, and also edit the oldest match each time. `reviewed` is an indexed flag.

| Folder | Edits | They take | With no limit |
|-|-|-:|-:|
| `name starts_with "inbox/" limit 1` | 200,000 renames | 119 s | 0.3 s |
| The same, with `limit 10` | 200,000 renames | 9 s | 0.3 s |
| `not has reviewed limit 1` | set `reviewed` on 100,000 | 79 s | 0.16 s |
| `not has reviewed limit 10` | set `reviewed` on 200,000 | 34 s | 0.3 s |
| `year >= 2010 limit 1` | 100,000 removals | 46 s | 0.3 s |

Right answer: seconds at most. Removing all 99,721 files of `side = "against" limit 1` in the same way takes 0.4 s. The listings that were checked were right.

The first review's bug 1 looks alike, but these folders have no order, and README.md's list of dear ranked queries doesn't mention that. It shows before any edit, too: on the fresh library, `name starts_with "evidence/card 1" limit 10` reads 1,591 blocks and `strength >= 0.1 limit 1` reads 949, though the oldest files match. `side = "against" limit 10` reads 13.

**2. A top ten whose order has no index keeps about 8 MB of memory, so 200 of them take 1.7 GB on a volume of 43 MB.**

Input: on the library, for each `n` below 200, save `topic != "motion {n}" order by size desc limit 10`. Take the notices, and look at the program's resident memory.

Right answer: about 52 MB, which is what it has if `size` is indexed first. README.md says that such a folder "keeps the records of up to three times that many files in memory", which is 6,000 small records in all. It warns that this query reads every match, but not that anything more is kept.

What it did: it had 1.7 GB, and still had it after `size` was indexed and 20,000 more edits were made.

**3. An `or` of `and`s reads up to 18 times as many blocks as a scan.**

Input: on the library, find `(topic = "motion 1" and side = "against") or (topic = "motion 2" and side = "against") or …`, for motions 1 to N. A scan reads 3,994 blocks.

| N | Files found | Blocks read | As `side = "against" and (topic = … or …)` |
|-:|-:|-:|-:|
| 10 | 4,901 | 6,500 | 3,319 |
| 100 | 48,879 | 40,284 | 4,641 |
| 190 | 92,661 | 72,966 | not run |

Right answer: not much over 3,994. README.md allows "somewhat more than a scan" for a query that matches much of the volume, and NOTES.md gives "some 7 blocks a side", where this is about 370. It's a small bug while the blocks are in memory: the answers were right, and took no longer than the scan.

### Known gaps, for the owner to decide
- **With an order that has no index, even edits that move nothing can stall.** On the library, write 100, 99 and 98 bytes to the first three files, and save `has name order by size desc limit 1`. Setting `strength` on the third and second files in turn, 2,000 times, gives no notice and took 10 s, against 4 ms with no folder. The first review only saw this when the top file was removed.
- **The ten strongest of a selective condition miss the tenth if its cards are weak.** With an indexed tag on 298 of the library's weakest 20,000 cards, `tag = "t300" order by strength desc limit 10` read 445 blocks to a scan's 4,067, and with 591 it read 689. With 248 it held. README.md warns of matches "far down the order", but NOTES.md makes no such exception.
