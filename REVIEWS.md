# Reviews

## 2027-01-08, at 4cc39a4
No wrong answer, wrong notice, lost data or panic was found. Both bugs are about cost.

### What was tried
- 80 random runs of up to 24,000 steps against a plain list of files, with blocks of 512 to 32,768 bytes. They grew, drained and refilled volumes while folders, indexes and attributes came and went, edited ranked folders' own files, and compared answers, notices, contents and mounted images.
- Odd query text, the widest numbers and limits, a saved `or` of a million values, and ranked folders 64 levels deep.
- A file of 300 MB, a value of 20 MB, a name of 1 MB, and removing one of 5,000 attributes beside 50,000 folders.
- Images cut short, doubled, and stored inside a volume.
- The costs of some 60 queries on 200,000 files, and of working through ranked folders from the top.

### Bugs
**1. Working through a top ten takes minutes, where the same edits take a fraction of a second with the folder unranked.**

Input: `library(random.new(1), 200_000)` from test/ranked.stet, which indexes every attribute. For the second row, also declare and index a flag, `reviewed`. Save the one folder, and edit its files in its own order, strongest first, as someone does who keeps dealing with the top card.

| Folder | Edit | 20,000 edits take | With no order or limit |
|-|-|-:|-:|
| `side = "against" order by strength desc limit 10` | `remove` | 139 s | 0.2 s |
| `not has reviewed order by strength desc limit 10` | set `reviewed` | 234 s | 0.13 s |

It starts early: 5,000 edits take 22 s in the first row, and 2,000 take 12 s in the second. Once just the 1,000 strongest cards against are gone, `find` of the first query reads 5,358 blocks in 170 ms, where a scan reads 3,994 and it had read 93. With 200 gone it reads 990.

Right answer: seconds at most for the edits, and at most 399 blocks for that `find`. NOTES.md promises a tenth of a scan for the first ten by strength "though half the files match", and half still do. README.md does warn that a query whose matches are "far down the order" reads every match, but these start about 1,000 places down in 199,000, and it gives an edit with top tens as 7 µs. These average 7 to 12 ms. The listings were right.

**2. With few attributes, a query for one file in a thousand reads more than a tenth of a scan, even on a million files.**

Input: in a new `Volume()`, declare and index `year` as a whole number. For each `i` below N, create an empty file `card {i}` with the year `1000 + i % 1000`. Find `year = 1500`.

| N | Files found | Blocks read | A scan reads |
|-:|-:|-:|-:|
| 60,000 | 60 | 72 | 563 |
| 200,000 | 200 | 222 | 1,933 |
| 1,000,000 | 1,000 | 1,063 | 9,813 |

Right answer: at most 56, 193 and 981 blocks. NOTES.md says that the tenth "holds from about 60,000 files when new", and makes no exception for files with few attributes. This is a small miss, and the promise may be what's wrong. With four attributes it held at all three sizes.

### Known gaps, for the owner to decide
- **An image keeps some removed names and values.** After removing 1,000 of 4,000 files, at least 8 of their names and 7 of their indexed authors were still in its bytes. README.md warns of this, and you've accepted it, but no call makes an image that's safe to hand out. `remove_attribute` did wipe every author.
- **A ranked folder whose order has no index stalls edits.** On 200,000 files, with `side = "against" order by size desc limit 1`, removing the top file 200 times took 5 s.
- **A huge limit slows every edit.** With a folder `has s order by s limit 1000000`, creating 200,000 files took 18 s.
- **A ranked query that only a mix of attributes makes selective misses the tenth.** On bug 1's volume, `topic = "motion 7" and side = "against" and year >= 2024 order by strength desc limit 10` has about 150 matches, and reads 542 blocks to a scan's 3,994. One line of NOTES.md promises a tenth for "the ten strongest of a selective condition", and another excuses such a mix.
