# Notes

## Rules that must always hold
1. A folder lists exactly the files that a full scan would find. One with a limit holds exactly the first files, up to that limit, of a full scan put in its order.
2. I get one notice each time a file enters or leaves a folder, and no others. So from the notices alone I always know which files a folder holds, and never count more than its limit.
3. Adding or dropping an index never changes an answer.
4. A selective query starts from its most selective index, and reads a small fraction of the volume.
5. What I store is what I read back, even from a copy of the blocks alone.
6. A call that's refused changes nothing.
7. A removed attribute's values never come back, even if I declare its name again.
8. Removing an attribute changes nothing else about any file.

## Other rules
These are the ones that neither SPEC.md nor README.md gives.

### Files and attributes
- Names of files and folders are any text that isn't empty, and a file and a folder may share one. A rename onto another file's name is refused.
- An attribute's name is a word of letters, digits and underscores that doesn't start with a digit, and isn't `and`, `or`, `not` or `has`. Any character outside ASCII counts as a letter, even a symbol or a space.
- Attributes are listed in the order that they were declared. One can only get another kind by being removed and declared again, and then it comes last and has no index.
- A folder stops an attribute's removal even if it's empty. The refusal gives the first such folder by name.
- A whole number up to 2^53 is accepted for a real attribute. NaN is refused, and -0 is stored as 0.
- If one call gives an attribute twice, its last value counts.
- A read past the end of a file returns the bytes that there are.

### Queries
- Conditions and orders compare texts byte by byte, so case matters, and put false before true.
- A query can be nested 64 levels deep, and can be any width. Each `and`, `or` and `not` is a level, and so is the condition inside them, but an order or a limit isn't. Its text also can't have more than 63 `not`s and parentheses open at once.
- An order can't name an attribute twice. A limit is a whole number of 1 or more. Like any whole number in a query, it fits in 64 bits and has no point or exponent, so `limit 2.0` is refused.

### Notices
- A notice has the file's id, which a rename keeps, and the name that the file had while it was in the folder.
- One call's notices come in order of their folders' names. Within a folder, the files that leave come before those that enter, each oldest first.

### Images
- An image that an earlier version wrote still mounts, and every call works on it.
- The blocks that are freed by removing or shrinking files, or by dropping indexes or removing attributes, are wiped and reused, but the volume never shrinks.

### Costs
- The tenth of a scan that README.md promises is what rule 4 means by "a small fraction". A scan reads no contents, so with files of 400 bytes it's also held to 2% of the whole volume. With blocks of 4,096 bytes it holds from about 60,000 files when new, and from 150,000 when edited, while with 32,768 bytes one file in a thousand is a third of a scan. On 200,000 files it holds for a top ten in either direction, though half the files match and tens of thousands tie, and once the 1,000 strongest have been removed, the next ten cost at most a quarter.
- A query may not start from its most selective index if it has a limit and over one file in a hundred seems to match, since it may first test the oldest files, or those of an exact value. Nor need an `or` that would take over half a scan to weigh, at some 7 blocks a side. Each side then keeps just one of its conditions.
- An index orders texts by their first eighth of a block, which is 512 bytes by default and 64 at the least. A `starts_with`, a range or an order that only differs after that tests all the files that share it. `=` is always cheap.
- An edit never runs a folder's query unless it takes one of the folder's own files out, or moves one behind the last of them. On 200,000 files, random edits to strength take at most ten times as long with a top ten for each of 200 motions as with those folders unranked. Working through a folder with a limit of 1 or 10 takes five seconds at most, for 20,000 files with an indexed order, or for all of them with no order.
