# Notes

## Open questions
None.

## Rules that must always hold
1. A folder lists exactly the files that a full scan would find. One with a limit holds exactly the first files, up to that limit, of a full scan put in its order.
2. I get one notice each time a file enters or leaves a folder, and no others. So from the notices alone I always know which files a folder holds, and never count more than its limit.
3. Adding or dropping an index never changes an answer.
4. A selective query starts from its most selective index, and reads a small fraction of the volume.
5. What I store is what I read back, even from a copy of the blocks alone.
6. A call that's refused changes nothing.
7. A removed attribute's values never come back, even if I declare its name again.
8. Removing an attribute changes nothing else about any file.

## Other rules
### Files and attributes
- There are no ordinary folders, so a volume has one flat set of file names. A name may hold slashes, and a query on its start does the job of a directory.
- An attribute has to be declared before a file or a query uses it, and can only get another kind by being removed and declared again. Its name is a word of letters, digits and underscores that doesn't start with a digit, and isn't `and`, `or`, `not` or `has`. Any character outside ASCII counts as a letter, even a symbol or a space.
- Removing an attribute takes it off every file, drops its index and gives no notices. The others keep their indexes and their order. It's then undeclared, in later images too, and declaring its name makes a new attribute, which comes last and has no index or values.
- Removing `name`, `size` or an undeclared attribute is refused. So is removing one that a folder names in its condition or its order, even if the folder is empty. The refusal gives the first such folder by name.
- Names of files and folders are any text that isn't empty. Texts are compared byte by byte, so case matters.
- A rename onto a name that's taken is refused.
- A whole number up to 2^53 is accepted for a real attribute. NaN is refused, and -0 is stored as 0.
- A read past the end of a file returns the bytes that there are.

### Queries
- A query can be nested 64 levels deep, and can be any width. Each `and`, `or` and `not` is a level, and so is the condition inside them, but an order or a limit isn't. Its text also can't have more than 63 `not`s and parentheses open at once.
- An order and a limit follow the whole condition, order first, and can't stand inside it. There has to be a condition, and `has name` is true of every file.
- An order can't name an attribute twice, or an undeclared one. A limit is a whole number of 1 or more. Like any whole number in a query, it fits in 64 bits and has no point or exponent, so `limit 2.0` is refused.
- An order compares values as conditions do, with false before true. In either direction, a file that lacks the attribute comes after all that have it. Ties go to the next attribute, and in the end to the oldest file.

### Notices
- Saving, changing or removing a folder gives a notice for each file that it loses, and then for each that it gains, each oldest first.
- A rename gives no notice if the file stays in the folder, and nor does moving up or down inside one. A notice has the file's id, which a rename keeps.
- In a folder with a limit, an edit to one file may push another out or let the next one in, and each gets its notice.
- A notice has the name that the file had while it was in the folder. One edit's notices come in order of their folders' names, and within one folder, leaving comes before entering.

### Images
- A folder keeps its order and limit in an image. Images from before there were orders and limits, or before attributes could be removed, still mount, and their attributes can be removed.
- Notices that haven't been taken aren't in an image, and mounting gives none. List a folder to learn where it starts.
- A removed name or indexed value may linger in a tree's branches, and so in an image.
- The blocks that are freed by removing or shrinking files, or by dropping indexes or removing attributes, are wiped and reused, but the volume never shrinks.

### Costs
- "A small fraction" means that an indexed query that matches about one file in a thousand reads at most a tenth of the blocks that a full scan does. A scan reads no contents, so with files of 400 bytes that's also held to 2% of the whole volume.
- A small volume, or one with large blocks, needn't meet that tenth. With blocks of 4,096 bytes it holds from about 60,000 files when new, and from 150,000 when edited. With 32,768 bytes, one file in a thousand is a third of a scan.
- A query may miss that tenth if files have very few attributes, however many files there are, since a scan of them is short.
- With a limit, a query that over one file in a hundred seems to match may first test the oldest files, or those of an exact value, and not start from its most selective index.
- A selective `not` or `contains` needn't be cheap. `not cited = true` scans, since it takes in files with no `cited`, which no index lists, while `cited != true` uses the index. `contains` tests every file that has the attribute.
- A query needn't be cheap if only a mix of attributes makes it selective. The sides of an `or` on different attributes are weighed and read one by one, at some 7 blocks a side. If that would take over half a scan, each side keeps just one of its conditions, and those on one attribute are read together.
- An `or` of `and`s reads at most twice a scan's blocks on 200,000 files, however many motions it names.
- An index orders texts by their first eighth of a block, which is 512 bytes by default and 64 at the least. A `starts_with`, a range or an order that only differs after that tests all the files that share it. `=` is always cheap.
- On 200,000 indexed files, the first ten by strength in either direction, or by newest year, cost at most a tenth of a scan, though half the files match and tens of thousands tie. So do the ten strongest of a selective condition. But a top ten may miss the tenth if its matches lie far down its order, or if only a mix of attributes makes it selective.
- On that volume, with a top ten for each of 200 motions, random edits to strength take at most ten times as long as with those folders unranked.
- Once the 1,000 strongest cards against have been removed, finding the next ten reads at most a quarter of a scan.
- On that volume, working through a folder with a limit of 1 or 10, by dealing with its first file again and again, takes five seconds at most. That's for 20,000 files with an indexed order, and for all of them with no order.
- An edit never runs a folder's query unless it takes one of the folder's own files out, or moves one behind the last of them. So edits that move nothing are fast, even if its order has no index.
- 200 top tens on 200,000 files leave a program under 200 MB, whether or not their order has an index.
- Edits may be slow with a huge limit, or when they take files out of a folder whose order has no index.
- Removing an attribute may go through every file once. On 200,000 files it takes seconds at most.
