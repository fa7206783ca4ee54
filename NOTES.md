# Notes

## Open questions
- **Are there ordinary folders too?** The spec only speaks of query folders, so a volume has one flat set of file names. A name may hold slashes, and a query on its start does the job of a directory.
- **Do files enter a folder when it's saved?** We say yes. Saving, changing or removing a folder gives a notice for each file that it gains or loses, so the notices alone are enough to follow it.
- **Does a rename give a notice if the file stays in the folder?** We say no, since nothing entered or left. A notice has the file's id, which a rename keeps.
- **How small is "a small fraction"?** We hold an indexed query that matches about one file in a thousand to a tenth of the blocks that a full scan reads. A scan reads no contents, so the share of the whole volume falls as files get larger: with files of 400 bytes we hold it to 2%.
- **Must every volume meet that tenth?** It can't always. Weighing three indexes takes some 25 blocks on any volume, and edits leave an index's blocks less full. With blocks of 4,096 bytes, "recent evidence against a motion" read 11% of a scan on a new volume of 36,000 files, and 10.3% on an edited one of 120,000. It stayed under the tenth from 60,000 files when new, and from 150,000 when edited. Larger blocks miss it at any size, since each match takes a block: with 32,768 bytes, one file in a thousand is a third of a scan.
- **Must a selective `not` or `contains` be cheap?** We say no. `not cited = true` scans even if few files match, since it takes in files with no `cited`, which no index lists. `cited != true` uses the index. `contains` tests every file that has the attribute. The alternative is to index missing values and pieces of text, which takes more blocks and slower edits.
- **Must a query be cheap if only a mix of attributes makes it selective?** We say no. The sides of an `or` on different attributes are weighed and read one by one, so `(strength > 0.999 and size = 1) or (strength > 0.999 and size = 2) or …` costs some 7 blocks a side. The alternative is a planner that rearranges queries.
- **How long a start may names share?** An index orders texts by their first eighth of a block, which is 512 bytes by default and 64 at the least. A `starts_with` or a range that only differs after that tests all the files that share it. `=` is always cheap.
- **Must a removed name be gone from the image?** We say no. A removed name or indexed value may linger in a tree's branches, so don't hand out an image that once held a secret one. The alternative is to rewrite those branches on removal.

## Rules that must always hold
1. A folder lists exactly the files that a full scan would find.
2. I get one notice each time a file enters or leaves a folder, and none for any other edit.
3. Adding or dropping an index never changes an answer.
4. A selective query starts from its most selective index, and reads a small fraction of the volume.
5. What I store is what I read back, even from a copy of the blocks alone.
6. A call that's refused changes nothing.

## Other rules
- An attribute has to be declared before a file or a query uses it, and can't be removed or given another kind. Its name is a word of letters, digits and underscores that doesn't start with a digit, and isn't `and`, `or`, `not` or `has`. Any character outside ASCII counts as a letter, even a symbol or a space.
- Names of files and folders are any text that isn't empty. Texts are compared byte by byte, so case matters.
- A rename onto a name that's taken is refused.
- A whole number up to 2^53 is accepted for a real attribute. NaN is refused, and -0 is stored as 0.
- A query can be nested 64 levels deep, and can be any width. Each `and`, `or` and `not` is a level, and so is the condition inside them. Its text also can't have more than 63 `not`s and parentheses open at once.
- A notice has the name that the file had while it was in the folder. One edit's notices come in order of their folders' names.
- Notices that haven't been taken aren't in an image, and mounting gives none. List a folder to learn where it starts.
- A read past the end of a file returns the bytes that there are.
- The blocks that are freed by removing or shrinking files, or by dropping indexes, are wiped and reused, but the volume never shrinks.
