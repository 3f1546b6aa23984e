# Notes

## Rules that must always hold
1. A read whose tag has no more than the promised number of inserted, dropped or changed letters reaches the right sample, whatever follows the tag, even if nothing does.
2. Every tag obeys the letter-balance and repeat limits, and any two in a set are more than twice the promised edits apart.
3. Each read is counted exactly once. With `--split`, it's also written exactly once, in order, to the file of the row that counted it. It loses nothing but the cut, and its mate is at the same place in the partner file.
4. A read that's equally near to two tags, with none nearer, goes to no sample.
5. The file of unassigned reads has exactly the reads that went to no sample, unchanged and in order.
6. However a run ends, the folder that it makes is complete or absent.
7. A set that `design --keep` writes begins with all of FILE's samples, in order, with their names and tags unchanged.
8. No value given to an option is silently replaced by a later one. A repeat is refused in any spelling, even if the values agree.
9. A read is never paired with itself by giving one file as both inputs, by any path, link or redirection.

## Other rules
Tag files:
- A tag file is UTF-8, and may begin with a byte-order mark. Another encoding is refused as a file that can't be read (exit code 2).
- A sample's name is one word, is listed once, and isn't `ambiguous` or `unmatched`. It may begin with `#`, so that doesn't comment a sample out. Its tag is in upper case.
- Its tags have to obey its own line of rules, even if `design --keep` is given an option that loosens them.

Designing and simulating:
- The same options and seed give the same output. A larger `--count` begins with the tags that a smaller one gave.
- `design` tries the seed's words from the start, and gives up after 16,777,216 refused words in a row, or once it has tried every word. A word that's a kept tag ends such a row. On giving up it says how many tags it found, the kept ones included.
- With `--keep`, `--count` and `--seed` have their usual defaults. If a setting doesn't suit the kept tags, the first sample that breaks it is named.
- `--min-gc` above `--max-gc` is a wrong option (exit code 2), unless one of them comes from the kept file. Then it's a setting that the kept tags break (1).
- When new samples are numbered, `S3` and `S03` are different names.
- A simulated edit may undo an earlier one, so a read can be nearer to its tag than its header says.

Reads:
- A FASTQ record has exactly four lines. CR LF, blank lines between records and a missing last newline are accepted.
- In a read, lower case counts as upper case, and any other byte, such as N, matches no letter. Qualities are ignored, but there has to be one for each letter.
- There's no longest read, so a record is held in memory whole, even a damaged one with no end.
- An input with no reads gets no warning, and every count is 0.
- The first bad record or pair is reported by its number. It's "read N" if the read is a bad record and has no mate that's one too, and otherwise "mate N".
- `sort` reads a file as far as the size that it had when sorting began. If it shrinks meanwhile, `sort` fails and says that it's busy.
- One pipe or device, even /dev/null, counts as one file, so it can't be both the reads and the mates. What's behind two pipes isn't compared.

Outputs:
- An output replaces an existing file, but no command writes to one of its inputs, even through a link or a redirection. The mates and the kept file are inputs too. It can't see which file is behind a pipe, so `cat reads | sliptag sort tags -u reads` does replace the reads.
- A bad record, a signal or a panic leaves the old output as it was. The last two may also leave a hidden `.NAME.….saving~` or `.partial-tree-of-NAME` beside it, which the next save of that name removes.
- `sort` refuses to print the counts to the file that `--unassigned` would replace. If the two share a stream, as with `-u /dev/stdout`, the counts follow the reads, with one LF between if the reads don't end in one.

With `--split`:
- A CR that isn't part of a line's ending stays in the line.
- The exit code is 1 if anything is at FOLDER, even a broken link or something that appears during the run, or if another run is just saving it. It's also 1 if `--unassigned` is FOLDER or inside it, and 2 if the folder above is missing, or if `--unassigned` is a link to a name in a missing folder, even FOLDER.
- A sample's name that's too long for the disk fails once the reads are sorted, with exit code 2.
- The folder is put in place first, then the file of unassigned reads, and then the counts are printed. So a failure to write either of those can leave a complete folder.
