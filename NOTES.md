# Notes

## Open questions
None.

## Rules that must always hold
1. A read whose tag has no more than the promised number of inserted, dropped or changed letters reaches the right sample, whatever follows the tag, even if nothing does.
2. Every tag obeys the letter-balance and repeat limits, and any two in a set are more than twice the promised edits apart.
3. Each read is counted exactly once.
4. A read that's equally near to two tags, with none nearer, goes to no sample.
5. The file of unassigned reads has exactly the reads that went to no sample, unchanged and in order.
6. With `--split`, each read is written exactly once, in order, to the file of the row that counted it. It loses nothing but the cut, and its mate is at the same place in the partner file.
7. However a run ends, the folder that it makes is complete or absent.
8. A set that `design --keep` writes begins with all of FILE's samples, in order, with their names and tags unchanged.
9. No value given to an option is silently replaced by a later one.
10. A read is never paired with itself by giving one file as both inputs.

## Other rules
- Letters are balanced by two limits: one on G and C together, and one on any single letter.
- A tag file is UTF-8, and may begin with a byte-order mark. Another encoding is refused as a file that can't be read (exit code 2).
- There's no longest read, so a record is held in memory whole, even a damaged one with no end.
- A signal or a panic leaves the old output as it was, but may also leave a hidden `.NAME.….saving~` or `.partial-tree-of-NAME` beside it. The next save of that name removes it.
- In a read, lower case counts as upper case, and any other byte, such as N, matches no letter. Qualities are ignored, but there has to be one for each letter.
- A FASTQ record has exactly four lines. CR LF, blank lines between records and a missing last newline are accepted.
- A bad record stops `sort`. It names the read's number, prints no counts and leaves the file of unassigned reads as it was.
- `sort` reads a file as far as the size that it had when sorting began. If it shrinks meanwhile, `sort` fails and says that it's busy.
- A sample's name is one word, is listed once, and isn't `ambiguous` or `unmatched`. It may begin with `#`, so that doesn't comment a sample out. Its tag is in upper case.
- The same options and seed give the same output. A larger `--count` keeps the tags that a smaller one gave.
- `design` gives up after 16,777,216 refused words in a row, or once it has tried every word. It then says how many tags it found, and writes none. The search is greedy, so a larger set may exist.
- A simulated edit may undo an earlier one, so a read can be nearer to its tag than its header says.
- An input with no reads gets no warning, and every count is 0.
- An output replaces an existing file, but no command writes to one of its inputs, even through a link or a redirection. It can't see which file is behind a pipe, so `cat reads | sliptag sort tags -u reads` does replace the reads.
- `sort` refuses to print the counts to the file that `--unassigned` would replace. If the two share a stream, as with `-u /dev/stdout`, the counts follow the reads, with one LF between if the reads don't end in one.

With `design --keep`:
- FILE is read as `sort` reads it, so its tags have to obey its own line of rules, even if an option loosens them. It's an input, so it's never overwritten.
- Each of the six settings is FILE's unless its option is given. `--count` and `--seed` have their usual defaults, and a count below FILE's is refused with exit code 1.
- A setting that a kept tag breaks is refused with exit code 1, and the first such sample is named.
- `--min-gc` above `--max-gc` is a wrong option (2) if both are given. If one of them is FILE's, it's a setting that the kept tags break (1).
- The search tries the seed's words from the start. A word that's a kept tag counts as found, and so ends a row of refused words.
- A new sample's name is `S` and its place in the list, padded to as many digits as `--count` has. If an earlier sample has that name, in either case, it takes the next higher number whose name is free. `S3` and `S03` are different names.

With `--split`:
- A sample's read loses the beginning that's the fewest edits from its tag, or the longest of those that tie, and as many qualities. Other reads, and all mates, aren't cut.
- Each line is written with one LF in place of its LF or CR LF. Any other CR is part of the line, and stays.
- A read and its mate have the same name: the header up to its first space or tab, less one final `/1` or `/2`. Either may have either ending, and case matters.
- The first pair at fault is reported, with exit code 1. It's "read N" if the read is a bad record and its mate isn't, and otherwise "mate N".
- The mates are an input like any other, so they're never overwritten.
- One pipe or device, even /dev/null, counts as one file, so it can't be both the reads and the mates. What's behind two pipes isn't compared.
- The exit code is 1 if anything is at FOLDER, even a broken link or something that appears during the run, or if another run is just saving it. It's also 1 if `--unassigned` is FOLDER or inside it, and 2 if the folder above is missing, or if `--unassigned` is a link to a name in a missing folder, even FOLDER.
- A sample's name has only ASCII letters, digits, `_`, `-` and `.`, and begins with a letter or digit. It can't differ only in case from another's, or from `ambiguous` or `unmatched`. One that's too long for the disk fails once the reads are sorted, with exit code 2.
- The folder is put in place first, then the file of unassigned reads, and then the counts are printed. So a failure to write either of those can leave a complete folder.
