# Reviews
The three bugs below have since been fixed. Of the questions, a repeated option and one file as both reads and mates are now refused, and the owner settled the rest as README.md and NOTES.md say.

## 2027-01-08, at 444aeeb
There are two small bugs. Nothing that I tried miscounted a read, sent one to the wrong row or cut it wrongly.

### What I tried
- About 1,000 random sets against an independent model: tags of 1 to 31 letters, `--rescue` up to 31, empty and very long reads, N, lower case, CR LF, and qualities that look like headers. Each was sorted from a file and a pipe, and split with and without mates. Each was also grown back from its first few samples with `--keep`.
- `--keep` with odd names, options that the kept tags break, and an output that reaches FILE by a link or a redirection.
- Inputs that were cut short, or that shrank, grew or were replaced during a run. Signals during a split, four runs at once, outputs that can't be written, and one core.
- Slow and late pipes, two pipes with one writer, the program piped into itself, reads of 30 million letters, and a sample's file of over 4 GB.

### Bugs
1. **Designing a very large set takes minutes, even with ample room.**
   - Input: `sliptag design --count 200000 --length 20 --edits 1 -o tags.tsv`
   - Right: the same tags within seconds. The program checks that whole set in 0.2 s when it reads it back, and README.md speaks of sets of 100,000 and 300,000.
   - It took 182 s on four cores, with no sign of progress. Twice the count takes four times as long: 2.7 s for 25,000, 11 s for 50,000 and 45 s for 100,000. Even `--count 100000 --length 31 --edits 0`, where tags only have to differ, took 70 s. The largest set that a ticket has asked for, 10,000, takes 0.6 s.
2. **With `-u /dev/stdout`, the counts can run into the last read's qualities.**
   - Input: `printf '@a\nAAAA\n+\nIIII' | sliptag sort tags.tsv -u /dev/stdout`, with the tags of `design --count 4`.
   - Right: the read, and then the table on lines of its own. NOTES.md accepts a missing last newline, and says that the counts follow the reads.
   - It exited with 0, and its fourth line was `IIIIsample<TAB>tag<TAB>reads`. So the read is no longer a good record, and the table has no line of headings.

### For the owner to decide
I saw each of these. They're documented or could have been meant, but could hurt a user.
- **Should a repeated option be refused?** The last one wins. `design --keep A --keep B --count 5`, which looks like a way to merge two sets, left out A's samples and gave their tags to new ones, with exit code 0. With `-o A` it also overwrote A.
- **Should an output replace a file that's already there?** `cat reads | sliptag sort tags -u reads` replaced 50,000 reads by the 3,566 unassigned ones, with exit code 0. NOTES.md names this gap.
- **Should `--keep` warn when `--edits` is lowered?** I grew the default 96 tags to 1,000 with `--edits 1`. Of 100,000 two-edit reads of the kept samples, which the old file had all assigned, 81,317 were then unmatched and 402 went to new samples.
- **Should a split give up when one writer gets over 8 MB ahead in one of two pipes?** A lead of 7.6 MB worked. At 10 MB, `sort` and the writer waited for each other with no message, until I stopped them after 30 s. README.md gives the limit, but not what happens beyond it.
- **Should an input with no reads get a warning?** README.md's `<(zcat R1.gz) --mates <(zcat R2.gz)`, run where those files aren't, exits with 0 and counts no reads. Only zcat complains.
- **Should a tag that was deleted from FILE stay retired?** With the same seed, `--keep` gave a deleted sample's tag to the very next new sample. That matters if the tag worked badly, or its old reads are still about.

## 2027-01-08, a second review, at 9d039d1
There's one more bug, of speed. I found no wrong count, lost read or panic. The code is the same as above, so those two bugs are still open.

### What I tried
- About 850 pairs of inputs against an independent parser. Most were damaged, often at a section's or a buffer's edge, and some had over 1 MB of blank lines. From files and pipes, with and without a split or mates, the right read or mate was blamed and no output changed.
- `simulate`: the edges of its options, its spread of samples and edits, repeats between seeds, and one core against four. README.md's first example, its `--keep` example and its rates for random reads are right.
- Paths with `..` after a link or a missing folder, a final slash, 255 bytes or bytes that aren't UTF-8. Hard links, umasks, and a parent folder that's moved or removed during a run.
- Standard input that's a socket, a terminal, non-blocking, partly read or closed. Named pipes opened in either order, stopping and resuming, `nohup`, and low limits on file size, open files and address space.
- A split among 70,000 samples, mates 800 times as long as their reads, and times across tag lengths, edits, rescues and nearly full sets.

### Bugs
1. **With many long tags, one more letter or one rescued edit makes `sort` about 200 times as slow.**
   - Input: `sliptag design --count 10000 --length 30 -o tags`, then `sliptag simulate tags --reads 20000000 --error-rate 0.05 -o reads`, then `sliptag sort tags reads --rescue 1`.
   - Right: the same counts within seconds, since SPEC.md asks for millions of reads to be sorted quickly. Without the rescue it takes 0.55 s, and with 10,000 tags of 20 or 24 letters, even `--rescue 3` less than doubles the time.
   - It took 103 s on four cores. With `--length 31` and no rescue, it took 133 s. README.md says that such reads are measured against every tag, but not what that costs. It only matters for large sets: with 96 tags of 31 letters it takes 2.1 s.

### For the owner to decide
I saw each of these. They're documented or could have been meant, but could hurt a user.
- **Should `design` show its progress, or give up sooner, when a set is nearly full?** `design --count 10000 --length 16` kept four cores busy for 13 minutes in silence. Then it said that it had found only 9,020 tags, and wrote none. That follows the rule in NOTES.md, but `--length 17` succeeds in 1.8 s.
- **Should `--mates` be refused if it's the same file as the reads?** `sort tags R1 --mates R1 --split out`, a slip of one character, exits with 0 and fills the `_R2` files with uncut copies of the reads.
- **Should a sample's name be allowed to begin with `#`?** If a line is commented out as `#S2<TAB>TCCGGTGTAAGT`, it's still a sample. It got 11,641 of 50,000 reads, which therefore weren't unassigned. With a space after the `#`, the file is refused.
- **Should README.md say how often the cut misses?** With the default tags, it was wrong for 2% of assigned reads at the default error rate, 9% of those with one edit and 17% of those with two, by up to four letters. That matters if something at a fixed place follows the tag.
- **Should a large tag file that promises four edits or more be checked faster?** One of 30,000 tags of 28 letters takes 6.5 s to read. The same tags take 0.4 s if the file promises three. README.md names the limit.
