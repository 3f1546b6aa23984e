# Reviews

## 2027-01-08, at 444aeeb
There are two small bugs. Nothing that I tried miscounted a read, sent one to the wrong row or cut it wrongly.

### What I tried
- About 1,000 random sets against an independent model: tags of 1 to 31 letters, `--rescue` up to 31, empty and very long reads, N, lower case, CR LF, and qualities that look like headers. Each was sorted from a file and a pipe, and split with and without mates. Each was also grown back from its first few samples with `--keep`.
- `--keep` with odd names, options that the kept tags break, and an output that reaches FILE by a link or a redirection.
- Inputs that were cut short, or that shrank, grew or were replaced during a run. Signals during a split, four runs at once, outputs that can't be written, and one core.
- Slow and late pipes, two pipes with one writer, the program piped into itself, reads of 30 million letters, and a sample's file of over 4 GB.

### Bugs
1. **Designing a very large set takes minutes, even with ample room.**
   - Input: `sliptag design --count 200000 --length 20 --edits 1 -o tags.tsv`
   - Right: the same tags within seconds. The program checks that whole set in 0.2 s when it reads it back, and README.md speaks of sets of 100,000 and 300,000.
   - It took 182 s on four cores, with no sign of progress. Twice the count takes four times as long: 2.7 s for 25,000, 11 s for 50,000 and 45 s for 100,000. Even `--count 100000 --length 31 --edits 0`, where tags only have to differ, took 70 s. The largest set that a ticket has asked for, 10,000, takes 0.6 s.
2. **With `-u /dev/stdout`, the counts can run into the last read's qualities.**
   - Input: `printf '@a\nAAAA\n+\nIIII' | sliptag sort tags.tsv -u /dev/stdout`, with the tags of `design --count 4`.
   - Right: the read, and then the table on lines of its own. NOTES.md accepts a missing last newline, and says that the counts follow the reads.
   - It exited with 0, and its fourth line was `IIIIsample<TAB>tag<TAB>reads`. So the read is no longer a good record, and the table has no line of headings.

### For the owner to decide
I saw each of these. They're documented or could have been meant, but could hurt a user.
- **Should a repeated option be refused?** The last one wins. `design --keep A --keep B --count 5`, which looks like a way to merge two sets, left out A's samples and gave their tags to new ones, with exit code 0. With `-o A` it also overwrote A.
- **Should an output replace a file that's already there?** `cat reads | sliptag sort tags -u reads` replaced 50,000 reads by the 3,566 unassigned ones, with exit code 0. NOTES.md names this gap.
- **Should `--keep` warn when `--edits` is lowered?** I grew the default 96 tags to 1,000 with `--edits 1`. Of 100,000 two-edit reads of the kept samples, which the old file had all assigned, 81,317 were then unmatched and 402 went to new samples.
- **Should a split give up when one writer gets over 8 MB ahead in one of two pipes?** A lead of 7.6 MB worked. At 10 MB, `sort` and the writer waited for each other with no message, until I stopped them after 30 s. README.md gives the limit, but not what happens beyond it.
- **Should an input with no reads get a warning?** README.md's `<(zcat R1.gz) --mates <(zcat R2.gz)`, run where those files aren't, exits with 0 and counts no reads. Only zcat complains.
- **Should a tag that was deleted from FILE stay retired?** With the same seed, `--keep` gave a deleted sample's tag to the very next new sample. That matters if the tag worked badly, or its old reads are still about.
