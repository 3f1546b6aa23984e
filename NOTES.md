# Notes

## Open questions
- **What are "balanced letters"?** Labs usually mean the share of G and C, but that lets in a tag with no G and no T at all. So there are two limits: one on G and C together, and one on any single letter.
- **What is a "long repeat"?** It's taken to be any stretch that comes too many times in a row, so the limit that rules out AAA rules out ACACAC too.
- **When is a read ambiguous?** When two tags tie for nearest. That can only happen beyond the promised edits, where by default no read is assigned anyway. So such reads are only told apart from other unassigned ones if the user asks to look further than the promise.
- **Should each sample's reads be written out?** The spec's outputs are the tags, the counts and the unassigned reads, so assigned reads are only counted.
- **How many reads with no tag may reach a sample?** Some begin within the promised edits of a tag by chance, and so have to. With the default tags that's about 1.5% of them, and 22% with `--rescue 1`. Longer default tags would lower it.
- **Is there a longest read?** There's no limit, so a record is held in memory whole. A damaged file that ends in 2 GB with no newline takes 2 GB before it's refused. A limit would stop that, but could refuse real reads. `simulate --tail` has none either.
- **Should Ctrl-C clean up?** A signal or a panic leaves the old output as it was, but also a hidden `.NAME.….saving~` beside it, which can be gigabytes. The next save of that name removes it. Catching signals would remove it at once, but a busy run would be slower to stop.
- **May a tag file have a byte-order mark, or another encoding?** Some editors save them so. It has to be plain UTF-8: a mark is refused as a bad first line (exit code 1), and another encoding as a file that can't be read (2).

## Rules that must always hold
1. A read whose tag has no more than the promised number of inserted, dropped or changed letters reaches the right sample, whatever follows the tag, even if nothing does.
2. Every tag obeys the letter-balance and repeat limits, and any two in a set are more than twice the promised edits apart.
3. Each read is counted exactly once.
4. A read that's equally near to two tags, with none nearer, goes to no sample.
5. The file of unassigned reads has exactly the reads that went to no sample, unchanged and in order.

## Other rules
- In a read, lower case counts as upper case, and any other byte, such as N, matches no letter. Qualities are ignored, but there has to be one for each letter.
- A FASTQ record has exactly four lines. CR LF, blank lines between records and a missing last newline are accepted.
- A bad record stops `sort`. It names the read's number, prints no counts and leaves the file of unassigned reads as it was.
- `sort` reads a file as far as the size that it had when sorting began. If it shrinks meanwhile, `sort` fails and says that it's busy.
- A sample's name is one word, is listed once, and isn't `ambiguous` or `unmatched`. Its tag is in upper case.
- The same options and seed give the same output. A larger `--count` keeps the tags that a smaller one gave.
- `design` gives up after 16,777,216 refused words in a row, or once it has tried every word. It then says how many tags it found, and writes none. The search is greedy, so a larger set may exist.
- A simulated edit may undo an earlier one, so a read can be nearer to its tag than its header says.
- No command writes to one of its inputs, even through a link or a redirection. It can't see which file is behind a pipe, so `cat reads | sliptag sort tags -u reads` does replace the reads.
- `sort` refuses to print the counts to the file that `--unassigned` would replace. With `-u /dev/stdout` they follow the reads.
