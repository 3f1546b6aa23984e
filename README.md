# sliptag

A sequencing run is costly, so a lab mixes many samples in one. To tell them apart afterwards, it first puts a **tag** on each sample's DNA: a short run of the letters A, C, G and T that only that sample has. The sequencer reports millions of **reads**, each of which is the letters of one fragment, beginning with its tag. They come in a FASTQ file, which also gives a quality for each letter.

Along the way a letter may be inserted, dropped or changed. Each such slip is one **edit**, and a few can make one tag look like another. sliptag designs tags that are far enough apart to make a **promise**: a read whose tag has no more than a chosen number of edits always reaches the right sample. It then sorts reads back to their samples, and can make up damaged reads to try that on.

## From tags to a file for each sample
Build the program, design four tags of 12 letters that survive two edits, make up a million reads, and sort them:

    stet build -o tmp/sliptag
    tmp/sliptag design --count 4 --length 12 --edits 2 -o tmp/tags.tsv
    tmp/sliptag simulate tmp/tags.tsv --reads 1000000 --error-rate 0.05 -o tmp/reads.fastq
    tmp/sliptag sort tmp/tags.tsv tmp/reads.fastq --split tmp/samples

The last command prints these counts, and makes the folder tmp/samples with a file for each row, such as `S1.fastq`:

    sample	tag	reads
    S1	CGAATCGAGTAT	246992
    S2	TCCGGTGTAAGT	247876
    S3	CCAGAACGTTGA	246509
    S4	GGCTCGCTATTA	246419
    ambiguous	-	0
    unmatched	-	12204

- **design** writes a line of rules, and then a sample and its tag on each line. By default it makes 96 tags of 12 letters that survive two edits, with 40 to 60% G and C, no letter above 40%, and nothing three times in a row (no AAA or ACACAC). A tag can have up to 31 letters. You may rename samples or add tags by hand, since the file is checked whenever it's read.
- **simulate** puts each read's true sample and number of edits in its header. With `--edits N`, it makes exactly N edits in every tag.
- **sort** reads a file or standard input. A read goes to the sample whose tag it begins with, give or take the promised edits, and is otherwise `unmatched`. `--rescue N` allows N more edits: the nearest tag wins, and a tie is `ambiguous`. The reads in those two rows are *unassigned*, and `--unassigned FILE` saves them.

With `--split`, each file has its reads in the input's order, with plain newlines, and the counts and the `--unassigned` file are the same as without it. A sample's reads lose their tags. This **cut** takes the beginning that's the fewest edits from the tag, or the longest of those that tie, and as many qualities. The folder mustn't exist yet, but the one above it has to. A sample's name then has to begin with a letter or digit, may have only ASCII letters, digits, `_`, `-` and `.`, and can't differ only in case from another row's.

Each command has `--help`. The exit code is 1 for bad data or a request that can't be met, and 2 for a wrong or repeated option, or a file that can't be read or written. After a refusal or a bad read, there are no counts and no new files.

## Pairs
If each fragment was read from both ends, every read has a *mate* in a second file, in the same order. Here a second set of made-up reads stands in for the mates:

    tmp/sliptag simulate tmp/tags.tsv --reads 1000000 --seed 2 -o tmp/mates.fastq
    tmp/sliptag sort tmp/tags.tsv tmp/reads.fastq --mates tmp/mates.fastq --split tmp/pairs

Each row then has two files, such as `S1_R1.fastq` and `S1_R2.fastq`. Only the read decides the row, and a mate is never cut. The two must have the same name, which is the header up to its first space or tab, less one final `/1` or `/2`. Either input may be a pipe, as from `zcat`, but they can't be the same file.

## Adding samples later
    tmp/sliptag design --keep tmp/tags.tsv --count 24 -o tmp/more.tsv

`--keep FILE` begins with FILE's samples, unchanged, and adds new ones until there are `--count` in all. A new sample is named `S` and its place in the list, padded with zeros to as many digits as `--count` has. If that name is taken, in either case, it gets the next higher number that's free.

FILE's rules apply unless an option replaces one. `design` refuses rules that a kept tag would break, and a count below FILE's. Fewer `--edits` weaken the promise for the kept samples too, with no warning. A tag that you deleted from FILE may be given to a new sample.

## Limits
- **A read with more edits than were promised can reach the wrong sample,** and a rescue makes that likelier. So can a read with no tag. With the default tags, about 1.5% of random reads reach a sample, and 21% do with `--rescue 1`. Longer tags make that rarer.
- **A slip near a tag's end can make the cut miss.** For example, a dropped last letter looks like a changed one, so one letter too many is cut. With the default tags and error rate, it missed for 2% of the assigned reads. It missed for none with no edits, 9% with one and 17% with two, by up to four letters.
- **A split needs up to twice its folder's size** on the disk while it runs.
- **If one program pipes in both the reads and the mates,** it can get up to 8 MB ahead in either. Beyond that, both sides wait without end.
- **`design` may give up although a larger set exists,** and then writes nothing. It shows no progress, and a nearly full set can take many minutes. A longer tag is the remedy.

On four cores, counting 20 million reads (5.1 GB, in the system's cache) takes 0.2 s and 7 MB, as bench/load.sh measures. Designing 200,000 two-edit tags of 24 letters takes 1.6 s. These cases are slower:
- Counting takes several times as long from a pipe, or if `--unassigned` names a pipe, a device or a link.
- Splitting ten million reads takes 8 s, and 20 million pairs among 10,000 samples take 56 s.
- If the promised edits and `--rescue` come to over six, a badly damaged read is measured against every tag. Two million reads by 10,000 two-edit tags take 9 s with `--rescue 5`, and 0.25 s with `--rescue 4`.
- Designing 200,000 three-edit tags takes 170 MB, and from 7 s at 31 letters to 22 s at 26.
- If a set promises four edits or more, every two of its tags are compared, both to design it and whenever it's read. Reading 10,000 such tags takes 0.7 s, and 30,000 take 6.5 s.

## What's proved, and what's only tested
The proofs are about the code that runs, and hold if the run succeeds and its input doesn't change meanwhile. They don't rule out a panic, a run that never ends, or a failure on good input. Reading the options and the tag file's text is only tested, including which name goes with which tag. So is all output, such as wording the line of rules, printing each count beside its name and getting text into a file.

- **The promise.** It's proved that a read with at most the promised edits goes to its tag's sample, whatever follows the tag, and with any `--rescue`.
- **Tags.** It's proved that every tag obeys its set's limits on length, letter balance and repeats, and that every two are more than twice the promised edits apart. A list of tags is accepted exactly when that's so, and otherwise its first bad tag is blamed. The line and the reason that are reported are only tested.
- **Ties.** It's proved that a read goes to a sample exactly when that tag is nearer than every other, and is within the promised edits plus `--rescue`. It's `ambiguous` if the nearest such tags tie, and `unmatched` if there are none.
- **Bad reads.** It's proved that each FASTQ record that's accepted is well formed, that only line endings are skipped between records, and that the code that finds records never calls a good one bad. Which read or mate is blamed is only tested.
- **Counting.** When one core reads the input, as from a pipe, it's proved that each read adds one to its right row and to no other, and that exactly the unassigned reads are picked for `--unassigned`, unchanged and in order.
- **Counting on several cores.** A file of over 1 MB is usually shared out in sections. It's proved that each section is sorted rightly, that sections are accepted at most once with no gap or overlap, and that those give the whole file's answer if they reach its end. That the cores finish every section, and count and save just the accepted work, is only tested. Their totals are also checked on every run, and `sort` panics if they're wrong.
- **Splitting and pairs.** It's proved that each read is counted once in its right row, and is handed over once, in order, to be stored for that row, with plain newlines and exactly the cut described above. Each has one mate of the same name, which is handed over uncut for the same place. Storing them is only tested. So are the refusals, and that the folder is complete or absent after a kill, a power cut or a disk failure.
- **Designing.** It's proved that `design` lists exactly `--count` samples, that the kept ones come first and unchanged, and that no new name equals an earlier one, even if case is ignored. It's also proved that the search never turns away a tag that fits while it needs more. Which tags it tries, which numbers and rules `--keep` chooses, and what it refuses are only tested.
- **Speed.** Tags are looked up in an index. It's proved that `sort` never falls back on measuring a read against every tag if the promised edits and `--rescue` come to six or fewer. If a tag file promises up to three edits, only a refused tag is checked without the index. The memory for one lookup grows at most with its reads plus the index's size. All other speed and memory is only measured.
- **The rest.** It's only tested that `simulate` makes the reads that its headers describe, that no output replaces an input, that the `--unassigned` file is saved whole or not at all, and that files and pipes give the same answers.

To check all of this, run `stet prove --thorough` and then `stet test --thorough --scripts`. NOTES.md has the finer rules.
