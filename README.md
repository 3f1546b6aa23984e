# sliptag

Designs short DNA sample tags that survive inserted, dropped and changed letters, makes up damaged reads, and sorts reads back to their samples.

    stet build -o tmp/sliptag
    tmp/sliptag design --count 4 --length 12 --edits 2 -o tmp/tags.tsv
    tmp/sliptag simulate tmp/tags.tsv --reads 1000000 --error-rate 0.05 -o tmp/reads.fastq
    tmp/sliptag sort tmp/tags.tsv tmp/reads.fastq --unassigned tmp/rest.fastq

The last command prints:

    sample	tag	reads
    S1	CGAATCGAGTAT	246992
    S2	TCCGGTGTAAGT	247876
    S3	CCAGAACGTTGA	246509
    S4	GGCTCGCTATTA	246419
    ambiguous	-	0
    unmatched	-	12204

- **design** writes a line of rules, and then a sample and its tag on each line. By default that's 96 tags of 12 letters that survive 2 edits, with 40 to 60% G and C, no letter above 40%, and nothing three times in a row (no AAA or ACACAC). A tag can have up to 31 letters. You may rename samples or add tags, since the file is checked whenever it's read. It shows no progress, and a nearly full set can take many minutes before it's found or given up on. A longer tag is the remedy.
- **simulate** writes FASTQ, with each read's true sample and number of edits in its header. `--edits N` makes exactly N edits in every tag.
- **sort** reads FASTQ from a file or standard input. A read goes to the sample whose tag it begins with, give or take the promised edits, and is otherwise `unmatched`. `--rescue N` allows N more edits: the nearest tag wins, and a tie is `ambiguous`. A read with more edits than were promised can reach the wrong sample, and a rescue makes that likelier. So can a read with no tag, if it happens to begin like one: with the default tags, about 1.5% of random reads reach a sample, and 21% with `--rescue 1`. Longer tags make that rarer.

Each command has `--help`. The exit code is 1 for bad data or a request that can't be met, and 2 for a wrong option or a file that can't be read or written. Giving an option twice is a wrong option, in any spelling, and even if the values agree.

## Adding tags to a set
    tmp/sliptag design --keep tmp/tags.tsv --count 200 --min-gc 25 --max-gc 75 --max-letter 50 --max-repeat 3 -o tmp/more.tsv

`--keep FILE` starts from a tag file. Its samples come first, with their names and tags unchanged, and new ones follow until there are `--count` in all. The search is the usual one for `--seed`, and takes each word that fits beside the tags before it.

- **Rules.** Each of the six settings is FILE's unless you give its option, and the new line of rules shows the result. It's for the whole set, so fewer `--edits` weaken the promise for the kept samples too, with no warning.
- **Deleted samples.** A tag whose line was deleted from FILE may be given to a new sample.
- **Names.** A new sample is `S` and its place in the list, padded with zeros to as many digits as `--count` has. If an earlier sample has that name, in either case, it takes the next higher number that's free.
- **Refusals.** It exits with 1 and writes nothing if `--count` is below the number in FILE, if too few tags are found, if the output is FILE, or if a kept tag would break the new rules, as with another `--length`.

## A file for each sample
    tmp/sliptag sort tmp/tags.tsv tmp/reads.fastq --split tmp/samples
    tmp/sliptag sort tmp/tags.tsv <(zcat R1.gz) --mates <(zcat R2.gz) --split tmp/pairs

`--split FOLDER` makes a new folder with a FASTQ file for each row of the counts, even a row of 0: `S1.fastq` and so on, `ambiguous.fastq` and `unmatched.fastq`. Each has its reads in the input's order, with plain newlines. However the run ends, the folder is complete or absent. The counts and the `--unassigned` file are the same as without it.

- **The cut.** A sample's read loses the beginning that's the fewest edits from its tag, or the longest of those that tie, and as many qualities. Other reads aren't cut. **A slip near a tag's end can make the cut miss the true end.** For example, if the tag's last letter was dropped, that looks like a change of it, so one letter too many is cut. In a million simulated reads of the default tags, it missed for 2% of the assigned reads at the default error rate. It missed for none with no edits, 9% with one and 17% with two, by up to four letters.
- **Pairs.** `--mates FILE` gives the reads' mates, in the same order. Each row then has two files, such as `S1_R1.fastq` and `S1_R2.fastq`. Only the read decides the row, and a mate is never cut. The two must have the same name: the header up to its first space or tab, less one final `/1` or `/2`. If the reads and the mates are one file, by any path, link or redirection, `sort` exits with 1. Either input may be a pipe. If one program writes both, it can get up to 8 MB ahead in either. Beyond that, both sides wait without end.
- **Refusals.** Nothing may be at FOLDER yet, the folder above it has to exist, and `--unassigned` can't be in it. A sample's name may have only ASCII letters, digits, `_`, `-` and `.`, has to begin with a letter or digit, and can't differ only in case from another row's. After a refusal, a bad record or a bad pair, there are no counts and no new files.
- **Room.** While it runs, it needs up to twice the folder's size on that disk.

## How it works
A dropped letter pulls the next one into the tag's place, so the usual edit distance is too hopeful. Here the distance from a tag to a read is the fewest edits that turn the tag into *some beginning* of the read (src/distance.stet). Any two tags are more than twice the promised edits apart by that measure, in both directions.

`sort` packs each read's first 32 letters at two bits a letter, and takes it through up to three stages (src/sorter.stet). They give the same answers, and differ only in speed.
1. Small tables of how the tags' damaged forms begin give a guess (src/forms.stet). Vector code tests it, 16 reads at a time (src/band.stet).
2. If that fails, an index of the tags' pieces lists the few tags that could be within reach, and those are tested (src/pieces.stet). Where a tag and its edits come to over 32 letters, the index goes by the tag's beginning, and each tag that it finds is then tested whole. The same index checks a tag file that promises up to three edits.
3. If the promised edits and `--rescue` come to over six, a read that's still left is measured against every tag (src/panel.stet). **That's slow for a large set:** each such read takes about 20 µs for 10,000 tags. So two million reads at `--error-rate 0.05` take 9 s with two-edit tags of 31 letters and `--rescue 5`, where they take 0.1 s with no rescue and 0.25 s with `--rescue 4`.

Each core reads and sorts its own sections of a file (src/sections.stet), and the unassigned reads go to the disk meanwhile (src/draft.stet). If the reads come from a pipe, or `--unassigned` names a pipe, a device or a link, one core does all the reading, which takes several times as long.

bench/load.sh makes and times the first five runs below. Each read has 100 letters after its tag, the input is in the system's cache, and the unassigned reads are saved. About half of the time is the system's, in reading and writing.

| On four cores | Time | Memory |
|-|-:|-:|
| Sorting 20 million reads (5.1 GB) by the 96 default tags | 0.21 s | 7 MB |
| The same with `--rescue 1` | 0.21 s | 7 MB |
| 10 million by 1,536 two-edit tags of 16 letters | 0.14 s | 8 MB |
| 10 million by 384 three-edit tags of 18 letters | 0.13 s | 7 MB |
| 5 million by 10,000 two-edit tags of 20 letters | 0.10 s | 12 MB |
| Half a million by 100,000 one-edit tags of 16 letters | 0.09 s | 40 MB |
| Designing 200,000 one-edit tags of 20 letters | 0.4 s | 60 MB |
| 200,000 two-edit tags of 24 letters | 1.6 s | 105 MB |
| 200,000 three-edit tags of 31 letters | 7 s | 170 MB |
| The same of 28 letters, and of 26 | 11 s, 22 s | 170 MB |

`design` tries its words a batch at a time (src/growth.stet). For up to three edits, it looks each one up in an index of the tags so far, and then in one of its batch (src/sieve.stet). **A set that promises four edits or more has no such index,** so every pair is compared, both to design it and whenever it's read. Reading 10,000 such tags takes 0.7 s, and 30,000 take 6.5 s.

A split reads its inputs in order (src/feed.stet, src/split.stet) and gathers the rows' text in one unnamed file for each input (src/spool.stet). Then it copies out one row's file at a time (src/folder.stet). So only a few files are ever open, and memory doesn't grow with the reads. Ten million reads by the default tags took 8 s and 15 MB, and 20 million pairs (11 GB) by 10,000 tags took 56 s and 76 MB.

## What's proved
The proofs are about the code that runs, vector code included. They compare it with slow definitions: src/distance.stet and src/grid.stet for edits, src/nearest.stet for where a read has to go, src/reads.stet for the reads in some FASTQ, and `obeys` in src/rules.stet for the limits.

They all have these limits:
- They don't rule out a panic, a run that never ends, or a run that fails on good input. What they say of an input holds if the run succeeds and the input doesn't change meanwhile.
- Reading the options and the tag file's text is only tested, including which name goes with which tag.
- So is all output: wording the line of rules, printing each count beside its sample's name, and getting any text into its file.

The rules:
- **Tags.** Every tag in a set, whether designed or read from a file, obeys that set's limits on length, letter balance and repeats, and every two are more than twice the promised edits apart. A list of tags is accepted exactly when that's so, and otherwise its first bad tag is blamed.
- **Adding tags.** The text that `design` makes has a line of rules, and then just a line for each of `--count` samples, with its name and tag. With `--keep`, those begin with all the samples that were read from FILE, in order, with their names and tags unchanged. No new name equals an earlier one, even if case is ignored.
- **The search.** Until the set has `--count` tags, the indexes never turn away a word that fits. Which words are tried, and in what order, is only tested.
- **The promise.** A read of a tag with at most the promised edits goes to that tag's sample, whatever follows it, and with any `--rescue`.
- **Ties.** A read goes to a sample exactly when that tag is nearer than every other, and within reach: the promised edits plus `--rescue`. It's `ambiguous` if the nearest tags within reach tie, and `unmatched` if none is within reach.
- **Records.** Each FASTQ record that's accepted is well formed, and only line endings are skipped between records. The code that finds records never calls a good one bad.
- **Counting, when one core reads the input,** as from a pipe. Each read adds one to its right row and to no other. The reads that are picked for `--unassigned` are exactly those that went to no sample, unchanged and in order.
- **Counting, when the cores share a file,** as is usual above 1 MB. Here only the parts of that rule are proved. Each section of the file is sorted rightly. A section is accepted at most once, with no gap or overlap, and accepted sections that reach the file's end give the whole file's answer. That the cores finish every section, and count and save just the accepted work, is tested, and the totals are checked on every run.
- **The cut** is the longest of a read's beginnings that are the fewest edits from its sample's tag.
- **Splitting.** Each read is counted once in its right row, and is handed over once, in order, to be stored for that row. It has plain newlines, and has lost nothing but the cut. There are as many mates as reads. Each has its read's name, and is handed over uncut for the same place in the same row. The right reads are picked for `--unassigned`. Storing what's handed over, in memory and then on the disk, is only tested.
- **Speed and memory.** If a tag file promises up to three edits, only a refused tag is compared with all the others without the index. If the promised edits and `--rescue` come to six or fewer, no read goes to the third stage. The memory for one search of the index grows at most with the reads in a batch plus the index's size. All other speed and memory is only measured.

## What's checked at run time
- After a file is sorted in sections, the accepted sections have to reach its end, and the cores have to have counted as many reads, and gathered as many unassigned bytes, as those sections hold. Otherwise `sort` panics, prints no counts and leaves the file of unassigned reads as it was.
- Indexes and arithmetic that the compiler can't prove safe.

## What's only tested
- What joins the proved parts in src/main.stet: options, samples' names and the printed table. The whole output is compared with a plain model's.
- Sorting a file in sections is compared with reading it in order, with cuts in many places, with qualities that look like headers, and with the cores taking turns in many orders.
- That a run on good input succeeds, and that a bad read or a bad tag is reported by the right number or line. One claim is tested and not proved: that the index never panics on a list of tags, and refuses it for the reason that checking pair by pair would.
- That `design` finds tags, and that `simulate` makes the reads that its headers describe.
- Which settings, words and numbers `design --keep` chooses, and its refusals. The words and numbers are compared with plain models'. test/keep.sh and test/large_tag_file.sh grow a full set, a sparse one and one of 300,000 tags.
- That long tags sort about as fast as shorter ones (test/long_tags.sh), and that large sets are designed quickly and keep their tags from release to release (test/large_design.sh, and by hand slow/largest_design.sh).
- The tables of damaged forms, which can only change the speed, since each guess is checked.
- Reading and writing files is tested on damaged input, and saving the unassigned reads under simulated crashes and disk failures.
- That no output replaces an input (test/redirects.sh), that files, links and pipes give the same output (test/routes.sh), and that the counts never run into a read (test/shared_output.sh).
- A split's files are compared with a plain model's. Its refusals, and which pair it blames, are tested by example. That the folder is complete or absent is tested under simulated kills, power cuts and disk failures, and with two runs at once.
- That one file is never taken as both the reads and their mates (test/mates.sh).
- test/split.sh splits 200,000 pairs among 10,000 samples with 1,024 open files allowed, from files and from two pipes that have one writer.
- test/run.sh sorts over two million reads that have the full promised damage, and compares the counts with the truth in their headers.
