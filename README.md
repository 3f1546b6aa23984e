# sliptag

Designs short DNA sample tags that survive inserted, dropped and changed letters, makes up damaged reads, and sorts reads back to their samples.

    stet build -o tmp/sliptag
    tmp/sliptag design --count 4 --length 12 --edits 2 -o tmp/tags.tsv
    tmp/sliptag simulate tmp/tags.tsv --reads 1000000 --error-rate 0.05 -o tmp/reads.fastq
    tmp/sliptag sort tmp/tags.tsv tmp/reads.fastq --unassigned tmp/rest.fastq

The last command prints:

    sample	tag	reads
    S1	CGAATCGAGTAT	246992
    S2	TCCGGTGTAAGT	247876
    S3	CCAGAACGTTGA	246509
    S4	GGCTCGCTATTA	246419
    ambiguous	-	0
    unmatched	-	12204

- **design** writes a line of rules, and then a sample and its tag on each line. By default that's 96 tags of 12 letters that survive 2 edits, with 40 to 60% G and C, no letter above 40%, and nothing three times in a row (no AAA or ACACAC). A tag can have up to 31 letters. You may rename samples or add tags, since the file is checked whenever it's read.
- **simulate** writes FASTQ, with each read's true sample and number of edits in its header. `--edits N` makes exactly N edits in every tag.
- **sort** reads FASTQ from a file or standard input. A read goes to the sample whose tag it begins with, give or take the promised edits, and is otherwise `unmatched`. `--rescue N` allows N more edits: the nearest tag wins, and a tie is `ambiguous`. A read with more edits than were promised can reach the wrong sample, and a rescue makes that likelier.

Each command has `--help`. The exit code is 1 for bad data or a request that can't be met, and 2 for a wrong option or a file that can't be read or written.

## How it works
A dropped letter pulls the next one into the tag's place, so the usual edit distance is too hopeful. Here the distance from a tag to a read is the fewest edits that turn the tag into *some beginning* of the read (src/distance.stet). Any two tags are more than twice the promised edits apart by that measure, in both directions.

`sort` puts every damaged form of every tag in a hash table, at two bits a letter (src/forms.stet). A read that the table can't settle, such as one with an N in its tag, is measured against all the tags by bit-parallel vector code (src/panel.stet). If the table would be too large, it covers fewer edits and more reads take that path, with the same answers.

| On four cores | Time | Memory |
|-|-:|-:|
| Sorting 10 million reads (1.6 GB) by the 96 default tags | 0.6 s | 22 MB |
| Sorting a million two-edit reads by 1,000 tags of 14 letters | 1 s | 300 MB |
| The same by 10,000 tags of 20 letters, which outgrow the table | 16 s | 80 MB |
| Designing 100,000 one-edit tags of 16 letters | 40 s | 13 MB |
| Sorting a million reads by those, which is mostly checking each pair of tags | 32 s | 600 MB |

## What's proved
- Every tag in a set, whether designed or read from a file, obeys that set's limits on length, letter balance and repeats. The check of those limits refuses no tag that obeys them.
- If two tags are far enough apart, a read of one with at most the promised edits is within the promise of that tag and outside the other's, whatever follows it. This is about the definition of distance. That the fast code measures that distance is only tested.
- Given a read's distance from each tag, it goes to a sample exactly when that tag is within reach and nearer than every other, so a tie goes to none. That the table's shortcut gives the same answers is only tested.
- Each record that's found adds one to the total, and the total is always the sum of the samples', ambiguous and unmatched counts. Finding the records and printing the counts are only tested.

## What's only tested
- The vector code, the table and the search for tags are compared with slow, plain versions. For small sets, that includes every read of up to six letters, and every way to make two edits.
- test/run.sh sorts over two million reads that have the full promised damage, and compares the counts with the truth in their headers.
- Reading and writing files is tested on damaged input, and saving the unassigned reads under simulated crashes and disk failures.

Indexes and arithmetic that the compiler can't prove safe are checked at run time, and so is the rule that no two tags share a damaged form in the table.
