// The folder that `sort --split` makes, and the names of its files.
import error
import file_trees
import io
import system { TreeOptions }
import ./spool { Spool }
import ./verdict { Verdict, first_sample_bin }

pub data BadName { name: Text, flaw: Text }

const allowed = ascii_set_where(c => c.is_letter() or c.is_digit() or c is '_' | '-' | '.')

// Fails for the first sample whose name isn't safe for a file, on any disk.
pub fn check_names(samples: [Text]) {
  var by_lower_case = Map<Text, Text>()
  for (name, _) in rows(samples) {
    if not name.bytes.all(c => allowed.has(c)) {
      fail BadName { name, flaw: "may have only ASCII letters, digits, _, - and ." }
    }

    if not (name[0].is_letter() or name[0].is_digit()) {
      fail BadName { name, flaw: "has to begin with a letter or a digit" }
    }

    if by_lower_case.get(name.lower_ascii()) is some(other) {
      fail BadName { name, flaw: "can't differ only in case from {other}" }
    }

    by_lower_case[name.lower_ascii()] = name
  }
}

fn rows(samples: [Text]) -> List<(Text, Verdict)> {
  var named: List<(Text, Verdict)> = [("unmatched", :unmatched), ("ambiguous", :ambiguous)]
  for index, name in samples { named.push((name, :sample(u32(index)))) }
  named
}

// A file for each row, whose name is the row's and then `ending`.
pub data Files { ending: Text, spool: Spool }

// Something else has the folder's name, or another run is about to give it that name.
pub data Taken { name: Text }

pub fn check_free(path: Path) {
  if io.exists(path) { fail Taken { name: path.display() } }
}

pub fn spool_for(path: Path, sample_count: Size) -> Spool {
  row_count = first_sample_bin + sample_count
  Spool.beside(path, row_count, spool.run_bytes_for(row_count)) catch e {
    check_free(path)  // It may have failed because another run has just made the folder.
    fail e
  }
}

// The folder appears whole or not at all, and replaces nothing.
pub fn save(path: Path, samples: [Text], take sets: List<Files>) {
  options = TreeOptions {
    max_total_bytes: system.no_limit,
    max_entries: system.no_limit,
    mode: 0o666,
  }

  file_trees.save_tree_with(path, options, tree => {
    // Each spool is dropped once it's copied, which frees its room on the disk.
    while sets.pop() is some(last) {
      var files = last
      for (name, verdict) in rows(samples) {
        tree.add_file(name + files.ending, add => files.spool.read_row(verdict.bin(), add))
      }
    }
  }) catch error.Error { code: "exists" | "busy", .. } {
    fail Taken { name: path.display() }
  }
}
