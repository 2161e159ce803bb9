// Asks the system about a file, and drops the file's times. A claim in main.stet leaves the program
// no other way to ask, so no date in a survey can come from one.
import io
import system { FileKind, FileTime }
import ./tree { Identity }

pub data Metadata { kind: FileKind, size: Int, identity: Identity }

// Describes a symbolic link itself. It's none if the name is missing.
pub fn of_entry(path: Path) -> Metadata? {
  claim if succeeds {
    any io.stat_no_follow(asked) returned stat { asked == path and result == without_times(stat) }
  }

  without_times(io.stat_no_follow(path))
}

// Describes what a symbolic link finally leads to. It's none if the link dangles.
pub fn of_target(path: Path) -> Metadata? {
  claim if succeeds {
    any io.stat(asked) returned stat { asked == path and result == without_times(stat) }
  }

  without_times(io.stat(path))
}

fn without_times(answer: io.Stat?) -> Metadata? {
  claim (result is none) == (answer is none)
  claim if answer is some(stat) and result is some(kept) {
    kept.kind == stat.kind and kept.size == stat.size
  }

  stat = try answer
  identity = Identity { device: stat.device, inode: stat.inode }
  Metadata { kind: stat.kind, size: stat.size, identity }
}

pub proof fn modification_time_is_ignored(stat: io.Stat, modified: FileTime) {
  claim without_times(io.Stat { ..stat, modified }) == without_times(stat)
}
