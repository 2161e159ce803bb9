// What was found on the disk. It holds no file times, so no later step can take one for a date.
import system { FsError }

pub type FolderId = index of Tree.folders

// Each folder is here once, however many links lead to it. The first is the surveyed folder.
pub data Tree { folders: List<Folder> }

// A path in a Tree is absolute and has no links in it. `failure` is why a folder couldn't be
// listed.
pub data Folder { path: Text, entries: List<Entry> = [], failure: FsError? = none }

// For a symbolic link, `target` is what it finally leads to.
pub data Entry { name: Text, is_link: Bool, target: Target }

pub type Target =
  | file(File)
  | folder(FolderId)
  | empty_file
  | special_file      // A pipe, a socket or a device.
  | nothing           // The link dangles, or is part of a loop of links.
  | enclosing_folder  // The folder contains the link itself, or the whole survey.
  | unreadable(FsError)

// A regular file that isn't empty.
pub data File { path: Text, identity: Identity }

// Hard links to one file have the same identity.
pub data Identity { device: Int, inode: Int }

pub fn File.name(self) -> Str {
  @path.cut_last('/').1 else panic("a path in a tree is absolute")
}

pub fn Tree.top(self) -> FolderId { FolderId.at(@folders, 0) }

pub fn Folder.path_of(self, name: Str) -> Text { "{@path.trim_suffix("/")}/{name}" }

pub fn Folder.is_within(self, path: Str) -> Bool {
  @path_of("").starts_with("{path.trim_suffix("/")}/")
}

pub fn Folder.link_path(self, entry: Entry) -> Text? {
  if entry.is_link { @path_of(entry.name) } else { none }
}

// Shortens a path for people. One outside the surveyed folder stays absolute.
pub fn Tree.relative(self, path: Str) -> Text {
  top = @folders[0]
  if path == top.path { "." } else { path.trim_prefix(top.path_of("")) }
}
