// Reads the folders into a Tree. It looks at names, sizes and links, and never opens a document.
import io
import system
import ./metadata { Metadata }
import ./routes
import ./tree { Entry, File, Folder, FolderId, Target, Tree }

// Fails only if `top` can't be listed. Any failure below it is recorded in the tree.
pub fn scan(top: Path) -> Tree {
  tested claim if succeeds and system_answered_like_linux() { routes.is_well_nested(result) }

  var scanner = Scanner {}, next = 0
  _ = scanner.folder_at(io.real_path(top))

  // Listing a folder adds the ones that it leads to, so the list is also the queue.
  while next < scanner.found.folders.size {
    scanner.list(next) catch e {
      if next == 0 { fail e }
      scanner.found.folders[next].failure = e.reason
    }

    next += 1
  }

  scanner.found
}

// A listing has no empty or repeated name and no slash, and only the root's path ends with one.
spec fn system_answered_like_linux() -> Bool {
  (every io.list_names(_) returned names {
    every name in names {
      not name.is_empty() and not name.has('/') and names.count_of(name) == 1
    }
  })
    and every io.real_path(_) returned path {
      path == "/" or (path.starts_with("/") and not path.ends_with("/"))
    }
}

type Scanner { found: Tree = Tree { folders: [] }, by_path: Map<Text, FolderId> = Map() }

fn Scanner.folder_at(edit self, path: Str) -> FolderId {
  if @by_path.get(path) is some(known) { return known }
  @found.folders.push(Folder { path })
  id = FolderId.at(@found.folders, @found.folders.size - 1)
  @by_path[path] = id
  id
}

fn Scanner.list(edit self, index: Int) {
  var folder = Folder { path: @found.folders[index].path }
  for name in io.list_names(on_disk(folder.path)) {
    if is_housekeeping(name) { continue }
    entry = @examine(folder, name) catch e {
      Entry { name, is_link: false, target: :unreadable(e.reason) }
    }

    folder.entries.push(entry)
  }

  @found.folders[index] = folder
}

// What a system keeps for itself, such as a Mac's "._" files, Office's "~$" files or a recycle bin,
// carries a certificate's name and can outlive it.
fn is_housekeeping(name: Str) -> Bool {
  lower = name.lower_ascii()
  name.starts_with(".")
    or name.starts_with("~$")
    or name == "lost+found"
    or lower is "#recycle" | "#snapshot" | "@eadir" | "@recycle" | "$recycle.bin"
    or lower == "system volume information"
    or lower.ends_with("zone.identifier")
}

fn Scanner.examine(edit self, folder: Folder, name: Str) -> Entry {
  // An entry is only called a link if the system says so, and only then is it followed.
  claim if succeeds {
    result.name == name
      and any metadata.of_entry(_) returned some(about) { result.is_link == (about.kind is :link) }
  }

  claim before Scanner.follow(_, _, _) {
    any metadata.of_entry(_) returned some(about) { about.kind is :link }
  }

  path = folder.path_of(name)

  // A name that has gone since it was listed may have been renamed, so it can't just be left out.
  about = metadata.of_entry(on_disk(path)) else fail io.error(on_disk(path), :changed)
  is_link = about.kind is :link
  Entry {
    name,
    is_link,
    target: if is_link { @follow(folder, path) } else { @target_at(path, about) },
  }
}

fn Scanner.follow(edit self, folder: Folder, link: Str) -> Target {
  // A link leads to a document or a folder only if the system resolved it to one.
  claim if succeeds and result is :file(_) {
    any metadata.of_target(_) returned some(about) { about.kind is :file and about.size != 0 }
  }

  claim if succeeds and result is :folder(_) {
    any metadata.of_target(_) returned some(about) { about.kind is :folder }
  }

  // A loop of links is reported as invalid.
  resolved = metadata.of_target(on_disk(link)) catch io.Error { reason: :invalid, .. } { none }
  about = resolved else return :nothing
  path = io.real_path(on_disk(link))
  if folder.is_within(path) or @found.folders[0].is_within(path) { return :enclosing_folder }
  @target_at(path, about)
}

fn Scanner.target_at(edit self, path: Str, about: Metadata) -> Target {
  if about.kind is :folder { :folder(@folder_at(path)) } else { file_target(path, about) }
}

fn file_target(path: Str, about: Metadata) -> Target {
  claim (result is :file(_)) == (about.kind is :file and about.size != 0)

  if about.kind is not :file { return :special_file }
  if about.size == 0 { return :empty_file }
  :file(File { path, identity: about.identity })
}

// A link may lead anywhere, and the system has already resolved the folders in these paths.
fn on_disk(path: Str) -> Path { system.any_path(path) }
