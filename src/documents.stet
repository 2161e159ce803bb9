// Judges what each thing in a folder is worth as a certificate.
import system { FsError }
import ./calendar
import ./labels
import ./names { Conventions, Cover, Reading }
import ./timeline { Validity }
import ./tree { Entry, File, Folder, Identity }

// Anything that's filed in a folder. If it's filed as a `link`, `path` is where that leads. Only
// what's known to be a file, and not a link, has a `label`.
pub data Document {
  path: Text,
  reading: Reading,
  link: Text? = none,
  label: Text? = none,
  identity: Identity? = none,
  failure: FsError? = none,
}

pub fn in_folder(folder: Folder, conventions: Conventions) -> List<Document> {
  claim every document in result {
    document.reading.explains_its_doubts() and is_filed_in(folder, conventions, document)
  }

  claim has_all_in(result, folder, conventions)
  claim every offer: Offer {
    if offers(folder, conventions, offer) {
      any document in result { document.makes(offer) }
    }
  }

  if folder.failure is some(failure) {
    return [Document { path: folder.path, reading: might_be_anything(conventions), failure }]
  }

  folder.entries.filter_map(entry => judge(folder, entry, conventions))
}

// The document is one of the folder's entries, or else stands for those that couldn't be listed.
pub spec fn is_filed_in(folder: Folder, conventions: Conventions, document: Document) -> Bool {
  if folder.failure is not none { return document.reading.is_sure_of_no_day() }
  any entry in folder.entries {
    judge(folder, entry, conventions) == document
      and is_sure_only_by_name(entry, conventions, document)
  }
}

spec fn is_sure_only_by_name(entry: Entry, conventions: Conventions, document: Document) -> Bool {
  every cover in document.reading.covers {
    cover.validity.sure is none or is_named_for(entry, conventions, cover)
  }
}

// The entry is a file that isn't empty, or a link that resolves to one, and this period is read
// from the file's name. The link's name is read only if the file's has no kind.
pub spec fn is_named_for(entry: Entry, conventions: Conventions, cover: Cover) -> Bool {
  opaque
  :file(file) = entry.target else return false
  own = conventions.read(file.name())
  own.covers.has(cover)
    or (own.covers.is_empty() and conventions.read(entry.name).covers.has(cover))
}

// `listed` has each of the folder's documents, or else says that it couldn't be listed.
pub spec fn has_all_in(listed: [Document], folder: Folder, conventions: Conventions) -> Bool {
  if folder.failure is not none {
    return any document in listed { document.failure is not none }
  }

  every entry in folder.entries {
    if judge(folder, entry, conventions) is some(document) { listed.has(document) }
  }
}

// A period, and the label of the document that has it.
pub data Offer { cover: Cover, label: Text? }

pub spec fn Document.makes(self, offer: Offer) -> Bool {
  @reading.covers.has(offer.cover) and @label == offer.label
}

// A document in the folder makes this offer. One that can't be listed might hold anything.
pub spec fn offers(folder: Folder, conventions: Conventions, offer: Offer) -> Bool {
  opaque
  if folder.failure is not none {
    return offer.label is none
      and offer.cover.kind < conventions.kinds.size
      and offer.cover.validity == Validity { sure: none, possible: calendar.all_time }
  }

  any entry in folder.entries {
    judge(folder, entry, conventions) is some(document) and document.makes(offer)
  }
}

spec fn might_cover_all(reading: Reading, conventions: Conventions) -> Bool {
  every kind in 0..conventions.kinds.size {
    any cover in reading.covers {
      cover.kind == kind and cover.validity.possible == calendar.all_time
    }
  }
}

// This is README.md's list, written out so that it doesn't share a slip with is_foreign_shortcut.
spec fn is_named_as_shortcut(file: File) -> Bool {
  name = file.name().lower_ascii()
  name.ends_with(".lnk")
    or name.ends_with(".url")
    or name.ends_with(".webloc")
    or name.ends_with(".desktop")
    or name.ends_with(" alias")
}

fn judge(folder: Folder, entry: Entry, conventions: Conventions) -> Document? {
  // An empty file or a dangling link covers nothing, and doesn't even put a day in doubt.
  claim if entry.target is :empty_file | :nothing {
    result is some(document) and document.reading.covers.is_empty()
  }

  // Nothing but a file that's really there is sure to cover a day.
  claim if result is some(document) and entry.target is not :file(_) {
    every cover in document.reading.covers { cover.validity.sure is none }
  }

  claim (result is none) == (entry.target is :folder(_))
  claim if result is some(document) {
    document.reading.explains_its_doubts() and is_sure_only_by_name(entry, conventions, document)
  }

  // A file's periods are just those in its name. A link's name counts only if that has no kind, so
  // no link can renew a certificate, or make one of a file that's doubted or unclear.
  claim if entry.target is :file(file) and result is some(document) {
    own = conventions.read(file.name())
    named = if own.covers.is_empty() { conventions.read(entry.name) } else { own }
    document.reading.covers == named.covers
      or (is_foreign_shortcut(file.name()) and document.reading == named.doubted(:foreign_shortcut))
  }

  // A file has the label in its name. A link has none, nor has anything that may be one.
  claim if result is some(document) {
    is_plain_file = entry.target is :file(_) and not entry.is_link
    document.label == if is_plain_file { labels.of_file(entry.name) } else { none }
  }

  // A shortcut that can't be followed is sure of no day, whatever link leads to it.
  claim if entry.target is :file(file) and is_named_as_shortcut(file) and result is some(document) {
    document.reading.is_sure_of_no_day()
  }

  // Whatever is filed under a name with a kind and a doubting word has a remark, even a link.
  claim if conventions.read(entry.name).remark == :not_a_certificate and result is some(document) {
    document.reading.is_worth_checking()
  }

  // What can't be examined might cover the period in its name, or anything if that has no kind.
  claim if entry.target is :unreadable(_) and result is some(document) {
    named = conventions.read(entry.name)
    document.failure is not none
      and if named.covers.is_empty() {
        might_cover_all(document.reading, conventions)
      } else {
        document.reading == named.doubted(:unreadable)
      }
  }

  path = folder.path_of(entry.name)
  match entry.target {
    :folder(_) => none
    :file(file) => Document {
      path: file.path,
      reading: read_file(file, entry.name, conventions),
      link: folder.link_path(entry),
      label: if entry.is_link { none } else { labels.of_file(entry.name) },
      identity: file.identity,
    }
    :empty_file => Document { path, reading: Reading { remark: :empty_file } }
    :special_file => Document { path, reading: Reading { remark: :special_file } }
    :nothing => Document { path, reading: Reading { remark: :dangling_link } }
    :enclosing_folder => Document { path, reading: Reading { remark: :circular_link } }
    :unreadable(failure) => {
      named = conventions.read(entry.name)
      reading = if named.covers.is_empty() { might_be_anything(conventions) } else { named }
      Document { path, reading: reading.doubted(:unreadable), failure }
    }
  }
}

// Renaming a link mustn't renew a certificate, so the file's own name counts if it names a kind.
fn read_file(file: File, filed_as: Str, conventions: Conventions) -> Reading {
  own_name = file.name()
  var reading = conventions.read(own_name)
  if filed_as != own_name {
    by_link = conventions.read(filed_as)
    may_disagree = by_link.remark is none | some(:not_a_certificate)
    if reading.covers.is_empty() {
      reading = by_link
    } else if reading.remark is none and may_disagree and by_link != reading {
      reading.remark = :misnamed_link
    }
  }

  if is_foreign_shortcut(own_name) and not reading.covers.is_empty() {
    reading.doubted(:foreign_shortcut)
  } else {
    reading
  }
}

// To Linux these are ordinary files with something in them, whether or not they dangle.
fn is_foreign_shortcut(name: Str) -> Bool {
  endings = [".lnk", ".url", ".webloc", ".desktop", " alias"]
  endings.any(ending => name.lower_ascii().ends_with(ending))
}

fn might_be_anything(conventions: Conventions) -> Reading {
  validity = Validity { sure: none, possible: calendar.all_time }
  covers = List.filled_by(conventions.kinds.size, kind => Cover { kind, validity })
  Reading { covers, remark: :unreadable }
}
