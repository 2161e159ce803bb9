// Why a file may not count as its name suggests.

pub table Remark    | message: Str {
  unrelated         | "ignored: it names no required kind"
  empty_file        | "discounted: the file is empty"
  dangling_link     | "discounted: the link leads nowhere"
  circular_link     | "discounted: the link leads to a folder that it's in"
  other_level       | "discounted: the link leads to another level of the estate"
  special_file      | "discounted: it isn't a regular file"
  undated           | "in doubt: no period can be read from its name"
  vague_date        | "partly in doubt: its date could be more than one day"
  several_kinds     | "in doubt: it names more than one kind"
  not_a_certificate | "in doubt: its name says that it may not be a valid certificate"
  foreign_shortcut  | "in doubt: it's a shortcut that can't be followed here"
  unreadable        | "in doubt: it can't be examined"
  misnamed_link     | "misnamed: the link says one thing, but its target's name is what counts"
  unmatched         | "unmatched: its label fits no unit here, or several"
  misfiled          | "misfiled: it names another unit"
}
