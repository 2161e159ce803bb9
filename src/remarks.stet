// Why a file counts for less than its name suggests.

pub table Remark    | message: Str {
  unrelated         | "ignored: it names no required kind"
  undated           | "in doubt: no period can be read from its name"
  vague_date        | "partly in doubt: its date could be more than one day"
  several_kinds     | "in doubt: it names more than one kind"
  not_a_certificate | "in doubt: its name says that it may not be a valid certificate"
}
