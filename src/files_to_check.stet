// Lists the documents that someone should look at, for their names or for their labels.
part of estate

// Returns the documents that have a remark, or get one for their label. Those that name no required
// kind are only listed in full.
pub fn Estate.documents_to_check(self, is_full: Bool) -> List<Document> {
  // A document that's doubted or unclear, or in doubt for any other reason, is always listed.
  claim every document in @documents {
    every cover in document.reading.covers {
      if cover.validity.sure != cover.validity.possible { result.has(document) }
    }
  }

  claim every document in @documents {
    if document.reading.is_worth_checking() { result.has(document) }
  }

  // One unit's certificate never covers others in silence.
  claim every id: DocumentId {
    if @is_unmatched(id) and @documents[id].reading.remark != :unrelated {
      any listed in result { listed.path == @documents[id].path }
    }
  }

  // Nothing else is listed, and a label never takes the place of another remark.
  claim every listed in result {
    listed.reading.remark is some(remark)
      and (@documents.has(listed)
        or (remark is :unmatched | :misfiled and @documents.has(Document {
          ..listed,
          reading: Reading { ..listed.reading, remark: none },
        })))
  }

  by_name = @documents.filter(document => {
    if is_full { document.reading.remark is not none } else { document.reading.is_worth_checking() }
  })

  by_name + @remarked_for_label()
}

// Returns the documents that get a remark for their label, which are never those that have another.
fn Estate.remarked_for_label(self) -> List<Document> {
  @label_remarks().entry_list().filter_map(entry => {
    document = @documents[entry.key]
    if document.reading.remark is not none { return none }
    Document { ..document, reading: Reading { ..document.reading, remark: entry.value } }
  })
}

fn Estate.label_remarks(self) -> Map<DocumentId, Remark> {
  claim every _, remark in result { remark is :unmatched | :misfiled }
  claim every id: DocumentId {
    if @is_unmatched(id) { result.get(id) == :unmatched }
  }

  // A unit inherits only what it or a place above it holds.
  prove every duty: Duty {
    every id: DocumentId {
      if @inherits(duty, id)
          and @documents.get(Int(id)) is some(document)
          and document.label is not none {
        any holder in @places[duty.unit].above + [duty.unit] { @has_filing(id, holder) }
      }
    }
  } by {
    prove any holder in @places[duty.unit].above + [duty.unit] {
      any evidence in @held_at(holder, duty.kind) {
        evidence.document == id and evidence.is_inherited
      }
    }
  }

  label_remarks.of(@filings, @places)
}

spec fn Estate.inherits(self, duty: Duty, id: DocumentId) -> Bool {
  @has_duty(duty)
    and any evidence in @evidence_for(duty) { evidence.document == id and evidence.is_inherited }
}

// Units in different folders inherit the file, though it has a label.
spec fn Estate.is_unmatched(self, id: DocumentId) -> Bool {
  @documents.get(Int(id)) is some(document) and document.label is not none and any one: Duty {
    any other: Duty {
      @inherits(one, id)
        and @inherits(other, id)
        and @places[one.unit].folder != @places[other.unit].folder
    }
  }
}
