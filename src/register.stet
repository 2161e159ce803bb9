// Lists every document that was found, once each, however many places it counts for.
import ./documents { Document, Offer }
import ./estate { DocumentId }
import ./names { Conventions, Reading }
import ./tree { Folder, Tree }

// `by_folder` has the documents in each of the tree's folders.
pub data Register { documents: List<Document> = [], by_folder: List<List<DocumentId>> = [] }

// These documents are all in the folder, and have all of its periods.
pub spec fn are_ids_in(
  listed: [Document],
  ids: [DocumentId],
  folder: Folder,
  conventions: Conventions,
) -> Bool {
  (every id in ids {
    listed.get(Int(id)) is some(document) and documents.is_filed_in(folder, conventions, document)
  })
    and every offer: Offer {
      if documents.offers(folder, conventions, offer) {
        any id in ids { listed[Int(id)].makes(offer) }
      }
    }
}

// `discounted` has the paths of the links to other levels, which are listed just for their remark.
pub fn Register.new(found: Tree, discounted: Set<Text>, conventions: Conventions) -> Register {
  claim result.by_folder.size == found.folders.size
  claim every at, ids in result.by_folder {
    are_ids_in(result.documents, ids, found.folders[at], conventions)
  }

  claim every folder in found.folders {
    documents.has_all_in(result.documents, folder, conventions)
  }

  claim every document in result.documents { document.reading.explains_its_doubts() }
  claim every path in discounted { result.documents.has(discounted_link(path)) }

  var register = Register {}
  for done, folder in found.folders {
    invariant every at, ids in register.by_folder {
      are_ids_in(register.documents, ids, found.folders[at], conventions)
    }

    invariant every earlier in found.folders[..done] {
      documents.has_all_in(register.documents, earlier, conventions)
    }

    register.by_folder.push(add_folder(edit register.documents, folder, conventions))
  }

  register.documents.append(discounted.keys().map(discounted_link))
  register
}

fn add_folder(
  edit listed: List<Document>,
  folder: Folder,
  conventions: Conventions,
) -> List<DocumentId> {
  claim (old listed).is_prefix_of(listed)
  claim are_ids_in(listed, result, folder, conventions)
  claim documents.has_all_in(listed, folder, conventions)
  claim every at in (old listed).size..listed.size { listed[at].reading.explains_its_doubts() }

  start = listed.size
  listed.append(documents.in_folder(folder, conventions))
  List.filled_by(listed.size - start, offset => DocumentId(start + offset))
}

fn discounted_link(path: Text) -> Document {
  Document { path, reading: Reading { remark: :other_level } }
}
