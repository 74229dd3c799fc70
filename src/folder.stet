// Saves a set of documents in place of the last set.
import io
import ./documents { Document, is_document_name, order_name }

pub data PlanInTheWay { name: Text }

// The old sheets all go before a new one comes, so the folder never holds sheets that disagree. The
// order goes first and comes last, so a folder that has one is complete, even after a crash.
pub fn replace_documents(folder: Path, documents: [Document], plan_file: Path) {
  io.make_folders(folder)
  _lock = io.lock("{folder}/")

  old_names = io.list_names(folder).filter(name => is_document_name(name))
  for name in old_names {
    if io.is_same_file("{folder}/{name}", plan_file) { fail PlanInTheWay { name } }
  }

  for name in old_names.sorted_by(name => name != order_name) { io.remove("{folder}/{name}") }
  for document in documents { io.save("{folder}/{document.name}", document.text) }
}
