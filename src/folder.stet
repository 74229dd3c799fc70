// Saves a set of sheets in place of the last set.
import io
import ./sheets { Sheet, is_sheet_name, order_name }

pub data PlanInTheWay { name: Text }

fn file_in(folder: Path, name: Str) -> Path { "{folder}/{name}" }

// The old sheets all go before a new one comes, so the folder never holds sheets that disagree. The
// order goes first and comes last, so a folder that has one is complete, even after a crash.
pub fn replace_sheets(folder: Path, sheets: [Sheet], plan_file: Path) {
  // Each sheet is saved under its own name, and nothing else is saved.
  claim if succeeds {
    every sheet in sheets {
      any io.save(path, data, _) returned _ {
        path == file_in(folder, sheet.name) and data == sheet.text
      }
    }
  }

  claim before io.save(path, data, _) {
    any sheet in sheets { path == file_in(folder, sheet.name) and data == sheet.text }
  }

  // Only old sheets are removed, and none once the new ones have begun to come.
  claim before io.remove(path, _) {
    io.save never called
      and any name: Text { is_sheet_name(name) and path == file_in(folder, name) }
  }

  claim never uses files except [files.read, io.make_folders, io.lock, io.remove, io.save]

  io.make_folders(folder)
  _lock = io.lock("{folder}/")

  old_names = io.list_names(folder).filter(name => is_sheet_name(name))
  for name in old_names {
    if io.is_same_file(file_in(folder, name), plan_file) { fail PlanInTheWay { name } }
  }

  for name in old_names.sorted_by(name => name != order_name) { io.remove(file_in(folder, name)) }
  for sheet in sheets { io.save(file_in(folder, sheet.name), sheet.text) }
}
