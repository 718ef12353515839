// The rosters and the ledger each have a folder, with a file for each day. Any of those may be
// absent.
import error
import io

// Whether nothing was found with the file's name, not even a link, and its folder either leads to a
// folder or isn't there at all.
pub spec fn was_found_absent(folder: Path, file: Path) -> Bool {
  io.exists(file) returned false
    and (io.exists(folder) returned false
      or any io.stat(place) returned found { place == folder and found?.kind is some(:folder) })
}

// A link that leads nowhere isn't absent, since what it led to may only have been moved. If `file`
// is one, reading it will fail. If `folder` is one, or isn't a folder, this fails.
pub fn is_absent(folder: Path, file: Path) -> Bool {
  claim if succeeds and result { was_found_absent(folder, file) }

  if io.exists(file) { return false }
  if not io.exists(folder) { return true }
  found = io.stat(folder) else fail error.other("{folder.display()} is a link that leads nowhere")
  if found.kind is not :folder { fail io.error(folder, :not_folder) }
  true
}
