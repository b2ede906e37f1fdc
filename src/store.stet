// The results folder, which holds one batch's results in one file, so a save is all or nothing.
import io
import json
import ./results { Results }

// The file isn't one that a run could have written.
pub data Damaged { cause: Text }

const file_name = "results.json"

// A folder that other runs are kept out of until this is dropped. It's held open, because its path
// may come to name another folder, with another run's results.
pub type Locked { folder: io.Folder, lock: io.Lock }

// Creates the folder if it's missing.
pub fn lock(path: Path) -> Locked { lock_folder(io.Folder.open_or_create(path)) }

// Returns none if the folder is missing.
pub fn lock_existing(path: Path) -> Locked? {
  lock_folder(io.Folder.open_to_edit(path) catch io.Error { reason: :missing, .. } { return none })
}

fn lock_folder(take folder: io.Folder) -> Locked {
  lock = folder.lock(wait: 0s)
  Locked { folder, lock }
}

// Returns none if nothing has been saved there.
pub fn Locked.load(self) -> Results? { read_from(@folder) }

pub fn Locked.save(self, results: Results) { @folder.save(file_name, json.encode(results) + "\n") }

// Reads the results without waiting for a run that's using them. Returns none if there are none.
pub fn peek(path: Path) -> Results? {
  read_from(io.Folder.open_to_read(path) catch io.Error { reason: :missing, .. } { return none })
}

fn read_from(folder: io.Folder) -> Results? {
  saved = folder.read(file_name) catch io.Error { reason: :missing, .. } { return none }

  // A run may have stopped between replacing the file and syncing. Staff mustn't be shown a
  // finalization that a power cut could still undo.
  folder.sync()
  results = json.decode_strict<Results>(saved) catch e { fail Damaged { cause: "{e}" } }
  if results.has_lost_release() { fail Damaged { cause: "a release is missing" } }
  results
}
