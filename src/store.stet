// The results folder, which holds one batch's results in one file, so a save is all or nothing.
import io
import json
import ./results { Results }

// The file isn't one that a run could have written.
pub data Damaged { cause: Text }

fn file_in(folder: Path) -> Path { "{folder}/results.json" }

// Keeps other runs out of the folder until the result is dropped.
pub fn lock(folder: Path) -> io.Lock {
  io.make_folders(folder)
  io.lock("{folder}/", wait: 0s)
}

// Returns none if nothing has been saved there.
pub fn load(folder: Path) -> Results? {
  saved = io.read(file_in(folder)) catch io.Error { reason: :missing, .. } { return none }

  // A run may have stopped between replacing the file and syncing. Staff mustn't be shown a
  // finalization that a power cut could still undo.
  io.sync(folder)
  json.decode_strict<Results>(saved) catch e { fail Damaged { cause: "{e}" } }
}

pub fn save(folder: Path, results: Results) {
  io.save(file_in(folder), json.encode(results) + "\n")
}
