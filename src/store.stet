// The results folder, which holds one batch's results in one file, so a save is all or nothing.
//
// The commands that save, which are run, sign and release, lock the folder first. Review and notice
// only peek. Whatever goes wrong here is a Stop.
import io
import json
import ./results { Results }
import ./stops { Stop, output_lost }

const file_name = "results.json"

// A folder that no other command can lock until this is dropped. It's held open, because its path
// may come to name another folder, with other results. So `path` is only for messages.
pub type Locked { path: Path, folder: io.Folder, lock: io.Lock }

// Creates the folder if it's missing.
pub fn lock(path: Path) -> Locked {
  lock_folder(path, io.Folder.open_or_create(path)) catch e { fail not_locked(path, e) }
}

pub fn lock_existing(path: Path) -> Locked {
  {
    folder = io.Folder.open_to_edit(path) catch io.Error { reason: :missing, .. } {
      fail no_results(path)
    }

    lock_folder(path, folder)
  } catch io.Error(e) {
    fail not_locked(path, e)
  }
}

fn lock_folder(path: Path, take folder: io.Folder) -> Locked {
  lock = folder.lock(wait: 0s)
  Locked { path, folder, lock }
}

// Returns none if nothing has been saved there.
pub fn Locked.load(self) -> Results? {
  read_from(@path, @folder) catch io.Error(e) { fail Stop { message: "{e}" } }
}

pub fn Locked.load_existing(self) -> Results { @load() else fail no_results(@path) }

pub fn Locked.save(self, results: Results) {
  @folder.save(file_name, json.encode(results) + "\n") catch e {
    fail Stop { exit_code: output_lost, message: "the results may not have been saved: {e}" }
  }
}

// Reads the results without waiting for a command that has locked the folder.
pub fn peek(path: Path) -> Results {
  {
    folder = io.Folder.open_to_read(path) catch io.Error { reason: :missing, .. } {
      fail no_results(path)
    }

    read_from(path, folder) else fail no_results(path)
  } catch io.Error(e) {
    fail Stop { message: "{e}" }
  }
}

fn read_from(path: Path, folder: io.Folder) -> Results? {
  saved = folder.read(file_name) catch io.Error { reason: :missing, .. } { return none }

  // A save may have stopped between replacing the file and syncing. Staff mustn't be shown a
  // finalization, a sign-off or a release that a power cut could still undo.
  folder.sync()
  results = json.decode_strict<Results>(saved) catch e { fail damaged(path, "{e}") }
  if results.has_lost_release() { fail damaged(path, "a release is missing") }
  results
}

// The message says "run" whichever command has the lock.
fn not_locked(path: Path, cause: io.Error) -> Stop {
  is_busy = cause.reason is :busy
  Stop { message: if is_busy { "another run is using {path.display()}" } else { "{cause}" } }
}

fn no_results(path: Path) -> Stop { Stop { message: "there are no results in {path.display()}" } }

// For results that no command could have saved.
pub fn damaged(path: Path, cause: Str) -> Stop {
  Stop { message: "the results in {path.display()} are damaged: {cause}" }
}
