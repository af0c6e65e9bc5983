// Makes a spool's temporary file, in a folder that other runs may be using too.
//
// The file has no name, so it goes when the program does. It's made in a folder of its own because
// a link can't lead out of a folder that package.stet lets us edit. If that were all of /tmp, no
// command could read a linked file there.

import backoff
import file_changes
import file_details
import io
import system
import unix { Process }

// Another user has the folder, which `denial` names.
pub data FolderNotOurs { denial: io.Error }

pub fn create() -> io.File {
  folder: Path = "{io.temp_folder()}/grid-spool"

  // Other runs make and remove the folder too, so for a moment it may be gone, or another user's.
  backoff.retry_any_failure(max_attempts: 100, first_delay: 1ms, max_delay: 10ms, attempt: () => {
    make_folder(folder)
    file = file_changes.create_unnamed(folder) catch e {
      remove_folder(folder) catch _ {}  // `e` is the failure to report.
      fail e
    }

    remove_folder(folder)
    file
  })
}

// One that's already there will do, unless it's another user's. `io.make_private_folders` can't be
// the judge of that, since it prints a false warning if the folder goes while it's looking.
fn make_folder(folder: Path) {
  failure = try_new_folder(folder) else return
  if failure.reason is :missing {
    // $TMPDIR has to be made too. Without this call, other users could open both folders.
    system.private_file_modes()
    return io.make_folders(folder, durable: false)
  }

  found = file_details.metadata(folder, follow: false) else fail failure

  // No run makes or removes a link or a file, so any warning about one is true.
  if found.kind != :folder { return io.make_private_folders(folder, durable: false) }
  if found.user != Process.user() { fail FolderNotOurs { denial: io.error(folder, :denied) } }
}

// Returns why the folder couldn't be made, or none if it was.
fn try_new_folder(folder: Path) -> io.Error? {
  file_details.make_folder(folder, 0o700, durable: false) catch e { return e }
  none
}

// A folder that stayed would block other users. If another run is using it, that one removes it.
fn remove_folder(folder: Path) {
  if io.remove_folder_if_empty(folder, durable: false) { return }

  // A run that was killed may have left its file.
  _ = file_changes.remove_temps(folder) catch io.Error { reason: :missing, .. } { return }
  _ = io.remove_folder_if_empty(folder, durable: false)
}
