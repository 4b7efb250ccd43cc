// The file that the dish's controller follows, which only one board at a time may write. Nothing
// else in the program writes a file.
import file_details
import io

// The right to write the table. It ends when this is dropped, or the process dies.
pub unique type TableFile { path: Path, lock: io.File }

pub data InUse {}

// Each save puts a new file in the table's place, so the lock is on a file beside it. That's never
// removed, since a board that had just opened it would then lock a file that the next can't see.
pub fn TableFile.acquire(path: Path) -> TableFile {
  lock = open_lock_file("{file_details.resolve_link(path)}.lock")
  lock.lock(0s) catch e {
    if e.reason is :busy { fail InUse {} }

    // A disk that has no locks can still hold a table.
    if e.reason is not :unsupported { fail e }
  }

  TableFile { path, lock }
}

fn open_lock_file(path: Path) -> io.File {
  file = io.create_new(path, replacing: none) catch io.Error { reason: :exists, .. } {
    return io.open_to_write(path, create: false)
  }

  // The next board may be another user's. A disk that has no modes doesn't need this.
  file_details.set_metadata(file, mode: 0o666) catch e {
    if e.reason is not :denied | :unsupported { fail e }
  }

  file
}

// Readers get the old table or the new. It isn't synced, since a slow disk would then hold up the
// clock, and make the table take over late.
pub fn TableFile.save(self, text: Str) { io.save(@path, text, durable: false) }
