// Reads the limits from the operator's file.
import file_details
import io
import settings
import system
import ./limits { Limits }

const max_bytes = 1 << 20

// The file as it was at one moment.
pub type Snapshot { name: Text, contents: Contents }

type Contents = bytes(List<u8>) | unreadable(system.FsError)

pub fn read(path: Path) -> Snapshot {
  contents: Contents = :bytes(read_bytes(path)) catch e { :unreadable(e.reason) }
  Snapshot { name: "{path}", contents }
}

fn read_bytes(path: Path) -> List<u8> {
  file = file_details.open_yielding(path)
  match file.stat().kind {
    :file => file.read_all(max_bytes)
    :folder => fail file.error(:is_folder)
    else => fail file.error(:not_file)  // Reading a pipe could wait forever.
  }
}

pub fn Snapshot.limits(self) -> Limits {
  match @contents {
    :unreadable(:too_large) => fail bad_file("{@name}: the file is over 1 MiB")
    :unreadable(reason) => fail bad_file("{io.Error { path: @name, reason }}")
    :bytes(bytes) if bytes.is_empty() => fail bad_file("{@name}: the file is empty")
    :bytes(bytes) => limits.parse(bytes) catch e {
      fail bad_file("{@name}, line {e.number}: {e.problem}")
    }
  }
}

// If main fails with this, it exits with 2.
fn bad_file(message: LogLine) -> settings.Invalid { settings.invalid("--limits", message) }
