// Reads the limits from the operator's file, and again whenever it changes.
import cores
import file_details
import io
import settings
import system
import tasks
import ./limits { InForce, LimitsFile }

const max_bytes = 1 << 20

// A change has to be taken within 2 s, which includes parsing the largest file.
const check_interval = 500ms

// The file as it was at one moment. A rewrite can keep either its `stat` or its contents.
pub type Snapshot { name: Text, stat: io.Stat?, contents: Contents }

type Contents = bytes(List<u8>) | unreadable(system.FsError)

pub fn read(path: Path) -> Snapshot {
  claim never panics

  name = "{path}"
  read_open(name, file_details.open_yielding(path)) catch e {
    Snapshot { name, stat: io.stat(path) catch _ { none }, contents: :unreadable(e.reason) }
  }
}

fn read_open(name: Str, file: io.File) -> Snapshot {
  stat = file.stat()
  match stat.kind {
    :file => Snapshot { name, stat, contents: :bytes(file.read_all(max_bytes)) }
    :folder => fail file.error(:is_folder)
    else => fail file.error(:not_file)  // Reading a pipe could wait forever.
  }
}

pub fn Snapshot.limits(self) -> LimitsFile {
  claim never panics
  claim if succeeds {
    @contents is :bytes(bytes)
      and bytes.size > 0
      and last limits.parse(parsed) returned whole
      and parsed == bytes
      and identical(result, whole)
  }

  match @contents {
    :unreadable(:too_large) => fail bad_file("{@name}: the file is over 1 MiB")
    :unreadable(reason) => fail bad_file("{io.Error { path: @name, reason }}")
    :bytes(bytes) if is_empty(bytes) => fail bad_file("{@name}: the file is empty")
    :bytes(bytes) => limits.parse(bytes) catch e {
      fail bad_file("{@name}, line {e.number}: {e.problem}")
    }
  }
}

// Some editors begin every file with a byte order mark, even an empty one.
fn is_empty(contents: [u8]) -> Bool { contents.is_empty() or contents == "\u{feff}".bytes }

// If main fails with this, it exits with 2.
fn bad_file(message: LogLine) -> settings.Invalid { settings.invalid("--limits", message) }

// A file that has been put in force, and how it was then.
pub type Loaded { path: Path, first: Snapshot }

// Puts the file in force, or fails if it's bad.
pub fn load(path: Path) -> Loaded {
  first = read(path)
  InForce.replace(first.limits())
  Loaded { path, first }
}

// Puts each later good version of the file in force, until it's canceled.
pub fn Loaded.watch(self) {
  claim never uses InForce except [reload]

  var seen = @first
  while tasks.sleep(check_interval) is :woke {
    latest = read(@path)
    if tasks.is_canceled() { return }
    if latest == seen { continue }
    seen = latest
    reload(seen) catch e { Log.line("the old limits stay: {e}") }
  }
}

fn reload(snapshot: Snapshot) {
  // Only a file that's good throughout changes the limits, and all at once.
  claim if fails { InForce.replace never called }
  claim before InForce.replace(new) { identical(new, snapshot.limits()) }
  claim InForce.replace.calls.size <= 1

  // A large file takes a while to parse, and clients shouldn't have to wait for that.
  limits = cores.compute(() => snapshot.limits()) else return
  InForce.replace(limits)
  Log.line("limits reloaded")
}
