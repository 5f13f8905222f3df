// The folder that holds one evening.
import file_changes { Snapshot }
import io
import json
import ./evening { Evening }

// Creates the folder if it's missing, and keeps other copies of the program out of it until the
// lock is dropped. Two of them would overwrite each other's comments.
pub fn lock(folder: Path) -> io.Lock {
  io.make_folders(folder)
  io.lock("{folder}/", 0s)
}

// What this window knows of evening.json. The lock doesn't keep out a sync or a restore, or another
// window once the folder has been renamed.
pub type EveningFile {
  // What this window last loaded, wrote or kept a copy of. It's frozen because the state is copied
  // for each key.
  last_seen: Frozen<List<u8>?> = Frozen.of(none),
  // A write that fails may still have replaced the file.
  last_tried: Frozen<List<u8>?> = Frozen.of(none),
  // The names of the copies that it has made, with the latest last.
  pub readonly copies: List<Text> = [],
}

// A file that can't be understood is a failure and not an empty evening, which the next save would
// write over it.
pub fn load(folder: Path) -> (Evening, EveningFile) {
  claim if succeeds {
    every contents: List<u8> {
      if result.1.knows(contents) { io.read(evening_path(folder)) returned contents }
    }
  }

  saved = io.read(evening_path(folder)) catch io.Error { reason: :missing, .. } {
    return (Evening.new(), EveningFile {})
  }

  (json.decode_saved<Evening>(saved), EveningFile { last_seen: Frozen.of(saved) })
}

// This is false if the file is missing or can't be read.
pub fn EveningFile.is_as_last_seen(self, folder: Path) -> Bool {
  found = read_again(folder) catch _ { return false }
  found.bytes is not none and found.bytes == @last_seen.value
}

fn read_again(folder: Path) -> Snapshot {
  // Reading a pipe would hang the editor, with the evening neither saved nor printed.
  path = evening_path(folder)
  if io.stat(path) is some(stat) and stat.kind != :file { fail io.error(path, :not_file) }
  file_changes.snapshot(path)
}

// Saves the evening, after keeping a copy of anything that came from elsewhere. Fails with
// `:changed` if the file changes meanwhile.
pub fn EveningFile.save(edit self, folder: Path, evening: Evening) {
  // No failure is hidden.
  claim if succeeds {
    any Snapshot.replace_if_unchanged(_, path, saved, _) returned _ {
      path == evening_path(folder) and saved == evening.to_json()
    }
  }

  // What it writes over is something that this window has seen or written, or has just been kept.
  claim before Snapshot.replace_if_unchanged(replaced, _, _, _) {
    if replaced.bytes is some(contents) { (old self).knows(contents) or is_kept(contents) }
  }

  // It comes to know of nothing but its own evening, and what it has kept.
  claim every contents: List<u8> {
    if @knows(contents) {
      (old self).knows(contents) or is_kept(contents) or contents == evening.to_json().bytes
    }
  }

  claim never uses files except [files.read, io.save_new, Snapshot.replace_if_unchanged]

  found = read_again(folder)
  if found.bytes is some(contents) {
    if @last_seen.value != contents and @last_tried.value != contents {
      @copies.push(keep_copy(folder, contents))
    }

    @last_seen = Frozen.of(found.bytes)
  }

  saved = evening.to_json().into_bytes()
  @last_tried = Frozen.of(saved)
  found.replace_if_unchanged(evening_path(folder), saved)
  @last_seen = @last_tried
}

spec fn EveningFile.knows(self, contents: List<u8>) -> Bool {
  @last_seen.value == contents or @last_tried.value == contents
}

spec fn is_kept(contents: List<u8>) -> Bool {
  any io.save_new(_, kept, _) returned _ { kept == contents }
}

// Saves the contents under the first name that's free, and returns that name.
fn keep_copy(folder: Path, contents: [u8]) -> Text {
  var number = 0
  loop {
    number += 1
    name = "evening-other-{number}.json"
    io.save_new("{folder}/{name}", contents) catch io.Error { reason: :exists, .. } { continue }
    return name
  }
}

fn evening_path(folder: Path) -> Path { "{folder}/evening.json" }
