// Keeps an evening safe in its folder's evening.json, from opening it to the way out.
import file_changes { Snapshot }
import io
import json
import extra/term_ui as ui
import ./evening { Evening }
import ./export_permission
import ./exporting
import ./last_export { LastExport }

const save_interval = 500ms

// Creates the folder if it's missing, and keeps other copies of the program out of it until the
// lock is dropped. Two of them would overwrite each other's comments.
pub fn lock(folder: Path) -> io.Lock {
  io.make_folders(folder)
  io.lock("{folder}/", 0s)
}

// What this window knows of evening.json. The lock doesn't keep out a sync or a restore, or another
// window once the folder has been renamed.
pub type EveningFile {
  // The evening that was last loaded or saved. It's none after a save has failed, since that may or
  // may not have replaced the file.
  saved: Evening? = none,
  // Why the latest autosave failed, if it did.
  failure: Text? = none,
  // What this window last loaded, wrote or kept a copy of. It's frozen because the state is copied
  // for each key.
  last_seen: Frozen<List<u8>?> = Frozen.of(none),
  // A write that fails may still have replaced the file.
  last_tried: Frozen<List<u8>?> = Frozen.of(none),
  // The names of the copies that it has made, with the latest last.
  copies: List<Text> = [],
}

// What the screen warns of.
pub data SaveStatus { failure: Text? = none, latest_copy: Text? = none }

pub fn EveningFile.status(self) -> SaveStatus {
  SaveStatus { failure: @failure, latest_copy: @copies.last() }
}

// Reads the evening and the record of the last export, which an older evening needs for its
// upgrade. The upgrade alone is no reason to write the file.
pub fn open(folder: Path) -> (Evening, LastExport, EveningFile) {
  var (evening, file) = load(folder)
  last_export = exporting.load_last_export(folder)
  export_permission.upgrade(edit evening, last_export)
  file.saved = evening
  (evening, last_export, file)
}

// A file that can't be understood is a failure and not an empty evening, which the next save would
// write over it.
fn load(folder: Path) -> (Evening, EveningFile) {
  claim if succeeds {
    every contents: List<u8> {
      if result.1.knows(contents) { io.read(evening_path(folder)) returned contents }
    }
  }

  saved = io.read(evening_path(folder)) catch io.Error { reason: :missing, .. } {
    return (Evening.new(), EveningFile {})
  }

  (json.decode_saved<Evening>(saved), EveningFile { last_seen: Frozen.of(saved) })
}

fn EveningFile.is_saved(self, evening: Evening) -> Bool {
  // Any change at all needs a save, even one to the settings.
  claim result == (@saved == evening)

  @saved is some(saved) and saved == evening
}

// Call this from the view, which has the timer. Writing goes on after a failure, with a warning,
// and the save is tried again.
pub fn EveningFile.autosave(edit self, folder: Path, evening: Evening) {
  if not @is_saved(evening) and ui.every("save", save_interval) {
    @failure = none
    @save(folder, evening) catch e { @failure = "{e}" }
  }
}

// For the way out. If the evening can't be saved, this prints it and fails.
pub fn EveningFile.save_or_print(edit self, folder: Path, evening: Evening) {
  @save_on_the_way_out(folder, evening) catch e {
    Console.print(evening.to_json())
    @print_copies()
    fail e
  }
}

pub fn EveningFile.print_copies(self) {
  for name in @copies {
    Console.print("Outside changes to evening.json are kept in {name}")
  }
}

fn EveningFile.save_on_the_way_out(edit self, folder: Path, evening: Evening) {
  // It writes the evening, unless that's unchanged and the file has just been found unchanged too.
  claim if succeeds {
    EveningFile.save returned _
      or (old @is_saved(evening) and EveningFile.is_as_last_seen returned true)
  }

  if @is_saved(evening) and @is_as_last_seen(folder) { return }

  // No later save will make up for one that meets another window's.
  @save(folder, evening) catch io.Error { reason: :changed, .. } { @save(folder, evening) }
}

// This is false if the file is missing or can't be read.
fn EveningFile.is_as_last_seen(self, folder: Path) -> Bool {
  found = read_again(folder) catch _ { return false }
  found.bytes is not none and found.bytes == @last_seen.value
}

fn read_again(folder: Path) -> Snapshot {
  // Reading a pipe would hang the editor, with the evening neither saved nor printed.
  path = evening_path(folder)
  if io.stat(path) is some(stat) and stat.kind != :file { fail io.error(path, :not_file) }
  file_changes.snapshot(path)
}

// Saves the evening, after keeping a copy of anything that came from elsewhere. Fails with
// `:changed` if the file changes meanwhile.
fn EveningFile.save(edit self, folder: Path, evening: Evening) {
  // An evening only counts as saved once that very evening has been written.
  claim @is_saved(evening) == succeeds
  claim if succeeds {
    any Snapshot.replace_if_unchanged(_, path, saved, _) returned _ {
      path == evening_path(folder) and saved == evening.to_json()
    }
  }

  // What it writes over is something that this window has seen or written, or has just been kept.
  claim before Snapshot.replace_if_unchanged(replaced, _, _, _) {
    if replaced.bytes is some(contents) { (old self).knows(contents) or is_kept(contents) }
  }

  // It comes to know of nothing but its own evening, and what it has kept.
  claim every contents: List<u8> {
    if @knows(contents) {
      (old self).knows(contents) or is_kept(contents) or contents == evening.to_json().bytes
    }
  }

  claim never uses files except [files.read, io.save_new, Snapshot.replace_if_unchanged]

  @saved = none
  found = read_again(folder)
  if found.bytes is some(contents) {
    if @last_seen.value != contents and @last_tried.value != contents {
      @copies.push(keep_copy(folder, contents))
    }

    @last_seen = Frozen.of(found.bytes)
  }

  written = evening.to_json().into_bytes()
  @last_tried = Frozen.of(written)
  found.replace_if_unchanged(evening_path(folder), written)
  @last_seen = @last_tried
  @saved = evening
}

spec fn EveningFile.knows(self, contents: List<u8>) -> Bool {
  @last_seen.value == contents or @last_tried.value == contents
}

spec fn is_kept(contents: List<u8>) -> Bool {
  any io.save_new(_, kept, _) returned _ { kept == contents }
}

// Saves the contents under the first name that's free, and returns that name.
fn keep_copy(folder: Path, contents: [u8]) -> Text {
  var number = 0
  loop {
    number += 1
    name = "evening-other-{number}.json"
    io.save_new("{folder}/{name}", contents) catch io.Error { reason: :exists, .. } { continue }
    return name
  }
}

fn evening_path(folder: Path) -> Path { "{folder}/evening.json" }
