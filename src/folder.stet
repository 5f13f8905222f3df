// The folder that holds one evening.
import file_changes { Snapshot }
import io
import json
import ./evening { Evening }
import ./export_permission { InTheWay, Permission }
import ./handouts
import ./last_export { LastExport }

// Creates the folder if it's missing, and keeps other copies of the program out of it until the
// lock is dropped. Two of them would overwrite each other's comments.
pub fn lock(folder: Path) -> io.Lock {
  io.make_folders(folder)
  io.lock("{folder}/", 0s)
}

// What this window knows of evening.json. The lock doesn't keep out a sync or a restore, or another
// window once the folder has been renamed.
pub type EveningFile {
  // What this window last loaded, wrote or kept a copy of. It's frozen because the state is copied
  // for each key.
  last_seen: Frozen<List<u8>?> = Frozen.of(none),
  // A write that fails may still have replaced the file.
  last_tried: Frozen<List<u8>?> = Frozen.of(none),
  // The names of the copies that it has made, with the latest last.
  pub readonly copies: List<Text> = [],
}

// A file that can't be understood is a failure and not an empty evening, which the next save would
// write over it.
pub fn load(folder: Path) -> (Evening, EveningFile) {
  claim if succeeds {
    every contents: List<u8> {
      if result.1.knows(contents) { io.read(evening_path(folder)) returned contents }
    }
  }

  saved = io.read(evening_path(folder)) catch io.Error { reason: :missing, .. } {
    return (Evening.new(), EveningFile {})
  }

  (json.decode_saved<Evening>(saved), EveningFile { last_seen: Frozen.of(saved) })
}

// This is false if the file is missing or can't be read.
pub fn EveningFile.is_as_last_seen(self, folder: Path) -> Bool {
  found = read_again(folder) catch _ { return false }
  found.bytes is not none and found.bytes == @last_seen.value
}

fn read_again(folder: Path) -> Snapshot {
  // Reading a pipe would hang the editor, with the evening neither saved nor printed.
  path = evening_path(folder)
  if io.stat(path) is some(stat) and stat.kind != :file { fail io.error(path, :not_file) }
  file_changes.snapshot(path)
}

// Saves the evening, after keeping a copy of anything that came from elsewhere. Fails with
// `:changed` if the file changes meanwhile.
pub fn EveningFile.save(edit self, folder: Path, evening: Evening) {
  // No failure is hidden.
  claim if succeeds {
    any Snapshot.replace_if_unchanged(_, path, saved, _) returned _ {
      path == evening_path(folder) and saved == evening.to_json()
    }
  }

  // What it writes over is something that this window has seen or written, or has just been kept.
  claim before Snapshot.replace_if_unchanged(replaced, _, _, _) {
    if replaced.bytes is some(contents) { (old self).knows(contents) or is_kept(contents) }
  }

  // It comes to know of nothing but its own evening, and what it has kept.
  claim every contents: List<u8> {
    if @knows(contents) {
      (old self).knows(contents) or is_kept(contents) or contents == evening.to_json().bytes
    }
  }

  claim never uses files except [files.read, io.save_new, Snapshot.replace_if_unchanged]

  found = read_again(folder)
  if found.bytes is some(contents) {
    if @last_seen.value != contents and @last_tried.value != contents {
      @copies.push(keep_copy(folder, contents))
    }

    @last_seen = Frozen.of(found.bytes)
  }

  saved = evening.to_json().into_bytes()
  @last_tried = Frozen.of(saved)
  found.replace_if_unchanged(evening_path(folder), saved)
  @last_seen = @last_tried
}

spec fn EveningFile.knows(self, contents: List<u8>) -> Bool {
  @last_seen.value == contents or @last_tried.value == contents
}

spec fn is_kept(contents: List<u8>) -> Bool {
  any io.save_new(_, kept, _) returned _ { kept == contents }
}

// Saves the contents under the first name that's free, and returns that name.
fn keep_copy(folder: Path, contents: [u8]) -> Text {
  var number = 0
  loop {
    number += 1
    name = "evening-other-{number}.json"
    io.save_new("{folder}/{name}", contents) catch io.Error { reason: :exists, .. } { continue }
    return name
  }
}

// A record that can't be read vouches for nothing, and the next export replaces it.
pub fn load_last_export(folder: Path) -> LastExport {
  read_last_export(folder) catch _ { :unfinished }
}

fn read_last_export(folder: Path) -> LastExport {
  saved = io.read(last_export_path(folder)) catch io.Error { reason: :missing, .. } {
    // Earlier versions exported without keeping a record.
    for path in [script_path(folder), sheet_path(folder), slip_path(folder, 0)] {
      if is_file(path) { return :unfinished }
    }

    return :untried
  }

  json.decode_saved<LastExport>(saved)
}

pub fn save_last_export(folder: Path, last_export: LastExport) {
  // No failure is hidden, and no other file is touched.
  claim if succeeds { io.save returned _ }
  claim before io.save(path, saved, _) {
    path == last_export_path(folder) and saved == json.encode(last_export)
  }

  claim never uses files except [io.save]

  io.save(last_export_path(folder), json.encode(last_export))
}

// The old record is withdrawn first, so that it can't outlast the files that it describes.
pub fn export(folder: Path, evening: Evening, permission: Permission) {
  claim if succeeds { write_handouts returned _ }

  // Without permission, it touches nothing unless it has looked, and found nothing in the way.
  claim before save_last_export(_, _) {
    permission is :may_replace or file_in_the_way(folder, evening.entries.size) returned none
  }

  // While the files are being replaced, the record says so.
  claim before write_handouts(to, written) {
    to == folder
      and written == evening
      and last save_last_export(at, record) returned _
      and at == folder
      and record is :unfinished
  }

  // It vouches only for entries that have all been written.
  claim before save_last_export(_, record) {
    record is :unfinished or (record.vouches_for(evening.entries) and write_handouts returned _)
  }

  claim never uses files except [files.read, write_handouts, save_last_export]

  if permission is :must_ask and file_in_the_way(folder, evening.entries.size) is some(name) {
    fail InTheWay { name }
  }

  save_last_export(folder, :unfinished)
  write_handouts(folder, evening)
  save_last_export(folder, LastExport.of(evening.entries))
}

// Names a file that an export of this many entries would replace or remove, if there is one.
fn file_in_the_way(folder: Path, entry_count: Size) -> Text? {
  // It finds nothing only if there's no file at any name that the export will write.
  claim if succeeds and result is none {
    is_file(script_path(folder)) returned false
      and is_file(sheet_path(folder)) returned false
      and every index in 0..entry_count { is_file(slip_path(folder, index)) returned false }
  }

  if is_file(script_path(folder)) { return name_of(script_path(folder)) }
  if is_file(sheet_path(folder)) { return name_of(sheet_path(folder)) }

  // On a disk that ignores case, a slip's file may be listed under another spelling.
  for index in 0..entry_count {
    if is_file(slip_path(folder, index)) { return name_of_slip(folder, index) }
  }

  names = io.list_names(slips_path(folder)) catch io.Error { reason: :missing | :not_folder, .. } {
    return none
  }

  index = try names.filter_map(name => handouts.slip_index(name)).first()
  name_of_slip(folder, index)
}

fn name_of(path: Path) -> Text {
  "{path.name() else panic("a handout's path ends in a name")}"
}

fn name_of_slip(folder: Path, index: Size) -> Text {
  "{name_of(slips_path(folder))}/{name_of(slip_path(folder, index))}"
}

fn is_file(path: Path) -> Bool {
  claim if succeeds {
    any io.stat(asked) returned found { asked == path and result == (found?.kind == :file) }
  }

  io.stat(path)?.kind == :file
}

// Writes the script and the slips, in place of any from before.
fn write_handouts(folder: Path, evening: Evening) {
  // Unless it fails, it has saved the script, a sheet of all the slips, and each entry's own slip.
  claim if succeeds {
    any io.save(path, saved, _) returned _ {
      path == script_path(folder) and saved == handouts.script(evening.entries)
    }
  }

  claim if succeeds {
    any io.save(path, saved, _) returned _ {
      path == sheet_path(folder)
        and saved == handouts.slip_sheet(handouts.slips(evening.entries)).text()
    }
  }

  claim if succeeds {
    every index, entry in evening.entries {
      any io.save(path, saved, _) returned _ {
        path == slip_path(folder, index) and saved == "{entry.title}\n\n{entry.comment}\n"
      }
    }
  }

  // It saves nothing else, and only removes a slip that's past the last entry.
  claim io.save.calls.size <= evening.entries.size + 2
  claim before io.remove(path, _) {
    any index: Size {
      index >= evening.entries.size and path == slip_path(folder, index)
    }
  }

  claim never uses files except [files.read, io.save, io.make_folders, io.remove]

  slips = handouts.slips(evening.entries)
  io.save(script_path(folder), handouts.script(evening.entries))
  io.save(sheet_path(folder), handouts.slip_sheet(slips).text())

  io.make_folders(slips_path(folder))
  for index, slip in slips { io.save(slip_path(folder, index), slip) }

  // These are left from when there were more entries.
  for name in io.list_names(slips_path(folder)) {
    if handouts.slip_index(name) is some(index) and index >= slips.size {
      io.remove(slip_path(folder, index))
    }
  }
}

fn evening_path(folder: Path) -> Path { "{folder}/evening.json" }

fn last_export_path(folder: Path) -> Path { "{folder}/last-export.json" }

fn script_path(folder: Path) -> Path { "{folder}/script.txt" }

fn sheet_path(folder: Path) -> Path { "{folder}/slips.html" }

fn slips_path(folder: Path) -> Path { "{folder}/slips" }

fn slip_path(folder: Path, index: Size) -> Path { "{folder}/slips/{handouts.slip_name(index)}" }
