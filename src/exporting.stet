// Writes the script and slips in an evening's folder, and keeps the record of that there.
import io
import json
import ./evening { Evening }
import ./export_permission { InTheWay, Permission }
import ./handouts
import ./last_export { LastExport }

// A record that can't be read vouches for nothing, and the next export replaces it.
pub fn load_last_export(folder: Path) -> LastExport {
  read_last_export(folder) catch _ { :unfinished }
}

fn read_last_export(folder: Path) -> LastExport {
  saved = io.read(last_export_path(folder)) catch io.Error { reason: :missing, .. } {
    // Earlier versions exported without keeping a record.
    for path in [script_path(folder), sheet_path(folder), slip_path(folder, 0)] {
      if is_file(path) { return :unfinished }
    }

    return :untried
  }

  json.decode_saved<LastExport>(saved)
}

fn save_last_export(folder: Path, last_export: LastExport) {
  // No failure is hidden, and no other file is touched.
  claim if succeeds { io.save returned _ }
  claim before io.save(path, saved, _) {
    path == last_export_path(folder) and saved == json.encode(last_export)
  }

  claim never uses files except [io.save]

  io.save(last_export_path(folder), json.encode(last_export))
}

// For the way out. An export that failed on a full disk may not have been able to record that. If
// this fails too, the record that's left is still true of the files.
pub fn record_any_failure(folder: Path, last_export: LastExport) {
  if last_export is :unfinished {
    save_last_export(folder, :unfinished) catch _ {}
  }
}

// The old record is withdrawn first, so that it can't outlast the files that it describes.
pub fn export(folder: Path, evening: Evening, permission: Permission) {
  claim if succeeds { write_handouts returned _ }

  // Without permission, it touches nothing unless it has looked, and found nothing in the way.
  claim before save_last_export(_, _) {
    permission is :may_replace or file_in_the_way(folder, evening.entries.size) returned none
  }

  // While the files are being replaced, the record says so.
  claim before write_handouts(to, written) {
    to == folder
      and written == evening
      and last save_last_export(at, record) returned _
      and at == folder
      and record is :unfinished
  }

  // It vouches only for entries that have all been written.
  claim before save_last_export(_, record) {
    record is :unfinished or (record.vouches_for(evening.entries) and write_handouts returned _)
  }

  claim never uses files except [files.read, write_handouts, save_last_export]

  if permission is :must_ask and file_in_the_way(folder, evening.entries.size) is some(name) {
    fail InTheWay { name }
  }

  save_last_export(folder, :unfinished)
  write_handouts(folder, evening)
  save_last_export(folder, LastExport.of(evening.entries))
}

// Names a file that an export of this many entries would replace or remove, if there is one.
fn file_in_the_way(folder: Path, entry_count: Size) -> Text? {
  // It finds nothing only if there's no file at any name that the export will write.
  claim if succeeds and result is none {
    is_file(script_path(folder)) returned false
      and is_file(sheet_path(folder)) returned false
      and every index in 0..entry_count { is_file(slip_path(folder, index)) returned false }
  }

  if is_file(script_path(folder)) { return name_of(script_path(folder)) }
  if is_file(sheet_path(folder)) { return name_of(sheet_path(folder)) }

  // On a disk that ignores case, a slip's file may be listed under another spelling.
  for index in 0..entry_count {
    if is_file(slip_path(folder, index)) { return name_of_slip(folder, index) }
  }

  names = io.list_names(slips_path(folder)) catch io.Error { reason: :missing | :not_folder, .. } {
    return none
  }

  index = try names.filter_map(name => handouts.slip_index(name)).first()
  name_of_slip(folder, index)
}

fn name_of(path: Path) -> Text {
  "{path.name() else panic("a handout's path ends in a name")}"
}

fn name_of_slip(folder: Path, index: Size) -> Text {
  "{name_of(slips_path(folder))}/{name_of(slip_path(folder, index))}"
}

fn is_file(path: Path) -> Bool {
  claim if succeeds {
    any io.stat(asked) returned found { asked == path and result == (found?.kind == :file) }
  }

  io.stat(path)?.kind == :file
}

// Writes the script and the slips, in place of any from before.
fn write_handouts(folder: Path, evening: Evening) {
  // Unless it fails, it has saved the script, a sheet of all the slips, and each entry's own slip.
  claim if succeeds {
    any io.save(path, saved, _) returned _ {
      path == script_path(folder) and saved == handouts.script(evening.entries)
    }
  }

  claim if succeeds {
    any io.save(path, saved, _) returned _ {
      path == sheet_path(folder)
        and saved == handouts.slip_sheet(handouts.slips(evening.entries)).text()
    }
  }

  claim if succeeds {
    every index, entry in evening.entries {
      any io.save(path, saved, _) returned _ {
        path == slip_path(folder, index) and saved == "{entry.title}\n\n{entry.comment}\n"
      }
    }
  }

  // It saves nothing else, and only removes a slip that's past the last entry.
  claim io.save.calls.size <= evening.entries.size + 2
  claim before io.remove(path, _) {
    any index: Size {
      index >= evening.entries.size and path == slip_path(folder, index)
    }
  }

  claim never uses files except [files.read, io.save, io.make_folders, io.remove]

  slips = handouts.slips(evening.entries)
  io.save(script_path(folder), handouts.script(evening.entries))
  io.save(sheet_path(folder), handouts.slip_sheet(slips).text())

  io.make_folders(slips_path(folder))
  for index, slip in slips { io.save(slip_path(folder, index), slip) }

  // These are left from when there were more entries.
  for name in io.list_names(slips_path(folder)) {
    if handouts.slip_index(name) is some(index) and index >= slips.size {
      io.remove(slip_path(folder, index))
    }
  }
}

fn last_export_path(folder: Path) -> Path { "{folder}/last-export.json" }

fn script_path(folder: Path) -> Path { "{folder}/script.txt" }

fn sheet_path(folder: Path) -> Path { "{folder}/slips.html" }

fn slips_path(folder: Path) -> Path { "{folder}/slips" }

fn slip_path(folder: Path, index: Size) -> Path { "{folder}/slips/{handouts.slip_name(index)}" }
