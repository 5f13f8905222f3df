// The folder that holds one evening.
import io
import json
import ./evening { Evening }
import ./handouts

// Creates the folder if it's missing, and keeps other copies of the program out of it until the
// lock is dropped. Two of them would overwrite each other's comments.
pub fn lock(folder: Path) -> io.Lock {
  io.make_folders(folder)
  io.lock("{folder}/", 0s)
}

// A file that can't be understood is a failure and not an empty evening, which the next save would
// write over it.
pub fn load(folder: Path) -> Evening {
  saved = io.read("{folder}/evening.json") catch io.Error { reason: :missing, .. } {
    return Evening.new()
  }

  json.decode_saved<Evening>(saved)
}

pub fn save(folder: Path, evening: Evening) { io.save("{folder}/evening.json", evening.to_json()) }

// Writes the script and the slips, in place of any from before.
pub fn export(folder: Path, evening: Evening) {
  slips = handouts.slips(evening.entries)
  io.save("{folder}/script.txt", handouts.script(evening.entries))
  io.save("{folder}/slips.html", handouts.slip_sheet(slips).text())

  io.make_folders("{folder}/slips")
  for index, slip in slips { io.save("{folder}/slips/{handouts.slip_name(index)}", slip) }

  // These are left from when there were more entries.
  for name in io.list_names("{folder}/slips") {
    if handouts.slip_index(name) is some(index) and index >= slips.size {
      io.remove("{folder}/slips/{name}")
    }
  }
}
