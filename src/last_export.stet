// What's known of the script and slips in an evening's folder.
import json { Json }
import ./evening { Entry }

pub type LastExport =
  | untried
  // It failed, was cut short or wasn't recorded, so the files could hold anything.
  | unfinished
  // These are frozen because the state is copied for each key.
  | finished(Frozen<List<Entry>>)

pub LastExport is Json { is_saved = true }

pub fn LastExport.is_out_of_date(self, entries: [Entry]) -> Bool {
  match self {
    :untried => false
    :unfinished => true
    :finished(exported) => exported.value != entries
  }
}
