// What's known of the script and slips in an evening's folder.
import json { Json }
import ./evening { Entry, Title }

// All that the script and slips have of an entry.
pub data Exported { title: Title, comment: Text = "" }

pub type LastExport =
  | untried
  // It failed, was cut short or wasn't recorded, so the files could hold anything.
  | unfinished
  // These are frozen because the state is copied for each key.
  | finished(Frozen<List<Exported>>)

pub LastExport is Json { is_saved = true }

// The record of an export that has written all of these entries.
pub fn LastExport.of(entries: [Entry]) -> LastExport {
  claim result.vouches_for(entries)

  :finished(Frozen.of(entries.map(entry => Exported {
    title: entry.title,
    comment: entry.comment,
  })))
}

pub fn LastExport.is_out_of_date(self, entries: [Entry]) -> Bool {
  match self {
    :untried => false
    :unfinished => true
    :finished(exported) => exported.value.size != entries.size or any index, entry in entries {
      exported.value[index].title != entry.title or exported.value[index].comment != entry.comment
    }
  }
}

// The export finished with exactly these titles and comments, in this order.
pub spec fn LastExport.vouches_for(self, entries: [Entry]) -> Bool {
  self is :finished(exported)
    and exported.value.size == entries.size
    and every index, written in exported.value {
      written.title == entries[index].title and written.comment == entries[index].comment
    }
}
