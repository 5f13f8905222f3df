// Whether an export may replace the files that it finds. They could be the judge's own, or another
// evening's, so it asks her first unless they're known to be this evening's.
import io
import ./evening { Entry, Evening }
import ./last_export { LastExport }

// Whether the judge has just agreed to replace the files. That covers one export.
pub type Consent = not_asked | agreed

pub type Permission = may_replace | must_ask

// An export that must ask didn't begin, because it would have replaced or removed this file.
pub data InTheWay { name: Text }

// Writes an evening's script and slips.
pub type Exporter = fn(Evening, Permission) fails io.Error | InTheWay

pub fn decide(consent: Consent, evening: Evening, last_export: LastExport) -> Permission {
  // Neither fact is enough alone. The folder's record may be another evening's, and the evening may
  // have been exported in another folder.
  are_its_own = evening.was_exported == true and last_export is :finished(_)
  if are_its_own or consent is :agreed { :may_replace } else { :must_ask }
}

// An evening.json from an earlier version doesn't say whether it has been exported. This settles
// that as it's opened, while it's still most like its last export, so `was_exported` is never none
// afterward.
pub fn upgrade(edit evening: Evening, last_export: LastExport) {
  if evening.was_exported is none {
    evening.was_exported = looks_like_export_of(last_export, evening.entries)
  }
}

// The evening may have been edited since its export, so it's enough that half of the exported
// entries are still in it, word for word. Another evening's are unlikely to be.
fn looks_like_export_of(last_export: LastExport, entries: [Entry]) -> Bool {
  :finished(exported) = last_export else return false
  unchanged = exported.value.count(written => {
    entries.any(entry => entry.title == written.title and entry.comment == written.comment)
  })

  unchanged > 0 and 2 * unchanged >= exported.value.size
}
