// What the judge takes to the club: a script to read from, and a slip for each entry.
import markup
import unicode
import ./evening { Entry }

pub fn script(entries: [Entry]) -> Text {
  // Each comment that's more than spaces is there in full, right under its own number and title.
  claim every index, entry in entries {
    if not unicode.trim(entry.comment).is_empty() {
      result.contains("{index + 1} of {entries.size}: {entry.title}\n\n{entry.comment}\n")
    }
  }

  var text = ""
  for index, entry in entries {
    if index > 0 { text.add("\n\n") }
    comment = if entry.is_written() { entry.comment } else { "(No comment yet.)" }
    text.add("{index + 1} of {entries.size}: {entry.title}\n\n{comment}\n")
  }

  text
}

// Returns the text of each entry's slip, in reading order.
pub fn slips(entries: [Entry]) -> List<Text> {
  // A slip has its own entry's title and whole comment, and nothing else.
  claim result.size == entries.size
  claim every index, entry in entries { result[index] == "{entry.title}\n\n{entry.comment}\n" }

  entries.map(entry => entry.title + "\n\n" + entry.comment + "\n")
}

// A slip's file is named by its place in the reading order, since titles can be the same.
pub fn slip_name(index: Size) -> Text { "slip-{(index + 1).zero_pad(3)}.txt" }

// Returns the index for which `slip_name` gives this name, if there is one.
pub fn slip_index(name: Str) -> Size? {
  number = try (try (try name.strip_prefix("slip-")).strip_suffix(".txt")).to_int()
  if number < 1 { return none }
  index = try Size.of(number - 1)
  if slip_name(index) == name { index } else { none }
}

// A page for printing the slips and cutting them apart.
pub fn slip_sheet(slips: [Text]) -> Html {
  claim every slip in slips { result.text().contains(slip_box(slip).text()) }

  var boxes = List<Html>()
  for slip in slips { boxes.push(slip_box(slip)) }

  """
    <!doctype html>
    <meta charset="utf-8">
    <title>Slips</title>
    <style>
    section \{
      font: 12pt/1.4 serif; white-space: pre-wrap; overflow-wrap: anywhere; break-inside: avoid;
      border: 1px dashed gray; padding: 8mm; margin-bottom: 4mm;
    }
    </style>
    {boxes}
    """
}

fn slip_box(slip: Str) -> Html { "<section>{slip}</section>\n" }
