fn entries() -> List<Entry> {
  [
    Entry { title: "Dawn", comment: "Quiet.\nAnd pale." },
    Entry { title: "Untitled", comment: " " },
    Entry { title: "Untitled", comment: "</section> & more" },
  ]
}

test "the script has every entry in reading order, and says which have no comment" {
  expect script(entries()) == """
    1 of 3: Dawn

    Quiet.
    And pale.


    2 of 3: Untitled

    (No comment yet.)


    3 of 3: Untitled

    </section> & more

    """
}

test "the sheet has a box for each slip, which no comment can break out of" {
  sheet = slip_sheet(slips(entries())).text()
  expect sheet.count("</section>") == 3
  expect sheet.contains("<section>Dawn\n\nQuiet.\nAnd pale.\n</section>")
  expect sheet.contains("<section>Untitled\n\n&lt;/section&gt; &amp; more\n</section>")
}

test "no two slips have the same name" (index: Size) {
  expect slip_index(slip_name(index)) == index
}

test "other files aren't taken for slips" {
  expect slip_index(
    each("slip-1.txt", "slip-000.txt", "slip-+01.txt", "slip-001.txt.bak", "notes.txt")
  ) is none
}
