// Tries odd and damaged files, which have to be refused or else settle after one run.
import ./samples { pets_after, pets_before, pets_grid }

// The report is made too, as in a real run, to show that odd input can't make it panic.
fn updated(contents: [u8]) -> Text {
  outcome = Outcome(contents)
  _ = outcome.report()
  outcome.file_text()
}

test "a damaged file is refused, or else settles after one run" (position: u16, new_byte: u8?) {
  var input = ("Pets, by Ada\n" + pets_grid + each(pets_before, pets_after)).into_bytes()
  index = Int(position) % input.size
  if new_byte is some(byte) { input[index] = byte } else { input.truncate(index) }

  once = updated(input) catch _ { return }
  expect updated(once) == once
}

test "a stray CR changes nothing above the lists, and doesn't unsettle the file" {
  (start, once) = ("Prize\nGrid:\nCAT\n", "\nAcross:\n1. Pet (3) = CAT // a\n")
  expect updated("{start}Across:\n1. Pet = CAT // a{each("\r", "\r\n")}") == start + once
}

table Ending | text: Str {
  lf         | "\n"
  cr_lf      | "\r\n"
  cr_cr_lf   | "\r\r\n"
}

test "however its lines end, what's above the lists is kept and the file settles" (
  ends: [Ending; 5],
) {
  start = "Prize{ends[0].text}Grid:{ends[1].text}CAT"
  lists = each("", "{ends[2].text}Across:{ends[3].text}1. Pet = CAT // a")
  once = updated(start + lists + ends[4].text.trim_suffix(each("", "\n")))
  expect once.starts_with(start) and updated(once) == once
}
