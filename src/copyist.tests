// Makes a copy from the text of an updated file, as the setter used to by hand. Nothing here may
// call the program's own code.
import ./solver { height, lights_of, split_references, width }

fn boxes(squares: Str, is_solution: Bool) -> Text {
  border = "+---".repeat(width) + "+\n"
  inside = "|   ".repeat(width) + "|\n"
  var sheet = (border + (inside + inside + border).repeat(height)).into_bytes()
  lights = lights_of(squares)
  for at, square in squares.bytes {
    upper = (at / width * 3 + 1) * border.size + at % width * 4 + 1
    lower = upper + border.size
    if square == '#' {
      for n in 0..3 {
        sheet[upper + n] = '#'
        sheet[lower + n] = '#'
      }
    } else if is_solution {
      sheet[lower + 1] = square
    }

    for light in lights.filter(light => light.start == at) {
      for n, digit in "{light.number}".bytes { sheet[upper + n] = digit }
    }
  }

  sheet.into_text() else panic("it's ASCII")
}

fn is_spelled_out(reference: Str) -> Bool { not reference[0].is_digit() }

fn without_braces(text: Str, is_solution: Bool) -> Text {
  var shown = "{text}"
  for reference in split_references(text).1 {
    if not is_spelled_out(reference) {
      shown = shown.replace("\{{reference}}", reference)
    } else if not is_solution {
      shown = shown.replace("\{{reference}}", "[?]")
    }
  }

  shown
}

pub fn copy_out(squares: Str, lists: Str, is_solution: Bool) -> Text {
  var sheet = boxes(squares, is_solution), is_draft = false
  for text in lists.cut_text("\nShelf:").0.lines() {
    if not text.has('=') {
      sheet.add(text.trim_suffix(":") + "\n")
      continue
    }

    (label, some(rest)) = text.cut_text(". ") else panic("no label in {text}")
    line = solver.read_line([], rest)
    if line.wording.is_empty()
        or split_references(line.wording).1.any(inside => is_spelled_out(inside)) {
      is_draft = true
    }

    body = if is_solution {
      line.answer + (line.note.map(note => ": {note.trim()}") else "")
    } else {
      "{if line.wording.is_empty() { "[no clue]" } else { line.wording }} ({line.count})"
    }

    sheet.add("{label}. {without_braces(body, is_solution)}\n")
  }

  if is_draft { "DRAFT\n\n" + sheet } else { sheet }
}
