import ./samples { drive_of }

// Returns the real audience of the last entry.
fn audience_of(lines: [Text], way: Way = :read) -> Audience {
  drive = drive_of(lines)
  subject = way.subject(drive, drive.entries.size - 1)
  Routes.of(drive).audience(drive, subject, way.right)
}

test "a loose file reaches only as far as its folders allow" {
  expect audience_of(["./ 755 1", "a/ 755 2", "a/cv 644 3"]) == Audience.everyone()
  expect audience_of(["./ 755 1", "a/ 750 2", "a/cv 644 3"]) == Audience { inside: [2] }
  expect audience_of(["./ 700 1", "a/ 755 2", "a/cv 644 3"]) == Audience.nobody()
  expect audience_of(["./ 750 1", "a/ 755 2", "a/cv 640 3"]) == Audience { inside: [1, 3] }
}

test "a folder that can be entered but not listed hides only the names" {
  lines: List<Text> = ["./ 711 1", "cv 644 1"]
  expect audience_of(lines, :read) == Audience.everyone()
  expect audience_of(lines, :list) == Audience.nobody()
}

test "a folder that can be listed but not entered gives away only the names" {
  lines: List<Text> = ["./ 744 1", "cv 644 1"]
  expect audience_of(lines, :read) == Audience.nobody()
  expect audience_of(lines, :list) == Audience.everyone()
}

test "a mode can shut its own group out" {
  expect audience_of(["./ 705 1", "cv 644 1"]) == Audience { outside: [1] }
  expect audience_of(["./ 705 1", "cv 640 1"]) == Audience.nobody()
}

test "removing depends on the folder, and changing on the file" {
  expect audience_of(["./ 777 1", "cv 600 1"], :remove) == Audience.everyone()
  expect audience_of(["./ 1777 1", "cv 666 1"], :remove) == Audience.nobody()
  expect audience_of(["./ 776 1", "cv 600 1"], :remove) == Audience { inside: [1] }
  expect audience_of(["./ 777 1", "cv 664 2"], :change) == Audience { inside: [2] }
}
