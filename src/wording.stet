// How the report spells names, modes and lists.
import system
import unicode
import ./drive { Mode }

// Whoever can make a file chooses its name. So one that could be mistaken for more of the report is
// put in quotes, with an escape for each byte that's unsafe to print.
pub fn quoted(name: Str) -> Text {
  var escaped = ""
  for c in name.chars {
    if c.is_unsafe_to_print() {
      for byte in system.raw_name_bytes("{c}") { escaped.add("\\x{byte.hex(2)}") }
    } else {
      if c is '"' | '\\' { escaped.push('\\') }
      escaped.push_char(c)
    }
  }

  if escaped == name and not name.has(' ') { escaped } else { "\"{escaped}\"" }
}

pub fn octal(mode: Mode) -> Text { mode.to_radix(8, 4) }

// An indented line with two columns. A long label pushes the second one along.
pub fn row(label: Str, text: Str, label_width: Int = 36) -> Text {
  padding = " ".repeat(max(label_width - unicode.display_width(label), 0))
  "  {label}{padding}  {text}\n"
}

const page_width = 100

// Deeply indented lines with as many of the items as fit on each.
pub fn wrapped(items: [Text]) -> Text {
  var text = "", width = 0
  for item in items {
    needed = 2 + unicode.display_width(item)
    if width == 0 or width + needed > page_width {
      text.add(if width == 0 { "    " } else { "\n    " })
      width = 4
    }

    text.add("  {item}")
    width += needed
  }

  text + "\n"
}

// Returns nothing for an empty body.
pub fn section(title: Str, introduction: Str, body: Str) -> Text {
  if body.is_empty() { "" } else { "\n{title}\n{introduction}\n\n{body}" }
}

expect quoted("2025/résumé.pdf") == "2025/résumé.pdf"
expect quoted("new hires/") == `"new hires/"`
expect quoted("a\nb\"\\") == `"a\x0ab\"\\"`
expect quoted(system.decode_file_name([u8('a'), 0xff])) == `"a\xff"`
expect wrapped(["a".repeat(91), "b", "c"]) == "      {"a".repeat(91)}  b\n      c\n"
expect octal(0o40) == "0040"
