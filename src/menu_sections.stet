// The layout of a menu file: `key = value` lines, under headings such as `[dish bgr]`.
import unicode

pub data MenuError { line_number: Int, message: Text }

pub data Entry { line_number: Int, key: Text, value: Text }

pub fn Entry.error(self, message: Str) -> MenuError {
  MenuError { line_number: @line_number, message }
}

// `[dish bgr]` has the kind "dish" and the name "bgr". The lines above the first heading make a
// section whose kind is empty.
pub data Section { line_number: Int, kind: Text, name: Text, entries: List<Entry> = [] }

pub fn Section.error(self, message: Str) -> MenuError {
  MenuError { line_number: @line_number, message }
}

pub fn Section.entry(self, key: Str) -> read Entry? {
  @entries.first_where(entry => entry.key == key)
}

pub fn Section.required(self, key: Str) -> Entry {
  @entry(key) else fail @error("a line that starts with \"{key} =\" is missing")
}

pub fn Section.allow_only(self, keys: [Str]) {
  for entry in @entries {
    if not keys.has(entry.key) {
      fail entry.error("\"{entry.key}\" isn't one of: {keys.join(", ")}")
    }
  }
}

// Keys and headings come back in lower case.
pub fn split(text: Str) -> List<Section> {
  var sections: List<Section> = [Section { line_number: 1, kind: "", name: "" }]
  for index, raw_line in text.trim_prefix("\u{feff}").lines() {
    line_number = index + 1
    line = unicode.words(raw_line).join(" ")
    if line.is_empty() or line.starts_with("#") { continue }
    if line.char_list().any(char => char.is_unsafe_to_print()) {
      fail MenuError { line_number, message: "the line has a control character" }
    }

    if line.starts_with("[") {
      section = read_heading(line, line_number)
      if sections.any(other => other.kind == section.kind and other.name == section.name) {
        fail section.error("{line} is there twice")
      }

      sections.push(section)
    } else {
      entry = read_entry(line, line_number)
      edit current = sections[sections.size - 1]
      if current.entry(entry.key) is not none { fail entry.error("\"{entry.key}\" is there twice") }
      current.entries.push(entry)
    }
  }

  sections
}

fn read_heading(line: Str, line_number: Int) -> Section {
  inside = line.trim_prefix("[").strip_suffix("]") else ""
  (kind, name) = inside.trim().cut(' ')
  if kind.is_empty() {
    fail MenuError { line_number, message: "expected a heading such as [dish bgr]" }
  }

  Section { line_number, kind: unicode.lower(kind), name: unicode.lower(name else "") }
}

fn read_entry(line: Str, line_number: Int) -> Entry {
  (key, rest) = line.cut('=')
  value = (rest else "").trim()
  if key.is_blank() or value.is_empty() {
    fail MenuError { line_number, message: "expected a line such as \"on = onion\"" }
  }

  Entry { line_number, key: unicode.lower(key.trim()), value }
}
