// Conformed copies of the titles, which have the list's replacements in place.
import ./report { Entry, Group }
import ./titles { Title }

// The list isn't in the order of the text, since a section's number may head several parts of it.
fn entries_in(title: Title, groups: [Group]) -> List<Entry> {
  name = "{title.number}"
  var entries = List<Entry>()
  for group in groups {
    if group.title == name { entries.extend(group.citations) }
  }

  entries.sort_by_int(entry => entry.start)
  entries
}

fn with_replacements(text: [u8], entries: [Entry]) -> List<u8> {
  var out = List<u8>(), done = 0
  for entry in entries {
    out.extend(text[done..entry.start])
    out.extend(entry.replacement)
    done = entry.end
  }

  out.extend(text[done..])
  out
}

// The groups are the code's list.
pub fn conformed(title: Title, groups: [Group]) -> List<u8> {
  with_replacements(title.text, entries_in(title, groups))
}
