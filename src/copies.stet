// Conformed copies of the titles, which have the list's replacements in place.
import ./report { Entry, Group }
import ./titles { Title }

spec fn listed_for(title: Title, groups: [Group]) -> [Entry] {
  groups
    .filter(group => group.title.bytes == title.number.written())
    .flat_map(group => group.citations)
}

// The list isn't in the order of the text, since a section's number may head several parts of it.
fn entries_in(title: Title, groups: [Group]) -> List<Entry> {
  claim is_permutation(result, listed_for(title, groups))
  claim every i in 0..result.size {
    every j in i..result.size { result[i].start <= result[j].start }
  }

  name = "{title.number}"
  var entries = List<Entry>()
  for index, group in groups {
    invariant entries == listed_for(title, groups[..index])

    if group.title == name { entries.extend(group.citations) }
  }

  entries.sort_by_int(entry => entry.start)
  entries
}

// How much longer these replacements make a text.
spec fn growth(entries: [Entry]) -> Int {
  entries.sum(entry => entry.replacement.size - (entry.end - entry.start))
}

// Where the text resumes after this many entries.
spec fn end_of(entries: [Entry], count: Int) -> Int { entries.get(count - 1)?.end else 0 }

fn with_replacements(text: [u8], entries: [Entry]) -> List<u8> {
  // Each replacement stands at its offset, moved only by those before it.
  claim every i in 0..entries.size {
    every at in 0..entries[i].replacement.size {
      result.get(entries[i].start + growth(entries[..i]) + at) == entries[i].replacement[at]
    }
  }

  // So does each byte before, between or after them, and nothing else is added.
  claim every i in 0..=entries.size {
    every at in end_of(entries, i)..(entries.get(i)?.start else text.size) {
      result.get(at + growth(entries[..i])) == text[at]
    }
  }

  claim result.size == text.size + growth(entries)

  var out = List<u8>(), done = 0
  for index, entry in entries {
    invariant done == end_of(entries, index) and out.size == done + growth(entries[..index])
    invariant every i in 0..index {
      every at in 0..entries[i].replacement.size {
        out.get(entries[i].start + growth(entries[..i]) + at) == entries[i].replacement[at]
      }
    }

    invariant every i in 0..index {
      every at in end_of(entries, i)..entries[i].start {
        0 <= at < text.size and out.get(at + growth(entries[..i])) == text[at]
      }
    }

    out.extend(text[done..entry.start])
    out.extend(entry.replacement)
    done = entry.end
  }

  out.extend(text[done..])
  out
}

// The groups are the code's list.
pub fn conformed(title: Title, groups: [Group]) -> List<u8> {
  with_replacements(title.text, entries_in(title, groups))
}
