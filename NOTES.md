# Notes

## Open questions about the spec
- **Is the 12 in 12-104 a title or a chapter?** Codes do it both ways, so the table says which. With
  no `title` column it's the title. With one, each title numbers its sections by itself.
- **Which quotations are amending text?** The spec hides only those "in an amending instruction", so
  a citation in any other quotation, such as a defined term, is reported.
- **What replaces a range when only some of its sections move?** A list that cites the same
  sections as before, at their new numbers.
- **Are offsets in bytes or in characters?** In bytes from the start of the file, counted from 0,
  with the end excluded.

## What must always hold
1. Every citation of a renumbered section is listed, once, under the section that contains it.
2. "This title" and "this chapter" mean the title that the citation stands in, and no other.
3. Nothing between the quotation marks of an amending instruction is listed.
4. A section number matches only whole: 12-104 is never found in 12-1041.
5. A range is listed once, with every renumbered section that it covers and no other.
6. The replacement cites the same sections as the words at its offsets did, at their new numbers.
7. The drafter's files are never changed.
