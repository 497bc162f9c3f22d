# Notes

## What must always hold
1. Every citation of a renumbered section is listed, once, under the section that contains it.
2. "This title" and "this chapter" mean the title that the citation stands in, and no other. The one
   exception is "section 12-104 and section 5-104 of this title" in title 5, with an `old,new` table:
   12-104 is listed as title 12's, with a check. That takes a number that begins with the other title,
   in a list or a range where another begins with this one.
3. Nothing between the quotation marks of an amending instruction is listed, wherever its verb stands,
   and even if a quotation inside it begins a line.
4. A section number matches only whole, even across a line break: 12-104 is never found in 12-1041.
5. A range is listed once, with every renumbered section that it covers and no other. With
   `--decimal`, those are the ones between its ends in decimal order.
6. The replacement cites the same sections as the words at its offsets did, at their new numbers.
7. The drafter's files, which are the table and the titles supplied, are never changed, even by
   `--copies`.
8. Wrapping a sentence after a lowercase word, or at a number's hyphen, never loses a citation, apart
   from the rule for paragraphs. README.md gives that rule and the limits.
9. Carried out word for word, the bill's amendments make exactly the list's replacements within
   sections, and change no other words. If a clause is deleted, the others still make theirs.
10. A title in front never hides or renumbers, as its own, a later citation that has its own marker
    and title. README.md gives the limits.
11. A later citation in such a list that has a marker and states no title is never listed without a
    check.
12. A copy differs from its title by exactly the list's replacements.
13. When the copies are written, what's printed is the same as without `--copies`.
14. No copy is ever left half written, and nothing is written or made after a mistake in the command
    line, the table or the titles, or an unreadable file.
15. A paragraph's number or label, by README.md's rule, is never struck or changed.

## Other rules
The table
- With no `title` column, the 12 of 12-104 is the title. With one, each title numbers its sections
  by itself.
- All rows apply at once, so sections can swap numbers. A row that changes nothing is ignored.
- A warning gives a section's number as the table does, so as 12-140 with no `title` column.
- Two new numbers for one section are refused. Two sections with one new number get a warning.
- Commas, semicolons or tabs may separate the columns, and any other column is refused.

Numbers
- A number begins with a digit. 12-104a, 12-104A, 12-104.1 and 12-104-1 are all other sections than
  12-104, and than each other. A hyphen and an en dash within a number are the same.
- Even without `--decimal`, a run of digits that begins with 0 sorts as a fraction, so 775.082 comes
  before 775.09. Doubled letters come after single ones: 77z, 77aa.
- With `--decimal`, a letter stays with its fraction: 104.1, 104.1a, 104.10, 104.15. The option
  doesn't change the order of titles.
- With no `title` column, "section 104 of title 12" cites 12-104, and its replacement is as short.

Citations
- A list is one citation, and a title after it applies to all of it. It may repeat "section", unless
  README.md's rule for commas or for a title in front divides it. In those rules "subsection" counts
  as "section", and a plural after the comma begins a new citation too.
- After a title in front, "&" counts as "and", and "§ -105" begins nothing. Each part is then read as
  it would be alone, so "Title 30, section 3, 105 or section 9" gets a check for its 105.
- A marker after a semicolon alone in such a list, or after a "to" or a dash that makes no range, as in
  "42 U.S.C. § 1983 to section 104 of this title", begins a citation only if it has a title of its own.
  That's one after its numbers, or a first part before a dash that the number before it lacks.
- Such a list goes on at a marker after a title, "of chapter 3" and the like, or parentheses that hold
  a citation. So the § 105 of "42 U.S.C. § 1983, § 104 of this title, or § 105" gets the check.
- A later citation carries a title only if its first number does. One that "of this title" follows
  after such parentheses, or a remark between commas, is read as if no title were in front.
- A list with semicolons runs to the first "and" or "or" before a third or later number. If every
  later number repeats "section" or §, each stays a citation of its own.
- "(See s. 3)" interrupts a citation as "(see § 3)" does, if it ends the list, or if "and", "or" or a
  marker follows in a list with no dash and no title but this one. Otherwise it's only a remark.
- A list also goes on after "of this code" and the like, "thereof" or a title further off. The number
  there states no title, but one in front of the list is guessed for it, as after a marker.
- A list goes on at a comma only straight after the parentheses, and any labels or remarks beside
  them. Its plural marker may be anywhere earlier in it, even before other such parentheses.
- With no `title` column, a range whose ends are in two titles covers all that lies between them.
- "Of title 5" is read as "of this title" would be in title 5, with rule 2's exception.
- "This part" and the like mean this title. "This article", "this division" and "this act" state no
  title, since each may hold several.
- A citation with no title means the title that it stands in, unless its number carries one. If that
  title has no such section, and another has a renumbered one, it's listed with a check.
- A number in front of a code's name is a title, unless it has four digits, as in "1976 Code § 104".
  That citation gets a check. "5 P.M." names no code, and nor does "1986 Act." before a marker. No
  title in front reaches across a blank line, unless it has a comma.
- A citation that may be of another law, or says "of such title", is listed with a check if its
  number is renumbered. So is a number with no "section" or §, which needs a dash to count at all
  unless a list goes on with it, as README.md says.
- "Of such title" or a law's name brings its check even after parentheses that hold a citation.
- A law's name in front may be in capitals. Its first word may be cut to four letters and a period,
  as in "Civ. Code § 104", if "Code" is on the same line. No such name reaches across a blank line.
- A remark between commas, before "of title 30", ends at a semicolon or the end of its sentence. No
  title after a citation's own words is read across a blank line, unless it follows parentheses.
- A number with no "section" or § doesn't count if it's joined to a word, as in A-12-104.
- A number before a unit, as in "30 days", isn't a section. With a "section" or § of its own, it's
  listed with a check. The 3 of "subsection 3" isn't a section either.
- Labels and remarks in parentheses belong to the number before them, but a label straight below it
  does only if a title or another number follows.
- Labels such as "a." may make a list or a range, as in "104(1)a., b. or c." The 2 of "104(a)1. or 2."
  is one too.
- A number that wraps at its dash stays whole above what could be a paragraph's label. So "section 12-"
  above "2. It applies" cites 12-2.
- In the rule for paragraphs, "title", "chapter", "paragraph" and "U.S.C." call for the line below, as a
  marker does. So "section 104 of title" above "2." names title 2.
- A title after a citation outranks a code's name and a comma in front of it, as it does "Title 42,".
  So "42 U.S.C., section 104 of this title" is this title's, though with no comma it's title 42's.
- In the rule for paragraphs, "--" is an em dash, and a lone letter before "." or ")" is a label. A
  predecessor is in the same style. (v) may follow (u) or (iv), (aa) follows (z), and (a-1) follows (a).
- A citation doesn't go on after a paragraph's label with a capitalized word, "in title 30", or
  "subsection" and the like. Nor do further labels or remarks count, unless more follows them.
- The 2 of "section 104, subsection 1 or 2" or "1 to 2" is a subsection. "Sub-section" is read as
  "subsection" is, but a citation that begins with it is listed from after its hyphen.
- "--" joins labels as it does numbers, as in "101(a)--(c) and 104".
- A range that runs downward cites only its ends.
- "§§ 101-110" is a range if there's a section 101 and no section 101-110. "§§ 12-101-110" is too.
  One whose ends are unlike, as in "§§ 2000e–2000e–17", takes a section at each end. A plural marker
  anywhere earlier in the list does for the §§, and so does a title and a code's name with no marker.
- The 105 of "sections 12-101 and 105" is 12-105 if the title has that section and no 105. If it has
  both or neither, only a range's end is short, and not after a letter, as in "104-a through 110".
- A section's heading isn't a citation, and neither is a line of contents that looks like one.
- Only citations of moved sections are listed. So a section that moves to another title keeps its
  "section 9 of this title" though section 9 stays behind. Nor is a range listed that a section only
  moves into.
- Text above the first section of a title or a chapter is listed as outside any section.

Amending text
- Words inside a quotation don't make the sentence around it an instruction, and nor does a period
  there end it. A sentence that begins with a quotation, straight after an instruction, is part of it.
- A citation in any other quotation, such as a defined term, is listed.
- Marks may be double or single, and straight or curly. They nest, and may reopen at each paragraph.
  A mark that begins a line between two lowercase letters opens a quotation of its own. So does any
  other, if a later mark closes or reopens the one around it. README.md gives the limits.
- A double quotation that opens inside amending text is hidden to its end, even beyond that text.
- A quotation that's never closed hides nothing, and gets a warning. One that runs over a section
  heading hides it, and gets a warning too.

Replacements
- The title in a citation changes if the section leaves it. "This title" is judged from where the
  citing section itself ends up.
- Titles 46b and 46B are the same, as are 05 and 5. A replacement spells one as the citation's
  numbers do, or else as the table does.
- "This chapter" is kept, with a check unless the citing section and all that it names are
  renumbered into one title.
- A title in front counts as changed, for the check on a later citation, if any section that its own
  citation cites leaves it. "Of such title" and a number with no marker state no title there.
- If only some of a range's sections move, it becomes a list that cites the same sections as before.
  That's worked out from the sections that have headings, so supply every title that it touches.

The bill
- A citation whose replacement is the same words is left out even if it has a check or is outside any
  section, so only the list shows it.
- A section runs from its heading's label to the next heading of a section or a chapter. So the
  heading of a part or an article is in it, and may hold a place.
- A section and its title are named as the list names them. The renumbering spells them as the table
  does. Headings 104 and 12-104 don't share a number, even with no `title` column.
- No-break and other wide spaces are white space. A hyphen and an en dash are different words.
- A short number or a range that wraps at its dash is unbroken too, as "-105" and "101(a)-110" are.
  A line break after "--", an em dash or the spaced hyphen of "101 - 110" is a space.
- "104" has no place in 12-104, A-104, 104-a, 104:1, 1,104 or 104,000, and "s. 104" has none in
  "owner's. 104". Places may overlap.
- Whatever is read as a citation, or as one of its numbers, is no part of a longer word or number. So
  "§ 12-104" has a place in the range "§ 12-104–12-108", and "104" has one in "§§ 101,104".
- A control character in quoted words is printed as U+FFFD, as it is in the list.

The copies
- They're written in the order of the titles, and the first that fails ends the run. Those before it
  are then new, and the rest are as they were. The warnings are still printed.
- Other files in the folder stay, even the copy of a title that's no longer supplied.
- A copy's name that's a symbolic link, or a hard link to a supplied file, can't be written. A
  supplied file can't be read if its path goes through a link in the folder and out of it.
