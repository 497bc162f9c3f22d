# Notes

## What must always hold
Where a rule names one of README.md's limits, that limit has the cases in which the program falls short
of it today.

1. Every citation of a renumbered section is listed, once, under the section that contains it. See
   "Citations that are lost" and "Headings that are missed or mistaken".
2. "This title" and "this chapter" mean the title that the citation stands in, and no other. The one
   exception is "section 12-104 and section 5-104 of this title" in title 5, with an `old,new` table:
   12-104 is listed as title 12's, with a check. That takes a number that begins with the other title,
   in a list or a range where another begins with this one. See "Titles that are misread".
3. Nothing between the quotation marks of an amending instruction is listed, wherever its verb stands,
   and even if a quotation inside it begins a line. See "Amending text that's listed".
4. A section number matches only whole, even across a line break: 12-104 is never found in 12-1041. See
   "Words that are wrongly renumbered".
5. A range is listed once, with every renumbered section that it covers and no other. With
   `--decimal`, those are the ones between its ends in decimal order. See "Citations that are lost".
6. The replacement cites the same sections as the words at its offsets did, at their new numbers. See
   "Replacements that change a meaning".
7. Wrapping a sentence after a lowercase word, or at a number's hyphen, never loses a citation, and a
   paragraph's label is never struck or changed. README.md's rule for paragraphs decides between the
   two. See "Paragraphs and subsections that are misread" and "Headings that are missed or mistaken".
8. A title in front never hides or renumbers, as its own, a later citation that has its own marker and
   title. One that has a marker and states no title is never listed without a check. See "Lists with a
   title in front that are misread".
9. Carried out word for word, the bill's amendments make exactly the list's replacements within
   sections, and change no other words. If a clause is deleted, the others still make theirs. See
   "Limits of the bill and the copies".
10. A copy differs from its title by exactly the list's replacements, and writing the copies doesn't
    change what's printed.
11. The table and the titles supplied are never changed, and no copy is ever left half written. Nothing
    is written or made after a mistake in the command line, the table or the titles, or an unreadable
    file.

## Other rules
The table
- All rows apply at once, so sections can swap numbers. A row that changes nothing is ignored.
- Two new numbers for one section are refused. Two sections with one new number get a warning.
- A warning gives a section's number as the table does, so as 12-140 with no `title` column.
- Commas, semicolons or tabs may separate the columns, and any other column is refused.

Numbers
- A number begins with a digit. 12-104a, 12-104A, 12-104.1 and 12-104-1 are all other sections than
  12-104, and than each other. A hyphen and an en dash within a number are the same. README.md's limits
  have the exceptions, such as 104-aaa and the short –105.
- In either order, a run of digits that begins with 0 sorts as a fraction, so 775.082 comes before
  775.09. Doubled letters come after single ones: 77z, 77aa.
- With `--decimal`, a letter stays with its fraction: 104.1, 104.1a, 104.10, 104.15.
- A number with no marker counts only if it has a dash, or a list goes on with it. It doesn't if it's
  joined to a word, as in A-12-104.
- A number before a unit, as in "30 days", isn't a section unless it has a marker of its own. See
  "Words that are wrongly renumbered" for the units that are missed.

Lists and ranges
- A list is one citation, and a title after it applies to all of it. It may repeat "section", unless
  README.md's rule for commas or for a title in front divides it. In those rules "subsection" counts
  as "section", and a plural after the comma begins a new citation too.
- A list with semicolons runs to the first "and" or "or" before a third or later number. If every
  later number repeats "section" or §, each stays a citation of its own.
- "(See s. 3)" interrupts a citation as "(see § 3)" does, if it ends the list, or if "and", "or" or a
  marker follows in a list with no dash and no title but this one. Otherwise it's only a remark.
- A list also goes on after "of this code" and the like, "thereof" or a title further off. The number
  there states no title, but one in front of the list is guessed for it, as after a marker.
- A list goes on at a comma only straight after the parentheses, and any pinpoints or remarks beside
  them. Its plural marker may be anywhere earlier in it, even before other such parentheses.
- With no `title` column, a range whose ends are in two titles covers all that lies between them.
- A range that runs downward cites only its ends, but see "Replacements that change a meaning".
- "§§ 101-110" is a range if it runs upward, and there's a section 101 and no section 101-110.
  "§§ 12-101-110" is too, but for "§§ 101-02" see "Citations that are lost". One whose ends are unlike,
  as in "§§ 2000e–2000e–17", takes a section at each end. A plural marker anywhere earlier in the list
  does for the §§, and so does a title and a code's name with no marker.
- The 105 of "sections 12-101 and 105" is 12-105 if the title has that section and no 105. If it has
  both or neither, only a range's end is short, and not after a letter, as in "104-a through 110".

Lists with a title in front
- "&" counts as "and", and "§ -105" begins nothing. Each part is read as it would be alone, so "Title
  30, section 3, 105 or section 9" gets a check for its 105.
- A marker after a semicolon alone, or after a "to" or a dash that makes no range, as in "42 U.S.C.
  § 1983 to section 104 of this title", begins a citation only if it has a title of its own. That's one
  after its numbers, or a first part before a dash that the number before it lacks.
- Such a list goes on at a marker after a title, "of chapter 3" and the like, or parentheses that hold
  a citation. So the § 105 of "42 U.S.C. § 1983, § 104 of this title, or § 105" gets the check.
- A later citation carries a title only if its first number does. One that "of this title" follows
  after such parentheses, or a remark between commas, is read as if no title were in front.
- For the `shared_title` check, the title in front changes if any section that its own citation cites
  leaves it. "Of such title" and a number with no marker state no title there.

Titles and laws
- "Of title 5" is read as "of this title" would be in title 5, with rule 2's exception. With no `title`
  column, "section 104 of title 12" cites 12-104, and its replacement is as short.
- "This part" and the like mean this title. "This article", "this division" and "this act" state no
  title, since each may hold several.
- A citation with no title means the title that it stands in, unless its number carries one. If that
  title has no such section, and another has a renumbered one, it's listed with a check.
- A number in front of a code's name is a title, unless it has four digits, as in "1976 Code § 104".
  That citation gets a check. "5 P.M." names no code, and nor does "1986 Act." before a marker.
- A title after a citation outranks a code's name and a comma in front of it, as it does "Title 42,".
  So "42 U.S.C., section 104 of this title" is this title's, though with no comma it's title 42's.
- "Of such title" or a law's name brings its check even after parentheses that hold a citation.
- A law's name in front may be in capitals. Its first word may be cut to four letters and a period,
  as in "Civ. Code § 104", if "Code" is on the same line.
- A remark between commas, before "of title 30", ends at a semicolon or the end of its sentence.
- Across a blank line, no law's name in front is read, no title in front unless it has a comma, and no
  title after a citation's own words unless it follows parentheses.

Pinpoints, subsections and paragraphs
- Pinpoints and remarks in parentheses belong to the number before them, but a pinpoint straight below
  it does only if a title or another number follows.
- Pinpoints may make a list or a range, as in "104(1)a., b. or c." and "101(a)--(c) and 104". The 2 of
  "104(a)1. or 2." is a pinpoint too, and so is that of "section 104, subsection 1 or 2" or "1 to 2".
- "Sub-section" is read as "subsection" is, but a citation that begins with it is listed from after its
  hyphen.
- In the rule for paragraphs, "--" is an em dash, and a lone letter before "." or ")" is a label. A
  predecessor is in the same style. (v) may follow (u) or (iv), (aa) follows (z), and (a-1) follows (a).
- In that rule, "title", "chapter", "paragraph" and "U.S.C." call for the line below, as a marker does.
  So "section 104 of title" above "2." names title 2.
- A number that wraps at its dash stays whole above what could be a paragraph's label. So "section 12-"
  above "2. It applies" cites 12-2.
- A citation doesn't go on after a paragraph's label with a capitalized word, "in title 30", or
  "subsection" and the like. Nor do further pinpoints or remarks count, unless more follows them.

Headings
- A section's heading isn't a citation, and neither is a line of contents that looks like one. See
  "Headings that are missed or mistaken".
- Text above the first section of a title or a chapter is listed as outside any section.

Amending text
- Words inside a quotation don't make the sentence around it an instruction, and nor does a period
  there end it. A sentence that begins with a quotation, straight after an instruction, is part of it.
- A citation in any other quotation, such as a defined term, is listed. README.md's limits on amending
  text have the exceptions to these rules, such as doubled single marks.
- Marks may be double or single, and straight or curly. They nest, and may reopen at each paragraph.
  A mark that begins a line between two lowercase letters opens a quotation of its own. So does any
  other, if a later mark closes or reopens the one around it.
- A double quotation that opens inside amending text is hidden to its end, even beyond that text.
- A quotation that's never closed hides nothing, and gets a warning. One that runs over a section
  heading hides it, and gets a warning too.

Replacements
- The title in a citation changes if the section leaves it. "This title" is judged from where the
  citing section itself ends up. While the title stays right, "this chapter" is kept.
- Titles 46b and 46B are the same, as are 05 and 5. A replacement spells one as the citation's
  numbers do, or else as the table does.
- If only some of a range's sections move, it becomes a list that cites the same sections as before.
  That's worked out from the sections that have headings, so supply every title that it touches.

The bill
- A citation whose replacement is the same words is left out even if it has a check or is outside any
  section, so only the list shows it.
- A section runs from its heading's designation to the next heading of a section or a chapter. So the
  heading of a part or an article is in it, and may hold a place.
- A section and its title are named as the list names them. The renumbering spells them as the table
  does. Headings 104 and 12-104 don't share a number, even with no `title` column.
- No-break and other wide spaces are white space. A hyphen and an en dash are different words.
- A short number or a range that wraps at its dash is unbroken too, as "-105" and "101(a)-110" are.
  A line break after "--", an em dash or the spaced hyphen of "101 - 110" is a space.
- "104" has no place in 12-104, A-104, 104-a, 104:1, 1,104 or 104,000, and "s. 104" has none in
  "owner's. 104". Places may overlap.
- Whatever is read as a citation, or as one of its numbers, is no part of a longer word or number. So
  "§ 12-104" has a place in the range "§ 12-104–12-108", and "104" has one in "§§ 101,104".
- A control character in quoted words is printed as U+FFFD, as it is in the list.

The copies
- They're written in the order of the titles, and the first that fails ends the run. Those before it
  are then new, and the rest are as they were. The warnings are still printed.
- Other files in the folder stay, even the copy of a title that's no longer supplied.
- A copy's name that's a symbolic link, or a hard link to a supplied file, can't be written.
