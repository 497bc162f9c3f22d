# citesweep

When a legislature renumbers sections of a code of laws, its drafters have to find every citation of
those sections and amend it. You give citesweep the code, as one text file for each title, and a table
from old section numbers to new ones. It lists the citations of the renumbered sections across the
whole code, each with the words to put in its place. It works out which title "this title" means, and
it leaves alone the text that an amending instruction quotes. It never changes the files that you
supply.

## Running a renumbering
The folder example/ holds two small titles and this table, which renumbers two sections of title 12:

```
title,old,new
12,12-104,12-204
12,12-105,12-205
```

**Start with the list.** These commands build the program and print it:

    stet release -o out/citesweep
    out/citesweep example/moves.csv example/title-*.txt

```
Title 12, section 12-101 (example/title-12.txt)
  line 4, bytes 72-103
    citation:    section 12-104(a) of this title
    replacement: section 12-204(a) of this title
    renumbered:  12-104 -> 12-204

Title 30, section 12-107 (example/title-30.txt)
  line 7, bytes 147-189
    citation:    sections 12-101 through 12-110 of title 12
    replacement: sections 12-101 through 12-110 and 12-204 through 12-205 of title 12
    renumbered:  12-104 -> 12-204
    renumbered:  12-105 -> 12-205
    check:       its sections no longer fit its list or range, so it was reworded

2 citations found, 1 to check.
```

The citations are grouped by the section that contains them. Title 30 has a section 12-104 of its own,
so its "section 12-104 of this title" isn't listed. A `check:` line means that you should read the
citation before you use its replacement. Read any warnings too, which go to standard error.

**Then compare the copies.** `--copies` also writes a copy of each title with the list's replacements
made, so that you can read each change in its place:

    out/citesweep --copies redline example/moves.csv example/title-*.txt
    diff example/title-12.txt redline/title-12.txt

**Then draft the bill.** `--bill` prints the same replacements as conforming amendments, with the
renumbering itself at the end:

    out/citesweep --bill example/moves.csv example/title-*.txt

```
SEC. 1. Each amendment refers to the code as it stood before this act.

SEC. 2. Section 12-101 of title 12 is amended by striking “section 12-104(a) of this title” and inserting “section 12-204(a) of this title”.

SEC. 3. Section 12-107 of title 30 is amended by striking “sections 12-101 through 12-110 of title 12” and inserting “sections 12-101 through 12-110 and 12-204 through 12-205 of title 12”.
    [Check: its sections no longer fit its list or range, so it was reworded]

SEC. 4. These sections are renumbered, all at once:
  (1) Section 12-104 of title 12 becomes section 12-204 of title 12.
  (2) Section 12-105 of title 12 becomes section 12-205 of title 12.
```

All three come from the same sweep. The list is for review, the copies are for a redline, and the bill
is what gets enacted. The bill and the copies both include the replacements that still need checking,
and only the bill marks them.

## The seven checks
A check is a doubt about one citation, which is listed all the same. `--json` prints the list for a
program, and gives each check by its name.

| Name | The list says | What it means |
|-|-|-|
| `no_marker` | it has no "section" or §, so it may not be a citation | A number may be something else, as in `Form 12-104` or the 30 of `section 110, 30 feet`. |
| `quantity` | a unit follows its number, so it may not be a citation | The number may count something, as in `under this section 30 days`. |
| `names_law` | it names a law, which may not be this code | The section may be another law's, as in `section 104 of the Clean Air Act`, `12 U.S.C. § 104` or the history note `ch. 646, § 104`. |
| `title_guessed` | it doesn't say which title it means | The program had to choose a title, as it does for `section 104 of such title`. |
| `division` | it names a chapter or part, which the section may have left | Words such as `of chapter 3` may no longer be true. `Of this chapter` gets no check if the citing section and all that it cites are renumbered into one title. |
| `reworded` | its sections no longer fit its list or range, so it was reworded | More changed than its numbers and its title, as when one section leaves a range. |
| `shared_title` | a later citation may rely on the title that it changes | If 7 moves to title 5, `Title 30, section 7 and section 9` seems to put section 9 there too. |

## What's proved, and what's only tested
Stet's compiler proves these things for every input on which the sweep finishes:
- The search never steps over a plain citation, such as `section 104` or `§ 104`, outside what it took
  for amending text or a heading.
- Whatever is read as citing a renumbered section is listed once, with its offsets. What's read as a
  range is listed for exactly the renumbered sections that it covers.
- A plain quotation straight after a verb such as "striking" is never listed.
- A number is never found inside a longer run of digits, so 12-104 isn't found in 12-1041.
- With a `title` column, what's read as "of this title" or "of title 30" cites that title alone.
- A replacement that wasn't reworded is the old words with the new numbers, and with the new title
  where it needs one.
- Given a section's changes and where its words begin and end, the bill's clauses strike those words
  and no others.
- Given a title and its part of the list, a copy has those replacements and no other change.

That a citation's words are read as a person would read them is only tested. So it isn't proved that
every citation is listed, or that every replacement means what the old words did, and
[Limits](#limits) has cases where they don't. Finding headings, reading the table, most of the checks,
the warnings and all that's printed are only tested too.
[Where each proof stops](#where-each-proof-stops) gives the exact bounds.

The rest of this page is for reference. NOTES.md has the rules that must always hold, and says how
other doubtful cases are read.

## The list and the exit statuses
Offsets are bytes from the start of the file, counted from 0, with the end excluded. `--json` gives
each citation's exact text, with its line breaks.

The program exits with 0 after a sweep, 1 for a mistake in the table or the titles, 2 for a wrong
command line or a file that can't be read, and 3 if output was lost or a copy can't be written.

## How the bill is drafted
`--bill` prints the bill of conforming amendments in place of the list, with the same warnings and
exit statuses. It's refused with `--json`. This one shows each form that a clause can take:

```
SEC. 1. Each amendment refers to the code as it stood before this act.

SEC. 2. Section 101 of title 12 is amended by striking “§ 104” and inserting “§ 204”.

SEC. 3. Section 110 of title 12 is amended—
  (1) by striking “§ 104” each place it appears and inserting “§ 204”; and
  (2) by striking “section 104” the second place it appears and inserting “section 204”.
    [Check: it doesn't say which title it means]

SEC. 4. These sections are renumbered, all at once:
  (1) Section 104 of title 12 becomes section 204 of title 12.

[Not drafted: title 12, line 2: “§ 104” to “§ 204”]
```

Each section with something to change gets a SEC., in the list's order and under its old number. Its
citations with the same words, replacement and checks share a clause, and one whose replacement is the
same words is left out. You can delete a clause without touching the others. The last SEC. has every
row of the table that changes something. A citation outside any section can't be drafted, so it gets
a line after the bill.

A clause strikes a citation's whole text. In quoting and comparing, any run of white space is one
space, and a number that's wrapped at its dash is unbroken.

A place is anywhere in the section that those words stand, listed or not: in its caption, in amending
text or inside a longer citation, but not in its heading up to the number. Case matters, and part of a
longer word or number is no place. So `§ 104` is in `§ 104(a)`, but not in `§ 1041`, `§ 104.1` or
`§§ 104`.

## How the copies are written
`--copies FOLDER` goes with any other option, and what's printed is the same as without it.

Every title supplied gets a copy, named `title-N.txt` for its number as the list prints it. Each
listed citation has its exact replacement there, as `--json` gives it, even outside any section, where
the bill drafts none. Every other byte stays, so headings keep their old numbers and sections don't
move.

The folder is made if it's missing, and a file under a copy's name is replaced without asking. But if
that file is the table or one of the titles supplied, no copy is written, so give another folder. In
that case, or if a copy can't be written, it names what failed, prints no list or bill, and exits
with 3. No copy is left half written, though some may then be new and others old. After a mistake in
the command line or the input, nothing is written or made.

## The table and the order of numbers
The table is a CSV file, whose first row is one of these:

| Columns | For a code in which |
|-|-|
| `old,new` | a number begins with its title: 12-104 is section 104 of title 12 |
| `title,old,new` | each title numbers its own sections, so several may have a 12-104 |
| `title,old,new_title,new` | the same, and sections move between titles |

A renumbered section gets a warning if its title was supplied and has no heading for it, since the
row may be mistyped.

In a section's number, digits after a period sort by their value, so 104.2 comes before 104.10. If your
code has 609.185 between 609.18 and 609.19, give `--decimal`. They then sort as a fraction, in ranges
and replacements alike. 104.1 and 104.10 are still different sections, and the shorter comes first.
Without the option, a title gets a warning if one of its headings is out of order and wouldn't be with
it.

## Titles and their headings
Each title is one UTF-8 text file. Its number comes from a heading such as `TITLE 12` above its first
section, or else from a name such as title-12.txt. A section begins at a line such as `§ 12-104. Fees`,
`Sec. 12-104.`, `Section 12-104 Fees`, `§ 6 “Fee” defined` or `12-104.` That line has a *designation*,
which runs to the end of its number, and then any caption.

A line that looks like that may be a citation that was wrapped. It's read as one, and not as a
heading, in these cases too:
- Inside a section, the text on the line above ends in a lowercase letter or a colon. So a real
  heading is missed below such a line, unless a blank line comes between. A caption isn't text. It's
  the first sentence on a heading's own line, or up to six words below a bare `Article 2`.
- The line above ends in initials, which may name a code, as `U.S.C.` does. Only `a.m.`, `p.m.`,
  `D.C.` and `U.S.` are known not to, so a real heading is missed straight below `N.Y.`
- A quotation follows its number, with no period between, and begins in lowercase. One with a capital
  needs `defined` after it if it's taken for amending text, or if `Section` is spelled out and the line
  goes on, as in `Section 104 “Fees” applies`.
- With an `old,new` table, its number begins with another title that's among the files or in the
  table, as 12-104 does in title 30. If title 30 really has a 12-104, use a `title` column.

## How citations are read
A *marker* is a word or a sign such as `section` or `§`. A *pinpoint* follows a section's number, as
`(a)(1)` does. A *label* starts a paragraph, as `(2)` or `2.` does.

### The forms of a citation
| Citations | Such as |
|-|-|
| One section | `section 12-104`, `Sec. 12-104(a)(1)`, `§ 12-104 et seq.`, `s. 104`, or just `12-104` |
| Lists | `sections 12-104, 12-105, and 12-109`, `§§ 12-104, -105`, `section 101; 104; or 105` |
| Ranges | `sections 12-101 through 12-110`, `§§ 101 to 110, inclusive`, `§§ 12-101–110`, `§§ 104--106`, `12 U.S.C. 103-105` |
| With a title after | `of this title`, `of this chapter`, `of title 12`, `of chapter 3 of title 12` |
| With a title before | `Title 12, section 104`, `12 U.S.C. § 104`, `6 Del. C. § 104`, `42 U.S.C., sec. 104` |

Lowercase `s.` and `ss.` are read and written as `§` and `§§` are, where they begin a line or follow
white space or `(`. They begin no heading.

After a singular marker, a hyphen makes a range only if it has space on both sides and runs upward, as
in `§ 103 - 105`.

A number may wrap at its dash, if the next line begins with a digit after any indentation. The
replacement has it unbroken. So a dash that only ends a line, as in `section 104-` above `1. Fees`,
makes it 104-1. One that wraps before a letter, as 104-a may, is read as 104.

### Where a list ends
Where a list begins with a singular `section`, `Sec.` or `§`, and no `and` or `or` joins its last
item, a comma may not mean a list:
- A repeated `section`, `Sec.` or `§` after a comma begins a new citation.
- A number with no dash after a comma alone, as in `section 110, 30 feet`, gets the citation a check.

With that `and` or `or`, and no title in front, it's always one list. So `Subject to section 104,
sections 105 and 106 of title 30 apply` is read as citing title 30 alone.

Three or more numbers or ranges that semicolons divide are one list, if `and` or `or` comes before
the last. Any other semicolon ends a citation.

Where `and` or `or` and a number follow a citation's title, or its parentheses that hold another
citation, that number begins a citation of its own. So the 104 of `section 101 of title 30 or 104` and
of `sections 101 (as added by section 3) and 104` is listed, with a check. After a plural marker and
such parentheses, a comma does the same, as in `sections 101 (see § 3), 104`.

### Lists with a title in front
In a list with a title in front, each later marker after `and`, `or`, `and/or` or a comma begins a
citation of its own. So `42 U.S.C. § 1983 or section 104 of this title` is two citations.
- It means the title that follows it, or that its number carries. That title doesn't reach back to
  earlier citations.
- If it states none, it's listed for the title that it stands in if it's renumbered there, or else for
  the title in front if it's renumbered there. Otherwise it's read like any citation with no title.
  However it's listed, it gets the `title_guessed` check.
- If it states none and the title in front changes, the first citation gets the `shared_title` check.
- A marker at a range's end begins nothing, and nor does a number with no marker.

### Titles and laws that are named nearby
A citation that states no title is listed with a check, as one `of such title` is, if these follow it:
- `thereof`, `, title 30` or `in title 30`
- `of title 30`, after one remark between commas or after parentheses that hold another citation

If title 30's section is renumbered, that's the one listed. Those words are outside its offsets, so
mend them yourself if the section changes titles.

A citation straight after two capitalized words that end in `Code` or `Act`, as in `Internal Revenue
Code section 104`, gets the checks that `section 104 of the Internal Revenue Code` does.

A citation straight after `ch.`, `c.` or `Pub. L.`, a number and a comma, as in the history note
`ch. 646, § 104`, is listed with a check, since it may be a section of that act. A note in another
form gets no such check, and nor does a later citation in the same note.

### Paragraphs, pinpoints and subsections
A label such as `(2)`, or one or two digits before `.` or `)`, starts a paragraph if it begins a line,
and either follows a blank line or an em dash, or its predecessor, as `(1)` is for `(2)`, begins an
earlier line of the section. It's then no part of the citation above, unless it's straight below a
marker or a word such as `title`, or the citation goes on after it, as in `or` above `(b) of title 30`.

A pinpoint such as `a.` or `b.2.`, straight after one in parentheses, belongs to its number, and a
remark in brackets is read as one in parentheses is. The pinpoint's last period is part of the citation
only if the sentence plainly goes on, as it does with a lowercase word or a comma. So `under
§ 104(a)(1)a. The fee` may become `under § 204(a)(1)a of title 30. The fee`.

`Subsection 104(a)` and `subsection 12-104` cite a section. `Subsection 2`, `subsections 1-3` and
`section 101, subsections 1 to 2` name only subsections, and so does a number such as `2(a)` if `of
this section` or `of section 101` follows its list.

## What counts as amending text
If a sentence is an amending instruction, none of its quotations is searched, before or after the
verb. These words make one:
- Anywhere in it: `amends`, `reads as rewritten` or `read as rewritten`. Also `amended` or
  `repealed and reenacted`, after is, are, was, were, hereby, further, each or `shall be`.
- As its first word: `Amend`.
- Next to a quotation: a form of strike, insert, substitute, delete, replace, add, omit or change,
  or `repealed`. Words such as `out the words` or `in lieu thereof` may come between.
- Before a quotation: `to read`, or `read` in a sentence such as `Section 5 shall read`.
- After a quotation and a comma or a place: one of those verbs as in `"a", in both places, is struck`,
  or strike, insert, substitute, delete, add or omit as in `after "a", insert a comma`.
- One of those six, and then `after` or `before` and a quotation, as in `Insert a comma after "a"`.

A sentence runs to its period, through any semicolons.

## Limits
These can lose a citation, list a wrong one or put one under the wrong section. The bill and the copies
follow the list. None gives a check or a warning unless it says so.

### Headings that are missed or mistaken
The rules for headings, above, name the lines below which a real one is missed. There are these too:
- A caption that begins with a digit, with no period before it, makes no heading. So `§ 30-2 911
  service.` is read as a citation, and its text goes under the section above.
- Outside a section, a heading straight below a line that ends in lowercase, such as a chapter's
  caption, is missed unless one to eight words follow it on its line.
- A citation such as `Section 104.` at the start of a line can be taken for a heading, and missed.
  That's so after a blank line, or one that ends in a period, a semicolon, a parenthesis, an em dash, a
  digit or a capital. It's also so outside any section, and after the first line of a section that has
  neither a caption nor a label such as (a). Two headings with one number get no warning, since every
  table of contents would set it off.
- In those places, `§ 104 “Fees” applies` and `Section 104 Plans are exempt` can be taken for headings
  too. So can a wrapped `Chapter 3.` or `Subchapter S Corporations pay`, which then ends its section.
- A paragraph `2-a.`, or the `93-406.` below `Pub. L.`, is taken for a section's heading.
- `TITLE 12` alone on its line is missed below a line such as `Delaware Code`, so the file's name has to
  give the number.
- A second title in a file is read as more of the first.

### Citations that are lost
Section 104 is lost in:
- the singular `section 101–110`, which is read as one number
- `§§ 100-110`, if there's no section 100, and `§§ 103-105-a`, unless there's a section at each end
- `section 103` above `- section 105`, whose hyphen is taken to begin an item
- `section 103 to 105-1` and `section 103-a to 105`, which are ranges only with a second marker or a
  plural one. If just one end could begin with a title, as 12-104 could, it takes the plural.
- `§§ 101(A)A. AND 104`, since a period before a capital is taken to end the sentence
- `§ 101 et seq.`, which cites only the section that it names
- `sections 101; 104` and `sections 101; 104, 105; or 106`, whose semicolons make no list
- `section 101 (see § 3), 104`, `sections 101 (see § 3) through 110` and `section 101 of title 30
  (fees) or 104`, whose lists don't go on
- `sections 1 (see s. 104) through 9`, `sections 12-1 (see s. 104) and 9` and `sections 1 (see s.
  104), 9`. Before a comma and a number, and wherever reading `s.` in parentheses could lose a section
  of the list around it, only that list is read and renumbered. That's so too in a list that goes on,
  as in `sections 1 (see § 3), 5 (see s. 104) through 9`.
- `section 101 nor 104`, `section 101, subd. 2, or 104`, `sections 101 through 103, both inclusive,
  and 104` and `section 101 of this title, 104 of this title`, whose lists end at those words
- `sections 101 through 105, except 104` or `(other than 104)`, where the exception keeps its old number
- `§ 101-§ 110` and `§ § 101-110`, which aren't read as ranges
- `sections 101 and 104 C.R.S. 1973` and `subsection 2 A.R.S. § 104`, since the number before a code's
  name is taken for a title
- `sec-` above `tion 104`, and `§ 104` with a hair space or a figure space

Shortened numbers are lost too:
- `§§ 101-02` and `§§ 110-104` are each read as one number, so neither end is listed.
- `§§ 775.082-.084`, `§§ 775.082 to .084` and `§§ 775.082, .083` cite only 775.082, and the rest stays
  as it is.
- A short number needs a plain hyphen. So `§§ 12–101 to –110` is no range, and `§§ 12–101, –105` is
  read as one.

### Words that are wrongly renumbered
- An amount is taken for a section unless its unit is one of a few, such as `days` or `percent`. That's
  so in `section 101 or 1 year`, `or 2,500 dollars`, `or 2 school years` and `or 2 times the damages`.
- 104 is found in `section 104-aaa`, `section 104½` and `sections 1,104`. The heading `§ 104-aaa.` is
  listed as a citation of 104 too.
- A land description, as in `Section 2, Township 4 North`, is read as a citation.

### Replacements that change a meaning
- Only citations of moved sections are listed. So a section that moves to another title keeps its
  `section 9 of this title`, though section 9 stays behind. Nor is a range listed that a section only
  moves into.
- A range that runs downward may come to run upward, as `sections 110 through 104` does when 104 becomes
  204. It then cites all that lies between.
- In `section 104 (see § 3) of this title`, `section 104, as amended, of this title` and `section 104.A
  of this title`, the last words are no part of the citation. They stay as they are even if the section
  changes titles, and the new title goes straight after the 104.
- `This chapter` gets no check when the citing section and all that it cites move within a title,
  though they may go to different chapters. The table doesn't say.

### Paragraphs and subsections that are misread
- A wrapped citation that fits the rule for paragraphs is cut short. So section 2 is lost in `section
  101 or` above `2. It may be waived`, if an earlier line of the section begins with `1.`
- A paragraph that doesn't fit it is read as more of the citation. That's so if its predecessor is on
  the heading's line or after another label, as in `(a)(1)`, or if it begins as `(2) to 30 owners` does.
- `Subsection 2(a)` with no section after it cites section 2.
- Two numbers of one or two digits that run upward, as in `subsections 12-15`, are a range of
  subsections. If a section has that very number it's listed, with a check, but not the rest of a list
  or a range that it begins.

### Titles that are misread
- `Title 30, section 104` always cites title 30, even in `Except as in title 30, section 104 applies`.
  So does `Section 104` straight below a caption that ends with `title 30`. In the same way, `Unlike
  42 U.S.C., section 104 applies` cites title 42, unless words such as `of this title` follow.
- A title or a law in other words than those above is missed, and the citation is read as if it named
  none. That's so in `section 104, chapter 3, title 30`, `sections 101 and 104, both of title 30`,
  `section 104.A of title 30` and `I.R.C. § 104`, and for the first part of `sections 104 (see § 3) and
  105 of title 30`.
- With an `old,new` table, `section 12-104 and section 5-104 of this title` in title 5 is listed for
  title 12's 12-104, with a check.

### Lists with a title in front that are misread
- A number with no marker, or at a range's end, is in the title in front. So this title's 104 is lost
  in `42 U.S.C. § 1983 or 104` and `30 Del. C. § 1 through § 104`, even before `of this title`. After
  `Title 30,` those words take the whole list or range instead, and title 30's sections are lost.
- A later citation with no title is listed for one title only, with its check. If this title's 104 is
  renumbered, `Title 30, section 9 or section 104` is listed for that, whichever was meant, and title
  30's 105 is lost in `Title 30, section 9 or sections 104 and 105`.
- The `§ 105` of `30 Del. C. § 9 or § 105 or § 3 of this title` states no title, so it may be listed
  for title 30, with its check. It's never short for an earlier number, as 105 may be for 5-105 in
  `§§ 5-101 and 105`.
- If only 7 is renumbered in `Title 30, section 7 and section 9`, and it changes titles, the title in
  front changes with it. That gets a check, but section 9 isn't listed, so give it its title yourself.
- Other words end the list, as in `42 U.S.C. § 1983, as amended, or § 104`, and so does a semicolon
  that makes no list. That § 104 is read like any citation with no title, and may get no check. A year,
  as in `1976 Code § 3`, or a law's name is no title in front.
- The `s. 104` of `42 U.S.C. § 1983 (see s. 104 of this title) and 1985` is lost, as above.

### Amending text that's listed, and other text that's hidden
- Amending text ends early at an inch mark, or in single marks at a possessive such as `owners'` if its
  closing mark isn't next on that line. Citations in the rest of it are then listed.
- A quotation inside it that begins a line is told from a paragraph that reopens it by the marks that
  follow. If it reads like a paragraph itself, as `“(b) Fees”` or `“Pay now.”` does, the amending text
  has to close before its next paragraph, with a mark that couldn't be an inch mark or a possessive.
  Otherwise that text may end early. A stray closing mark after a last paragraph can make it run on.
- An instruction in other words, or with its verb further off, as in `Strike all but "a"`, has its
  quotations searched.
- So has a later sentence of `is amended as follows:` that has no such words of its own, as in `(b) In
  paragraph (2), "section 104" becomes "section 9".`
- An abbreviation such as the `St.` of `St. Louis` is taken to end an instruction's sentence.
- A straight mark between a colon and a sign, as in `the following:"$5`, opens no quotation.
- Doubled single marks that reopen each paragraph, as in `‘‘(a)`, aren't closed by `’’`. They hide the
  text after the instruction as far as an apostrophe, or else get the warning that they're never closed.
- Any sentence with an instruction's words hides its quotations, even `"Section 104 plan" means a plan
  that is amended`.
- So does a sentence that begins with a quotation straight after an instruction, and a quoted caption
  that follows `§ 2. [Repealed]`.

### Limits of the bill and the copies
- Where headings in one title share a number, places are counted through them all, as one section.
  A line of contents such as `§ 104. Fees` is such a heading, so its caption is counted too.
- A heading that's missed or mistaken moves the end of a section, and so can change a count.
- A supplied file can't be read if its path goes through a link in the `--copies` folder and out of it.
  The run exits with 2, and its message speaks of package.stet. Give the file's real path instead.

## Where each proof stops
These hold for every input on which the sweep finishes.

**The list**
- All of a title is searched, except what was taken for amending text and the designation of a line
  that looks like a heading. Which of those lines are headings, and so which section some text is in,
  is only tested.
- A plain citation in that text is never stepped over. That's `section `, `Section ` or `§ ` after a
  space, a line break or `(`, and then a digit, unless `sub-` comes before. Finding the other forms,
  and the later numbers of a list, is only tested. So is where a citation ends, and with that the rules
  for paragraphs and subsections.
- Each citation that's read as citing a renumbered section is in its title's list, under its section
  and with its offsets. No two listed citations overlap. The quick search that skips passages loses
  none of them, given that extra/multi_search keeps its own proved claims.
- Once words are read as a range, it's listed for every renumbered section between its ends, and no
  other. If it runs downward, it's listed for its ends alone. That holds with `--decimal` too. Only
  tested: recognizing a range, and that a list takes in no extra section if it has a plural marker,
  such as `sections` or `§§`, or follows a code's name with no marker.

**Amending text**
- Nothing is listed from a plain quotation that follows strike, insert, add, delete or substitute,
  or their forms in -ing. The verb has a space or a line break before it, and just one after. The
  marks are double, with no other double mark between them. A straight one has to open before a
  letter, a digit or `(`, and close after a letter, a digit or one of `) . , ;`.
- Given which marks open a quotation, reopen it at a new paragraph or close it, each quotation runs
  past those inside it to its own closing mark. A double one that opens inside amending text is hidden
  whole, if it's closed.
- No listed citation overlaps what was taken for amending text.
- Only tested: the other wordings of an instruction, single and typed marks, and telling what each
  mark does outside a plain quotation. So it isn't proved that amending text is hidden if it holds
  another quotation or reopens at each paragraph. Nor is it proved that only amending text is hidden.

**Whole numbers**
- No listed number or range has a digit before it, or a letter from A to Z or a digit after it. Nor is
  it part of a longer one that's joined by `-`, `.` or `:` and a digit, as in 5-12-104 or 12-104.1.
  Other signs don't join, so 104 is found in `section 104½` and `sections 1,104`.
- The search for a number's end goes on to the next line, if it wraps at a plain hyphen above a digit.
  That such a number is then listed whole is only tested.
- All of a number's letters and digits are looked up. Only its first part may be taken off, as its
  title. Parts are put in front only of a short number, such as the -105 of `§§ 12-104, -105`, or of a
  later one with no dash. In a list that has a plural marker or follows a code's name, a number
  that's no section's may be looked up as a range instead.
- Only tested: a letter before a number, as in A-12-104, and dashes other than the plain hyphen. So is
  splitting `§§ 101-110` into a range, and whether a number is short, where it then begins and which
  parts it gets.

**Titles**
- With a `title` column, a citation that was read as "of this title", "of this chapter" or "of title
  N" is resolved to sections of that title alone.
- With an `old,new` table, so is a single section. In a list or a range, only a number that itself
  begins with another title can leave the stated one, and the citation then gets a check.
- The § 104 of `42 U.S.C. § 1983 or § 104` has a marker, no title of its own, and a title in front of
  its list. Any citation that's read that way gets the check that it doesn't say which title it means,
  unless its first number carries one, as 12-104 may.
- Only tested: the title of a citation that states none, such as `section 104, title 30`. So is
  dividing a list with a title in front, and handing that title on: generated lists are checked
  against the plan they were written from.

**Replacements**
- A replacement is written from sections and ranges that take in every cited section, at its new
  number. They take in no other section that has a heading or a row in the table, unless it ends up
  with the same number as a cited one.
- Unless it has the check that it was reworded, it's the old words with those numbers in place of the
  old. If those words would lead to another title than the new one, the title's number is changed, or
  `of title N` takes the place of what followed the list. "This title" is judged from where the citing
  section ends up. A citation of one section is never reworded.
- Only tested: the words of a reworded one, whether a number is written with its title in front, and
  whether a title is spelled 46b or 46B.

**The bill**
- Given a section's text, the changes to make in it and where its words begin and end, each change is
  made by one clause, with its replacement and its checks, and no clause strikes any other words. Every
  place is counted. That holds of each clause by itself, so deleting one doesn't affect the rest.
- All text that's searched under a section's number lies within that section's bounds.
- Only tested: the rest of what those bounds take in, joining that text and closing up its white
  space, where words and numbers begin and end, taking the changes from the list, the order of
  clauses, and all that's printed, with the ordinals, the renumbering and what's not drafted. Bills for
  generated codes are carried out by a reader that shares no code with the program, and have to make
  exactly the list's replacements.

**The copies**
- Given a title's text and its part of the list, a copy has each replacement at its offsets. Every
  other byte is kept, in order, and nothing else is added. That each copy is made from its own title's
  text, and from the list that's printed, is only tested.
- Only copies are saved, and only after the table and the titles have been read without a mistake. If
  one fails, no list or bill is printed.
- Before a copy is saved, the system is asked whether its name leads to one of the supplied files,
  and has to say no. That those include the table and every title is only tested.
- Also only tested: that every title gets a copy, its name, the exit statuses, that what's printed is
  the same, and that each copy is whole after a kill, a power cut or a failing disk.

The program is limited, when it's built and as it runs, to reading the files on its command line and
writing in the folder that `--copies` names. It may also make the folders above that one.

**The other tests**

Also only tested: reading the table, the order of section numbers, the other checks, the warnings,
line numbers, the `renumbered:` lines, and joining and printing the titles' lists. Generated codes, in
both orders, are checked against the plan they were written from. Each replacement there has to cite
the same sections as before, both to the program's reader and to one that shares no code with it.
Sample sentences are wrapped after each lowercase word and at each dash, and have to give the same list.
Lists of paragraphs, ranges, subsections and amending text are drawn in many styles, and have to be read
as they were meant.

A script sweeps a code of 50 titles and about 50 MB, drafts its bill and checks its copies. A code of
125 MB takes about 2 seconds and 180 MB of memory. Its bill takes up to twice as long, if every
section changes, and its copies add less than a second.
