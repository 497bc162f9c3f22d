# Reviews

## 2027-01-07, of c96f272
I tried about 300 hand-written citations, instructions, headings and tables, and 30 odd uses of
`--copies`, with links, pipes and folders in the way. I also ran 34,000 pairs of random titles through
`--json --copies` and `--bill`, and timed very long lines, lists and quotations. Nothing panicked, no
supplied file changed, and each random title's copy had exactly the list's replacements. The bugs are
all in reading the text, and so they reach the list, the bill and the copies alike.

### Bugs, worst first
Unless it says otherwise, the table is `title,old,new` with the row `12,104,204`. The title is
`TITLE 12`, then `§ 1. Scope.` with the input on the next line, then headings `§ 101. Fees.` to
`§ 110. Fees.`, each after a blank line. `⏎` is a line break. The run exits with 0, and gives no check
or warning.

1. **Amending text is listed when a quotation inside it begins a line.**
   - Input: `Section 5 is amended by adding: “It is known as the⏎“Fee Act”, and applies under section
     104.”` Also `Section 5 is amended by adding: "In this part,⏎"covered⏎plan" means a plan under
     section 104."`
   - Right: nothing is listed, by SPEC.md and rule 3. That's the answer if the first is on one line.
   - Got: `section 104` → `section 204`, and the bill amends the quoted text.
2. **A range with a shortened end is lost, and so are both its ends.**
   - Input: `See §§ 101-02.` or `§§ 101–02`, with the row `12,101,201` or `12,102,202`.
   - Right: it's listed (rule 1). This is a common way to cite 101 and 102. NOTES.md makes it a range,
     since there's a 101 and no 101-02, and even one that runs downward cites its ends.
   - Got: 0 citations. `§§ 110-104` loses its 104 too.
3. **A range with a hyphen and a singular marker is lost, or gets a wrong replacement.**
   - Input: `See § 101-§ 110.`, `§ 101 - § 110` or `section 101 - 110`.
   - Right: one range that covers 104 (rule 5), as `§ 101–§ 110` and `§§ 101-110` are.
   - Got: 0 citations. With the row `12,101,201`, `§ 101` → `§ 201`, which leaves `§ 201-§ 110`
     (rule 6). `§ § 101-110`, with a space between the signs, lists nothing for either row.
4. **A heading is missed if its caption begins with a quotation mark, and no period follows its number.**
   - Input: `Text.⏎⏎§ 2 “Fee” defined⏎See section 104.`
   - Right: listed under section 2 (rule 1), as it is below `§ 2 Fee defined`.
   - Got: the bill says "Section 1 of title 12 is amended", which is the wrong section.
5. **Paragraphs in doubled single marks hide the text after the instruction.** Printed federal bills
   use these marks.
   - Input: `Section 5 is amended by adding:⏎‘‘(a) A fee is due.⏎‘‘(b) It is $5.’’.⏎Section 104 governs
     the owners’ duty.`
   - Right: `Section 104` is listed (rule 1), since it's after the closing marks. It is with “ and ”.
   - Got: 0 citations. With no apostrophe later on, it warns that the quotation is never closed.
6. **The rest of a list is lost after ordinary words that README.md's limits don't name.**
   - Input, each by itself: `Neither section 101 nor 104 applies.`; `sections 101 through 103, both
     inclusive, and 104`; `sections 101, 102 [repealed], and 104`; `section 101, subd. 2, or 104`;
     `section 101 of this title, 104 of this title, or 105 of this title`.
   - Right: 104 is listed (rule 1), if only with a check.
   - Got: 0 citations.
7. **Part of a longer number is matched.**
   - Input: `See section 104½.` Also `See sections 1,104 and 1,105.`
   - Right: neither cites 104 (SPEC.md, rule 4). Some codes number sections in these ways, and
     NOTES.md says that "104" has no place in 1,104. The second should at least get a check.
   - Got: `section 204½` and `sections 1,204 and 1,105`. With `old,new`, `12-104,12-204` and headings
     to match, `sections 12-1,104 and 12-1,105` becomes `sections 12-1,12-204 and 12-1,12-105`.
8. **A short number is misread unless its dash is a plain hyphen.** Here the table is `old,new` with
   `12-104,12-204`, and the headings are 12-101 to 12-110.
   - Input: `See §§ 12–101 to –110.` and `See §§ 12–101, –105.`, with en dashes.
   - Right: the first covers 12-104 and the second doesn't, as with hyphens. NOTES.md says that the two
     dashes are the same within a number.
   - Got: the first isn't listed. The second becomes `§§ 12–101 through 12–105 and 12–204`, with only
     the check that it was reworded. `§§ 12‑101, ‑104`, with no-break hyphens, isn't listed either.
9. **Two more kinds of amending text are listed.**
   - Input: `Section 5 is amended in the item for St. Louis so that it says "section 104".` Also
     `Section 5 is amended by inserting the following:"$5 under section 104".`
   - Right: nothing is listed (rule 3). That's the answer with Boston for St. Louis.
   - Got: `section 104` → `section 204` in both.
10. **A repealed section hides a citation in the next one's caption.**
    - Input: `Text.⏎⏎§ 2. [Repealed]⏎⏎§ 3. "Section 104 plan" defined.`
    - Right: listed under section 3, as it is after `§ 2. Repealed.` There's no instruction here.
    - Got: 0 citations.
11. **A downward range turns into an upward one.**
    - Input: `See sections 110 through 104.`
    - Right: the replacement cites only 110 and 204 (rule 6), since NOTES.md says that this cites only
      its ends. Or else it gets a check.
    - Got: `sections 110 through 204`, which cites all between them.

### Gaps for the owner to decide
README.md or NOTES.md names each of these, but for the last. I saw each with no check or warning,
unless it says otherwise.
- **A copy or the bill can change a citation's meaning.** If 104 moves to title 30, `Title 12, section
  104 and section 105` puts 105 in title 30 too, and `section 104 (see § 3) of this title` names two
  titles. A section that moves to another title keeps its `section 105 of this title`. A range isn't
  listed when a section moves into it. `Of this chapter` gets no check when both sections move within
  the title, however far apart.
- **Section 104 is lost** in `section 101–110`, `§§ 100-110` with no section 100, `§ 101 et seq.`,
  `sections 101; 104`, `42 U.S.C. § 1983 or 104 of this title`, and a wrapped `Section 104.` that's
  taken for a heading.
- **Any number in front of a code's name is taken for a title.** That loses 104 in `sections 101 and
  104 C.R.S. 1973`, `sections 101 through 110 C.R.S. 1973` and `Under subsection 2 A.R.S. § 104`.
- **Another title's or law's 104 is renumbered** in `I.R.C. § 104`, `section 104, chapter 3, title 30`
  and `sections 101 and 104, both of title 30`.
- **Amending text is listed** after an inch mark, in `Strike all but "section 104"`, and in a later
  sentence of `is amended as follows:`, such as `(b) In paragraph (2), "section 104" becomes "section
  9".`
- **A defined term is hidden** in `A "section 104 plan" is a plan that is amended`, and when `"Section
  104 plan" means` begins the paragraph after an instruction.
- **A title that's reached through a link in the `--copies` folder can't be read.** The run exits
  with 2, and its message tells the drafter to edit package.stet.
- **Two titles in one file are read as one.** SPEC.md asks for one file each, but nothing says that a
  second `TITLE 30` heading was ignored. Its `section 104 of this title` is renumbered as title 12's.

## 2027-01-07, of 0b10851
I looked where the review above didn't: at paragraphs, subsections and amounts beside a citation, at
where `of title N` is put, and at headings with no blank line above. That took about 250 hand-written
inputs, with odd tables and encodings among them. I also drafted bills for 5,000 titles that each
repeat one random phrase for 120 KB, and none panicked or took 2 seconds. With 200,000 sections, all
renumbered, the list took 19 seconds, and the bill with the copies took 36. I found no bug in reading
the table. None of the bugs below is in the review above.

### Bugs, worst first
The title is as above, but also has headings `§ 2. Fees.` to `§ 5. Fees.` The table is
`title,old,new`, or `title,old,new_title,new` where a row has four cells. Unless it says otherwise,
the run exits with 0 and gives no check or warning, and the bill and the copy both make the change.

1. **The number of the next paragraph is renumbered as a section.** The row is `12,2,22`.
   - Input: `1. A fee under section 101, or⏎2. A penalty.` Also `Unless noted, in this section⏎⏎2. A
     penalty.`
   - Right: nothing is listed, since neither cites section 2.
   - Got: the paragraph becomes `22. A penalty.`
2. **An amount after a citation is renumbered as a section.** The row is `12,2,22`.
   - Input: `under section 101 or 2,500 dollars`, `under section 101 or 2 school years` and `the fee
     under section 101 or 2 times the damages`. Also `under section 101 or 1 year`, with `12,1,11`.
   - Right: nothing is listed. NOTES.md says that a number before a unit isn't a section.
   - Got: `22,500 dollars`, `22 school years`, `22 times the damages` and `11 year`.
3. **A subsection is renumbered as a section.** The row is `12,2,22`.
   - Input, each by itself: `See section 101, subsections 1 to 2.`; `See subsection 2(a) of this
     section.`; `See sub-section 2.`
   - Right: nothing is listed, as for `subsections 1 and 2` or `subsection 2`. None cites section 2.
   - Got: `subsections 1 to 22`, `subsection 22(a) of this section` and `sub-section 22`.
4. **The label of the next paragraph is taken into a citation.** The row is `12,104,30,204`.
   - Input: `For purposes of section 104(a)—⏎(1) a fee is due.` Also `(1) a fee under section 104(a),
     or⏎(2) a penalty.`
   - Right: `section 104(a)` → `section 204(a) of title 30`. NOTES.md says that a label that begins a
     line doesn't belong to the number before it.
   - Got: `section 204(a)—⏎(1) of title 30 a fee is due`, and `or⏎(2) of title 30 a penalty`. Even
     with `12,104,204`, the bill strikes “section 104(a)— (1)”, across the two paragraphs.
5. **A citation is put under the wrong section, or under none.** The row is `12,104,204`. Each breaks
   rule 1, and README.md's limits on headings name none of them.
   - Input: `Text.⏎⏎2-a. Fees are due under section 104.` Also `See Pub. L.⏎93-406. See section 104.`
     - Right: section 1, as with a paragraph `2.` Paragraphs that are added later are often numbered 2-a.
     - Got: the bill amends "Section 2-a" and "Section 93-406", which don't exist.
   - Input: `File it in Washington, D.C.⏎§ 6. Duty.⏎See section 104.` Also with `5 p.m.` or `C.R.S.`
     - Right: section 6, as with `Boston.`
     - Got: the bill amends section 1.
   - Input: `Text.⏎⏎CHAPTER 2⏎General provisions⏎§ 6. Scope. This chapter applies to each fee under
     section 104.` Also with a caption of more than eight words, or with none.
     - Right: section 6, as when its text begins on the next line.
     - Got: it's outside any section, so the bill says "Not drafted".
6. **A range is lost, with the sections inside it.**
   - Input: `See § 101 and §§ 103–105.`, `See section 101 and sections 103-105.` or `See 12 U.S.C.
     101-110.`, with `12,104,204`.
   - Input: `See section 101 to section 104-a.`, with `12,102,202` and a heading 104-a.
   - Input: `See §§ 2000e–2000e–17.`, with `12,2000e-2,205` and headings 2000e, 2000e-2 and 2000e-17.
   - Right: each is listed (rule 5), as `§§ 103–105 and § 101`, `sections 101 to 104-a` and `§§ 2000e
     to 2000e–17` are.
   - Got: 0 citations.
7. **Numbers that are shortened at their period are lost, or left behind.** The headings are 775.082,
   775.083 and 775.084.
   - Input: `See §§ 775.082-.084.`, `§§ 775.082 to .084` or `§§ 775.082, .083`.
   - Right: each cites 775.083 (rules 1 and 5), as `ss. 775.082-775.084` does. It's the usual short
     form in such a code.
   - Got: 0 citations with `12,775.083,776.083`. With `12,775.082,5`, the first becomes `§§ 5-.084`,
     which no longer cites the sections that stayed (rule 6).
8. **A replacement names two titles, or cuts a citation in two.** The row is `12,104,30,204`.
   - Input: `See section 104, as amended, of this title.` Also `See section 104[a].` and `See section
     104.A of this title.`
   - Right: words that cite only title 30's 204 (rule 6), or else a check. README.md allows two titles
     only after parentheses that hold a citation.
   - Got: `section 204 of title 30, as amended, of this title`, `section 204 of title 30[a]` and
     `section 204 of title 30.A of this title`. And with `12,104,204`, the 104 of `section 104[a] of
     title 30` or `section 104.A of title 30` is renumbered as title 12's.
9. **Part of a number with three letters is matched.** The row is `12,104,204`.
   - Input: `See section 104-aaa.` New York numbers sections in this way.
   - Right: nothing is listed (rule 4), as for 104-a.
   - Got: `section 204-aaa`. The heading `§ 104-aaa. Fees.` is listed as a citation of 104 too.

### Gaps for the owner to decide
I saw each with no check or warning, but for the last.
- **An exception keeps its old number.** If 101 to 105 all move, `sections 101 through 105, except 104`
  becomes `sections 201 through 205, except 104`, which no longer excepts anything. So it is with
  `(other than 104)`. NOTES.md says that a number with no marker and no dash doesn't count.
- **A land description is renumbered,** as in `Section 2, Township 4 North`.
- **Typeset text loses section 104** in `sec-⏎tion 104`, and where a hair or figure space follows `§`.
- **A sentence that begins like a heading is taken for one.** `Subchapter S Corporations pay under
  section 104` ends its section, so the bill doesn't draft the change. `Section 104 Plans are exempt`
  is lost, and the text after it is put under section 104.
- **`TITLE 12` alone on its line is ignored below a line such as `Delaware Code`.** The file's name is
  used instead, or else the run is refused for having no such heading.
