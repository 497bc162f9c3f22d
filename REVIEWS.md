# Reviews

## 2027-01-07, of c96f272
I tried about 300 hand-written citations, instructions, headings and tables, and 30 odd uses of
`--copies`, with links, pipes and folders in the way. I also ran 34,000 pairs of random titles through
`--json --copies` and `--bill`, and timed very long lines, lists and quotations. Nothing panicked, no
supplied file changed, and each random title's copy had exactly the list's replacements. The bugs are
all in reading the text, and so they reach the list, the bill and the copies alike.

### Bugs, worst first
Unless it says otherwise, the table is `title,old,new` with the row `12,104,204`. The title is
`TITLE 12`, then `§ 1. Scope.` with the input on the next line, then headings `§ 101. Fees.` to
`§ 110. Fees.`, each after a blank line. `⏎` is a line break. The run exits with 0, and gives no check
or warning.

1. **Amending text is listed when a quotation inside it begins a line.**
   - Input: `Section 5 is amended by adding: “It is known as the⏎“Fee Act”, and applies under section
     104.”` Also `Section 5 is amended by adding: "In this part,⏎"covered⏎plan" means a plan under
     section 104."`
   - Right: nothing is listed, by SPEC.md and rule 3. That's the answer if the first is on one line.
   - Got: `section 104` → `section 204`, and the bill amends the quoted text.
2. **A range with a shortened end is lost, and so are both its ends.**
   - Input: `See §§ 101-02.` or `§§ 101–02`, with the row `12,101,201` or `12,102,202`.
   - Right: it's listed (rule 1). This is a common way to cite 101 and 102. NOTES.md makes it a range,
     since there's a 101 and no 101-02, and even one that runs downward cites its ends.
   - Got: 0 citations. `§§ 110-104` loses its 104 too.
3. **A range with a hyphen and a singular marker is lost, or gets a wrong replacement.**
   - Input: `See § 101-§ 110.`, `§ 101 - § 110` or `section 101 - 110`.
   - Right: one range that covers 104 (rule 5), as `§ 101–§ 110` and `§§ 101-110` are.
   - Got: 0 citations. With the row `12,101,201`, `§ 101` → `§ 201`, which leaves `§ 201-§ 110`
     (rule 6). `§ § 101-110`, with a space between the signs, lists nothing for either row.
4. **A heading is missed if its caption begins with a quotation mark, and no period follows its number.**
   - Input: `Text.⏎⏎§ 2 “Fee” defined⏎See section 104.`
   - Right: listed under section 2 (rule 1), as it is below `§ 2 Fee defined`.
   - Got: the bill says "Section 1 of title 12 is amended", which is the wrong section.
5. **Paragraphs in doubled single marks hide the text after the instruction.** Printed federal bills
   use these marks.
   - Input: `Section 5 is amended by adding:⏎‘‘(a) A fee is due.⏎‘‘(b) It is $5.’’.⏎Section 104 governs
     the owners’ duty.`
   - Right: `Section 104` is listed (rule 1), since it's after the closing marks. It is with “ and ”.
   - Got: 0 citations. With no apostrophe later on, it warns that the quotation is never closed.
6. **The rest of a list is lost after ordinary words that README.md's limits don't name.**
   - Input, each by itself: `Neither section 101 nor 104 applies.`; `sections 101 through 103, both
     inclusive, and 104`; `sections 101, 102 [repealed], and 104`; `section 101, subd. 2, or 104`;
     `section 101 of this title, 104 of this title, or 105 of this title`.
   - Right: 104 is listed (rule 1), if only with a check.
   - Got: 0 citations.
7. **Part of a longer number is matched.**
   - Input: `See section 104½.` Also `See sections 1,104 and 1,105.`
   - Right: neither cites 104 (SPEC.md, rule 4). Some codes number sections in these ways, and
     NOTES.md says that "104" has no place in 1,104. The second should at least get a check.
   - Got: `section 204½` and `sections 1,204 and 1,105`. With `old,new`, `12-104,12-204` and headings
     to match, `sections 12-1,104 and 12-1,105` becomes `sections 12-1,12-204 and 12-1,12-105`.
8. **A short number is misread unless its dash is a plain hyphen.** Here the table is `old,new` with
   `12-104,12-204`, and the headings are 12-101 to 12-110.
   - Input: `See §§ 12–101 to –110.` and `See §§ 12–101, –105.`, with en dashes.
   - Right: the first covers 12-104 and the second doesn't, as with hyphens. NOTES.md says that the two
     dashes are the same within a number.
   - Got: the first isn't listed. The second becomes `§§ 12–101 through 12–105 and 12–204`, with only
     the check that it was reworded. `§§ 12‑101, ‑104`, with no-break hyphens, isn't listed either.
9. **Two more kinds of amending text are listed.**
   - Input: `Section 5 is amended in the item for St. Louis so that it says "section 104".` Also
     `Section 5 is amended by inserting the following:"$5 under section 104".`
   - Right: nothing is listed (rule 3). That's the answer with Boston for St. Louis.
   - Got: `section 104` → `section 204` in both.
10. **A repealed section hides a citation in the next one's caption.**
    - Input: `Text.⏎⏎§ 2. [Repealed]⏎⏎§ 3. "Section 104 plan" defined.`
    - Right: listed under section 3, as it is after `§ 2. Repealed.` There's no instruction here.
    - Got: 0 citations.
11. **A downward range turns into an upward one.**
    - Input: `See sections 110 through 104.`
    - Right: the replacement cites only 110 and 204 (rule 6), since NOTES.md says that this cites only
      its ends. Or else it gets a check.
    - Got: `sections 110 through 204`, which cites all between them.

### Gaps for the owner to decide
README.md or NOTES.md names each of these, but for the last. I saw each with no check or warning,
unless it says otherwise.
- **A copy or the bill can change a citation's meaning.** If 104 moves to title 30, `Title 12, section
  104 and section 105` puts 105 in title 30 too, and `section 104 (see § 3) of this title` names two
  titles. A section that moves to another title keeps its `section 105 of this title`. A range isn't
  listed when a section moves into it. `Of this chapter` gets no check when both sections move within
  the title, however far apart.
- **Section 104 is lost** in `section 101–110`, `§§ 100-110` with no section 100, `§ 101 et seq.`,
  `sections 101; 104`, `42 U.S.C. § 1983 or 104 of this title`, and a wrapped `Section 104.` that's
  taken for a heading.
- **Any number in front of a code's name is taken for a title.** That loses 104 in `sections 101 and
  104 C.R.S. 1973`, `sections 101 through 110 C.R.S. 1973` and `Under subsection 2 A.R.S. § 104`.
- **Another title's or law's 104 is renumbered** in `I.R.C. § 104`, `section 104, chapter 3, title 30`
  and `sections 101 and 104, both of title 30`.
- **Amending text is listed** after an inch mark, in `Strike all but "section 104"`, and in a later
  sentence of `is amended as follows:`, such as `(b) In paragraph (2), "section 104" becomes "section
  9".`
- **A defined term is hidden** in `A "section 104 plan" is a plan that is amended`, and when `"Section
  104 plan" means` begins the paragraph after an instruction.
- **A title that's reached through a link in the `--copies` folder can't be read.** The run exits
  with 2, and its message tells the drafter to edit package.stet.
- **Two titles in one file are read as one.** SPEC.md asks for one file each, but nothing says that a
  second `TITLE 30` heading was ignored. Its `section 104 of this title` is renumbered as title 12's.
