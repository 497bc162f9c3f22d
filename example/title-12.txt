TITLE 12. NAVIGATION

§ 12-101. Permits.
A vessel needs a permit under section 12-104(a) of this title. Its fee is
set by section 12-1041.

§ 12-104. Applications.
(a) An owner applies to the harbor master.

§ 12-105. Hearings.
An applicant who is refused may ask for a hearing.

§ 12-110. Conforming amendment.
Section 12-101 is amended by striking "section 12-104" and inserting
"section 12-105".

§ 12-1041. Fees.
The fee is 40 dollars.
