TITLE 30. FISHERIES

§ 12-104. Nets.
A net has to be marked.

§ 12-107. Boats.
A boat whose nets meet section 12-104 of this title is subject to sections
12-101 through 12-110 of title 12.
