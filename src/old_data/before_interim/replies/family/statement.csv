Statement of distribution for the estate of Otto,,,,,,,
,,,,,,,
Net estate,10.01,,,,,,
Less paid to the spouse,7.00,,,,,,
Plus all gifts,0.10,,,,,,
Less gifts to excluded heirs,0.00,,,,,,
Total to be shared,3.11,,,,,,
,,,,,,,
Spouse: Sam,,,,,,,
First sum,4.00,,,,,,
First sum paid,4.00,,,,,,
Balance of the net estate,6.01,,,,,,
Share of the balance,1/2 share,,,,,,
Value of that share,3.00,,,,,,
Paid to the spouse,7.00,,,,,,
,,,,,,,
Parents and their issue,Share,Fraction of parent's share,Parent's gifts,Own gifts,Gifts in all,,
Parent of 1 to 2: Carl,1/2 share,,0.10,,,,
1. Cy,1/4 share,1/2 share,0.05,0.00,0.05,,
2. Di,1/4 share,1/2 share,0.05,0.00,0.05,,
,,,,,,,
Heir,Share,Gifts,Status,Recomputed share,Value of share,Leftover cent,Distribution
1. Cy,1/4 share,0.05,Remains,1/4 share,0.77,0.01,0.73
2. Di,1/4 share,0.05,Remains,1/4 share,0.77,0.01,0.73
3. Al,1/2 share,0.00,Remains,1/2 share,1.55,,1.55
Spouse: Sam,,,,,,,7.00
Total distributed,,,,,,,10.01
,,,,,,,
Round,Total,Held by the remaining heirs,,,,,
Round 1,3.11,1/1 share,,,,,
,,,,,,,
Gift,Amount,Heir,,,,,
Car,0.10,Parent of 1 to 2: Carl,,,,,
,,,,,,,
Method,,,,,,,
"The spouse is paid the first sum, or the whole net estate if that is less, plus their share of the balance, rounded down to a cent.",,,,,,,
"No gift changes that payment, and the spouse gets no leftover cent. The heirs divide what is left as if it were the net estate.",,,,,,,
"A parent died first, and is paid nothing. Their issue take their place in the order, each with their fraction times the parent's share.",,,,,,,
"A parent's gifts are added together, and charged to the issue by their fractions. Each part is rounded down to a cent.",,,,,,,
"The cents left over from those parts are charged one each in the order listed, passing over any whose part was exact.",,,,,,,
"A part counts as that heir's own gift. If they are excluded, it leaves the total with them, and their share goes to all the remaining heirs.",,,,,,,
"Each round adds the remaining heirs' gifts to the net estate, and divides that total by their shares.",,,,,,,
"An heir whose gifts exceed their share keeps the gifts, takes nothing more, and is left out of later rounds.",,,,,,,
The value of a share is rounded down to a cent. An excluded heir's is from the round that excluded them.,,,,,,,
"Leftover cents go one each to the remaining heirs in the order listed, passing over any whose share was exact.",,,,,,,
