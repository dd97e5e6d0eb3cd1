Statement of distribution for the estate of Dora,,,,,,,
,,,,,,,
Net estate,1.00,,,,,,
Less paid to the spouse,0.50,,,,,,
Plus all gifts,0.00,,,,,,
Less gifts to excluded heirs,0.00,,,,,,
Total to be shared,0.50,,,,,,
,,,,,,,
Spouse: Sam,,,,,,,
First sum,0.00,,,,,,
First sum paid,0.00,,,,,,
Balance of the net estate,1.00,,,,,,
Share of the balance,1/2 share,,,,,,
Value of that share,0.50,,,,,,
Paid to the spouse,0.50,,,,,,
,,,,,,,
Heir,Share,Gifts,Status,Recomputed share,Value of share,Leftover cent,Distribution
1. Eve,1/1 share,0.00,Remains,1/1 share,0.50,,0.50
Spouse: Sam,,,,,,,0.50
Total distributed,,,,,,,1.00
,,,,,,,
Round,Total,Held by the remaining heirs,,,,,
Round 1,0.50,1/1 share,,,,,
,,,,,,,
Gift,Amount,Heir,,,,,
,,,,,,,
Method,,,,,,,
"The spouse is paid the first sum, or the whole net estate if that is less, plus their share of the balance, rounded down to a cent.",,,,,,,
"No gift changes that payment, and the spouse gets no leftover cent. The heirs divide what is left as if it were the net estate.",,,,,,,
"Each round adds the remaining heirs' gifts to the net estate, and divides that total by their shares.",,,,,,,
"An heir whose gifts exceed their share keeps the gifts, takes nothing more, and is left out of later rounds.",,,,,,,
The value of a share is rounded down to a cent. An excluded heir's is from the round that excluded them.,,,,,,,
"Leftover cents go one each to the remaining heirs in the order listed, passing over any whose share was exact.",,,,,,,
