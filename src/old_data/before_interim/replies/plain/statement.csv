Statement of distribution for the estate of Dora,,,,,,,
,,,,,,,
Net estate,1.00,,,,,,
Plus all gifts,0.10,,,,,,
Less gifts to excluded heirs,0.00,,,,,,
Total to be shared,1.10,,,,,,
,,,,,,,
Heir,Share,Gifts,Status,Recomputed share,Value of share,Leftover cent,Distribution
1. Eve,1/2 share,0.10,Remains,1/2 share,0.55,,0.45
2. Finn,1/2 share,0.00,Remains,1/2 share,0.55,,0.55
Total distributed,,,,,,,1.00
,,,,,,,
Round,Total,Held by the remaining heirs,,,,,
Round 1,1.10,1/1 share,,,,,
,,,,,,,
Gift,Amount,Heir,,,,,
Car,0.10,1. Eve,,,,,
,,,,,,,
Method,,,,,,,
"Each round adds the remaining heirs' gifts to the net estate, and divides that total by their shares.",,,,,,,
"An heir whose gifts exceed their share keeps the gifts, takes nothing more, and is left out of later rounds.",,,,,,,
The value of a share is rounded down to a cent. An excluded heir's is from the round that excluded them.,,,,,,,
"Leftover cents go one each to the remaining heirs in the order listed, passing over any whose share was exact.",,,,,,,
