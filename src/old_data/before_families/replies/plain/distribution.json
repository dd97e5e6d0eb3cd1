{"net_cents":100,"total_cents":110,"rounds":[{"total_cents":110,"shares":"1/1"}],"heirs":[{"heir_id":"06647c0e8c396971a9a4243903c2fff0","name":"Eve","share":"1/2","gifts_cents":10,"excluded_in_round":null,"recomputed_share":"1/2","share_cents":55,"has_leftover_cent":false,"distribution_cents":45},{"heir_id":"06647c0e8c396ae4ddf242e18fdc9953","name":"Finn","share":"1/2","gifts_cents":0,"excluded_in_round":null,"recomputed_share":"1/2","share_cents":55,"has_leftover_cent":false,"distribution_cents":55}]}