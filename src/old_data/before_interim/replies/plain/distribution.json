{"net_cents":100,"total_cents":110,"rounds":[{"total_cents":110,"shares":"1/1"}],"heirs":[{"heir_id":"06647cf74b2011473adca57ad45c29a4","name":"Eve","share":"1/2","gifts_cents":10,"excluded_in_round":null,"recomputed_share":"1/2","share_cents":55,"has_leftover_cent":false,"distribution_cents":45},{"heir_id":"06647cf74b20127448e663e1ca76ac6e","name":"Finn","share":"1/2","gifts_cents":0,"excluded_in_round":null,"recomputed_share":"1/2","share_cents":55,"has_leftover_cent":false,"distribution_cents":55}]}