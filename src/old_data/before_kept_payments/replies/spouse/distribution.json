{"net_cents":100,"spouse":{"name":"Sam","first_paid_cents":0,"distribution_cents":50},"total_cents":50,"rounds":[{"total_cents":50,"shares":"1/1"}],"heirs":[{"heir_id":"06647e5e4545d9c21cd11def8afb7764","name":"Eve","share":"1/1","gifts_cents":0,"excluded_in_round":null,"recomputed_share":"1/1","share_cents":50,"has_leftover_cent":false,"distribution_cents":50}]}