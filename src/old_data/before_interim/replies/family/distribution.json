{"net_cents":1001,"spouse":{"name":"Sam","first_paid_cents":400,"distribution_cents":700},"total_cents":311,"rounds":[{"total_cents":311,"shares":"1/1"}],"heirs":[{"heir_id":"06647cf74b2bca0eebda9aa5d4f901aa","parent_id":"06647cf74b2bc90ee792f5df947b9b0b","name":"Cy","share":"1/4","gifts_cents":5,"parent_gifts_cents":5,"excluded_in_round":null,"recomputed_share":"1/4","share_cents":77,"has_leftover_cent":true,"distribution_cents":73},{"heir_id":"06647cf74b2bcb3e7ee79ffc6f9950de","parent_id":"06647cf74b2bc90ee792f5df947b9b0b","name":"Di","share":"1/4","gifts_cents":5,"parent_gifts_cents":5,"excluded_in_round":null,"recomputed_share":"1/4","share_cents":77,"has_leftover_cent":true,"distribution_cents":73},{"heir_id":"06647cf74b2bcc9c76ecce1c1b03369d","name":"Al","share":"1/2","gifts_cents":0,"excluded_in_round":null,"recomputed_share":"1/2","share_cents":155,"has_leftover_cent":false,"distribution_cents":155}]}