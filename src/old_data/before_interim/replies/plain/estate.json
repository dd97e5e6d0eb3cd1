{"id":"06647cf74b2010236c484bb173886461","version":1,"decedent":"Dora","net_cents":100,"heirs":[{"id":"06647cf74b2011473adca57ad45c29a4","name":"Eve","share":"1/2"},{"id":"06647cf74b20127448e663e1ca76ac6e","name":"Finn","share":"1/2"}],"gifts":[{"id":"06647cf74b23f800225ef436e58bc820","heir_id":"06647cf74b2011473adca57ad45c29a4","cents":10,"description":"Car"}]}