{"id":"06647c0e8c3968acca784bcedac478a0","version":1,"decedent":"Dora","net_cents":100,"heirs":[{"id":"06647c0e8c396971a9a4243903c2fff0","name":"Eve","share":"1/2"},{"id":"06647c0e8c396ae4ddf242e18fdc9953","name":"Finn","share":"1/2"}],"gifts":[{"id":"06647c0e920d9861a871cb6f59a724a9","heir_id":"06647c0e8c396971a9a4243903c2fff0","cents":10,"description":"Car"}]}