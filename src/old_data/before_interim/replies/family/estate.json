{"id":"06647cf74b2bc8c99312e5fc74686cb1","version":1,"decedent":"Otto","net_cents":1001,"spouse":{"name":"Sam","share":"1/2","first_cents":400},"heirs":[{"id":"06647cf74b2bc90ee792f5df947b9b0b","name":"Carl","share":"1/2","issue":[{"id":"06647cf74b2bca0eebda9aa5d4f901aa","name":"Cy","share":"1/2"},{"id":"06647cf74b2bcb3e7ee79ffc6f9950de","name":"Di","share":"1/2"}]},{"id":"06647cf74b2bcc9c76ecce1c1b03369d","name":"Al","share":"1/2"}],"gifts":[{"id":"06647cf74b2fb05ddf6dd76699725af8","heir_id":"06647cf74b2bc90ee792f5df947b9b0b","cents":10,"description":"Car"}]}