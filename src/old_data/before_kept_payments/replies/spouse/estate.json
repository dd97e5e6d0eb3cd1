{"id":"06647e5e4545d86f3c3814dfcc50dc9d","version":1,"decedent":"Dora","net_cents":100,"spouse":{"name":"Sam","share":"1/2","first_cents":0},"heirs":[{"id":"06647e5e4545d9c21cd11def8afb7764","name":"Eve","share":"1/1"}],"gifts":[]}