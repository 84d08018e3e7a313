{"note":["Di, last worked on 2027-01-07","  Multiplying: the check isn't finished.","  Place: Multiplying, problem 2 of the check."],
"learner":{"name":"Di","lessons":[{"operation":"multiply",
"stage":{"checking":{"problem":{"left":{"top":1,"bottom":5},"operation":"multiply","right":{"top":2,"bottom":3}},
"choices":[{"top":2,"bottom":5},{"top":3,"bottom":10},{"top":2,"bottom":15},{"top":2,"bottom":8}]}},
"check":[{"question":{"problem":{"left":{"top":1,"bottom":5},"operation":"multiply","right":{"top":4,"bottom":5}},
"choices":[{"top":5,"bottom":20},{"top":4,"bottom":25},{"top":4,"bottom":10},{"top":4,"bottom":5}]},"picked":0}],
"practice":[],"earlier_rounds":[]}],"current":"multiply"}}
