{"note":["Ed, last worked on 2027-03-01","  Adding: the check isn't finished.","  Place: Adding, problem 2 of the check."],
"learner":{"name":"Ed","lessons":[{"operation":"add",
"stage":{"checking":{"problem":{"left":{"whole":0,"top":1,"bottom":2},"operation":"add","right":{"whole":0,"top":1,"bottom":5}},
"choices":[{"whole":0,"top":2,"bottom":10},{"whole":0,"top":7,"bottom":20},{"whole":0,"top":7,"bottom":10},{"whole":0,"top":2,"bottom":7}]}},
"check":[{"question":{"problem":{"left":{"whole":0,"top":2,"bottom":3},"operation":"add","right":{"whole":0,"top":1,"bottom":4}},
"choices":[{"whole":0,"top":11,"bottom":12},{"whole":0,"top":3,"bottom":12},{"whole":0,"top":3,"bottom":7},{"whole":0,"top":3,"bottom":4}]}}],
"practice":[],"earlier_rounds":[]}],"current":"add"}}
