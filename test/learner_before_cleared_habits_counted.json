{"note":["Ann, last worked on 2027-03-01","  Adding: 3 of 6 right in the check.",
"    No pattern of mistakes.","  Place: Adding, the check's result."],
"learner":{"name":"Ann","lessons":[{"operation":"add","stage":"showing_result","check":[
{"question":{"problem":{"left":{"top":3,"bottom":8},"operation":"add","right":{"top":1,"bottom":2}},
"choices":[{"top":7,"bottom":8},{"top":4,"bottom":8},{"top":7,"bottom":16},{"top":4,"bottom":10}]},"picked":3},
{"question":{"problem":{"left":{"top":3,"bottom":5},"operation":"add","right":{"top":1,"bottom":2}},
"choices":[{"top":4,"bottom":5},{"top":4,"bottom":7},{"top":4,"bottom":10},{"top":11,"bottom":10}]},"picked":1},
{"question":{"problem":{"left":{"top":1,"bottom":3},"operation":"add","right":{"top":1,"bottom":4}},
"choices":[{"top":7,"bottom":12},{"top":2,"bottom":7},{"top":2,"bottom":12},{"top":7,"bottom":24}]},"picked":1},
{"question":{"problem":{"left":{"top":2,"bottom":3},"operation":"add","right":{"top":1,"bottom":4}},
"choices":[{"top":11,"bottom":12},{"top":3,"bottom":7},{"top":11,"bottom":24},{"top":3,"bottom":12}]},"picked":0},
{"question":{"problem":{"left":{"top":1,"bottom":2},"operation":"add","right":{"top":8,"bottom":9}},
"choices":[{"top":9,"bottom":11},{"top":25,"bottom":18},{"top":9,"bottom":9},{"top":25,"bottom":36}]},"picked":1},
{"question":{"problem":{"left":{"top":4,"bottom":5},"operation":"add","right":{"top":1,"bottom":3}},
"choices":[{"top":17,"bottom":15},{"top":5,"bottom":5},{"top":5,"bottom":15},{"top":17,"bottom":30}]},"picked":0}
],"practice":[],"earlier_rounds":[]}],"current":"add"}}
