{"feature":{"name":"Pay","inputs":[{"id":1,"name":"Method","stakes":"medium","ranges":{"all":[]},"options":[{"id":2,"name":"Bank","verdict":"accepted","is_worry":false},{"id":3,"name":"Card","verdict":"accepted","is_worry":false}],"is_length":false},{"id":4,"name":"Verified","stakes":"medium","ranges":{"all":[]},"options":[{"id":5,"name":"Yes","verdict":"accepted","is_worry":false},{"id":6,"name":"No","verdict":"accepted","is_worry":false}],"is_length":false}],"rules":[],"conditions":[],"settled":[{"values":1},{"rejects":1},{"values":4},{"rejects":4}],"predates_conditions":false,"next_id":7},"results":[{"settings":[{"input":1,"text":"Bank","is_valid":true},{"input":4,"text":"Yes","is_valid":true}],"outcome":"passed","note":"","behavior":"","was_ordinary":false},{"settings":[{"input":1,"text":"Bank","is_valid":true}],"outcome":"failed","note":"money sent twice","behavior":"","was_ordinary":false}],"kept":[[{"input":1,"text":"Bank","is_valid":true},{"input":4,"text":"Yes","is_valid":true}],[{"input":1,"text":"Bank","is_valid":true}]],"minutes":180,"minutes_per_case":10}