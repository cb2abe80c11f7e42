{"feature":{"name":"Checkout","inputs":[{"id":1,"name":"Cart total","stakes":"high","scale":{"places":2,"unit":"$"},"ranges":{"all":[{"span":{"low":-1000000000000000,"high":-1},"part":{"id":2,"name":"","verdict":"unreachable","is_worry":false}},{"span":{"low":0,"high":0},"part":{"id":3,"name":"empty cart","verdict":"rejected","is_worry":false}},{"span":{"low":1,"high":4999},"part":{"id":4,"name":"shipping is charged","verdict":"accepted","is_worry":false}},{"span":{"low":5000,"high":200000},"part":{"id":5,"name":"shipping is free","verdict":"accepted","is_worry":false}},{"span":{"low":200001,"high":499999},"part":{"id":6,"name":"","verdict":"unknown","is_worry":false}},{"span":{"low":500000,"high":1000000000000000},"part":{"id":7,"name":"over the order limit","verdict":"rejected","is_worry":false}}]},"options":[],"is_length":false},{"id":8,"name":"Country","stakes":"medium","ranges":{"all":[]},"options":[{"id":9,"name":"US","verdict":"accepted","is_worry":false},{"id":10,"name":"Canada","verdict":"accepted","is_worry":false},{"id":11,"name":"Germany","verdict":"accepted","is_worry":false},{"id":12,"name":"Antarctica","verdict":"rejected","is_worry":false}],"is_length":false},{"id":13,"name":"Delivery","stakes":"medium","ranges":{"all":[]},"options":[{"id":14,"name":"Standard","verdict":"accepted","is_worry":false},{"id":15,"name":"Express","verdict":"accepted","is_worry":false},{"id":16,"name":"Pickup","verdict":"accepted","is_worry":false}],"is_length":false},{"id":17,"name":"Payment","stakes":"high","ranges":{"all":[]},"options":[{"id":18,"name":"Card","verdict":"accepted","is_worry":false},{"id":19,"name":"PayPal","verdict":"accepted","is_worry":false},{"id":20,"name":"Cash","verdict":"accepted","is_worry":false},{"id":21,"name":"Expired card","verdict":"rejected","is_worry":false}],"is_length":false},{"id":22,"name":"Coupon","stakes":"medium","ranges":{"all":[]},"options":[{"id":23,"name":"None","verdict":"accepted","is_worry":false},{"id":24,"name":"10% off","verdict":"accepted","is_worry":true},{"id":25,"name":"Already used","verdict":"rejected","is_worry":false}],"is_length":false},{"id":26,"name":"Customer","stakes":"low","ranges":{"all":[]},"options":[{"id":27,"name":"Guest","verdict":"accepted","is_worry":false},{"id":28,"name":"Member","verdict":"accepted","is_worry":false}],"is_length":false},{"id":32,"name":"Gift wrap","stakes":"medium","ranges":{"all":[]},"options":[{"id":33,"name":"Yes","verdict":"accepted","is_worry":false},{"id":34,"name":"No","verdict":"accepted","is_worry":false}],"is_length":false}],"rules":[{"id":29,"conditions":[[10,11,12],[16]],"reason":"The only shop is in Ohio."},{"id":30,"conditions":[[14,15],[20]],"reason":"Couriers don't take cash."},{"id":31,"conditions":[[24,25],[27]],"reason":"Guests don't see the coupon field."}],"conditions":[],"settled":[{"values":1},{"rejects":1},{"values":8},{"rejects":8},{"values":13},{"rejects":13},{"values":17},{"rejects":17},{"values":22},{"rejects":22},{"values":26},{"rejects":26},{"values":32},{"rejects":32},"inputs","conditions","rules","risks"],"predates_conditions":false,"next_id":35},"results":[{"settings":[{"input":1,"text":"$50.00","is_valid":true},{"input":8,"text":"US","is_valid":true},{"input":13,"text":"Pickup","is_valid":true},{"input":17,"text":"Cash","is_valid":true},{"input":22,"text":"10% off","is_valid":true},{"input":26,"text":"Member","is_valid":true}],"outcome":"passed","note":"","behavior":"shipping is free"},{"settings":[{"input":1,"text":"$0.01","is_valid":true},{"input":8,"text":"Canada","is_valid":true},{"input":13,"text":"Standard","is_valid":true},{"input":17,"text":"Card","is_valid":true},{"input":22,"text":"None","is_valid":true},{"input":26,"text":"Guest","is_valid":true}],"outcome":"passed","note":"","behavior":"shipping is charged"},{"settings":[{"input":1,"text":"$49.99","is_valid":true},{"input":8,"text":"Germany","is_valid":true},{"input":13,"text":"Express","is_valid":true},{"input":17,"text":"PayPal","is_valid":true},{"input":22,"text":"None","is_valid":true},{"input":26,"text":"Member","is_valid":true}],"outcome":"passed","note":"","behavior":"shipping is charged"},{"settings":[{"input":1,"text":"$2000.00","is_valid":true},{"input":8,"text":"Canada","is_valid":true},{"input":13,"text":"Express","is_valid":true},{"input":17,"text":"Card","is_valid":true},{"input":22,"text":"10% off","is_valid":true},{"input":26,"text":"Member","is_valid":true}],"outcome":"passed","note":"","behavior":"shipping is free"},{"settings":[{"input":1,"text":"$0.00","is_valid":false},{"input":8,"text":"US","is_valid":true},{"input":13,"text":"Standard","is_valid":true},{"input":17,"text":"Card","is_valid":true},{"input":22,"text":"None","is_valid":true},{"input":26,"text":"Guest","is_valid":true}],"outcome":"passed","note":"","behavior":"empty cart"},{"settings":[{"input":1,"text":"$5000.00","is_valid":false},{"input":8,"text":"US","is_valid":true},{"input":13,"text":"Standard","is_valid":true},{"input":17,"text":"Card","is_valid":true},{"input":22,"text":"None","is_valid":true},{"input":26,"text":"Guest","is_valid":true}],"outcome":"passed","note":"","behavior":"over the order limit"}],"kept":[[{"input":1,"text":"$50.00","is_valid":true},{"input":8,"text":"US","is_valid":true},{"input":13,"text":"Pickup","is_valid":true},{"input":17,"text":"Cash","is_valid":true},{"input":22,"text":"10% off","is_valid":true},{"input":26,"text":"Member","is_valid":true}],[{"input":1,"text":"$0.01","is_valid":true},{"input":8,"text":"Canada","is_valid":true},{"input":13,"text":"Standard","is_valid":true},{"input":17,"text":"Card","is_valid":true},{"input":22,"text":"None","is_valid":true},{"input":26,"text":"Guest","is_valid":true}],[{"input":1,"text":"$49.99","is_valid":true},{"input":8,"text":"Germany","is_valid":true},{"input":13,"text":"Express","is_valid":true},{"input":17,"text":"PayPal","is_valid":true},{"input":22,"text":"None","is_valid":true},{"input":26,"text":"Member","is_valid":true}],[{"input":1,"text":"$2000.00","is_valid":true},{"input":8,"text":"Canada","is_valid":true},{"input":13,"text":"Express","is_valid":true},{"input":17,"text":"Card","is_valid":true},{"input":22,"text":"10% off","is_valid":true},{"input":26,"text":"Member","is_valid":true}],[{"input":1,"text":"$0.00","is_valid":false},{"input":8,"text":"US","is_valid":true},{"input":13,"text":"Standard","is_valid":true},{"input":17,"text":"Card","is_valid":true},{"input":22,"text":"None","is_valid":true},{"input":26,"text":"Guest","is_valid":true}],[{"input":1,"text":"$5000.00","is_valid":false},{"input":8,"text":"US","is_valid":true},{"input":13,"text":"Standard","is_valid":true},{"input":17,"text":"Card","is_valid":true},{"input":22,"text":"None","is_valid":true},{"input":26,"text":"Guest","is_valid":true}]],"minutes":120,"minutes_per_case":10}