{"profile":{"relative":"Daniel","guardian":"","currency":"usd","first_month":1},
"diary":{"entries":[[1,
{"number":1,"when":{"date":"2027-02-02","turn":1},"title":"Supermarket","amount":20.25,
"kind":{"purchase":"food"},"has_receipt":true,"note":"","is_worked_back":false}],[2,
{"number":2,"when":{"date":"2027-02-02","turn":1},"title":"Toothpaste","amount":3.15,
"kind":{"purchase":"care"},"has_receipt":true,"note":"","is_worked_back":false,"split_from":1}]],
"counts":[
{"when":{"date":"2027-02-01","turn":0},"cash":100.00,"note":""},
{"when":{"date":"2027-02-07","turn":1},"cash":76.60,"note":""},
{"when":{"date":"2027-02-20","turn":2},"cash":76.60,"note":""}],
"next_number":4,"next_turn":3},
"corrections":[{"approved_on":"2027-03-01","counted_on":"2027-02-20","count_id":2,"difference":23.40,
"explanation":{"clues":[{"duplicate":[
{"number":3,"when":{"date":"2027-02-09","turn":1},"title":"Supermarket","amount":23.40,
"kind":{"purchase":"food"},"has_receipt":true,"note":"","is_worked_back":false},
{"number":1,"when":{"date":"2027-02-02","turn":1},"title":"Supermarket","amount":20.25,
"kind":{"purchase":"food"},"has_receipt":false,"note":"","is_worked_back":false}]},{"shared_receipt":
{"number":2,"when":{"date":"2027-02-02","turn":1},"title":"Toothpaste","amount":3.15,
"kind":{"purchase":"care"},"has_receipt":false,"note":"","is_worked_back":false,"split_from":1}}],
"also_clears":[],"wholes":[{"entry":
{"number":1,"when":{"date":"2027-02-02","turn":1},"title":"Supermarket","amount":23.40,
"kind":{"purchase":"food"},"has_receipt":false,"note":"","is_worked_back":false},"parts":[
{"number":1,"when":{"date":"2027-02-02","turn":1},"title":"Supermarket","amount":20.25,
"kind":{"purchase":"food"},"has_receipt":false,"note":"","is_worked_back":false},
{"number":2,"when":{"date":"2027-02-02","turn":1},"title":"Toothpaste","amount":3.15,
"kind":{"purchase":"care"},"has_receipt":false,"note":"","is_worked_back":false,"split_from":1}]}],
"unsplit":[{"duplicate":[
{"number":3,"when":{"date":"2027-02-09","turn":1},"title":"Supermarket","amount":23.40,
"kind":{"purchase":"food"},"has_receipt":true,"note":"","is_worked_back":false},
{"number":1,"when":{"date":"2027-02-02","turn":1},"title":"Supermarket","amount":23.40,
"kind":{"purchase":"food"},"has_receipt":false,"note":"","is_worked_back":false}]}]},
"passes_receipts":true}],"count_changes":[],"is_sample":false}
