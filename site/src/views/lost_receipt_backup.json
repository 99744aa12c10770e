{"profile":{"relative":"Daniel","guardian":"","currency":"usd","first_month":1},
"diary":{"entries":[
[1,{"number":1,"when":{"date":"2027-12-30","turn":1},"title":"Scarf","amount":8.40,
"kind":{"purchase":"food"},"has_receipt":false,"note":""}]],
"counts":[{"when":{"date":"2027-01-01","turn":0},"cash":100.00,"note":""},
{"when":{"date":"2027-12-31","turn":1},"cash":91.60,"note":""},
{"when":{"date":"2028-01-05","turn":2},"cash":91.60,"note":""}],
"next_number":3,"next_turn":3},
"corrections":[{"approved_on":"2028-01-06","counted_on":"2028-01-05","count_id":2,"difference":8.40,
"explanation":{"clues":[{"duplicate":[
{"number":2,"when":{"date":"2028-01-01","turn":2},"title":"Scarf","amount":8.40,
"kind":{"purchase":"food"},"has_receipt":true,"note":""},
{"number":1,"when":{"date":"2027-12-30","turn":1},"title":"Scarf","amount":8.40,
"kind":{"purchase":"food"},"has_receipt":false,"note":""}]}]}}],"is_sample":false}
