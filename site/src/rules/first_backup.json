{"profile":{"relative":"Daniel","guardian":"","currency":"usd","first_month":1},
"diary":{"entries":[
[1,{"number":1,"when":{"date":"2027-01-02","turn":1},"title":"Swim","amount":4.50,
"kind":{"purchase":"food"},"has_receipt":false,"note":""}],
[2,{"number":2,"when":{"date":"2027-01-09","turn":1},"title":"Swim","amount":4.50,
"kind":{"purchase":"food"},"has_receipt":false,"note":""}],
[3,{"number":3,"when":{"date":"2027-01-16","turn":2},"title":"Hat","amount":7.00,
"kind":{"outlay":"clothes"},"has_receipt":false,"note":"","repaid":{"date":"2027-01-16","turn":1}}],
[4,{"number":4,"when":{"date":"2027-01-16","turn":1},"title":"Swim","amount":4.50,
"kind":{"purchase":"food"},"has_receipt":false,"note":""}]],
"counts":[{"when":{"date":"2027-01-01","turn":0},"cash":50.00,"note":""},{"when":{"date":"2027-01-16","turn":1},"cash":29.50,"note":""}],
"next_number":5,"next_turn":2},
"corrections":[{"approved_on":"2027-01-17","counted_on":"2027-01-16","count_id":1,"difference":-4.50,
"explanation":{"clues":[{"missing":[{"number":0,"when":{"date":"2027-01-16","turn":1},"title":"Swim","amount":4.50,
"kind":{"purchase":"food"},"has_receipt":false,"note":""},"weekly",2]}]}}],"is_sample":false}
