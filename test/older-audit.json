{"decisions":[{"accept":{"cause":{"wrong_amount":[{"id":"B2","guest":"Bo","kind":"night","arrives":"2027-01-07T19:45:00.000Z","rate":129.00},{"id":"R2","at":"2027-01-08T02:00:00.000Z","item":"room","amount":99.00}]},"fix":{"from":"108","to":"108","corrections":[{"change_amount":[{"id":"R2","at":"2027-01-08T02:00:00.000Z","item":"room","amount":99.00},129.00]}]}}},{"accept":{"cause":{"never_posted":{"id":"B3","guest":"Cy","kind":"night","arrives":"2027-01-07T16:00:00.000Z","rate":99.00}},"fix":{"from":"305","to":"305","corrections":[{"post_charge":[{"id":"B3","guest":"Cy","kind":"night","arrives":"2027-01-07T16:00:00.000Z","rate":99.00},"2027-01-07T16:00:00.000Z"]}]}}}],"is_closed":false,"cutoff":"03:00:00"}