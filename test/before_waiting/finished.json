{"id":"06647fd4661139dbd38902b874ad09cd","name":"empty","uploaded_at":"2027-01-07T19:27:27.347Z","status":"done","summary":{"is_clean":true,"sent":0,"received":0,"matched":0,"dropped":0,"duplicated":0,"payload_changes":0,"withdrawals":0,"first_findings":[],"causes":{"reordered":0,"repeated":0,"corrupted":0,"lost":0,"trailing":0,"unexpected":0},"bad_bits":[]}}
{"id":"06647fd4661cf0f37fbcaeb668f42283","name":"wide","uploaded_at":"2027-01-07T19:27:27.350Z","status":"done","summary":{"is_clean":false,"sent":1,"received":1,"matched":1,"dropped":0,"duplicated":0,"payload_changes":1,"withdrawals":0,"first_findings":[{"side":"sender","cycle":1,"fault":"payload_changed","payload":"…5a5a5a5a5a5a5a5a5a5a5a5a5a5a5a5a","other_cycle":0,"other_payload":"…5a5a5a5a5a5a5a5a5a5a5a5a5a5a5a5a","diff":"…00000000000000000000000000000000"}],"causes":{"reordered":0,"repeated":0,"corrupted":0,"lost":0,"trailing":0,"unexpected":0},"bad_bits":[]}}
