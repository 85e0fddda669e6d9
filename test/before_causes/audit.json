{"id":"06647c0bd199c16dc7d82b837437b9b2","name":"finished","uploaded_at":"2027-01-07T14:56:37.272Z","status":"done","summary":{"is_clean":false,"sent":3,"received":4,"matched":2,"dropped":1,"duplicated":2,"payload_changes":1,"withdrawals":1,"first_findings":[{"side":"sender","cycle":1,"fault":"payload_changed"},{"side":"sender","cycle":1,"fault":"valid_withdrawn"},{"side":"sender","cycle":3,"fault":"dropped"},{"side":"receiver","cycle":1,"fault":"duplicated"},{"side":"receiver","cycle":3,"fault":"duplicated"}]}}