{"summary":{"is_clean":false,"sent":3,"received":4,"matched":2,"dropped":1,"duplicated":2,"payload_changes":1,"withdrawals":1,"first_findings":[{"side":"sender","cycle":1,"fault":"payload_changed"},{"side":"sender","cycle":1,"fault":"valid_withdrawn"},{"side":"sender","cycle":3,"fault":"dropped"},{"side":"receiver","cycle":1,"fault":"duplicated"},{"side":"receiver","cycle":3,"fault":"duplicated"}]},"sender_flags":{"payload_changes":[{"cycle":1,"before":"5","after":"7"}],"withdrawals":[{"cycle":1,"payload":"5"}]},"receiver_flags":{"payload_changes":[],"withdrawals":[]},"beats":{"sent":[{"status":"matched","cycle":2,"payload":"a","partner":0},{"status":"dropped","cycle":3,"payload":"b"},{"status":"matched","cycle":4,"payload":"c","partner":2}],"received":[{"status":"matched","cycle":0,"payload":"a","partner":0},{"status":"duplicated","cycle":1,"payload":"f"},{"status":"matched","cycle":2,"payload":"c","partner":2},{"status":"duplicated","cycle":3,"payload":"9"}]}}