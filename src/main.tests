// These tests run the real server on a simulated network, disk and clock.
import server/access_test { Customer }
import server/request_search
import server/scenarios { anonymous, count_files_containing, day, kill, start, stored_rows, wait }
import ./clients { log_in, post_form, sign_up, upload }

fn with_server(scenario: fn()) { scenarios.run(main, scenario) }

const one_beat = "1,1,a\n"

test "an upload is stored, and survives a crash" with scenarios {
  with_server(() => {
    reply = upload(sign_up("ann"), "smoke", "1,1,5e4d\n", "1,1,4ec5\n")
    expect reply.status() == 202 and reply.text_at("name") == "smoke"

    kill()
    start([])
    expect stored_rows("audits").size == 1
    expect count_files_containing("1,1,5e4d") == 1 and count_files_containing("1,1,4ec5") == 1
  })
}

test "an upload needs an engineer, both traces and a short name" with scenarios {
  with_server(() => {
    ann = sign_up("ann")
    expect upload(anonymous(), "smoke", one_beat, one_beat).status() == 401
    expect upload(ann, "n".repeat(201), one_beat, one_beat).status() == 400

    half = post_form(ann, [:file("sender", "tx.csv", "text/csv", one_beat)])
    expect half.status() == 400 and half.text_at("message") == "the receiver trace is missing"
    expect stored_rows("audits").is_empty()
  })
}

test "a trace that can't be read is refused, with its side and line" with scenarios {
  with_server(() => {
    reply = upload(sign_up("ann"), "smoke", one_beat, "1,1,a\n1,1,oops\n")
    expect reply.status() == 400
    expect reply.text_at("message") == "line 2 of the receiver trace: the payload must be in hex"
    expect stored_rows("audits").is_empty()
  })
}

// Creates one engineer who has an audit. The next tests find each route by themselves.
fn set_up_customer(name: Str) -> Customer {
  (owner, spare) = (sign_up(name), log_in(name))
  expect upload(owner, "{name}'s run", "# {name}\n{one_beat}", "# {name}\n").status() == 202
  Customer { people: [owner], leavers: [(spare, spare.new_request("POST", "/logout", ""))] }
}

test "each route keeps engineers apart" with scenarios {
  set_time_limit(5m)
  access_test.run(with_server, set_up_customer)
}

// This sends thousands of generated requests, and fails if one breaks a rule in state.stet, causes
// a panic or gets a 500.
test "no sequence of requests breaks a rule" (seed: request_search.Seed) with scenarios {
  request_search.run(with_server, seed, set_up_customer)
}

test "an old session needs the password to delete the account" with scenarios {
  with_server(() => {
    ann = sign_up("ann")
    wait(day)
    expect ann.delete("/me").status() == 403
    expect ann.call("DELETE", "/me", `{"password":"ann password"}`).status() == 204
  })
}
