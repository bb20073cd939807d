// Signing up, logging in and leaving.
import server/scenarios { day, move_clock, wait }
import ../main { with_server }
import ./clients { admit, delete_account, log_in, new_puzzle, sign_up, upload }

with scenarios

test "a wrong password deletes nothing, even just after logging in" {
  with_server(() => {
    head = log_in("head")
    (_, puzzle) = (admit(head, "ann"), new_puzzle(head))
    ann = log_in("ann")
    grid = upload(ann, puzzle, "r1c3=4").body
    for body in [`{"password":"wrong password"}`, `{"password":""}`, ""] {
      expect ann.call("DELETE", "/me", body).status() == 403
      expect ann.get("{puzzle}/grid").body == grid
    }

    expect delete_account(ann).status() == 204
    expect ann.get("{puzzle}/grid").status() == 401
  })
}

test "only its own password deletes an account, whatever the session's age or the clock" {
  is_first_session = each(true, false)
  (waited, clock_change) = each((0s, -1h), (0s, 0s), (0s, 9m), (0s, day), (day, 0s))
  body = each(
    "",
    "\{}",
    `{"password":null}`,
    `{"password":""}`,
    `{"password":"Ann password"}`,
    `{"password":"ann password "}`,
    `{"password":"head password"}`,
    `{"name":"head","password":"head password"}`,
  )

  with_server(() => {
    joined = sign_up("ann")
    ann = if is_first_session { joined } else { log_in("ann") }
    wait(waited)
    move_clock(clock_change)
    expect ann.call("DELETE", "/me", body).status() == 403 and ann.get("/me").status() == 200
    expect ann.delete("/me").status() == 403
    expect delete_account(ann).status() == 204
    expect joined.get("/me").status() == 401
  })
}
