// Signing up, logging in and leaving.
import server/scenarios { day, move_clock, wait }
import ../main { with_server }
import ../sudoku/samples { givens }
import ./clients {
  admit, delete_account, hints_of, id_of, log_in, new_puzzle, open_tip, post_tip, sign_up, upload,
}
import ./replies { names_in, texts_in }

with scenarios

test "logging out ends just that session" {
  with_server(() => {
    first = admit(log_in("head"), "ann")
    second = log_in("ann")
    expect second.post("/logout", "").status() == 204
    expect second.get("/me").status() == 401 and first.get("/me").status() == 200
  })
}

test "a token lasts 30 days, even if it's in use" {
  with_server(() => {
    ann = sign_up("ann")
    move_clock(day * 30 - 1m)
    expect ann.get("/me").status() == 200
    move_clock(2m)
    expect ann.get("/me").status() == 401 and log_in("ann").get("/me").status() == 200
  })
}

test "a wrong password deletes nothing, even just after logging in" {
  with_server(() => {
    head = log_in("head")
    (_, puzzle) = (admit(head, "ann"), new_puzzle(head))
    ann = log_in("ann")
    grid = upload(ann, puzzle, "r1c3=4").body
    for body in [`{"password":"wrong password"}`, `{"password":""}`, ""] {
      expect ann.call("DELETE", "/me", body).status() == 403
      expect ann.get("{puzzle}/grid").body == grid
    }

    expect delete_account(ann).status() == 204
    expect ann.get("{puzzle}/grid").status() == 401
  })
}

test "only its own password deletes an account, whatever the session's age or the clock" {
  is_first_session = each(true, false)
  (waited, clock_change) = each((0s, -1h), (0s, 0s), (0s, 9m), (0s, day), (day, 0s))
  body = each(
    "",
    "\{}",
    `{"password":null}`,
    `{"password":""}`,
    `{"password":"Ann password"}`,
    `{"password":"ann password "}`,
    `{"password":"head password"}`,
    `{"name":"head","password":"head password"}`,
  )

  with_server(() => {
    joined = sign_up("ann")
    ann = if is_first_session { joined } else { log_in("ann") }
    wait(waited)
    move_clock(clock_change)
    expect ann.call("DELETE", "/me", body).status() == 403 and ann.get("/me").status() == 200
    expect ann.delete("/me").status() == 403
    expect delete_account(ann).status() == 204
    expect joined.get("/me").status() == 401
  })
}

test "a newcomer who takes a deleted member's name gets nothing of theirs" {
  with_server(() => {
    head = log_in("head")
    (ann, _, puzzle) = (admit(head, "ann"), admit(head, "bob"), new_puzzle(head, guided: true))
    tip_id = post_tip(ann, puzzle, "", "r1c3=4").text_at("id")
    expect open_tip(ann, puzzle, tip_id).int_at("level") == 1
    expect upload(ann, puzzle, "r5c5=5").status() == 200
    expect delete_account(ann).status() == 204

    newcomer = admit(head, "ann")
    expect newcomer.get("{puzzle}/tips").json_at("tips") == "[]"
    expect newcomer.get("{puzzle}/grid").text_at("digits") == givens
    expect hints_of(newcomer, puzzle).json_at("hints") == "[]"

    feed = newcomer.get("{puzzle}/feed")
    expect texts_in(feed, "tips", "id") == [tip_id]
    expect feed.int_at("tips.0.level") == 0 and feed.json_at("tips.0.author") == "null"
    expect newcomer.delete("{puzzle}/tips/{tip_id}").status() == 403

    report = head.get("{puzzle}/stalls")
    expect report.json_at("solvers") == "[]" and names_in(report, "not_started") == ["bob", "ann"]
    expect report.text_at("not_started.1.id") == id_of(newcomer)
  })
}
