// Who is on the team, and in what role.
import server/scenarios { start }
import ../main { with_server }
import ../sudoku/samples { solution }
import ./clients { admit, log_in, new_puzzle, post_puzzle, set_role, sign_up, start_with_coach }
import ./replies { roles_seen_by }

with scenarios

test "a newcomer is an outsider until a coach lets them in" {
  with_server(() => {
    (head, ann) = (log_in("head"), sign_up("ann"))
    expect ann.get("/me").text_at("role") == "outsider"
    expect set_role(ann, ann, "solver").status() == 403
    expect set_role(head, ann, "solver").text_at("role") == "solver"
    expect ann.get("/me").text_at("role") == "solver"
    expect set_role(ann, ann, "coach").status() == 403
    expect head.put("/members/nobody/role", `{"role":"solver"}`).status() == 404
  })
}

test "only the head coach dismisses a coach" {
  with_server(() => {
    head = log_in("head")
    (cyd, dee) = (admit(head, "cyd", "coach"), admit(head, "dee", "coach"))
    expect set_role(cyd, dee, "solver").status() == 403
    expect set_role(cyd, head, "solver").status() == 403
    expect set_role(cyd, sign_up("ann"), "head_coach").status() == 403
    expect post_puzzle(dee).status() == 201
    expect set_role(head, dee, "solver").status() == 200
    expect post_puzzle(dee).status() == 403
  })
}

test "a coach lists the members a page at a time" {
  with_server(() => {
    head = log_in("head")
    expect admit(head, "ann").get("/members").status() == 403
    first = head.get("/members?limit=1")
    second = head.get("/members?limit=1&from={first.text_at("next")}")
    expect [first, second].map(page => page.text_at("members.0.name")).sorted() == ["ann", "head"]
    expect second.json_at("next") == "null"
  })
}

test "a start that makes a new head coach shuts out every earlier one" {
  with_server(() => {
    head = log_in("head")
    _ = (admit(head, "ann"), admit(head, "bob"))
    puzzle = new_puzzle(head)
    (cyd, _) = (admit(head, "cyd", "head_coach"), admit(head, "dee", "coach"))

    start_with_coach("head2")
    head2 = log_in("head2")
    expect roles_seen_by(head2) == [
      "head: outsider", "ann: solver", "bob: solver", "cyd: outsider", "dee: coach",
      "head2: head_coach",
    ]
    expect head.get(puzzle).status() == 403 and head.delete(puzzle).status() == 403
    expect head2.get(puzzle).text_at("solution") == solution

    expect set_role(head2, cyd, "head_coach").status() == 200
    start_with_coach("head2")
    expect cyd.get("/me").text_at("role") == "head_coach"
  })
}

test "a start that makes no account changes no role" {
  with_server(() => {
    head = log_in("head")
    _ = (admit(head, "ann"), admit(head, "bob"))
    for variables in [
      ["COACH_NAME=ann", "COACH_PASSWORD=ann password"],
      ["COACH_NAME=", "COACH_PASSWORD="],
      ["COACH_NAME=head3", "COACH_PASSWORD=x"],
    ] {
      start(variables.map(variable => Text(variable)))
      expect roles_seen_by(head) == ["head: head_coach", "ann: solver", "bob: solver"]
    }

    for name in ["head2", "head"] {
      start_with_coach(name)
      expect roles_seen_by(log_in("head2"))
        == ["head: outsider", "ann: solver", "bob: solver", "head2: head_coach"]
    }
  })
}
