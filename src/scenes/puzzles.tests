// Posting, listing and removing puzzles.
import server/scenarios { anonymous, kill, start }
import ../main { with_server }
import ../sudoku/samples { givens, solution }
import ./clients {
  admit, log_in, new_puzzle, path_of, post_puzzle, post_tip, puzzle_body, sign_up, upload,
}
import ./replies { expect_bad_field, field_names, texts_in }

with scenarios

test "only a coach posts a puzzle" {
  with_server(() => {
    expect post_puzzle(log_in("head")).text_at("givens") == givens
    expect post_puzzle(sign_up("ann")).status() == 403
    expect post_puzzle(anonymous()).status() == 401
  })
}

test "the reply to posting a puzzle leaves out the solution, which a coach gets by reading it" {
  with_server(() => {
    head = log_in("head")
    posted = post_puzzle(head)
    expect posted.status() == 201 and field_names(posted.body) == "id title givens posted_at guided"
    shown = head.get(path_of(posted))
    expect shown.text_at("solution") == solution
    expect shown.body.replace(",\"solution\":\"{solution}\"", "") == posted.body
  })
}

test "a puzzle is saved once for each idempotency key, even across a crash" {
  with_server(() => {
    head = log_in("head").with_header("idempotency-key", "k")
    id = post_puzzle(head).text_at("id")
    kill()
    start([])
    expect post_puzzle(head).text_at("id") == id
  })
}

test "a flawed puzzle is refused" {
  with_server(() => {
    head = log_in("head")
    expect head.post("/puzzles", puzzle_body("A", "53").finish()).text_at("field") == "givens"
    for (bad_givens, bad_solution, code) in [
      (givens, givens, "bad_solution"),
      (givens, "1".repeat(81), "bad_solution"),
      ("1" + givens[1..], solution, "bad_givens"),
      (".".repeat(72) + givens[72..], solution, "many_solutions"),
    ] {
      reply = head.post("/puzzles", puzzle_body("A", bad_givens, bad_solution).finish())
      expect reply.status() == 422 and reply.text_at("error") == code
    }
  })
}

test "a title has 1 to 200 characters" {
  with_server(() => {
    head = log_in("head")
    expect post_puzzle(head, "é".repeat(200)).status() == 201
    for size in [0, 201] {
      expect_bad_field(post_puzzle(head, "é".repeat(size)), "title")
    }
  })
}

test "teammates see the puzzles, newest first, and only coaches see the solutions" {
  with_server(() => {
    head = log_in("head")
    (ann, outsider) = (admit(head, "ann"), sign_up("zed"))
    id = post_puzzle(head, "Older").text_at("id")
    _ = post_puzzle(head, "Newer")
    expect ann.get("/puzzles").text_at("puzzles.0.title") == "Newer"
    for path in ["/puzzles", "/puzzles/{id}"] {
      expect ann.get(path).contains(givens) and not ann.get(path).contains(solution)
      expect head.get(path).contains(solution)
      expect outsider.get(path).status() == 403
    }
  })
}

test "the puzzles come a page at a time" {
  with_server(() => {
    head = log_in("head")
    ann = admit(head, "ann")
    for title in ["A", "B", "C"] { _ = post_puzzle(head, title) }
    first = ann.get("/puzzles?limit=2")
    second = ann.get("/puzzles?limit=2&from={first.text_at("next")}")
    expect texts_in(first, "puzzles", "title") == ["C", "B"]
    expect texts_in(second, "puzzles", "title") == ["A"] and second.json_at("next") == "null"
  })
}

test "a page of puzzles, tips or a feed has a limit of 1 to 200" {
  with_server(() => {
    head = log_in("head")
    (ann, puzzle) = (admit(head, "ann"), new_puzzle(head))
    for list in ["/puzzles", "{puzzle}/tips", "{puzzle}/feed"] {
      expect [0, 1, 200, 201].map(limit => ann.get("{list}?limit={limit}").status())
        == [400, 200, 200, 400]
    }
  })
}

test "a coach removes a puzzle" {
  with_server(() => {
    head = log_in("head")
    path = new_puzzle(head)
    expect post_tip(head, path, "", "r1c3=4").status() == 201
    expect upload(head, path, "r1c3=4").status() == 200
    expect admit(head, "ann").delete(path).status() == 403
    expect head.delete(path).status() == 204
    expect head.get(path).status() == 404 and head.delete(path).status() == 404
  })
}
