// Uploading a grid, and reading it back.
import server/scenarios
import ../main { with_server }
import ../sudoku/samples { givens }
import ./clients { admit, log_in, new_puzzle, upload, upload_solution }

with scenarios

test "each teammate has their own grid, which starts as the givens" {
  with_server(() => {
    head = log_in("head")
    (ann, bob, puzzle) = (admit(head, "ann"), admit(head, "bob"), new_puzzle(head))
    expect upload(ann, puzzle, "r1c3=4 r1c4:26").text_at("status") == "in_progress"
    saved = ann.get("{puzzle}/grid")
    expect saved.text_at("digits") == "534" + givens[3..]
    expect saved.json_at("candidates") == `{"r1c4":[2,6]}`
    expect bob.get("{puzzle}/grid").text_at("digits") == givens
    expect upload(ann, "/puzzles/none", "").status() == 404
  })
}

test "an upload's reply says whether it has a mistake or is solved" {
  with_server(() => {
    head = log_in("head")
    puzzle = new_puzzle(head)
    expect upload(head, puzzle, "r1c3=2").text_at("status") == "mistake"
    expect upload(head, puzzle, "r1c3:12").text_at("status") == "mistake"
    upload_solution(head, puzzle)
  })
}

test "a malformed grid is refused" {
  with_server(() => {
    head = log_in("head")
    puzzle = new_puzzle(head)
    for marks in [`{"r0c1":[1]}`, `{"r1c3":[0]}`, `{"r1c3":[10]}`, `{"r1c3":"12"}`] {
      body = "\{\"digits\":\"{givens}\",\"candidates\":{marks}}"
      expect head.put("{puzzle}/grid", body).status() == 400
    }
  })
}
