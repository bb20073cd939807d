// The team and the tips that the scenes about guided puzzles share.
import server/scenarios { TestClient }
import ./clients { admit, log_in, new_puzzle, post_tip }

pub data Team { head: TestClient, ann: TestClient, bob: TestClient, cyd: TestClient }

pub fn Team.new() -> Team {
  head = log_in("head")
  Team { head, ann: admit(head, "ann"), bob: admit(head, "bob"), cyd: admit(head, "cyd") }
}

// A puzzle's path, and the ids of Bob's four tips. P and P2 share a conclusion, which unlocks R.
pub data Lesson { puzzle: Text, p: Text, q: Text, r: Text, p2: Text }

pub fn Lesson.new(head: TestClient, bob: TestClient, guided: Bool = true) -> Lesson {
  puzzle = new_puzzle(head, guided)
  p = post_tip(bob, puzzle, "r5c5<>7 r5c5<>9", "r5c5=5", "Look at the middle.").text_at("id")
  q = post_tip(bob, puzzle, "", "r3c9<>2").text_at("id")
  r = post_tip(bob, puzzle, "r5c5=5", "r5c2=2").text_at("id")
  p2 = post_tip(bob, puzzle, "r5c4=8", "r5c5=5").text_at("id")
  Lesson { puzzle, p, q, r, p2 }
}

// What a solver's look back shows of a Lesson's tips at each level, as `hints_in` gives it.
pub const p_at_2 = `{"level":2,"box":5,"cell":"r5c5"}`
pub const p_at_3 = `{"level":3,"box":5,"cell":"r5c5","fact":"r5c5=5"}`
pub const q_at_1 = `{"level":1,"box":3}`
pub const q_at_2 = `{"level":2,"box":3,"cell":"r3c9"}`
pub const q_at_3 = `{"level":3,"box":3,"cell":"r3c9","fact":"r3c9<>2"}`
pub const r_at_3 = `{"level":3,"box":4,"cell":"r5c2","fact":"r5c2=2"}`
pub const q_at_1_for_coach = `{"level":1,"box":3,"cell":"r3c9","fact":"r3c9<>2"}`
