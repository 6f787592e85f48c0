// Who may take each step.
import server/scenarios { stored_rows }
import ./helpers { every_step, pile_a, pile_b, plan, refusal, with_pier }

test "each step is refused to everyone but the role whose job it is" with scenarios {
  with_pier(crew => {
    crew.cast_and_accept(pile_b)
    for (job, path, body) in every_step() {
      for role in ["admin", "engineer", "inspector", "tester", "designer"] {
        if role != job {
          expect refusal(crew.in_role(role).post(path, body)) == "403 wrong_role"
        }
      }

      expect crew.in_role(job).post(path, body).status() == 201
    }
  })
}

test "the wrong role is refused first, and a step that's refused leaves no entry" with scenarios {
  with_pier(crew => {
    history = stored_rows("history")
    steps: List<(Text, Text, Text, Text)> = [
      ("designer", "/piers/P2/piles", plan("C"), "404 not_found"),
      ("designer", "/piers/P1/piles", plan("A"), "409 name_taken"),
      ("engineer", "/piers/P1/piles/Z/finish", `{}`, "404 not_found"),
      ("engineer", "{pile_a}/finish", `{}`, "409 wrong_stage"),
      ("engineer", "/piers/P2/release", `{}`, "404 not_found"),
      ("engineer", "/piers/P1/release", `{}`, "409 piles_not_accepted"),
    ]
    for (job, path, body, reason) in steps {
      expect refusal(crew.tester.post(path, body)) == "403 wrong_role"
      expect refusal(crew.in_role(job).post(path, body)) == reason
    }

    expect stored_rows("history") == history
  })
}
