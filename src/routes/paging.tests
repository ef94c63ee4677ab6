import server/scenarios
import ../tests/scenes { column, issue_for, sam, with_server }

with scenarios

test "a page has 50 items, or as many as are asked for, from 1 to 200" {
  with_server(() => {
    for i in 1..=51 { expect issue_for("u{i}").status() == 201 }
    first = sam().get("/passes")
    expect column(first, "passes", "account") == List.filled_by(50, i => "u{51 - i}")
    last = sam().get("/passes?from={first.text_at("next")}")
    expect column(last, "passes", "account") == ["u1"] and not last.body.contains("next")

    for path in ["/passes", "/lifts", "/restrictions"] {
      for (limit, status) in [(0, 400), (1, 200), (200, 200), (201, 400)] {
        expect sam().get("{path}?limit={limit}").status() == status
      }
    }
  })
}
