import system { FakeStdout }

test "the demo fetches the one missing field, and ends with the whole page" {
  var stdout = FakeStdout.new()
  code = with Console = edit stdout { main() }
  expect code == 0
  (report, page) = stdout.out.utf8_lossy().cut_text("The page:\n")
  expect report.ends_with("""
    To fetch:
      user 8: name
    Disagreements in the second reply:
      user 8: avatar was "bo.png", and then "bo-2.png"

    """)

  comments = [
    `{"body":"Lovely!","author":{"name":"Bo","avatar":"bo-2.png"}}`,
    `{"body":"Thanks.","author":{"name":"Ann","avatar":"ann.png"}}`,
  ]

  expect json.equals(try page, `{"title":"Herons","comments":[` + comments.join(",") + "]}")
}
