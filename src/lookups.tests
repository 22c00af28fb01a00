test "only the halves that could make one of a phrase's words are sought" {
  expect with_halves(["harvest", "well-known"], ["har", "well", "harvest", "vest", "har"])
    == ["harvest", "well-known", "har", "vest", "well", "known"]
}
