test "a best score is read only if the pantry allows that many tastings" {
  (best, is_kept) = each((0, false), (1, true), (10, true), (11, false))
  progress = read_progress("\{\"records\": [[\"crumble\", {best}], [\"pudding\", 12]]}") else {
    panic("the text is an object")
  }

  expect progress.records.has(:crumble) == is_kept and progress.records.get(:pudding) == 12
}

test "a save had a game unless it plainly had none" {
  for text in ["not a game", "", "[]", `{"game": {"dish": "cru`, `{"game": 3}`, `{"game": {}}`] {
    expect had_a_game(text)
  }

  for text in [
    `{}`,
    `{"game": null}`,
    `{"game": null, "records": [["crumble", -3]]}`,
    `{"records": 3}`,
  ] {
    expect not had_a_game(text)
  }
}
