test "a best score is read only if the pantry allows that many tastings" {
  (best, is_kept) = each((0, false), (1, true), (10, true), (11, false))
  progress = read_progress("\{\"records\": [[\"crumble\", {best}], [\"pudding\", 12]]}") else {
    panic("the text is an object")
  }

  expect progress.records.has(:crumble) == is_kept and progress.records.get(:pudding) == 12
}
