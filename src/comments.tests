test "a letter has different words for each thing that its writer may have concluded" {
  writer = each(Guest.all)

  // Only the Captain can think himself trifled with.
  notions = Notion.all.filter(notion => notion != :trifled_with or writer == :ashby)
  expect Set.of(notions.map(notion => "{comment(writer, notion)}")).size == notions.size
}
