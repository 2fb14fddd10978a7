import ./helpers { ball_at }

test "the floor marks your partner, and those who overhear" {
  var page = Page.new()
  draw_floor(edit page, ball_at(4).upcoming[0])
  expect page.lines[1..] == [
    "     Mr. Eames        [Mr. Dacre]        Lady Crewe        Mrs. Fitch",
    "    (Captain Ashby)    YOU              (Miss Bell)        General Gore",
  ]
}

test "the card stops at the end of the dance" {
  var page = Page.new()
  draw_card(edit page, ball_at(18), 6)
  expect page.lines[1..] == [
    "  Turn  Figure             Band    Your partner   Overhearing",
    "  > 18  Hands four         gentle  Captain Ashby  Fitch, Crewe",
    "    19  Grand chain        hushed  Lady Crewe     all but the General",
    "    20  Grand chain        hushed  Miss Bell      all but the General",
    "    21  Grand chain        hushed  General Gore   everyone",
    "    22  Honours            hushed  Captain Ashby  all but the General",
  ]
}

test "a rehearsal shows who would catch what" {
  var page = Page.new()
  draw_rehearsal(edit page, ball_at(3).rehearse(:explain))
  expect page.lines[1..] == [
    "If you began now:",
    "",
    "  to Captain Ashby     “The love letter”",
    "  to Mr. Dacre         “that I gave Mr. Dacre”",
    "  to Captain Ashby     “was from Miss Bell.”",
    "",
    "  Miss Bell would catch “… that I gave Mr. Dacre …”",
    "  Mr. Dacre would catch “… that I gave Mr. Dacre was from Miss Bell.”",
    "  Captain Ashby would catch “The love letter that I gave Mr. Dacre was from",
    "                            Miss Bell.”",
  ]
}
