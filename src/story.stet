// The pages that set the scene and explain the game.
import ./cast { Guest }
import ./dances { Dance }
import ./page { Page }

pub fn introduce(edit page: Page, dance: Dance) {
  page.heading("A Word Between Figures")
  page.paragraph("""
    You are Miss Hartley. On Tuesday you carried a love letter from your friend Miss Bell to Mr.
    Dacre, and Captain Ashby saw you hand it over. By Wednesday all Market Thorley had you engaged.
    The Captain, whom you have loved since Easter, has not called since, and he leaves by the
    morning coach. There is one dance left: {dance.title}.
    """)
  page.gap()
  list_aims(edit page)
  page.paragraph("""
    You can say only a few words at each turn, and a sentence once begun runs on to whoever
    arrives next. People believe the pieces that they catch.
    """)
}

fn list_aims(edit page: Page) {
  page.prose(
    "Let the Captain hear that you are not engaged, and whose letter it was. Then tell him your heart, ending while he has your hand.",
    "  * ",
  )
  page.prose(
    "Keep Miss Bell's name from her aunt, Lady Crewe, and from Mrs. Fitch, who tells everything. Or, if you dare, win the aunt over and tell her too.",
    "  * ",
  )
  page.prose("Put off Mr. Eames, the curate, who means to propose to you.", "  * ")
}

table portrait(guest: Guest) -> Str {
  :bell  => "Your dearest friend. She wrote the letter, and lives in terror of her aunt."
  :dacre => "Miss Bell's beloved. He has ninety pounds a year and no vices."
  :gore  => "Deaf since the artillery. He hears only while he has your hand."
  :eames => "The curate. Nothing short of rudeness or a rival will discourage him, and you would never be rude in a whole sentence."
  :fitch => "She hears one place further than anyone else, and tells it all. She might be discreet for someone who had been discreet for her."
  :crewe => "Miss Bell's aunt and guardian. She suspects Mr. Dacre of hunting a fortune, and she forgives a slight only for a whole compliment."
  :ashby => "Of His Majesty's Navy. He has heard the report and seen the letter, and will believe nothing tender until both are answered."
}

pub fn describe_people(edit page: Page) {
  page.gap()
  for guest in Guest.all { page.prose(portrait(guest), "  {guest.title.pad_end(15)}") }
}

const commands: List<(Str, Str)> = [
  ("3, or love", "begin that remark now, which takes a turn for each piece"),
  ("try 3", "see who would catch what, without saying it"),
  ("wait", "dance a turn in silence (also: wait 4, wait all)"),
  ("back", "take back your latest remark or wait (also: undo)"),
  ("back to 7", "return to turn 7, or to the start of a sentence running then"),
  ("hint", "learn whether a perfect figure is in reach, or when it last was"),
  ("hint more", "the same, with the next remark of a shortest way there"),
  ("card", "preview all the rest of the dance"),
  ("remarks", "list what you can say"),
  ("people", "recall who is who"),
  ("look", "see this turn again"),
  ("quit", "plead a headache, and go home"),
]

pub fn explain(edit page: Page) {
  page.gap()
  list_aims(edit page)
  page.gap()
  for (command, meaning) in commands { page.prose(meaning, "  {command.pad_end(13)}") }
  page.paragraph("""
    Your [partner] always hears you. Who can (overhear) depends on the band. When it is loud,
    nobody can. When it is gentle, those in the next place can, along your line or straight across.
    When it is hushed, the whole set can. But Mrs. Fitch hears one place further than that, and the
    General never overhears. Only wait and the remarks take any time.
    """)
  page.paragraph("You can still go back, or ask for a hint, before each letter and at the end.")
}
