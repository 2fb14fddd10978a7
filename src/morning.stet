// The morning after: seven letters, and then what came of them.
import ./ball { Ball }
import ./cast { Guest }
import ./dances { Dance }
import ./letters { letter }
import ./minds { Mind }
import ./outcome { Outcome, Romance, Suit }
import ./page { Page }

pub fn open_letter(ball: Ball, writer: Guest) -> Page {
  claim before letter(mind) { mind == Mind.of(writer, ball.snatches(writer)) }
  claim letter called

  var page = Page.new()
  page.heading("From {writer.title}")
  for paragraph in letter(ball.mind(writer)) { page.paragraph(paragraph, "  ") }
  page
}

// The page that the player reads depends on what its writer caught, and on nothing else that was
// said or danced.
pub proof fn letters_rest_on_own_ears(one: Ball, other: Ball, writer: Guest) {
  require one.snatches(writer) == other.snatches(writer)
  claim open_letter(one, writer) == open_letter(other, writer)
}

table suit_ending(suit: Suit) -> Str {
  :proposes       => "You go down to the gate without your bonnet, and are married in June."
  :stays          => "The Captain stays a week. Much may be said in a week, sitting down."
  :parts_friends  => "The Captain sails, thinking well of you, and never knowing the rest."
  :rebuffed       => "The Captain sails, believing that you sent him."
  :misunderstands => "The Captain sails, still believing that your heart is Mr. Dacre's."
}

table romance_ending(romance: Romance, is_go_between: Bool) -> Str {
  :blessed      | _     => "Miss Bell marries Mr. Dacre, with her aunt in the front pew."
  :conceded     | _     => """
    Mrs. Fitch tells Lady Crewe over the muffins, and is vexed to find her willing. Miss Bell
    marries Mr. Dacre.
    """
  :still_secret | true  => "Miss Bell's secret is safe, and you are still carrying the letters."
  :still_secret | false => "Miss Bell's secret is safe, but the letters now go by the carrier."
  :forbidden    | _     => "Miss Bell is sent to Caithness, on the strength of what her aunt heard you say."
  :exposed      | _     => "Mrs. Fitch tells Lady Crewe over the muffins, and Miss Bell is sent to Caithness."
}

fn bells_ending(ending: Outcome) -> Text {
  // Mr. Dacre is never married while he's promised to the player, or released without cause.
  claim if ending.romance is :blessed | :conceded and ending.is_dacre_bound {
    result.ends_with("release him from an engagement that he cannot recall.")
  } else {
    result == romance_ending(ending.romance, ending.is_go_between)
  }

  fate = romance_ending(ending.romance, ending.is_go_between)
  if ending.romance is :blessed | :conceded and ending.is_dacre_bound {
    return "{fate} You have first to release him from an engagement that he cannot recall."
  }

  fate
}

table verdict(suit: Suit, romance: Romance, is_rid_of_curate: Bool) -> Str {
  :proposes | :blessed                               | true  => "A perfect figure. It could not have been better danced."
  :proposes | :conceded                              | true  => "Two weddings, and Mrs. Fitch takes the credit for one."
  :proposes | :still_secret                          | true  => "Handsomely danced. A bolder woman might have made it two weddings."
  :proposes | :blessed or :conceded or :still_secret | false => "Happily danced, but for one long afternoon."
  :proposes | _                                      | _     => "You have your happiness, and your friend has paid for it."
  _         | :blessed or :conceded                  | _     => "You have made a match, though not your own."
  :stays    | _                                      | _     => "The music has stopped, but the dance is not quite over."
  _         | :still_secret                          | _     => "So much was left unsaid."
  _         | _                                      | _     => "It might have been better to sit this one out."
}

pub fn epilogue(dance: Dance, ending: Outcome) -> Page {
  var page = Page.new()
  page.heading("What came of it")
  page.gap()
  page.prose(suit_ending(ending.suit), "  * ")
  page.prose(bells_ending(ending), "  * ")
  page.prose(
    if ending.is_rid_of_curate {
      "Mr. Eames is accepted by the fourth Miss Pratt."
    } else {
      "Mr. Eames proposes for three hours, and takes your refusal as encouragement."
    },
    "  * ",
  )
  page.paragraph(verdict(ending.suit, ending.romance, ending.is_rid_of_curate))
  if ending.suit == :proposes and Dance.all.get(Int(dance) + 1) is some(next) {
    page.paragraph("For a harder evening, ask for {next.title}: --dance {next.name}")
  }

  page
}
