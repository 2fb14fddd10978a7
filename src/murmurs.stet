// What a guest murmurs on taking the player's hand, too low for anyone else to hear. It's their
// side of the conversation, and it hints at what they still need to be told.
import ./ball { Ball }
import ./cast { Guest }
import ./minds { Mind }
import ./outcome { is_put_off, means_to_tell, shuns_you, suit, would_consent }
import ./page { Page }

// What each guest last murmured, kept so that they don't repeat themselves.
pub type Murmurs { latest: Map<Guest, Text> = Map() }

pub fn Murmurs.new() -> Murmurs { Murmurs {} }

// Returns an empty page if the guest would only repeat what was last remembered of them.
pub fn Murmurs.if_new(self, ball: Ball, guest: Guest) -> Page {
  claim before Page.prose(_, text, _) {
    text == "{guest.title} murmurs, “{murmur(Mind.of(guest, ball.snatches(guest)))}”"
  }

  var page = Page.new()
  mind = ball.mind(guest)
  words = murmur(mind)
  if @latest.get(guest) != words { page.prose("{guest.title} murmurs, “{words}”", "  ") }
  page
}

pub fn Murmurs.remember(edit self, ball: Ball, guest: Guest) {
  mind = ball.mind(guest)
  @latest[guest] = murmur(mind)
}

// A murmur, and whether it's made at all, depends on what that guest has caught and last murmured,
// and on nothing else that was said or danced.
pub proof fn murmurs_rest_on_own_ears(
  one: Ball,
  heard: Murmurs,
  other: Ball,
  other_heard: Murmurs,
  guest: Guest,
) {
  require one.snatches(guest) == other.snatches(guest)
  require heard.latest.get(guest) == other_heard.latest.get(guest)
  claim heard.if_new(one, guest) == other_heard.if_new(other, guest)
}

pub fn murmur(mind: Mind) -> Str {
  match mind.owner {
    :ashby => captain(mind)
    :bell => friend(mind)
    :crewe => aunt(mind)
    :dacre => lover(mind)
    :eames => curate(mind)
    :fitch => gossip(mind)
    :gore => general(mind)
  }
}

fn captain(mind: Mind) -> Str {
  match suit(mind) {
    :proposes => "I find that I have no use for a seat on the coach."
    :rebuffed => "You have been very plain, Miss Hartley. I shall not trouble you again."
    :stays if mind.believes(:trifled_with) and mind.acquits_you() => """
      You said a thing before, when I could not believe it. I could now.
      """
    :parts_friends => "I have been a great fool. Is there nothing else that you would say to me?"
    :stays | :misunderstands => captain_in_doubt(mind)
  }
}

fn captain_in_doubt(mind: Mind) -> Str {
  if mind.acquits_you() { return "I will stay. I wish that I knew why you ask it." }
  if mind.believes(:free) { return "Not engaged! But I saw you give him the letter." }
  if mind.believes(:engaged) { return "So I have it from your own lips. I wish you joy." }
  if mind.believes(:bells_letter) {
    return "Her letter! Yet the whole town says that you are to marry him."
  }

  if mind.believes(:trifled_with) { return "Keep such speeches for Mr. Dacre, madam." }
  if mind.believes(:her_letter) { return "I know what it was. You need not have told me." }
  "I understand that I am to wish you joy, Miss Hartley."
}

fn friend(mind: Mind) -> Str {
  if mind.believes(:engaged) {
    return "I only asked you to carry it to him, not to keep him!"
  }

  if mind.believes(:dacre_mercenary) {
    return "He does not even know what I am worth. He cannot do sums."
  }

  if mind.believes(:bells_letter) {
    return "Tell your Captain if you must, but oh, mind who is near!"
  }

  "This is all my fault. If only my aunt thought well of him, I need not hide."
}

fn aunt(mind: Mind) -> Str {
  if mind.believes(:threatened) { return "I see. We shall find that I can be very obliging." }
  if mind.believes(:insulted) {
    return "I danced at Court, Miss Hartley. I await your amendment."
  }

  if mind.believes(:bells_letter) {
    if would_consent(mind) {
      return "My niece might have done worse. She might have had the curate."
    }

    return "My niece, and a fortune hunter! Has nobody a word to say for him?"
  }

  if would_consent(mind) {
    return "So the young man is honest. It is a pity that he is not in love with my niece."
  }

  "They tell me that your Mr. Dacre is a fortune hunter. Is he?"
}

fn lover(mind: Mind) -> Str {
  if shuns_you(mind) {
    return "Miss Hartley, I fear that there has been some frightful mistake."
  }

  if mind.believes(:dacre_mercenary) { return "I had thought you my friend." }
  if mind.believes(:dacre_worthy) {
    return "That was kind. I hope that her ladyship heard it too."
  }

  "People will keep congratulating me. Could you say a word for me to her aunt?"
}

fn curate(mind: Mind) -> Str {
  if is_put_off(mind) {
    return "I forgive you, Miss Hartley. I shall mention it on Sunday."
  }

  if mind.believes(:loved) or mind.believes(:asked_to_stay) or mind.believes(:praised) {
    return "Say no more! I have already measured the parsonage for your pianoforte."
  }

  "I do not credit this talk of Mr. Dacre. I shall call tomorrow, with a Question."
}

fn gossip(mind: Mind) -> Str {
  if mind.believes(:secret_kept) {
    return "You are a good girl. I am suddenly as deaf as the General."
  }

  if means_to_tell(mind) {
    return "Miss Bell! And I am to breakfast with her aunt. How lucky!"
  }

  if mind.believes(:threatened) { return "Two can play at that, my dear." }
  "You may tell me anything, my dear. I have no secrets myself. None. Who says so?"
}

fn general(mind: Mind) -> Str {
  if mind.believes(:loved) { return "At my age! By Gad!" }
  if mind.beliefs.is_empty() {
    return "Say what you like to me, m'dear. It goes no further. It seldom gets in."
  }

  "Caught some of that. Quite agree."
}
