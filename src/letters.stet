// The next morning's post. Each letter is written from its writer's Mind alone.
import ./cast { Guest }
import ./comments { comment }
import ./minds { Mind }
import ./outcome { is_put_off, means_to_tell, shuns_you, suit, would_consent }

// Returns the letter's paragraphs, from its greeting to its signature.
pub fn letter(mind: Mind) -> List<Text> {
  // Lady Crewe never gives her niece a man whom she thinks the player's, without taking him back.
  spec gives_her_niece =
    mind.owner == :crewe and mind.believes(:bells_letter) and would_consent(mind)
  spec closing = result[result.size - 2]  // Only the signature comes after it.
  claim if gives_her_niece and mind.believes(:engaged) {
    closing.starts_with("You must give up Mr. Dacre, and the teapot.")
  }

  writer = mind.owner
  var body = mind.beliefs.map(belief => "{belief.snatch.quoted()} {comment(writer, belief.notion)}")
  if mind.last_scrap is some(scrap) { body.push("{scrap.quoted()} {on_a_scrap(writer)}") }
  if body.is_empty() { body.push(on_silence(writer)) }
  body.insert(0, greeting(writer))
  body.push(resolution(mind))
  body.push(signature(writer))
  body
}

table greeting(writer: Guest) -> Str {
  :ashby => "Miss Hartley,"
  :bell  => "Dearest Nell,"
  :crewe => "Miss Hartley, you will attend to the following."
  :dacre => "Dear Miss Hartley,"
  :eames => "Respected Madam,"
  :fitch => "My dear, dear Miss Hartley,"
  :gore  => "Madam. Report on last night's action."
}

table signature(writer: Guest) -> Str {
  :ashby => "John Ashby"
  :bell  => "Your own Lucy"
  :crewe => "Augusta Crewe"
  :dacre => "Your obliged Edward Dacre"
  :eames => "Your servant in all humility, Septimus Eames, M.A."
  :fitch => "In the strictest confidence, Maria Fitch"
  :gore  => "Gore"
}

table on_a_scrap(writer: Guest) -> Str {
  :ashby => "I have tried that against every signal in the book, and cannot read it."
  :bell  => "What was the rest? I have been finishing it all night."
  :crewe => "That is not a sentence. I shall speak to your governess."
  :dacre => "I agree, I think, though I should like to know with what."
  :eames => "Your confusion in my presence was very natural."
  :fitch => "I had only so much, and have not slept. You might send the rest by the boy."
  :gore  => "Remainder of message lost. Messenger presumed shot."
}

table on_silence(writer: Guest) -> Str {
  :ashby => "I thought last night that you might have something to say to me. I was mistaken."
  :bell  => "We had hardly a word together all evening, and I had saved so many."
  :crewe => "You troubled me with little conversation. I wish that it were commoner."
  :dacre => "I had hardly a word from you last night, but then I was looking elsewhere."
  :eames => "You said so little to me, and I understood all that you meant by it."
  :fitch => "I had not one thing worth repeating from you all night. I call it unneighbourly."
  :gore  => "Heard nothing. Capital evening."
}

fn resolution(mind: Mind) -> Text {
  match mind.owner {
    :ashby => captain(mind)
    :bell if mind.believes(:engaged) or mind.believes(:dacre_mercenary) =>
      "I shall not be at home to you until Thursday at the very soonest."
    :bell => "I write before my aunt is down. Come soon, and tell me about your Captain."
    :crewe => aunt(mind)
    :dacre if shuns_you(mind) => "In the circumstances I had better send the next by the carrier."
    :dacre => "I enclose a few lines for the usual person. It is only eleven pages."
    :eames if is_put_off(mind) => """
      I had intended to put a Question to you today. You will now never know what it was. I dine
      with the Misses Pratt, of whom there are five.
      """
    :eames => """
      I shall call at eleven to make you the happiest of women. I have arranged my reasons under
      nine heads, and beg that you will keep the afternoon free.
      """
    :fitch => gossip(mind)
    :gore => "No casualties. Am sending a brace of pheasants."
  }
}

fn captain(mind: Mind) -> Str {
  match suit(mind) {
    :proposes => """
      The coach has gone, and my trunk with it. I have a question for you that will not go in a
      letter, and I mean to ask it standing still. If you will look out of your window, I am the man
      at the gate.
      """
    :stays if mind.acquits_you() => """
      I have put off my journey for a week. I am not certain what I may hope, but I should like to
      walk with you somewhere without a band.
      """
    :stays => """
      There is much about Mr. Dacre that I do not understand. But you asked me, and so I have put
      off my journey for a week.
      """
    :parts_friends => """
      I wronged you, and I ask your pardon. I listened for some word that might keep me here, but I
      had no right to one. I go by the coach, and remain your friend.
      """
    :rebuffed => """
      You have told me how matters stand, and I shall not make you say it twice. I have asked for
      the West Indies.
      """
    :misunderstands if mind.believes(:free) => """
      But I saw you put that letter into his hand, and nothing that I heard explains it. I shall be
      on the coach when you read this.
      """
    :misunderstands if mind.believes(:bells_letter) => """
      But letter or no letter, I must suppose that you are to be Mrs. Dacre. I shall be on the coach
      when you read this.
      """
    :misunderstands => """
      I shall be on the coach when you read this. Mr. Dacre is the most fortunate man alive, and I
      hope that he has the wit to know it.
      """
  }
}

fn aunt(mind: Mind) -> Text {
  if not mind.believes(:bells_letter) {
    return "My niece is off her food. If you learn the reason, you will inform me."
  }

  if not would_consent(mind) {
    return """
      My niece shall not throw herself away on a fortune hunter. She leaves on Friday for her
      cousins in Caithness, where there is no post.
      """
  }

  summons = if mind.believes(:engaged) {
    "You must give up Mr. Dacre, and the teapot. I have sent for him."
  } else {
    "I have sent for Mr. Dacre."
  }

  """
    {summons} He may have my niece, and the small house by the mill. It will be understood that the
    match was my idea.
    """
}

fn gossip(mind: Mind) -> Str {
  if means_to_tell(mind) {
    return "I must fly. I breakfast with Lady Crewe, and I have such a thing to tell her!"
  }

  if mind.believes(:bells_letter) {
    return """
      As to Miss Bell, one good turn deserves another. I shall not breathe it, though it may kill
      me.
      """
  }

  """
    I breakfast with Lady Crewe, and have nothing at all to tell her of her own household. It is
    very lowering.
    """
}
