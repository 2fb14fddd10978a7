// What each guest writes about each thing that they now believe. A comment follows the words that
// were caught, and promises nothing, since what the writer will do depends on all of their beliefs.
import ./cast { Guest }
import ./minds { Notion }

pub fn comment(writer: Guest, notion: Notion) -> Str {
  match writer {
    :ashby => captain(notion)
    :bell => friend(notion)
    :crewe => aunt(notion)
    :dacre => lover(notion)
    :eames => curate(notion)
    :fitch => gossip(notion)
    :gore => general(notion)
  }
}

table captain(notion: Notion) -> Str {
  :engaged         => "I had hoped that it was only talk. I am obliged to you for the certainty."
  :free            => "I have heard land cried after ninety days at sea, and liked it less."
  :her_letter      => "I had guessed what it was. I did not need to hear it named."
  :bells_letter    => "So you were only the packet boat, and I fired on you. Her secret is safe."
  :loved           => "I went over those words until the candle was out, and then in the dark."
  :trifled_with    => "When you said it I believed you another man's, and dared not listen."
  :loves_another   => "I would have given my commission to hear that. It was not my hand you held."
  :loves_nobody    => "Then I was wrong to hope."
  :spurned         => "That is clear enough for any sailor."
  :asked_to_stay   => "As to forgetting, I have tried since Tuesday, and have no talent for it."
  :dismissed       => "The first is easily done. I cannot answer for the second."
  :dacre_worthy    => "I believe that he is a decent fellow. It has been a great trial to me."
  :dacre_mercenary => "If that is so, I should like five minutes with him on a quiet deck."
  :praised         => "It is only a matter of keeping station."
  :insulted        => "I am used to a floor that moves."
  :secret_kept     => "Thank you. It would not do for the fleet to know that I am seasick."
  :threatened      => "Tell whom you please. Nelson was seasick too."
}

table friend(notion: Notion) -> Str {
  :engaged                => """
    I have cried through two pillows. I lent you my letter, not my Edward!
    """
  :free                   => "Of course it is, but it did me good to hear you say it."
  :her_letter             => """
    And not a word of whose it was! You would take my shame on yourself, you angel.
    """
  :bells_letter           => """
    I nearly died. You had the right, but I have jumped at every bell since.
    """
  :loved or :trifled_with => "Nor I you, dearest, except for Edward. But were you not saving that?"
  :loves_another          => "I saw who had your hand. I do hope that it was the one you meant."
  :loves_nobody           => "What a fib! You have worn a path to the harbour wall."
  :spurned                => "And after eleven years, and the measles together!"
  :asked_to_stay          => "As if I could! I am not let past the gate."
  :dismissed              => "I shall do neither, however cross you are with me."
  :dacre_worthy           => "I have written it in my prayer book."
  :dacre_mercenary        => "How could you? He gave his only greatcoat to a tinker."
  :praised                => "It is because I count under my breath."
  :insulted               => "You would too, if you were trying not to look at somebody."
  :secret_kept            => "I know that you mean it, and I kiss you for it."
  :threatened             => "You looked so fierce. Is it because I have not returned your bonnet?"
}

table aunt(notion: Notion) -> Str {
  :engaged                => "On ninety pounds a year! I shall send a very small teapot."
  :free                   => "I am glad to have it contradicted. I had not chosen the teapot."
  :her_letter             => "In my day a young lady received such things, and burned them."
  :bells_letter           => "I had wondered what became of my best notepaper."
  :loved or :trifled_with => "A proper feeling toward one's betters, too warmly put."
  :loves_another          => "One does not say that in a set. One says it, if ever, on a deathbed."
  :loves_nobody           => "Very sensible. I never did, and I had two husbands."
  :spurned                => "I was not aware of having applied."
  :asked_to_stay          => "I go to Bath in March whether I am begged or not."
  :dismissed              => "I have not been told to go away since the late King was ill."
  :dacre_worthy           => """
    I am not a fool. It follows that I never said so, and that he is not one.
    """
  :dacre_mercenary        => "Exactly what I have always thought."
  :praised                => "The adverb is vulgar, but the observation is just."
  :insulted               => """
    I opened a ball with a Duke. Whatever else you urged, I shall think the opposite.
    """
  :secret_kept            => "They are excellent paste, and I am obliged to you."
  :threatened             => """
    So you know that my diamonds are paste. I understand you, and can be obliging.
    """
}

table lover(notion: Notion) -> Str {
  :engaged                => """
    I do not recall asking. If I did, I am bound in honour, and very sorry.
    """
  :free                   => "I never heard a lady refuse me with more pleasure."
  :her_letter             => "But it is signed Lucy! I have checked it forty times since."
  :bells_letter           => "I know, but it was heaven to hear it said aloud."
  :loved or :trifled_with => "I am appalled, that is, honoured. Pray try to get over it."
  :loves_another          => "I know the feeling. I hope that it went to the right address."
  :loves_nobody           => "So I thought once, and then I saw her eat an ice."
  :spurned                => "That suits me perfectly, if I may say so without offence."
  :asked_to_stay          => "I cannot go away. I have not the fare."
  :dismissed              => "Willingly, but who would carry the letters?"
  :dacre_worthy           => "Nobody has spoken up for me since my nurse. God bless you."
  :dacre_mercenary        => "I would marry her without a sixpence, and have none to do it with."
  :praised                => "I practise with a chair."
  :insulted               => "The shoes are my cousin's."
  :secret_kept            => "Do you mean Miss Bell, or the epic poem? I thank you for both."
  :threatened             => "If it is the epic poem, I can explain."
}

table curate(notion: Notion) -> Str {
  :engaged                => """
    I had refused to believe it of you. I cannot covet my neighbour's betrothed.
    """
  :free                   => "I perfectly understood for whose ear that was intended."
  :her_letter             => "A girlish error, which a course of sermons would correct."
  :bells_letter           => "I shall say nothing to her ladyship, who blames the bearers of news."
  :loved or :trifled_with => "I was not surprised, but I was gratified."
  :loves_another          => "I looked, madam, and the hand that you held was not mine."
  :loves_nobody           => "Such is the usual language of a modest female, and I discount it."
  :spurned                => """
    I have tried this in three constructions, and in Greek, and it is not encouraging.
    """
  :asked_to_stay          => "It is natural that you should dread it."
  :dismissed              => "I have been told so before, but never in time to music."
  :dacre_worthy           => "Your charity to the undeserving would be useful in a parish."
  :dacre_mercenary        => "How shocking! I am myself indifferent to your four hundred a year."
  :praised                => "David also danced, and I fancy in something of my style."
  :insulted               => """
    The Bishop's own lady has called my rigadoon remarkable. I am wounded.
    """
  :secret_kept            => "Many clergymen buy their sermons, but I value your delicacy."
  :threatened             => """
    A woman who could find out where I buy my sermons is not a restful woman.
    """
}

table gossip(notion: Notion) -> Str {
  :engaged                => """
    I said so on Wednesday, and it is such a comfort when these things come true.
    """
  :free                   => "How provoking! I shall have to go round to everybody again."
  :her_letter             => "Your own words! I have not had such an evening since the bank failed."
  :bells_letter           => "That little mouse! Under her aunt's very nose!"
  :loved or :trifled_with => "Nobody has ever said so, and I hardly know whom to tell."
  :loves_another          => """
    I marked who had your hand, my dear, and have made a note of the time.
    """
  :loves_nobody           => """
    I have put it down to an early disappointment, and am making inquiries.
    """
  :spurned                => "That is what they all say, and I always find out."
  :asked_to_stay          => "I never go away, and I never forget anything."
  :dismissed              => "Now what can you be so anxious for me to miss?"
  :dacre_worthy           => "I cannot think who began that story. It may have been me."
  :dacre_mercenary        => "I shall give you as my authority."
  :praised                => "One must be nimble, to keep near the interesting couples."
  :insulted               => "One cannot attend to one's feet and to seven other people."
  :secret_kept            => """
    So you know that there never was a Mr. Fitch. You are a good, good girl.
    """
  :threatened             => """
    If you mean that there never was a Mr. Fitch, I advise you to be quick. I am quicker.
    """
}

table general(notion: Notion) -> Str {
  :engaged                => "Marrying the baker, eh? Sound man. Good loaf."
  :free                   => "Not marrying the baker. Quite right. Up too early."
  :her_letter             => "A glove and a lettuce. Odd present for a man, but you know best."
  :bells_letter           => "So the lettuce was Miss Bell's. Glad that's cleared up."
  :loved or :trifled_with => "Heard that all right. Seventy-four, m'dear. Ask me forty years ago."
  :loves_another          => "Lucky dog, whoever it was."
  :loves_nobody           => "Said the same myself once. Then met a horse called Duchess."
  :spurned                => "What the Duke said, when I volunteered."
  :asked_to_stay          => "Shan't. Gout."
  :dismissed              => "Clearest order I have had in years. Forget who gave it."
  :dacre_worthy           => "Baker not a fox hunter. Never supposed he was."
  :dacre_mercenary        => "Baker a fox hunter, is he? Think the better of him."
  :praised                => "Can't hear the band, so am never put off by it."
  :insulted               => "True. First honest report since Flanders."
  :secret_kept            => "Slept through the whole battle. Only you and the horse know. Obliged."
  :threatened             => "Anyone may sleep through a battle. It was a very early one."
}
