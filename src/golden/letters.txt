# All that each guest may write, beside what it answers to. The notions are explained in
# minds.stet. A comment follows a quotation, which is left out here.
#
# Whether words fit takes a reader to judge, so edit this file by hand. Before you change a row,
# check that it suits its label, and tells nothing that its writer couldn't know.

Bell, greeting: Dearest Nell,
Bell, engaged: I have cried through two pillows. I lent you my letter, not my Edward!
Bell, free: Of course it is, but it did me good to hear you say it.
Bell, her_letter: And not a word of whose it was! You would take my shame on yourself, you angel.
Bell, bells_letter: I nearly died. You had the right, but I have jumped at every bell since.
Bell, loved: Nor I you, dearest, except for Edward. But were you not saving that?
Bell, loves_another: I saw who had your hand. I do hope that it was the one you meant.
Bell, loves_nobody: What a fib! You have worn a path to the harbour wall.
Bell, spurned: And after eleven years, and the measles together!
Bell, asked_to_stay: As if I could! I am not let past the gate.
Bell, dismissed: I shall do neither, however cross you are with me.
Bell, dacre_worthy: I have written it in my prayer book.
Bell, dacre_mercenary: How could you? He gave his only greatcoat to a tinker.
Bell, praised: It is because I count under my breath.
Bell, insulted: You would too, if you were trying not to look at somebody.
Bell, secret_kept: I know that you mean it, and I kiss you for it.
Bell, threatened: You looked so fierce. Is it because I have not returned your bonnet?
Bell, scrap: What was the rest? I have been finishing it all night.
Bell, silence: We had hardly a word together all evening, and I had saved so many.
Bell, closing: I shall not be at home to you until Thursday at the very soonest.
Bell, closing: I write before my aunt is down. Come soon, and tell me about your Captain.
Bell, signature: Your own Lucy

Dacre, greeting: Dear Miss Hartley,
Dacre, engaged: I do not recall asking. If I did, I am bound in honour, and very sorry.
Dacre, free: I never heard a lady refuse me with more pleasure.
Dacre, her_letter: But it is signed Lucy! I have checked it forty times since.
Dacre, bells_letter: I know, but it was heaven to hear it said aloud.
Dacre, loved: I am appalled, that is, honoured. Pray try to get over it.
Dacre, loves_another: I know the feeling. I hope that it went to the right address.
Dacre, loves_nobody: So I thought once, and then I saw her eat an ice.
Dacre, spurned: That suits me perfectly, if I may say so without offence.
Dacre, asked_to_stay: I cannot go away. I have not the fare.
Dacre, dismissed: Willingly, but who would carry the letters?
Dacre, dacre_worthy: Nobody has spoken up for me since my nurse. God bless you.
Dacre, dacre_mercenary: I would marry her without a sixpence, and have none to do it with.
Dacre, praised: I practise with a chair.
Dacre, insulted: The shoes are my cousin's.
Dacre, secret_kept: Do you mean Miss Bell, or the epic poem? I thank you for both.
Dacre, threatened: If it is the epic poem, I can explain.
Dacre, scrap: I agree, I think, though I should like to know with what.
Dacre, silence: I had hardly a word from you last night, but then I was looking elsewhere.
Dacre, closing: In the circumstances I had better send the next by the carrier.
Dacre, closing: I enclose a few lines for the usual person. It is only eleven pages.
Dacre, signature: Your obliged Edward Dacre

Gore, greeting: Madam. Report on last night's action.
Gore, engaged: Marrying the baker, eh? Sound man. Good loaf.
Gore, free: Not marrying the baker. Quite right. Up too early.
Gore, her_letter: A glove and a lettuce. Odd present for a man, but you know best.
Gore, bells_letter: So the lettuce was Miss Bell's. Glad that's cleared up.
Gore, loved: Heard that all right. Seventy-four, m'dear. Ask me forty years ago.
Gore, loves_another: Lucky dog, whoever it was.
Gore, loves_nobody: Said the same myself once. Then met a horse called Duchess.
Gore, spurned: What the Duke said, when I volunteered.
Gore, asked_to_stay: Shan't. Gout.
Gore, dismissed: Clearest order I have had in years. Forget who gave it.
Gore, dacre_worthy: Baker not a fox hunter. Never supposed he was.
Gore, dacre_mercenary: Baker a fox hunter, is he? Think the better of him.
Gore, praised: Can't hear the band, so am never put off by it.
Gore, insulted: True. First honest report since Flanders.
Gore, secret_kept: Slept through the whole battle. Only you and the horse know. Obliged.
Gore, threatened: Anyone may sleep through a battle. It was a very early one.
Gore, scrap: Remainder of message lost. Messenger presumed shot.
Gore, silence: Heard nothing. Capital evening.
Gore, closing: No casualties. Am sending a brace of pheasants.
Gore, signature: Gore

Eames, greeting: Respected Madam,
Eames, engaged: I had refused to believe it of you. I cannot covet my neighbour's betrothed.
Eames, free: I perfectly understood for whose ear that was intended.
Eames, her_letter: A girlish error, which a course of sermons would correct.
Eames, bells_letter: I shall say nothing to her ladyship, who blames the bearers of news.
Eames, loved: I was not surprised, but I was gratified.
Eames, loves_another: I looked, madam, and the hand that you held was not mine.
Eames, loves_nobody: Such is the usual language of a modest female, and I discount it.
Eames, spurned: I have tried this in three constructions, and in Greek, and it is not encouraging.
Eames, asked_to_stay: It is natural that you should dread it.
Eames, dismissed: I have been told so before, but never in time to music.
Eames, dacre_worthy: Your charity to the undeserving would be useful in a parish.
Eames, dacre_mercenary: How shocking! I am myself indifferent to your four hundred a year.
Eames, praised: David also danced, and I fancy in something of my style.
Eames, insulted: The Bishop's own lady has called my rigadoon remarkable. I am wounded.
Eames, secret_kept: Many clergymen buy their sermons, but I value your delicacy.
Eames, threatened: A woman who could find out where I buy my sermons is not a restful woman.
Eames, scrap: Your confusion in my presence was very natural.
Eames, silence: You said so little to me, and I understood all that you meant by it.
Eames, closing: I had intended to put a Question to you today. You will now never know what it was. I dine with the Misses Pratt, of whom there are five.
Eames, closing: I shall call at eleven to make you the happiest of women. I have arranged my reasons under nine heads, and beg that you will keep the afternoon free.
Eames, signature: Your servant in all humility, Septimus Eames, M.A.

Fitch, greeting: My dear, dear Miss Hartley,
Fitch, engaged: I said so on Wednesday, and it is such a comfort when these things come true.
Fitch, free: How provoking! I shall have to go round to everybody again.
Fitch, her_letter: Your own words! I have not had such an evening since the bank failed.
Fitch, bells_letter: That little mouse! Under her aunt's very nose!
Fitch, loved: Nobody has ever said so, and I hardly know whom to tell.
Fitch, loves_another: I marked who had your hand, my dear, and have made a note of the time.
Fitch, loves_nobody: I have put it down to an early disappointment, and am making inquiries.
Fitch, spurned: That is what they all say, and I always find out.
Fitch, asked_to_stay: I never go away, and I never forget anything.
Fitch, dismissed: Now what can you be so anxious for me to miss?
Fitch, dacre_worthy: I cannot think who began that story. It may have been me.
Fitch, dacre_mercenary: I shall give you as my authority.
Fitch, praised: One must be nimble, to keep near the interesting couples.
Fitch, insulted: One cannot attend to one's feet and to seven other people.
Fitch, secret_kept: So you know that there never was a Mr. Fitch. You are a good, good girl.
Fitch, threatened: If you mean that there never was a Mr. Fitch, I advise you to be quick. I am quicker.
Fitch, scrap: I had only so much, and have not slept. You might send the rest by the boy.
Fitch, silence: I had not one thing worth repeating from you all night. I call it unneighbourly.
Fitch, closing: I must fly. I breakfast with Lady Crewe, and I have such a thing to tell her!
Fitch, closing: As to Miss Bell, one good turn deserves another. I shall not breathe it, though it may kill me.
Fitch, closing: I breakfast with Lady Crewe, and have nothing at all to tell her of her own household. It is very lowering.
Fitch, signature: In the strictest confidence, Maria Fitch

Crewe, greeting: Miss Hartley, you will attend to the following.
Crewe, engaged: On ninety pounds a year! I shall send a very small teapot.
Crewe, free: I am glad to have it contradicted. I had not chosen the teapot.
Crewe, her_letter: In my day a young lady received such things, and burned them.
Crewe, bells_letter: I had wondered what became of my best notepaper.
Crewe, loved: A proper feeling toward one's betters, too warmly put.
Crewe, loves_another: One does not say that in a set. One says it, if ever, on a deathbed.
Crewe, loves_nobody: Very sensible. I never did, and I had two husbands.
Crewe, spurned: I was not aware of having applied.
Crewe, asked_to_stay: I go to Bath in March whether I am begged or not.
Crewe, dismissed: I have not been told to go away since the late King was ill.
Crewe, dacre_worthy: I am not a fool. It follows that I never said so, and that he is not one.
Crewe, dacre_mercenary: Exactly what I have always thought.
Crewe, praised: The adverb is vulgar, but the observation is just.
Crewe, insulted: I opened a ball with a Duke. Whatever else you urged, I shall think the opposite.
Crewe, secret_kept: They are excellent paste, and I am obliged to you.
Crewe, threatened: So you know that my diamonds are paste. I understand you, and can be obliging.
Crewe, scrap: That is not a sentence. I shall speak to your governess.
Crewe, silence: You troubled me with little conversation. I wish that it were commoner.
Crewe, closing: My niece is off her food. If you learn the reason, you will inform me.
Crewe, closing: I have sent for Mr. Dacre. He may have my niece, and the small house by the mill. It will be understood that the match was my idea.
Crewe, closing: You must give up Mr. Dacre, and the teapot. I have sent for him. He may have my niece, and the small house by the mill. It will be understood that the match was my idea.
Crewe, closing: My niece shall not throw herself away on a fortune hunter. She leaves on Friday for her cousins in Caithness, where there is no post.
Crewe, signature: Augusta Crewe

Ashby, greeting: Miss Hartley,
Ashby, engaged: I had hoped that it was only talk. I am obliged to you for the certainty.
Ashby, free: I have heard land cried after ninety days at sea, and liked it less.
Ashby, her_letter: I had guessed what it was. I did not need to hear it named.
Ashby, bells_letter: So you were only the packet boat, and I fired on you. Her secret is safe.
Ashby, loved: I went over those words until the candle was out, and then in the dark.
Ashby, trifled_with: When you said it I believed you another man's, and dared not listen.
Ashby, loves_another: I would have given my commission to hear that. It was not my hand you held.
Ashby, loves_nobody: Then I was wrong to hope.
Ashby, spurned: That is clear enough for any sailor.
Ashby, asked_to_stay: As to forgetting, I have tried since Tuesday, and have no talent for it.
Ashby, dismissed: The first is easily done. I cannot answer for the second.
Ashby, dacre_worthy: I believe that he is a decent fellow. It has been a great trial to me.
Ashby, dacre_mercenary: If that is so, I should like five minutes with him on a quiet deck.
Ashby, praised: It is only a matter of keeping station.
Ashby, insulted: I am used to a floor that moves.
Ashby, secret_kept: Thank you. It would not do for the fleet to know that I am seasick.
Ashby, threatened: Tell whom you please. Nelson was seasick too.
Ashby, scrap: I have tried that against every signal in the book, and cannot read it.
Ashby, silence: I thought last night that you might have something to say to me. I was mistaken.
Ashby, closing: The coach has gone, and my trunk with it. I have a question for you that will not go in a letter, and I mean to ask it standing still. If you will look out of your window, I am the man at the gate.
Ashby, closing: I have put off my journey for a week. I am not certain what I may hope, but I should like to walk with you somewhere without a band.
Ashby, closing: There is much about Mr. Dacre that I do not understand. But you asked me, and so I have put off my journey for a week.
Ashby, closing: I wronged you, and I ask your pardon. I listened for some word that might keep me here, but I had no right to one. I go by the coach, and remain your friend.
Ashby, closing: You have told me how matters stand, and I shall not make you say it twice. I have asked for the West Indies.
Ashby, closing: But I saw you put that letter into his hand, and nothing that I heard explains it. I shall be on the coach when you read this.
Ashby, closing: But letter or no letter, I must suppose that you are to be Mrs. Dacre. I shall be on the coach when you read this.
Ashby, closing: I shall be on the coach when you read this. Mr. Dacre is the most fortunate man alive, and I hope that he has the wit to know it.
Ashby, signature: John Ashby
