# Each guest's gestures, beside what they answer to. The notions are explained in minds.stet.
#
# Whether words fit takes a reader to judge, so edit this file by hand. Before you change a row,
# check that it suits its label, and shows nothing that the guest couldn't know.

Bell, engaged: stares at you with filling eyes
Bell, free: nods rather too hard
Bell, her_letter: squeezes her fan until it cracks
Bell, bells_letter: looks quickly to see where her aunt is
Bell, loved: turns slowly pink
Bell, loves_another: looks from you to your partner, and back
Bell, loves_nobody: regards you with pity
Bell, spurned: draws back, stung
Bell, asked_to_stay: seems touched, if mystified
Bell, dismissed: draws back, stung
Bell, dacre_worthy: glows like a lamp
Bell, dacre_mercenary: gives you a look that would turn milk
Bell, praised: attempts an extra flourish
Bell, insulted: looks down at the offending feet
Bell, secret_kept: starts, and then breathes again
Bell, threatened: turns the colour of tallow
Bell, scrap: smiles uncertainly
Bell, meant for another: affects not to have been listening

Dacre, engaged: looks about him for a door
Dacre, free: sags with relief
Dacre, her_letter: looks at you with new eyes
Dacre, bells_letter: puts a hand over his breast pocket
Dacre, loved: looks about him for a door
Dacre, loves_another: looks from you to your partner, and back
Dacre, loves_nobody: regards you with pity
Dacre, spurned: draws back, stung
Dacre, asked_to_stay: seems touched, if mystified
Dacre, dismissed: draws back, stung
Dacre, dacre_worthy: grows an inch
Dacre, dacre_mercenary: hides his darned cuff
Dacre, praised: attempts an extra flourish
Dacre, insulted: looks down at the offending feet
Dacre, secret_kept: starts, and then breathes again
Dacre, threatened: turns the colour of tallow
Dacre, scrap: looks round for the rest of it
Dacre, meant for another: affects not to have been listening

Gore, engaged: mouths congratulations
Gore, free: looks surprised to hear it
Gore, her_letter: looks at you with new eyes
Gore, bells_letter: steals a look at Miss Bell
Gore, loved: gives his whiskers a twist
Gore, loves_another: looks from you to your partner, and back
Gore, loves_nobody: regards you with pity
Gore, spurned: laughs until he coughs
Gore, asked_to_stay: gives his whiskers a twist
Gore, dismissed: draws back, stung
Gore, dacre_worthy: looks more kindly on Mr. Dacre
Gore, dacre_mercenary: gives Mr. Dacre a little more room
Gore, praised: attempts an extra flourish
Gore, insulted: laughs until he coughs
Gore, secret_kept: starts, and then breathes again
Gore, threatened: turns the colour of tallow
Gore, scrap: nods, on the chance that it was a question
Gore, meant for another: affects not to have been listening

Eames, engaged: droops, and begins counting the other single ladies
Eames, free: brightens alarmingly
Eames, her_letter: looks at you with new eyes
Eames, bells_letter: steals a look at Miss Bell
Eames, loved: presses your hand in both of his, which are damp
Eames, loves_another: droops, and begins counting the other single ladies
Eames, loves_nobody: brightens alarmingly
Eames, spurned: swells with Christian forbearance
Eames, asked_to_stay: presses your hand in both of his, which are damp
Eames, dismissed: swells with Christian forbearance
Eames, dacre_worthy: looks more kindly on Mr. Dacre
Eames, dacre_mercenary: gives Mr. Dacre a little more room
Eames, praised: points his toe, and admires it
Eames, insulted: swells with Christian forbearance
Eames, secret_kept: starts, and then breathes again
Eames, threatened: turns the colour of tallow
Eames, scrap: bows, in case it was a compliment
Eames, meant for another: affects not to have been listening

Fitch, engaged: moves her lips, getting it by heart
Fitch, free: looks surprised to hear it
Fitch, her_letter: moves her lips, getting it by heart
Fitch, bells_letter: shuts her eyes in pure happiness
Fitch, loved: turns slowly pink
Fitch, loves_another: moves her lips, getting it by heart
Fitch, loves_nobody: regards you with pity
Fitch, spurned: draws back, stung
Fitch, asked_to_stay: seems touched, if mystified
Fitch, dismissed: draws back, stung
Fitch, dacre_worthy: looks more kindly on Mr. Dacre
Fitch, dacre_mercenary: gives Mr. Dacre a little more room
Fitch, praised: attempts an extra flourish
Fitch, insulted: looks down at the offending feet
Fitch, secret_kept: is, for a whole bar, silent
Fitch, threatened: narrows her eyes
Fitch, scrap: very nearly leaves the set in pursuit of the rest
Fitch, meant for another: affects not to have been listening

Crewe, engaged: mouths congratulations
Crewe, free: looks surprised to hear it
Crewe, her_letter: looks at you with new eyes
Crewe, bells_letter: turns her whole head toward her niece
Crewe, loved: turns slowly pink
Crewe, loves_another: looks from you to your partner, and back
Crewe, loves_nobody: regards you with pity
Crewe, spurned: draws back, stung
Crewe, asked_to_stay: seems touched, if mystified
Crewe, dismissed: draws back, stung
Crewe, dacre_worthy: examines Mr. Dacre afresh through her glass
Crewe, dacre_mercenary: nods like a judge
Crewe, praised: attempts an extra flourish
Crewe, insulted: lowers the temperature of the room
Crewe, secret_kept: covers her diamonds with her fan
Crewe, threatened: covers her diamonds with her fan
Crewe, scrap: raises one eyebrow a quarter of an inch
Crewe, meant for another: affects not to have been listening

Ashby, engaged: goes white, and dances on with dreadful correctness
Ashby, free: misses a step without appearing to mind
Ashby, her_letter: fixes his eyes on the far wall
Ashby, bells_letter: looks at Miss Bell, and at Mr. Dacre, and slowly reddens
Ashby, loved: forgets to let go of your hand
Ashby, trifled_with: looks toward Mr. Dacre, and lets your hand fall
Ashby, loves_another: measures your partner as if for a broadside
Ashby, loves_nobody: takes it as he would take a splinter, standing
Ashby, spurned: takes it as he would take a splinter, standing
Ashby, asked_to_stay: glances at the clock as at an enemy
Ashby, dismissed: takes it as he would take a splinter, standing
Ashby, dacre_worthy: looks more kindly on Mr. Dacre
Ashby, dacre_mercenary: gives Mr. Dacre a little more room
Ashby, praised: attempts an extra flourish
Ashby, insulted: looks down at the offending feet
Ashby, secret_kept: starts, and then breathes again
Ashby, threatened: turns the colour of tallow
Ashby, scrap: frowns, as at a signal half seen in fog
Ashby, meant for another: affects not to have been listening
