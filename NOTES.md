# Notes

## Open questions
- **What does mixing make, if every potion has just two ingredients?** Here a dose of each of two potions trade one ingredient, which makes one dose of each of two new potions. Potions that share an ingredient can't be mixed, since that would change nothing or leave a potion with one ingredient.
- **What does it mean for a sip to conserve doses?** Here the dose moves from the satchel to a tally of those that were used, and the two always add up to the doses that were found.
- **What is unknown about an ingredient?** Here it's the effect. The apprentice can tell a bottle's two ingredients by their smell.
- **Should every fight be survivable?** Here bites are a matter of chance, so a player who makes no mistake with her potions can still faint four times and lose. The alternative is that fainting costs no sand.
- **Should an expedition end when it can't be finished?** Here she's told that she's stuck, and has to quit, which skips the last page, with its true effects and the expedition's number. The alternative is to end it as lost.
- **Should she choose which creature to splash?** Here it's the nearest in sight, and a tie goes to the one that was generated first, even if that one is already stopped. The alternatives are to prefer one that's awake, or to aim.

## Rules that must always hold
1. An ingredient behaves the same way throughout an expedition.
2. The notebook crosses out a possibility only when something that I saw contradicts it.
3. The notebook never crosses out the truth, and what it calls certain is true.
4. No dose appears or vanishes. A sip, a splash or a pour uses exactly one, mixing turns two into two, and anything that's refused uses none.
5. Every potion has two different ingredients, which alone decide its color, smell and effects.
6. Every cellar can be finished with the bottles that lie in it, and I can't reach its stairs without the effects that it asks for.

## Other rules
- A trial shows all four traits (weight, stature, light and warmth) on the apprentice, and two on a creature or an object. An effect on any other trait does nothing to it.
- The notebook assumes only that each effect belongs to one ingredient. It draws nothing from where bottles lie, or from the hints that greet her in each cellar.
- A sip lasts 30 turns, counting the sip itself, and ends the one before it. It doesn't wear off inside a barrier, and she can't sip there.
- She has six hearts. A sip of heat or frost costs one, as does a bite, and a giant's bite costs two. The stairs give back two, and hot stew three.
- Gloom hides her from creatures and shortens her sight, and glowing lengthens it. Growth and heaviness make her swat harder, but creatures move twice while she's heavy. While she's tiny she changes places with a creature that she walks into, unless she's inside a barrier.
- Floating, shrinking or heat gets rid of a creature, and growth makes it a giant. The other effects stop it for 20 of her turns, even while she's heavy. Creatures never enter a barrier.
- Each object gives one reward. Heat warms the cauldron's stew, heat or glowing lights the lantern and shows the map, and shrinking or growth opens the strongbox, which has two more doses of a potion that the cellar needs.
- The hourglass turns three times. It puts the cellar and the satchel back as they were when she arrived, and fills her hearts. The notebook and her map are kept.
- At no hearts she faints, which turns the hourglass, or ends the expedition if it can't. Running out of doses doesn't end it.
- The advice goes by the notebook, and doesn't know what a strongbox holds. When her potions won't do, it sends her to the bottles that are still lying about, then to a full strongbox that she might be able to open, and only then to the hourglass.
- The stairs go one way, and bottles that she leaves behind are out of reach. The last stairs need the wine.
- If a turn is too long for the log, its middle is left out, so that the trial and the end of the turn still show.
- An action that's refused, and reading or choosing, take no time.
- Nothing is saved, so quitting asks first.
