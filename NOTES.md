# Notes

## Open questions
- **What does mixing make, if every potion has just two ingredients?** Here a dose of each of two potions trade one ingredient, which makes one dose of each of two new potions. Potions that share an ingredient can't be mixed, since that would change nothing or leave a potion with one ingredient.
- **What does it mean for a sip to conserve doses?** Here the dose moves from the satchel to a tally of those that were used, and the two always add up to the doses that were found.
- **What is unknown about an ingredient?** Here it's the effect. The apprentice can tell a bottle's two ingredients by their smell.

## Rules that must always hold
1. An ingredient behaves the same way throughout an expedition.
2. The notebook crosses out a possibility only when something that I saw contradicts it.
3. The notebook never crosses out the truth, and what it calls certain is true.
4. No dose appears or vanishes. A sip, a splash or a pour uses exactly one, mixing turns two into two, and anything that's refused uses none.
5. Every potion has two different ingredients, which alone decide its color, smell and effects.
6. Every cellar can be finished with the bottles that lie in it, and I can't reach its stairs without the effects that it asks for.
