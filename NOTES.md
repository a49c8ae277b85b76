# Notes

## Rules that must always hold
1. An ingredient behaves the same way throughout an expedition.
2. The notebook crosses out a possibility only when something that I saw contradicts it.
3. The notebook never crosses out the truth, and what it calls certain is true.
4. No dose appears or vanishes. A sip, a splash or a pour moves exactly one from the satchel to the tally of those that were used, mixing turns two into two, and anything that's refused uses none.
5. Every potion has two different ingredients, which alone decide its color, smell and effects.
6. Every cellar can be finished with the bottles that lie in it, and I can't reach its stairs without the effects that it asks for.
7. When I'm told that the way is open, I can walk to the stairs without another sip, unless a creature holds me up.
8. A splash hits the creature that's underlined.
9. I'm never shown the true effects while I can still play on.
10. A journey always ends, and leaves the game exactly as typing its steps would.
11. Neither a journey nor its menu gives away anything that isn't on my map or in sight.
12. On a journey she never swats, uses a dose, or takes the stairs unless I chose that.
13. After a turn is taken back, the game goes on exactly as if that turn had never been taken.
14. A sip, a splash or a pour is never taken back.
15. The advice never names a sip that could hurt when a surely harmless one is sure to do, and warns me if the potion could take her last heart.
16. `o` never moves her while she's inside a barrier.
17. I'm never told to experiment, search or go back when one mix is sure. A mix is sure only when one particular potion that it makes is sure to do all that the stairs need.

## Other rules
README.md says how the game is played. These are the details that it leaves out.

**Potions and the satchel**
- The notebook assumes only that each effect belongs to one ingredient. It draws nothing from where bottles lie, or from the hints that greet her in each cellar.
- A sip's 30 turns count the sip itself. It doesn't wear off inside a barrier, and she can't sip there, so `s` opens no menu.
- Gloom hides her from creatures and shortens her sight, and glowing lengthens it. Growth and heaviness make her swat harder, but creatures move twice while she's heavy. While she's tiny she changes places with a creature that she walks into, unless she's inside a barrier.
- A potion that she has never had before goes to the top of her list of bottles. A bottle that's emptied and refilled goes back to its old place.
- The panel beside the map lists up to seven bottles, or else six and how many more there are. A menu shows nine at a time. If it lists more, its title says which it's showing, as in `Sip which? 1-9 of 10`, and is never cut short at 80 by 24.

**Hearts, creatures and objects**
- A sip of heat or frost costs one heart, as does a bite, and a giant's bite costs two. The stairs give back two, and hot stew three. Bites are a matter of chance, so she can lose without making a mistake.
- A creature or an object undergoes each effect on the two traits that it shows, and no other. The menu names it, and says which effects those are.
- Floating, shrinking or heat gets rid of a creature, and growth makes it a giant. The other effects stop it for 20 of her turns, even while she's heavy. Creatures never enter a barrier.
- Each object gives one reward, and is still good for trials afterward. Heat warms the cauldron's stew, heat or glowing lights the lantern and shows the map, and shrinking or growth opens the strongbox, which has two more doses of a potion that the cellar needs.

**Advice**
- An open way is the shortest around walls and objects, explored or not. With N turns showing she has N steps, counting the step into the barrier.
- The rest of the advice goes by the notebook, whatever effects she's under, and doesn't know what a strongbox holds. A bottle surely hurts if it must have heat or frost, even if the notebook can't say which. Of sure bottles that are equally safe, it names the one that's listed last.
- The warning is "Sipping … will make you faint." if the bottle surely hurts, and "Sipping … may make you faint." if it only might, both in the color of bad news. "Try your bottles to learn what's in them." gives no warning, even on her last heart.
- Besides rule 17, she's told to mix when she carries an ingredient that's known to have each effect that's needed, and any two of her bottles will mix.
- When her potions won't do, she's sent to the bottles that are still lying about, then to a full strongbox that she might be able to open, and only then to the hourglass. With no sand she's told that she's stuck, and the expedition goes on until she gives up or faints.

**Journeys**
- Her map is whatever she has seen or the lantern has shown, with the bottles that lie there now. Her way takes no account of creatures, counts her sip's turns as the advice does, and is worked out again after each step. Where first steps tie, even toward different goals, she prefers north, then south, west and east. For a journey, "beside" never means diagonally.
- `o` heads for the nearest bottle, or the wine, that she can reach on her map. Failing that, it heads for the nearest square beside one that isn't on her map, and then the next.
- `g` lists whichever of the stairs, the wine, the barrier, the cauldron, the lantern and the strongbox are on her map, in that order, even an object whose reward is gone. Two barriers count as one place. She goes onto the stairs or the wine, and to the nearest floor square beside the others.
- Each place shows the length of her way, or else `here` or `no way yet`, and choosing one of those closes the menu and is refused. The last stairs have no way until she has the wine. The stairs' count of bottles leaves out what a strongbox holds.
- A journey with no steps is refused, and the log gives the first reason that applies: that `o` was pressed inside a barrier ("Step out of the barrier first, or press g."), that she has nowhere to go, or that a creature is beside her. A journey that took a step adds nothing of its own to the log.

**Taking back, and the log**
- The log keeps what it said of a turn that's taken back, and adds "You take that back." each time. Before the first turn, or twice in a row, `u` says "There's nothing to take back." After a trial, even one that made her faint, it says "What's been tried can't be taken back."
- A refusal that's repeated shows once. If a turn is too long for the log, its middle is left out, so that the trial and the end of the turn still show.
- When she's asked whether to give up or to turn the hourglass, any answer but `y` carries on.
