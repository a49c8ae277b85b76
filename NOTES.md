# Notes

## Rules that must always hold
1. An ingredient behaves the same way throughout an expedition.
2. The notebook crosses out a possibility only when something that I saw contradicts it.
3. The notebook never crosses out the truth, and what it calls certain is true.
4. No dose appears or vanishes. A sip, a splash or a pour moves exactly one from the satchel to the tally of those that were used, mixing turns two into two, and anything that's refused uses none.
5. Every potion has two different ingredients, which alone decide its color, smell and effects.
6. Every cellar can be finished with the bottles that lie in it, and I can't reach its stairs without the effects that it asks for.
7. When I'm told that the way is open, I can walk to the stairs without another sip, unless a creature holds me up.
8. A splash hits the creature that's underlined.
9. I'm never shown the true effects while I can still play on.
10. A journey always ends, and leaves the game exactly as typing its steps would.
11. Neither a journey nor its menu gives away anything that isn't on my map or in sight.
12. On a journey she never swats, uses a dose, or takes the stairs unless I chose that.
13. After a turn is taken back, the game goes on exactly as if that turn had never been taken.
14. A sip, a splash or a pour is never taken back.
15. The advice never names a sip that could hurt when a surely harmless one is sure to do, and warns me if the potion could take her last heart.
16. `o` never moves her while she's inside a barrier.
17. I'm never told to experiment, search or go back when one mix is sure. A mix is sure only when one particular potion that it makes is sure to do all that the stairs need.

## Other rules
- A bottle's smell tells her its two ingredients. What she doesn't know is their effects.
- In a mix, a dose each of two potions trade one ingredient, which makes a dose each of two new potions. Potions that share an ingredient won't mix.
- A trial shows all four traits (weight, stature, light and warmth) on the apprentice, and two on a creature or an object. An effect on any other trait does nothing to it.
- The notebook assumes only that each effect belongs to one ingredient. It draws nothing from where bottles lie, or from the hints that greet her in each cellar.
- A sip lasts 30 turns, counting the sip itself, and ends the one before it. It doesn't wear off inside a barrier, and she can't sip there.
- She has six hearts. A sip of heat or frost costs one, as does a bite, and a giant's bite costs two. The stairs give back two, and hot stew three.
- Gloom hides her from creatures and shortens her sight, and glowing lengthens it. Growth and heaviness make her swat harder, but creatures move twice while she's heavy. While she's tiny she changes places with a creature that she walks into, unless she's inside a barrier.
- A splash hits the nearest creature in sight. Among those that are equally near, one that's awake comes before one that's stopped, and then the one that was generated first. The splash menu names that creature, and there's no aiming.
- Floating, shrinking or heat gets rid of a creature, and growth makes it a giant. The other effects stop it for 20 of her turns, even while she's heavy. Creatures never enter a barrier.
- Each object gives one reward. Heat warms the cauldron's stew, heat or glowing lights the lantern and shows the map, and shrinking or growth opens the strongbox, which has two more doses of a potion that the cellar needs.
- The hourglass turns three times. It puts the cellar and the satchel back as they were when she arrived, and fills her hearts. The notebook and her map are kept.
- At no hearts she faints, which turns the hourglass, or ends the expedition if it can't. Bites are a matter of chance, so she can lose without making a mistake.
- "The way is open!" shows exactly when she could walk to the stairs without another sip, by the shortest way around walls and objects, explored or not, and whatever creatures are about. With N turns showing she has N steps, counting the step into the barrier. Otherwise she gets the advice that she'd get under no effect.
- Among her bottles that surely do all that the stairs need, the advice names one that surely has neither heat nor frost, or else one that might be harmless, and only then one that surely hurts. That goes by the notebook alone, however many hearts she has, and a tie goes to the oldest bottle, which is the last of them in the menu. A bottle surely hurts if it must have heat or frost, even if the notebook can't say which.
- With one heart, the advice is "Sipping … will make you faint." if that bottle surely hurts, and "Sipping … may make you faint." if it only might. Both have the color of bad news, and she can still sip it. "Try your bottles to learn what's in them." gives no warning, even on her last heart.
- If the way isn't open and no bottle is sure to do, the advice is "You have the ingredients. Now mix them." when one mix would make a potion that's sure to do, even if the notebook can't say which ingredient does what. It's the same when she carries an ingredient that's known to have each effect that's needed, and any two of her bottles will mix.
- The advice goes by the notebook, and doesn't know what a strongbox holds. When her potions won't do, it sends her to the bottles that are still lying about, then to a full strongbox that she might be able to open, and only then to the hourglass.
- A journey is a run of ordinary steps, each a turn. She goes by her map alone, which is whatever she has seen or the lantern has shown, with the bottles that lie there now. She takes the shortest way around walls and objects, taking no account of creatures, and works it out again after each step. Where first steps tie, even toward different goals, she prefers north, then south, west and east. She enters a barrier only if her sip will last, counted as for "The way is open!", and steps on the stairs only if I chose them.
- A journey stops when she arrives or has nowhere to go, after a step that puts anything in the log or leaves an awake creature in sight, and before any creature's square. If an awake creature is in sight at the start she takes one step at most, and if it's beside her she takes none. For a journey, "beside" never means diagonally.
- A journey with no steps is refused, and the log says why. If she has nowhere to go and a creature is beside her too, it says the first. A journey that took a step adds nothing of its own to the log, even if it ends with nothing more to explore.
- `o` heads for the nearest bottle, or the wine, that's on her map and that she can reach. Failing that, it heads for the nearest square beside one that isn't on her map, and then the next. It never steps into a barrier. While she stands in one, it's refused with "Step out of the barrier first, or press g.", before any other refusal.
- `g` lists whichever of the stairs, the wine, the barrier, the cauldron, the lantern and the strongbox are on her map, in that order, even an object whose reward is gone. She goes onto the stairs or the wine, and to the nearest floor square beside the others. Two barriers count as one place.
- Each place shows the length of her way, or else `here` or `no way yet`, and choosing one of those closes the menu and is refused. The last stairs have no way until she has the wine. The stairs' line counts the bottles on her map that she'd leave, and not what a strongbox holds.
- The stairs go one way, unless that step is taken back, and bottles that she leaves behind are out of reach. The last stairs need the wine.
- `u` takes back the last turn, if it was a step, a swat, a wait, a mix or a turn of the hourglass, with whatever came of it: a find, the stairs or fainting. She, the creatures, the cellar, her map, the satchel, the hourglass, the count of turns and her luck are as they were before it. After a journey, the last turn is its last step.
- `u` looks past reading, menus and refused actions, and goes back one turn and no further. Before the first turn, or with no turn since the last was taken back, it's refused with "There's nothing to take back." After a sip, a splash or a pour, even one that made her faint, it's refused with "What's been tried can't be taken back."
- `u` does nothing on the last page, and that page doesn't wait for another key.
- The log keeps what it said of a turn that's taken back, and adds "You take that back." each time. A refusal that's repeated shows once.
- A menu shows nine bottles at a time. If it lists more, its title says which it's showing, as in `Sip which? 1-9 of 10`. That follows the scrolling, and is never cut short at 80 by 24.
- If a turn is too long for the log, its middle is left out, so that the trial and the end of the turn still show.
- An action that's refused, taking a turn back, and reading or choosing, take no time.
- An expedition doesn't end by itself when she's stuck. Stuck or not, `q` and then `y` ends it as lost and shows the last page. That takes no turn, and changes no dose and nothing in the notebook. Any other answer carries on.
- Nothing is saved, and Ctrl-C leaves at once.
