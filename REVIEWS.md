# Reviews

## 2027-01-08, at 7b69922

### Bug: the advice names a sip that loses the expedition, though she has a safe one
- **Input:** in expedition 1, `ryryryooooooooooooooo.....jjjoog1s4s3s2m213m311s4s4`. She's beside the darkness with one heart and no sand. The satchel shows `pepper+garlic ×1 grow+glow` and `pepper+anise ×1 glow+frost`.
- **Right answer:** "Sip pepper+garlic when you're close." The advice goes by the notebook, which is certain of both bottles, and frost costs her last heart. With that bottle, `s1g1` takes her down to the next cellar.
- **What it did:** it said "Sip pepper+anise when you're close." Doing so, with `s2`, makes her faint and loses the expedition, and `u` can't take it back. No written rule forbids this advice, but I don't think that an owner could want it.

### For the owner to decide
- **Should the advice warn her when her only suitable bottle would make her faint?** It gives the usual "Sip … when you're close." In 9 of some 210 games played as below, it advised heat or frost on her last heart, though in three the notebook wasn't yet sure of that effect.
- **One key too many can still lose the expedition.** In expedition 1, after `ryryry`, `o` 16 times and `.` 20 times, she has fainted with no sand, and `u` does nothing. This is the open question in NOTES.md.
- **Ctrl-C or a closed terminal loses the expedition without asking,** since nothing is saved. NOTES.md says so.

### Tried, with no fault found
- A script played 218 expeditions in the built program, reading the screen, with some random moves. It won 143, lost 69 and ran out of moves in 6. It compared the count of theories, the notebook's summary and the menus' forecasts with a notebook of its own over 5,100 trials, and counted the doses across those and 4,000 mixes, with up to 19 bottles.
- In those games, `u` was pressed after each trial, and twice after each of 2,000 other turns, often past the notebook, the help or a question. The screen above the log came back exactly, and the same key then had the same result.
- `u` after a mix, a faint and the last turn of the hourglass, and a sip inside a barrier.
- Resizing from 1 by 1 to 300 by 100 with a menu open, pasted text, non-ASCII keys, 5,000 keys in bursts (2 s), no terminal, and expedition numbers at and past the limits.

### What's called proved
In a scratch copy, `stet prove` still passed with three slips: journeys knew of stairs that she hadn't seen, a chasm refused her while she floated, and a splashed creature underwent only the first of two effects. README.md now says that these jobs are only tested. It also says that the proofs of the advice leave out the wine and her hearts, and don't show that a mix will help.

## 2027-01-08, second review, at 8ec6d31
I found no new bug. The code hasn't changed since the review above, so its bug is still open.

### For the owner to decide
Each of these was seen in the built program, and none breaks a written rule. The worst comes first.
- **Should `o`, inside a barrier, walk her back to the side that she came from?** In expedition 196, `oooos1s1s1jllllkkkkkkklljjlllll` leaves her in the darkness on her last glowing dose. The way is open, and `g1` takes her down. But `o` walks eight steps back, until the sip wears off, and `u` undoes only the last, which leaves the way shut. NOTES.md says that `o` "may leave by either side".
- **Should the advice say to mix when the notebook is sure of a mix?** In expedition 302, after `ooooohooos1ooooooooooom111t3o`, it says "Try your bottles to learn what's in them." Yet `m11` offers lemon+anise, known to be `heavy+shrink`, and the stairs need shrinking. Trying the first bottle, with `s1`, uses her last shrinking too far from the crack.
- **Should a menu show that it has more than nine bottles, and should a potion that she has just made come first?** One that she has had before keeps its old place: in expedition 11, `ooom111m111m111` makes clove+lemon, which is listed last. In a game with 13 bottles, the advice named the potion that she'd just mixed, but it was neither beside the map nor among the nine in the sip menu, which gives no sign of the rest.
- **Should the advice stop sending her to a strongbox that can't help?** From the third cellar on, it holds only one of the two effects that are needed. If she's out of the other, she's still told "The strongbox may have what you need.", and walks there for nothing. NOTES.md says that the advice doesn't know what it holds.
- **Should a pour reach diagonally?** In expedition 1, after `jjlllkkhj`, `g` has the cauldron at `1 step`, but `p` offers to pour on it. README.md and the help say "beside you", which for journeys never means diagonally.

### Tried, with no fault found
The first two used the program's modules from a scratch copy.
- All 1,000,000 expeditions that can be dealt at random pass the checks of src/cellar.tests, so each cellar can be finished and has no shortcut.
- A script played 3,500 expeditions, of 1.7 million turns, often squandering doses. It checked the hearts from bites, the stairs and the hourglass, a sip's countdown, hiding in gloom and where creatures stand. A solver of its own, which pays the dose that opens a strongbox, never found a way on when she was told to go back or give up. A second run of 1,200 also checked the effects of 38,000 sips, which of 2,000 pours won a reward, and that 8,600 menus showed the selected bottle with no text cut short.
- In a real terminal: Ctrl-Z and `fg`, other control keys, Esc and an arrow sent together, the terminal's state after Ctrl-C, `NO_COLOR`, `TERM=dumb`, `TERM=vt100` and `LANG=C`.
