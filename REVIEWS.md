# Reviews

## 2027-01-08, at 7b69922

### Bug: the advice names a sip that loses the expedition, though she has a safe one
- **Input:** in expedition 1, `ryryryooooooooooooooo.....jjjoog1s4s3s2m213m311s4s4`. She's beside the darkness with one heart and no sand. The satchel shows `pepper+garlic ×1 grow+glow` and `pepper+anise ×1 glow+frost`.
- **Right answer:** "Sip pepper+garlic when you're close." The advice goes by the notebook, which is certain of both bottles, and frost costs her last heart. With that bottle, `s1g1` takes her down to the next cellar.
- **What it did:** it said "Sip pepper+anise when you're close." Doing so, with `s2`, makes her faint and loses the expedition, and `u` can't take it back. No written rule forbids this advice, but I don't think that an owner could want it.

### For the owner to decide
- **Should the advice warn her when her only suitable bottle would make her faint?** It gives the usual "Sip … when you're close." In 9 of some 210 games played as below, it advised heat or frost on her last heart, though in three the notebook wasn't yet sure of that effect.
- **One key too many can still lose the expedition.** In expedition 1, after `ryryry`, `o` 16 times and `.` 20 times, she has fainted with no sand, and `u` does nothing. This is the open question in NOTES.md.
- **Ctrl-C or a closed terminal loses the expedition without asking,** since nothing is saved. NOTES.md says so.

### Tried, with no fault found
- A script played 218 expeditions in the built program, reading the screen, with some random moves. It won 143, lost 69 and ran out of moves in 6. It compared the count of theories, the notebook's summary and the menus' forecasts with a notebook of its own over 5,100 trials, and counted the doses across those and 4,000 mixes, with up to 19 bottles.
- In those games, `u` was pressed after each trial, and twice after each of 2,000 other turns, often past the notebook, the help or a question. The screen above the log came back exactly, and the same key then had the same result.
- `u` after a mix, a faint and the last turn of the hourglass, and a sip inside a barrier.
- Resizing from 1 by 1 to 300 by 100 with a menu open, pasted text, non-ASCII keys, 5,000 keys in bursts (2 s), no terminal, and expedition numbers at and past the limits.

### What's called proved
In a scratch copy, `stet prove` still passed with three slips: journeys knew of stairs that she hadn't seen, a chasm refused her while she floated, and a splashed creature underwent only the first of two effects. README.md now says that these jobs are only tested. It also says that the proofs of the advice leave out the wine and her hearts, and don't show that a mix will help.
