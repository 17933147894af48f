# Reviews

## 2027-01-09, of a2fa417
The review found two bugs, both in how a press reaches the map. It found none in the routes, the vote, the hunt's reasoning or purple edicts.

### Bugs, worst first
**1. On a phone, a finger on a house beside a province's name chooses the province instead.**
- Input: the first empire at 390 by 800, with a touch screen and the whole map showing. Start a hunt, and tap the middle of Gray Hare House's diamond, at (63, 156), just right of the name "Cinnabar".
- Right answer: "Accuse Gray Hare House?". README.md says that a click on a suspect accuses it, after asking. A mouse at the same point does get that question.
- What it did: it chose Cinnabar, and asked nothing. It's the same a minute into a hunt in which he hides there, when that diamond is one of only two.
- How far it goes: 9 of the first 43 diamonds miss in this way. They're on Gray Hare, Silver Bell, Black Moth, White Hare, Little Plum, Silver Magpie, Red Carp, Old Plum and Little Hare House. The same 9 miss at 844 by 390, 11 miss at 768 by 1024, and 13 at 360 by 640. Black Moth House's diamond lies over the name "Peachgate", and there a mouse misses too.
- Outside a hunt, at 390 by 800, a tap on the middle of each of those houses but Black Moth House smudges nothing, and a drag from it changes no road. For example, a drag from Gray Hare House to Blue Carp House should tear up their road, but the store stays at 105.
- Gray Hare House could be tapped once the map was zoomed in by 1.4. All of this was with Chromium's simulated fingers.

**2. A double click on "Accuse" smudges a house behind the button, and wipes out how the hunt ended.**
- Input: the first empire at 1920 by 1080, with a mouse. Start a hunt, press "Thunder Pass" in the panel, and double-click the middle of "Accuse". Two clicks 120 ms apart do the same.
- Right answer: one accusation, as with a single click. The panel says "He escaped. The scribe was in …", arrows point at his house, and it's "0 of 5 faulty". README.md says that the words stay until the player next spoils a house, and the player only pressed a button. A double click on "Hunt a hidden scribe" or "Give up" counts once.
- What it did: the panel says "1 of 5 faulty" and "Caught 0 of 1", and the sentence is gone before it can be read. Nothing brings it back, so the player never learns where the scribe was.
- How far it goes: it happens when a house lies behind the point that's clicked, as also at 1440 by 900 on the button's lower left. Over open land the second click changes the chosen province, as at 1328 by 720. So does a double click on the workshop's "Send".

### For the owner to decide
- **Soot on a purple edict** is still the open question at the top of README.md. Send an all-ink edict while he hides in Gray Hare House, and Cinnabar is stained and "believes 21 false tiles". A smudge that the player lays does that edict no harm.
- **A false flag can outlast the "twenty seconds" that README.md gives.** You've accepted the delay, and in the first empire Longmillet was mended within 15 seconds of getting its third route. But after random road works, the longest ride of a game was from 21 to 47 seconds. Meanwhile the panel can say both "It believes 17 false tiles. That came by its old routes." and "no single house can mislead it".
- **"New empire" withdraws the player's own edict without asking.** Its tiles are still in the workshop, to be sent again. A reload and "Fill" do lose them, as you've decided.

### What was tried
- 40 random games of 300 moves, each in a different empire, with road works, the surveyor, mostly purple edicts, the fox, a moving smudge or forger, and hunts. Nothing panicked. Every flag with three copies was exact, none with two was misled, the scribe was never cleared, and accusing him always caught him. The bottleneck houses matched a separate brute-force search.
- In 40 empires, that a click anywhere on a seat, or on the middle of its flag, chooses that province.
- In Chromium, on a software GPU: a tap on every suspect at four sizes of screen, double clicks on the hunt's and the workshop's buttons, a held Enter, the zoom keys after a click on the map, and a session of random steps. The page and the workshop were looked at on a wide screen, and on a phone both ways up.
- Not tried: a real GPU or a real touch screen.
