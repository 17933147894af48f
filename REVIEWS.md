# Reviews
The four bugs below have since been fixed, and so has the hint that hid the foot of the map. The owner has chosen soot for a purple edict.

## 2027-01-09, of a2fa417
The review found two bugs, both in how a press reaches the map. It found none in the routes, the vote, the hunt's reasoning or purple edicts.

### Bugs, worst first
**1. On a phone, a finger on a house beside a province's name chooses the province instead.**
- Input: the first empire at 390 by 800, with a touch screen and the whole map showing. Start a hunt, and tap the middle of Gray Hare House's diamond, at (63, 156), just right of the name "Cinnabar".
- Right answer: "Accuse Gray Hare House?". README.md says that a click on a suspect accuses it, after asking. A mouse at the same point does get that question.
- What it did: it chose Cinnabar, and asked nothing. It's the same a minute into a hunt in which he hides there, when that diamond is one of only two.
- How far it goes: 9 of the first 43 diamonds miss in this way. They're on Gray Hare, Silver Bell, Black Moth, White Hare, Little Plum, Silver Magpie, Red Carp, Old Plum and Little Hare House. The same 9 miss at 844 by 390, 11 miss at 768 by 1024, and 13 at 360 by 640. Black Moth House's diamond lies over the name "Peachgate", and there a mouse misses too.
- Outside a hunt, at 390 by 800, a tap on the middle of each of those houses but Black Moth House smudges nothing, and a drag from it changes no road. For example, a drag from Gray Hare House to Blue Carp House should tear up their road, but the store stays at 105.
- Gray Hare House could be tapped once the map was zoomed in by 1.4. All of this was with Chromium's simulated fingers.

**2. A double click on "Accuse" smudges a house behind the button, and wipes out how the hunt ended.**
- Input: the first empire at 1920 by 1080, with a mouse. Start a hunt, press "Thunder Pass" in the panel, and double-click the middle of "Accuse". Two clicks 120 ms apart do the same.
- Right answer: one accusation, as with a single click. The panel says "He escaped. The scribe was in …", arrows point at his house, and it's "0 of 5 faulty". README.md says that the words stay until the player next spoils a house, and the player only pressed a button. A double click on "Hunt a hidden scribe" or "Give up" counts once.
- What it did: the panel says "1 of 5 faulty" and "Caught 0 of 1", and the sentence is gone before it can be read. Nothing brings it back, so the player never learns where the scribe was.
- How far it goes: it happens when a house lies behind the point that's clicked, as also at 1440 by 900 on the button's lower left. Over open land the second click changes the chosen province, as at 1328 by 720. So does a double click on the workshop's "Send".

### For the owner to decide
- **Soot on a purple edict** is still the open question at the top of README.md. Send an all-ink edict while he hides in Gray Hare House, and Cinnabar is stained and "believes 21 false tiles". A smudge that the player lays does that edict no harm.
- **A false flag can outlast the "twenty seconds" that README.md gives.** You've accepted the delay, and in the first empire Longmillet was mended within 15 seconds of getting its third route. But after random road works, the longest ride of a game was from 21 to 47 seconds. Meanwhile the panel can say both "It believes 17 false tiles. That came by its old routes." and "no single house can mislead it".
- **"New empire" withdraws the player's own edict without asking.** Its tiles are still in the workshop, to be sent again. A reload and "Fill" do lose them, as you've decided.

### What was tried
- 40 random games of 300 moves, each in a different empire, with road works, the surveyor, mostly purple edicts, the fox, a moving smudge or forger, and hunts. Nothing panicked. Every flag with three copies was exact, none with two was misled, the scribe was never cleared, and accusing him always caught him. The bottleneck houses matched a separate brute-force search.
- In 40 empires, that a click anywhere on a seat, or on the middle of its flag, chooses that province.
- In Chromium, on a software GPU: a tap on every suspect at four sizes of screen, double clicks on the hunt's and the workshop's buttons, a held Enter, the zoom keys after a click on the map, and a session of random steps. The page and the workshop were looked at on a wide screen, and on a phone both ways up.
- Not tried: a real GPU or a real touch screen.

## 2027-01-09, of 68221c3
This second review looked where the first didn't, and found two small bugs. The code hasn't changed, so the two above are still open.

### Bugs, worst first
**1. The hint can name one house while a click smudges another.**
- Input: the first empire at 1328 by 720, with a mouse. Send the fox away, press + twice, and point at Black Drum House, at (176, 420). Without moving the mouse, turn the wheel until the whole map shows. Then click.
- Right answer: once the map has moved, the hint is about the house that's now under the pointer, or about none. README.md says that "a click on a house does what its hint says".
- What it did: two seconds later the hint still said "Black Drum House copies for 2 provinces. Click to smudge it." The click smudged Silver Bell House, which has Goldreed at its mercy. The hint stayed wrong until the mouse moved.
- In a hunt, the same steps give "Black Drum House … Click to accuse it.", and the click asks "Accuse Silver Bell House?".
- There's a second way to it, with no zoom. Tab to the map, press the right arrow, and point the mouse at Thunder Pass. The hint says "Gray Drum House … Click to smudge it.", and a click smudges Thunder Pass.

**2. With a high-contrast theme, the workshop is blank.**
- Input: turn on forced colors, as a Windows contrast theme does, and press "Lay your own edict". Pick jade, and lay it in row 1, column 1. This was with Chromium's emulation of `forced-colors: active`.
- Right answer: eight glazes and the edict's 64 tiles, each in its color, as the map and the panel's mosaics still are.
- What it did: all 64 tiles and seven of the glazes are the same empty square, white in a light theme and black in a dark one. Only the glaze in hand has its color. Laying a tile changes nothing that can be seen, and no word on the screen tells the glazes apart.

### More on the first review's bug 1
It also reaches the roads at a province's seat. At 390 by 800, 16 of the first empire's 124 roads can't be torn up by a finger's drag between the middles of their ends, in either direction. Of those, 14 end at a seat, such as Cinnabar to Gray Hare House, and Quince to Gray Lantern House.

### For the owner to decide
- **The hint hides the foot of the map in a low window.** At 844 by 390 it lies over five of the first empire's houses, and at 1366 by 650 over two. Build the surveyor's roads for Tealeaf and Goldreed at 844 by 390, and start a hunt. Three diamonds are then partly or wholly behind it, and so is a stretch of Goldreed's third route. A tap goes through it to the house.
- **The surveyor alone can run out of stone.** Pressing his button for each province in turn left too little for 26 of 200 random orders in the first empire. In the order of the seats, it did in 174 of 2,000 empires. README.md does say "with care", but his disabled button doesn't say what to do next.
- **Escape gives up a drag by the keyboard, but not one by the mouse.** The road is still built or torn up when the button is let go.
- **A workshop tile's label doesn't name its glaze.** It's just "Row 1, column 1", so a screen reader can't read the draft back.

### What was tried
All but the last were on the page that `stet run` serves, in Chromium and in real time. Its software GPU drew only for screenshots.
- 240 random drags between sites that a road could join. The stone always added up, and 240 readings of the panel's routes and bottleneck houses matched a separate brute-force search. Then every road was torn up, and the surveyor rebuilt the empire to 10 of 10.
- A double click and a double tap on a suspect that lies where "Accuse" appears. Nobody was accused unless the second press came about half a second later. A double click on "Lay your own edict" opens it once.
- The right and middle buttons, a pen, a shaky click, a long press, three fingers, turning a phone, keys after the focused button is disabled, and windows from 320 by 568 to 5120 by 1440.
- 25 new empires in a row, each in under a second, and then six minutes at Fast, with no error and no steady growth of the script's heap.
- 2,000 empires were founded without a panic. Each opened with three provinces misled.
- Not tried: a real GPU, touch screen, contrast theme or screen reader, or any browser but Chromium.
