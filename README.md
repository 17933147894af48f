# Three Roads to Every Province

This is a small game, played in a browser, about how a message can survive a careless messenger. An emperor's edict is a mosaic, which riders carry to ten provinces and every relay house on the way recopies. You spoil a house, and watch a whole region believe its mistake. Then you build roads, until three separate copies reach each province and the bad one is outvoted.

    stet run     # serves it at http://127.0.0.1:8080, for a browser that has WebGPU
    stet prove   # proves the claims
    stet test    # runs the tests, which can take half an hour. Add --scripts for the one in test/

## Smudge a pass, and outvote it
Start from a freshly loaded page, and take as long as you like. The riders need up to twenty seconds to show the outcome of each of these steps.

1. **Turn off "Let the fox do the smudging".** The fox goes from house to house, and this sends her away with her smudge, wherever she has got to. Wait until the panel says "10 of 10 fly a true edict". It's showing Longmillet, which has one route and is at the mercy of Thunder Pass.
2. **Press "Thunder Pass" in the panel,** or click the house in the bright red ring. The three provinces behind the pass turn purple, and the count falls to 7 of 10. Of Longmillet the panel says "It believes 17 false tiles."
3. **Press "Surveyor's roads: 32 stone".** Longmillet now has three routes. When their riders arrive, "It flies the exact edict, in spite of 1 bad copy."

The pass is still smudged, and Cinnabar is still misled, so the count is 9 of 10. With care, there's enough stone to give every province three routes.

## Controls
| To | With the mouse or a finger | With the keyboard, after Tab to the map |
|-|-|-|
| See a province's routes, copies and vote | Click its seat, its name or its land. | Move the cursor with the arrows, and press Enter or Space on its seat. |
| Spoil or clean a house | Click it. | Press Enter or Space on it. |
| Build or tear up a road | Drag between two sites. | Press R, move, and press Enter. Escape gives up. |
| Move the map | Drag open land, turn the wheel, or pinch. | Press + or - to zoom, and 0 for the whole map. |

The arrows can reach every site. The panel also lets you lay an edict of your own, hunt a hidden scribe, change the pace, or found a new empire.

## The rules
### Routes and the vote
A **route** runs along the roads from the capital to a province's seat, and never through another seat. The court finds each province as many routes as it can, up to three, of which no two share a relay house. It sends a copy of the edict along each.

The governor waits for the last copy, and holds a **vote** on each tile. The tile gets the glaze that more than half of the copies have, and is left bare if there's none. He flies the result as his flag.

So **three routes beat one faulty house.** A flag that came by three routes is exactly the edict that set out, if no two houses have been faulty at once since then. The fault may be moved about meanwhile, and the roads may change. On the same terms, a flag that came by two routes may have bare tiles, but no false one. An edict also survives any number of faulty houses, if two of its routes avoid them all.

A province is **judged by its flag,** against the edict that was sent. It's cut off if it has no copies, and exact if it flies that edict. It's misled, and stained purple, if any tile has a wrong glaze. If its flag only has gaps, it's unsure, and lost in fog.

### Faulty houses
Only a relay house can be faulty, and five at most. A smudge spills purple ink on some tiles of each copy, and a forger draws a skull over all of them. A later house writes over an earlier one, and a careful house changes nothing. Spoiling or cleaning a house changes no route, and no other house. But it does send away the fox, who smudges one house after another until then, and her smudge goes with her.

A house copies as it stands when the rider comes, and nothing changes what it has already copied. There's one exception, so that moving a smudge about never counts as two. Once a faulty house that a rider has passed is cleaned, that edict picks up no new fault, even if the house did it no harm. Its riders can then be seen to pass a fresh smudge unharmed.

### Roads and stone
Every road has a relay house on at least one end, and roads that cross don't join. A road costs stone, most of all over mountains, and tearing it up gives all of that back. So no stone is made or lost, and work on one road changes no other. The surveyor builds the cheapest roads that give the chosen province three routes.

Riders only ride on roads that are there. Road works call an edict back just if a road of its routes has gone, even behind its riders, or if its province now has more routes or fewer.

### Edicts take time
A flag is the latest edict that has arrived. Time neither loses nor changes an edict, and an older one never replaces a newer.

So a new road or a cleaned house only mends a flag once fresh riders get there, even if the province has just got its third route. That can take as long as the ride along its longest route, and up to four seconds more for riders to set out. At "Play" the ride takes about a second and a half for each house. That's under 14 seconds on the first empire's opening roads, but was 40 seconds on a route of 27 houses. If the routes have changed meanwhile, the panel says so, and underlines in gray a copy whose route has gone.

### Bottlenecks
For a province with one or two routes, a **bottleneck** is any set of that many houses such that every way there goes through one of them. The **nearest** is the one that the routes come to first. A province with three routes, or with none, has no bottleneck.

A house has the first of these rings that it's due, and no other.

| Ring | Houses |
|-|-|
| Thick, bright red and rippling | the chosen province's nearest bottleneck |
| A dark red line | the houses of its other bottlenecks |
| Red dashes | any other province's nearest bottleneck, and each pass that's in any bottleneck |

The panel lists the nearest bottleneck and then the other houses, each once, route by route and from the capital outward. Each is a button that does what a click on the house does, and a long list makes the panel scroll. The rings and the list follow a change of roads at once, even while paused. On a small map the rings have heavier lines, and a province's name may cover part of one.

### Your own edict
The workshop has eight glazes: ivory, gold, vermilion, jade, lapis, sky, soot and ink. Vermilion is in hand when it opens, and a bare tile can't be laid. It keeps the tiles that you lay, even in a new empire.

Ink is the very purple of a smudge, and of the ground behind a forger's skull. The emperor's edicts have none, but yours may have any amount. A tile is right or wrong only by what its edict had there, so that purple stains no province, spoils no rider, and counts toward no false tile, bare tile or bad copy. A smudge or a forger lays the same glazes on the same tiles whatever the edict. Where the edict has that glaze already, it does no harm, though the house still shows as faulty.

### The hunt
**It starts** with "Hunt a hidden scribe", which is disabled if there are no routes. That sends the fox away, cleans every house, and in the same moment secretly smudges one for the whole hunt. His house is drawn at random from those that are on some route, and on exactly the same routes as another house. If there's none such, any house on a route will do.

**He's kept secret.** His house looks, reads and answers like any other, and his blot is drawn by a lot of its own. All riders look alike, and carry sealed scrolls. Copies that have arrived, flags, stains and fog show as ever. His blot always shows, since he spills soot in place of ink if the edict has ink on every tile of it.

**The suspects** are at first all the houses on the routes. A true copy clears every house on its route, a spoiled one clears every house off its route, and a cleared house stays cleared. Each copy is compared with the edict that it set out as, and speaks of the route that it really took, even if it's outvoted. An edict counts once its last rider arrives, even if a later one overtook it. One that set out before the hunt, or was called back, counts for nothing.

A suspect has a blue diamond, which lies inside any ring and over any name, and a house's hint says whether it's one. The panel counts them, and at eight or fewer lists them alphabetically as buttons. If there are several, and each of today's routes has all of them or none, it says that it can't tell them apart, and suggests changing a road.

**Meanwhile** nobody can smudge, forge, clean or loose the fox, and all else works as ever. A click on a suspect, Enter on it, or any button for it accuses it, after asking. For a cleared house these do nothing, and its button is disabled. Time goes on while you're asked, and if the house is cleared before you accept, nobody is accused and a notice says why.

**It ends** with one accusation. He's caught if that's right, with fireworks, and escapes if it's wrong. "Give up" lets him escape, without asking. His house is cleaned, the scrolls are unsealed, and the fox stays away. The panel names his house, gold arrows point at it, and the keyboard's cursor and a zoomed map go there. The words and the arrows stay until you next spoil a house, loose the fox, or start a hunt or an empire. The score, such as "Caught 2 of 3", counts the hunts that have ended, and outlasts the empire.

### A new empire
"New empire" asks first if you've changed a road or a hunt is on, and that hunt counts as an escape. The new empire opens with its whole map in view and its fox loose. The pace stays, and so does your choice of smudge or forger.

### Presses, the hint and high contrast
One press does one thing, to what was pressed. A tap, click or drag that begins on the middle of a site or a diamond goes to that site, even where a province's name overlaps it. Elsewhere a name chooses its province, and a finger can begin a pan or a pinch on it. A pinch neither smudges nor builds, and a drag that's let go over the panel does nothing. A double click or tap on a button that closes a dialog does just what a single one does, so for half a second the map takes no press within 24 pixels of it.

The hint is about the site that's now under the mouse or the keyboard's cursor, whichever was used last, however the map has moved. If it names a house, the next click or Enter there does what it says. The wheel counts as the mouse, and a key counts as the cursor while that has the focus. The hint shares a strip below the map with the line about the cursor's keys. That has room for the empire's longest hint, so the words neither cover the map nor move it.

In a high-contrast theme, light or dark, each glaze and tile keeps its own color, and so does the line under each copy. The glaze in hand has a thick outline in the theme's color.

## Limits
- Nothing is saved. A reload starts afresh, and "Fill" in the workshop has no undo.
- The surveyor can run out of stone, if you take the provinces in a costly order.
- Escape gives up the keyboard's drag, but not the mouse's.
- A workshop tile's label gives its row and column but not its glaze, so a screen reader can't read the draft back.
- "New empire" withdraws your own edict without asking.
- A finger on the panel isn't half of a pinch, so another finger can still tap the map.

## How sure the rules are
### Checked as it runs
The search for routes isn't proved. Its answer is checked on every call, and the check panics if it's wrong. It's proved that any answer which passes has independent routes along the roads, that nobody could find more of them up to three, and that its bottleneck is real and is the nearest. It's also proved that each province always has such an answer for today's roads.

As a hunt starts, it's checked that the scribe is on a route and that his blot has some ink. The hunt's proofs rest on that.

### Proved
The proofs are about the empire. They don't cover what the page draws or lists, or which change a click asks for.

- **The vote** is proved as it's given above, with what three routes and two can withstand, and how a province is judged. Each flag is the vote on an edict that was sent to that province, and goes up with a copy for each route that it then has.
- **Each copy is the one that its own route made,** out of faults that all stood together at some moment since it set out. A house that has had the same fault all that time is never skipped, and any but the hidden scribe does no harm by laying a glaze that the edict already has.
- **The rules for faulty houses** are proved, apart from the fox, and what a smudge or a forger draws.
- **The stone adds up,** and work on one road changes no other. Riders are only on roads that are there, and are only called back for the two reasons above.
- **No edict is lost** as time passes, and no flag gives way to an older one.
- **The bottleneck houses** are all found, with none extra and in the order above, and each house is due the ring in the table.
- **The hidden scribe is always a suspect,** however purple the edict, and a suspect is cleared just when a copy rules it out. He stays in one house and is the only faulty one, so three routes beat him on every edict that sets out during the hunt. The houses that he could hide in are the ones above.
- **During a hunt no house is marked as faulty,** and every scroll is sealed. Starting or ending one changes no flag and no route.
- **Nobody is accused until you've said yes,** and he's caught just if the accused house is the suspect that the panel then names.

### Only tested
Every other rule is only tested.

- **The search** is tested to pass its check. It's compared with brute force on every network of four houses, and on random ones of seven.
- **The surveyor** is compared with trying every set of trails on small maps, and with a search for any cheaper rerouting on real ones. New empires are tested to have their passes as bottlenecks, and enough stone to be finished.
- **The riders' timing** is only tested, as are the edict that they're given and the copy in each one's hand. So is the promise that a flag catches up. After random games, each has to settle on a plain vote over today's routes and houses.
- **The rest of the hunt** is only tested. That includes how his house is drawn, that the panel really names that house, and that the accused is the one you were asked about. To test his secret, two hunts whose copies agree have to show the same words and the same picture round their two houses.
- **The page** is played in Chromium with a mouse, fingers and keys, in windows from 320 by 568 to 1920 by 1080. Those tests read back the panel and the hint, follow the example above, and look for each kind of thing in the picture. test/forced_colors.mjs has Chromium emulate high contrast.

Nothing checks the mist or the foothills, and the page hasn't been tried on a real GPU or a real touch screen.

## The code
It's all in site/src, and a module's tests are in the .tests file beside it.

| Where | What |
|-|-|
| rules/ | mosaics, the road network, routes, bottlenecks, copying and suspects, in whole numbers, with their proofs |
| land/ | the terrain, the sites, the first roads and the surveyor |
| court/ | the running empire, with its riders, road works, rings, fox and hunt. Its claims are on `Empire`, and annals.stet has the past that they speak of |
| app.stet, game.stet | the page, and its state |
| input/ | the mouse, fingers and the keyboard, starting from input.stet |
| paint/ | the shaders, starting from scene.stet. There are no images, since each shape is a formula |
| labels.stet, hint/, panel/ | what lies over the map, below it and beside it |
| lens.stet, spots.stet, drag.stet, lots.stet | the part of the map that shows, where a site's marks lie, a road that's being dragged, and a hunt's random draws |
| play/ | tests that follow one story through the whole page: outvoting, purple edicts and the hunt's secret |
| testing/ | the helpers that tests share |

Of Stet's own parts, the page uses the look, widgets/dialog, widgets/toasts and extra/gestures. It leaves extra/zoomable, which would scale a finished canvas where this one is painted afresh at each zoom, and would take the drags that build roads. It also leaves widgets/tooltips, since a house isn't an element; widgets/shortcuts, since its keys are those of extra/gestures and of one control, the cursor; and widgets/list_keys, since the sites aren't in a row or a column.
