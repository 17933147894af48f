# Three Roads to Every Province

An emperor's edict is a small mosaic. Riders carry it out to ten provinces, and every relay house on the way recopies it. The court sends each province up to three copies, by routes that share no house, and the governor flies whatever wins a vote on each tile. A province that believes a false tile is stained purple, and one whose flag only has gaps is lost in fog. Three of them lie behind a single mountain pass.

    stet run     # serves it at http://127.0.0.1:8080, for a browser that has WebGPU
    stet prove   # proves the claims
    stet test    # runs the tests, of which the page's take a few minutes. Add --scripts for those in test/

- **Click a house** to smudge its copies or to hire a forger, in up to five houses at once. Until you do, a fox goes about smudging one house after another.
- **Click a province** to see its routes, its last three copies and their vote. Every house that's in one of its bottlenecks is ringed, and has a button in the panel.
- **Drag between two sites** to build a road or tear one up. Stone is scarce, and mountains cost the most. The surveyor will build the cheapest roads that the chosen province needs, and with care there's enough stone to give every province three.
- **Hunt a hidden scribe,** who smudges in secret. The court reasons from the copies that arrive, and you change roads to corner him, and then accuse a house.
- **With the keyboard,** Tab to the map for a cursor. The arrows move it from site to site, Enter clicks, and R starts a drag, which Enter finishes and Escape gives up.
- You can also lay an edict of your own, in eight glazes that include the smudge's purple. And you can change the pace, or found a new empire, which asks first if you've changed a road. The workshop keeps the tiles that you lay. Drag open land to pan, and zoom with the wheel, a pinch, or + and -. 0 shows the whole map.

## The rules
### Presses
One press does one thing, to what was pressed. A tap, click or drag that begins on the middle of a site or a diamond goes to that site, even where a province's name is beside it or overlaps it. Elsewhere a name chooses its province, and a finger can begin a pan or a pinch on it.

A double click or double tap on a button that closes a question or the workshop does just what a single one does. So for half a second, the map takes no press within 24 pixels of that one.

### The hint
The hint follows the mouse or the keyboard's cursor, whichever was used last. However the map has moved, it's about the site that's there now, or about none. When it names a house, the next click or Enter by the mouse or cursor that it follows does what it says. The wheel counts as the mouse, and a key counts as the cursor while that has the focus.

It has a strip of its own below the map, which it shares with the line about the cursor's keys, so neither covers anything. The strip has room for the empire's longest hint, and the map doesn't move when the words change.

### Purple in an edict
The workshop has eight glazes: ivory, gold, vermilion, jade, lapis, sky, soot and ink. Vermilion is in hand when it opens, and a bare tile can't be laid. **Ink** is the very purple that a smudge spills and that the forger's skull stands on. It goes on any number of tiles, like the others. The emperor's own edicts have none.

A tile is right or wrong only by what its edict had there. So purple that the edict has is true: it stains no province, spoils no rider, and counts toward no false tile, bare tile or bad copy. A forger, or a house that you or the fox have smudged, lays the same glazes on the same tiles whatever the edict. Where the edict has that glaze already, no harm is done, though the house still shows as faulty.

### High contrast
With forced colors, light or dark, each glaze and tile keeps its own color, and so does the line under each copy. The glaze in hand has a thick outline in the theme's color.

### Bottlenecks and their rings
For a province with one or two routes, a **bottleneck** is any set of that many houses such that every way to the province goes through one of them. A **bottleneck house** is a house in any such set. A province with three routes, or with none, has no bottleneck houses.

A house has the first of these rings that it's due, and no other.

| Ring | Houses |
|-|-|
| Bold: thick, bright red and rippling | the chosen province's nearest bottleneck |
| Middling: a dark red line | the chosen province's other bottleneck houses |
| Faint: red dashes | any other province's nearest bottleneck, and each pass that's a bottleneck house of any province |

The panel lists the nearest bottleneck and then the other houses, route by route and from the capital outward. Each is a button that does what a click on the house does. A long list makes the panel scroll. Rings and list follow a change of roads at once, even while paused. On a small map the rings have heavier lines, and a province's name may cover part of one.

### The hunt
**Starting.** "Hunt a hidden scribe" sends the fox away, cleans every house, and secretly smudges one for the whole hunt. It's drawn at random from the houses that are on some route, and on exactly the same routes as another house. If there's none such, any house on a route will do. With no routes, the button is disabled.

**The secret.** His house looks, reads and answers like any other, and his blot is drawn by a lot of its own. All riders look alike, and carry sealed scrolls. Copies that have arrived, flags, stains and fog show as ever.

**His blot always shows.** It's ink, like any smudge. But if the edict has ink on every tile of it, he spills soot on those tiles instead, so no edict lets a true copy through his house.

**Suspects.** At first, every house on a route is a suspect.
- An edict counts if it set out after the hunt began, once its last rider arrives, even if a later one overtook it. Older edicts, and those called back, count for nothing.
- Each copy is compared with the edict that it set out as, and speaks of the route that it really took, even if it's outvoted.
- A true copy clears every house on its route. A spoiled copy clears every house off its route. A cleared house stays cleared.

A suspect has a blue diamond with a question mark, which lies inside any ring and over any province's name. A house's hint says whether it's a suspect. The panel counts them, and at eight or fewer lists them alphabetically as buttons. When there are several, and each of today's routes has all of them or none, it says that these routes can't tell them apart, and suggests changing a road.

**Meanwhile** roads, the surveyor, rings, the workshop and the pace work as ever. Nobody can smudge, forge, clean or loose the fox. A click on a suspect, Enter on it, or any button for it accuses it, after asking. For a cleared house these do nothing, and its bottleneck button is disabled. Time goes on while you're asked, and if the house is cleared before you accept, nobody is accused and a notice says why.

**The end.** One accusation ends the hunt. He's caught if it's right, with fireworks, and escapes if it's wrong. "Give up" lets him escape, without asking. His house is cleaned, the scrolls are unsealed, and the fox stays away. The panel says what happened and names his house, and gold arrows point at it. The keyboard's cursor goes there, and so does a map that's zoomed in. The words and the arrows stay until you next spoil a house, loose the fox, or start a hunt or an empire.

**The score,** such as "Caught 2 of 3", counts the hunts that have ended. It outlasts the empire, but not a reload. "New empire" during a hunt asks first, and counts as an escape.

### Checked on every call
The search for routes isn't proved. Its answer goes through a check, which panics if it's wrong. What's proved is that any answer which passes keeps these rules, and that each province's plan always keeps them for the roads as they are now.
- **Routes are independent.** A province has at most three routes, and no two share a relay house. Each runs along the roads, from the capital to the seat.
- **A bottleneck is real.** If there are fewer than three routes, the nearest bottleneck has as many houses as there are routes, and every way to the province goes through one of them. So nobody could find more routes than the court has.
- **It's the nearest to the capital.** No house that comes before it on a route is part of another bottleneck of that size.

### Proved
These proofs are about the empire's rules. What's drawn and listed on the page, which change a click asks for, and how far each rider has got are only tested.

**Bottlenecks**
- **No bottleneck house is missing, and none is extra.** A province's nearest bottleneck and its other houses are exactly its bottleneck houses on today's roads, each once. The others are in the order of its routes, and from the capital outward.
- **Each house is due the ring in the table above.** So the bold and middling rings are for just the chosen province's bottleneck houses, and a pass that's in any province's bottleneck is due a ring, whichever is chosen.

**Copies and flags**
- **Each copy is the one that its own route made.** A faulty house changes just the tiles that it marks, a later one writes over an earlier, and a careful one changes nothing. A copy is never put down to a route that it didn't take.
- **Laying what the edict has already does no harm.** A smudge or a forger, other than the hidden scribe, lays the same glazes on any edict. If such houses lay only the edict's own glaze on a tile, it stays true.
- **A tile goes to the majority.** It gets the glaze that more than half of the copies have, and is left bare if there's none.
- **A flag is the vote on an edict that was sent to that province.** When it goes up, it has as many copies as the province has routes.
- **Copies are only changed by houses that were faulty together,** at some moment since their edict set out. A house that has had the same fault all that time is never skipped.
- **Three routes beat one faulty house.** A flag that came by three routes is exactly the edict that set out, whatever its glazes, if no two houses have been faulty at once since then. The fault may be moved about meanwhile, and the roads may change. An edict also survives any number of faulty houses, if two of its routes avoid them all.
- **Two routes can't be lied to by one house.** On the same terms, it can leave a tile of the flag bare, but can't pass off a false one.
- **Each province is judged by its flag.** It's cut off if it has no copies. Otherwise it's exact if it flies the edict that was sent, misled if any tile has a glaze that the edict didn't have there, and unsure if it only has gaps.
- **A flag is never replaced by an older one.** Time passing neither loses nor changes an edict. One that arrives is flown, with the copies that it carried, unless a later one already is.

**Roads and houses**
- **Riders are only on roads that are there.** Road works only call them back if a road of their edict's routes has gone, even behind them, or if their province now has more routes or fewer.
- **A house copies as it stands when the rider comes.** Cleaning one takes effect for every rider who hasn't passed it, and nothing changes what a house has already copied. A new smudge catches those riders too, unless their edict has passed a faulty house that has since been cleaned.
- **Only relay houses are faulty, and five at most.** Spoiling or cleaning one changes no route, and by itself no other house. Your click also sends the fox away, and her smudge with her, which is only tested.
- **No stone is made or lost.** It's all in the store or in the roads. Building or tearing up a road changes no other.

**The hunt**
- **The hidden house is always a suspect,** and he stays in it until the hunt ends. That holds for any edict, however purple. It rests on his blot having some ink, which is checked as a hunt starts.
- **A suspect is cleared just when a copy rules it out.** At first the suspects are the houses on the routes. When an edict arrives that set out during the hunt, just those go that its copies clear. Nothing else changes them.
- **During a hunt no house is marked as faulty, and every rider's scroll is sealed.** Starting or ending one changes no flag and no route. That nothing else gives him away is only tested.
- **He's the one faulty house.** He comes in the same moment that the others are cleaned, so he never counts as a second. While the hunt lasts, the rules for three routes and for two hold for every edict that set out during it, however many houses were faulty before.
- **The houses that he could hide in are those in the rules above.** That he's drawn from them, on today's routes, is only tested.
- **Nobody is accused until you've said yes,** and he's caught just if the accused house is the suspect that the panel then names. That this is really his house, and that the accused is the one you were asked about, are only tested.

### Only tested
- That the search always passes its check. Its count of routes, its nearest bottleneck and the other houses are compared with brute force on every network of four houses, and on random ones of seven.
- That the surveyor's roads give three routes, and are the cheapest. On small maps that's compared with trying every set of trails, and on real ones with a search for any rerouting that saves stone.
- Which tiles a smudge or a forger marks.
- When riders set out, with which edict, where they've got to, and the copy in each one's hand. So it's only tested that a flag catches up: after random games, each settles on a plain vote over today's routes and houses.
- That a new empire has its passes as bottlenecks, and enough stone to be finished.
- The fox, the mouse, fingers and the keyboard. A pinch on the map zooms, and neither smudges nor builds, even if it begins on a house or a province's name. A drag that's let go over the panel does nothing, the arrows reach every site, and a click on a house does what its hint says.
- That a press on a site's middle goes to the site, and one elsewhere on a name to its province, on small maps too. A finger tries every diamond of the first empire in four windows, and what's at each middle is worked out for 30 empires.
- That a second press on any button that closes a dialog changes nothing, whether the map or the panel is behind it.
- Which site the hint is about, after random moves of the mouse, the wheel, the keys and the window.
- That the hint is clear of the whole map and doesn't move it, in windows from 320 by 568 to 1920 by 1080.
- That the panel lists the bottleneck houses, that their buttons work, and that a long list covers no control.
- The hunt's secret. Two hunts whose copies agree have the same riders and flags, the same words on the page, and the same picture round the two houses, by day and night. One lot gives the same blot in any house.
- The hunt's controls, hints, list, advice and score, its marks, arrows and fireworks, and that the fox stays away. After random road works, the suspects are also compared with a model that looks at no copy.
- Purple on the page: that the eight glazes fit on a row, also at 390 by 800, that true purple colors no land and no robe, and the panel's counts for purple edicts.
- The colors in a high-contrast theme, which test/forced_colors.mjs has Chromium emulate.
- That the workshop keeps its tiles, and that a new empire asks before it replaces the player's roads.
- The picture and the page's words. Tests on a software GPU look for the land, roads, buildings, riders, flags, stains, fog, routes, rings, the fox, night and the fireworks. They tell the three kinds of ring apart, also in a window of 390 by 800. Nothing checks the mist or the foothills, and the page hasn't been tried on a real GPU or a real touch screen.

### Other rules and limits
- **Edicts take time.** A flag shows the last edict that arrived, so a new road or a cleaned house only mends it once fresh riders get there, which can take twenty seconds. Until then even a province that has just got its third route keeps a false flag, since a governor can only believe what has reached him. If the routes have changed meanwhile, the panel says so, and a copy whose route has gone is underlined in gray.
- **Moving one smudge about never counts as two.** Once a faulty house that a rider has passed is cleaned, that edict picks up no new fault, even if the house did it no harm. So for a few seconds, its riders can be seen to pass a freshly smudged house unharmed. Three routes beating one faulty house comes first.
- **Nothing is saved.** A reload starts afresh, and "Fill" in the workshop has no undo.
- **A finger on the panel isn't half of a pinch,** so another finger can still tap the map.
- A route can't go through another province's seat, and every road has a relay house on at least one end. Roads that cross don't join.

## The code
It's all in site/src.

| Where | What |
|-|-|
| rules/ | mosaics, the road network, routes, bottlenecks, copying and suspects, in whole numbers, with their proofs |
| land/ | the terrain, the sites, the first roads and the surveyor |
| court/ | the running empire: edicts, riders, road works, rings, the fox and the hunt. Its claims are on `Empire`, and annals.stet has the past that they speak of |
| paint/ | the shaders, starting from scene.stet. There are no images, since each shape is a formula |
| panel/ | the panel beside the map, and its wording |
| app.stet, game.stet, pointer.stet, keyboard.stet | the page, its state and its input |
| aim.stet, double_clicks.stet | what a point of the canvas is on, and which presses the map ignores |
| labels.stet, lots.stet | the names and marks that lie over the canvas, the hint, and a hunt's random draws |

Of Stet's own parts, the page uses the look, widgets/dialog, widgets/toasts and extra/gestures. It leaves extra/zoomable, which would scale a finished canvas where this one is painted afresh at each zoom, and would take the drags that build roads. It also leaves widgets/tooltips, since a house isn't an element; widgets/shortcuts, since its keys are those of extra/gestures and of one control, the cursor; and widgets/list_keys, since the sites aren't in a row or a column.
