# Three Roads to Every Province

An emperor's edict is a small mosaic. Riders carry it out to ten provinces, and every relay house on the way recopies it. The court sends each province up to three copies, by routes that share no house, and the governor flies whatever wins a vote on each tile. A province that believes a false tile is stained purple, and one whose flag only has gaps is lost in fog. Three of them lie behind a single mountain pass.

    stet run     # serves it at http://127.0.0.1:8080, for a browser that has WebGPU
    stet prove   # proves the claims
    stet test    # runs the tests, of which the page's take a few minutes

- **Click a house** to smudge its copies or to hire a forger, in up to five houses at once. Until you do, a fox goes about smudging one house after another.
- **Click a province** to see its routes, its last three copies and their vote. Red rings mark every bottleneck, and the chosen province's are bold.
- **Drag between two sites** to build a road or tear one up. Stone is scarce, and mountains cost the most. The surveyor will build the cheapest roads that the chosen province needs, and with care there's enough stone to give every province three.
- You can also lay an edict of your own, change the pace, and found a new empire. Drag open land to pan, and zoom with the wheel, a pinch, or + and -.

## The rules
### Proved
- **Routes are independent.** A province has at most three routes, and no two share a relay house. Each runs along roads that were there when it was planned, from the capital to the seat.
- **A bottleneck is real.** If there are fewer than three routes, the bottleneck has as many houses as there are routes, and every way to the province goes through one of them. So nobody could find more routes than the court has.
- **A tile goes to the majority.** It gets the glaze that more than half of the copies have, and is left bare if there's none.
- **Three routes beat one faulty house.** The province rebuilds the exact edict, whichever house it is and whichever tiles it spoils. That holds for any number of faulty houses, if two of the routes avoid them all.
- **Two routes can't be lied to by one house.** It can leave a tile bare, but can't pass off a false one.
- **Stone is conserved** between the store and the roads, and no more than five houses are ever faulty.

The first two are **checked on every call**. The search for routes isn't proved. Its answer goes through a check, which panics if it's wrong, and what's proved is that any answer which passes keeps those rules.

### Only tested
- That the search always passes its check. It's compared with brute force on every network of four houses, and on random ones of seven.
- That a faulty house does spoil the copies that pass through it.
- That the running empire feeds the proved rules properly: routes are planned again after each change of roads, riders keep to the roads, and a flag is never replaced by an older one.
- That a new empire has its passes as bottlenecks, and enough stone to be finished.
- The picture and the page's words. Tests on a software GPU look for the land, roads, buildings, riders, flags, stains, routes, rings, the fox, night and the fireworks. Nothing checks the mist or the foothills, and the page hasn't been tried on a real GPU.

### Where the brief was silent
- **Edicts take time.** A flag shows the last edict that arrived, so a new road or a cleaned house only mends it once fresh riders get there.
- **Each edict meets the faults of one moment.** A new smudge catches the riders who are already out, unless the change would alter a copy that they've had made. So moving one smudge about never counts as two.
- A route can't go through another province's seat, and every road has a relay house on at least one end. Roads that cross don't join.
- If several sets of houses would do as a bottleneck, the one nearest the capital is shown.

## The code
It's all in site/src.

| Where | What |
|-|-|
| rules/ | mosaics, the road network, routes and copying, in whole numbers, with most of the proofs |
| land/ | the terrain, the sites, the first roads and the surveyor |
| court/ | the running empire: edicts, riders, road works and the fox |
| paint/ | the shaders, starting from scene.stet. There are no images, since each shape is a formula |
| panel/ | the panel beside the map, and its wording |
| app.stet, game.stet, pointer.stet | the page, its state and its input |

Of Stet's own parts, the page uses the look, widgets/dialog and extra/gestures. It leaves extra/zoomable, which would scale a finished canvas where this one is painted afresh at each zoom, and would take the drags that build roads. It leaves widgets/tooltips, since a house isn't an element, and widgets/shortcuts, since the only keys are those of extra/gestures.
