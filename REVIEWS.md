# Reviews

## 2027-01-08, at 24c3a2c

I found three bugs, in the tree's zoom and the Rename dialog, and none in who reigns or who is in line.

### What I tried

All of it was on the built page, in Chromium.

- **The rules:** 238 random houses with twins, cousins who marry, renunciations, seizures and namings, against a model that I wrote apart from the project's. Every year's two crowns, lines and tags agreed, as did the parting and how the chronicle says each reign begins and ends.
- **Files:** 30 odd ones, such as cut short, doubled, nested, with a byte order mark, with a bad `heir`, with markup in a name, and with the largest and smallest ids. Also a download opened again, and the copied chronicle.
- **Saving:** two tabs, a reload straight after a save, Back, a killed browser, full storage, an unreadable house, and replacing a house and undoing that.
- **The controls:** double clicks, the shortcuts with a dialog open, an heir who is typed but not picked, 40-letter names at 390 pixels, and houses of up to 2,000 people.

### Bugs, worst first

Two of them use this house, in which everyone has three sons for `G` generations:

    python3 - 6 > threes.json <<'END'
    import json, sys
    G = int(sys.argv[1])
    people = [dict(id=1, name="Person 1", sex="male", born=0, died=60)]
    for i in range(2, (3**G - 1) // 2 + 1):
        parent = people[(i + 1) // 3 - 1]
        born = parent["born"] + 25
        people.append(dict(id=i, name=f"Person {i}", sex="male", born=born, died=born + 60, parents=[parent["id"]]))
    print(json.dumps(dict(name="Threes", founding=dict(founder=1, year=20), people=people)))
    END

**1. A wide family's tree can't be read at any zoom.**

- *Input:* open that house with 6 generations (364 people) in a window of 390 by 800, or with 7 (1,093 people) at 1280 by 800.
- *Right answer:* she can zoom in until she can read the names. The tree is where the crown is shown, and README.md says that a house has no size limit, and only that a large one is slow.
- *What it did:* it opens at its closest zoom, with names in type of 3.7 and 3.1 pixels, on cards about 10 pixels high. "Zoom in" is disabled, and the wheel goes no closer. A less regular house, with consorts, had 3.9 pixels for 600 people at 390 wide, and 2.8 for 2,000 at 1280.

**2. "Rename…" saves over what another tab has done, with no warning.**

- *Input:* open the House of Gorm (TICKET.md's cases) in two tabs, and open "Rename…" in the first. In the second, rename the house "Ashby". Then press Save in the first, with nothing typed.
- *Right answer:* the save is refused as out of date, as a person's form is, or it changes nothing. README.md, as I found it, said of every change that a form which is out of date is refused.
- *What it did:* both tabs go back to "Gorm", and neither says anything. The second tab's Undo is disabled, though the first tab's brings "Ashby" back.
- *Likewise:* type "Gormlings" in the first tab's dialog, open "Sample: an empty throne" in the second, and press Save. The House of Thorne is now called "Gormlings".

**3. An opened house keeps the last house's zoom, if their founders have the same id and were crowned in the same year.** Two drafts of one house usually do, and the first person in any house that's begun on the page has the id 1.

- *Input:* at 1280 by 800, open the house above with 5 generations (121 people). Without touching the zoom, open a file with the House of Gorm, who also has the id 1 and is crowned in 20.
- *Right answer:* the new house is framed as it is after a reload, and as it is when the first house's founder is crowned in 21.
- *What it did:* part of Bo's coat of arms fills the tree, with no name or crown in sight, until she presses "Show all". The other way round, names are in type of 1.2 pixels, where a reload gives 12.8.

### For the owner to decide

These follow README.md, or it doesn't say. I saw each of them.

- **A naming that can never count is accepted without a word.** In "Sample: an empty throne", have Garrick name his consort Sunniva. His details say "Names Sunniva as heir", and the throne still falls empty at his death while she lives. Should the form or his details say why?
- **A named heir who is born after the namer's death gains nothing.** In the same sample, have Garrick (dies in 119) name Rowan, the younger of his twins (born in 120). Briar takes the throne, and Rowan never reigns.
- **"Dies in…" is offered for people who can't die then.** In the first sample in 430, Maren's is refused because Elspeth is born in 448, and Rosamund's, Osric's and Wystan's are refused too. To see what follows if an heir dies young, she first has to take away that heir's later children.
- **"Someone new" goes into whichever house is open when it's saved.** Fill it in with no parents, and open another house in a second tab. Save adds the person to that house, with no warning.
- **The warning about an heir who wasn't picked misleads when there's already one.** Ada names Cai. Type "Eve" without picking her, and the form says "save again to go without", but that keeps Cai. Typing "Cai" says "Nobody has that name yet."

## 2027-01-08, second review, at e881b77

I found three more bugs, all small. None loses work or changes who reigns. The code is as it was in the review above, so that review's bugs are still open.

### What I tried

All of it was on the released page, in Chromium, and in places where the first review didn't look. I didn't check the order of succession again.

- **Small screens:** emulated touch at 390 by 800, 320 by 640 and 800 by 360, with taps, a pan, the timeline and the form. Also dark mode.
- **The view:** following the crown through tall and wide trees, with and without someone selected, Tab through 45 cards of a zoomed tree, and edits that rearrange the tree.
- **The family roll:** sorting and searching with accents, blanks and years below zero, and opening a small house while on a later page of a large one.
- **The form and the keys:** Enter and Escape in the lists of parents and heirs, ten ways to write a year, double presses on "What if…", and the shortcuts with the focus in various places.
- **Files and storage:** other encodings, a picture, values of the wrong type, control characters in a name, 50,000 nested lists, and a browser that blocks storage.
- **Size:** playing a house of 1,000 years to its end, and the form, the roll and Pause with up to 1,500 people.
- **At random:** about 2,800 clicks, edits, undos and changes of house across two tabs. Nothing panicked, and after each one the tree, the line, the timeline, the chronicle and the saved house agreed.

### Bugs, worst first

**1. A file that isn't UTF-8 gets "Something went wrong."** A writer can make one by editing her download and saving it as "ANSI" or "Unicode".

- *Input:* choose this file in "Open a file…". It's the same with `UTF-16` in place of `CP1252`, and with a PNG.

      echo '{"name":"Ash","founding":{"founder":1,"year":20},"people":[{"id":1,"name":"Ève","sex":"female","born":0}]}' | iconv -f UTF-8 -t CP1252 > ash.json

- *Right answer:* it opens, or it's refused with a word about the file. One that's cut short gets "That file doesn't hold a house that this page can read."
- *What it did:* the dialog closes, and the page shows only its notice for an unhandled error, "Something went wrong." The console has `error: not_a_house`. The open house is unchanged, and the same text in UTF-8 opens.

**2. An edit can carry the crown out of sight, and the view doesn't follow.**

- *Input:* at 390 by 800, in the first sample, choose "Sons first" and press "Next succession". It's 431, and King Edmer is in the middle of the tree. Edit him, change "Born" from 404 to 408, and save.
- *Right answer:* his card and the crown stay in sight. README.md says that "the view follows the chosen custom's crown whenever it moves", and it does follow if he's born in 411, which crowns Corvin.
- *What it did:* his branch changes places with Rosamund's, and the crown goes off the right edge. Only his coat of arms is left in sight, even after his details are closed. Pressing his name above the tree brings him back.

**3. The chronicle hides the end of a reign's dates, if they have six digits and are below zero.**

- *Input:* at 1280 by 800, open this file and look at the chronicle.

      {"name":"Ash","founding":{"founder":1,"year":-100080},"people":[{"id":1,"name":"Ada","sex":"female","born":-100100,"died":-100050}]}

- *Right answer:* "-100080–-100050" can be read, since the page accepts those years.
- *What it did:* the dates run under the entry's dot, which covers the 5. Five digits below zero just fit, as do six above it.

### For the owner to decide

README.md doesn't rule these out. I saw each of them.

- **Typing a whole name and pressing Enter can pick someone else.** Gorm has the daughters Maeve (born 20) and Eve (22). Type "Eve" in his "Named heir" and press Enter, and Maeve is picked. A second Enter saves that. In the House of Gorm, "Da" in "Parents" likewise picks Ada and not Dag. Should an exact match come first?
- **The form's lists need a name's accents, and the roll doesn't.** With Éloi in the house, "Eloi" in "Named heir" gets "Nobody has that name yet.", while the roll's search finds him.
- **On a phone, dragging can't reach every year of a long house.** With a timeline from 20 to 1043, at 390 wide, each pixel is about three years: 476, 479, 482. No button steps by one year, and "What if…" only offers the year that's shown.
