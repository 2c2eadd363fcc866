# Reviews

## 2027-01-09, of b80b321

### What was tried

The built page in Chromium, with real clicks and keys: the jar size's edges and odd entries, double clicks, odd names, the zoomed chart, a phone's width and a printed PDF. Files that were cut short, doubled, nested or edited. Two tabs, full storage, unreadable records and a killed browser. 60 solvents with 30 colors, where a trial takes about 2 s to record. Every answer to the guide's first two to five proposals, on eleven shelves.

No fault was found in the amounts, the plan or the files.

### Bugs, worst first

**1. A tab that once couldn't save stops hearing the others, and proposes a blend that moved paint.**

- **Input.** Open a painting with Isooctane, Acetone and Ethanol, and the untested colors Jug and Sky, in tabs A and B.
  1. Fill the site's storage, and record Untouched, Unchanged on Jug in A. It rightly warns that it couldn't save.
  2. Free the storage.
  3. In B, record Lifted, Color on swab for Sky's first proposal, 4 Isooctane : 1 Acetone. That's saved.
  4. In A, choose Sky. Then record another trial on Jug.
- **Right answer.** A doesn't propose that blend on Sky. SPEC.md says that a blend that moved paint is never proposed again there, and README.md that two tabs share the records. If A can't catch up, it has to say that trials are missing.
- **What it did.** 45 s later, A has Sky as "Untested", and says "Trial 1: try this blend", 4 Isooctane : 1 Acetone, "Moves paint 5%". Its only warning is that its own changes weren't saved. Its next trial isn't saved either, though there's room, so the two tabs now hold different trials of one painting. The same happens in a page test, with `set_storage_full`.

**2. A late yes to deleting a painting erases a trial that was recorded after the question.**

- **Input.** In tab A, choose Delete… on a painting with one trial, and leave the question open. In tab B, record a second trial on it. In A, click Delete it.
- **Right answer.** Nothing is erased, and A says so. README.md says that of a yes where one tab "changes an area's trials while the other asks about erasing them", and Remove area does behave so.
- **What it did.** The painting and both trials were erased, and both tabs went to the practice painting without a word.

**3. A late save of Rename painting overwrites another tab's title.**

- **Input.** In tab A, choose Rename… on "Harbor", and type "Harbour". In tab B, rename it "Harbor, inv. 1887". In A, click Save painting.
- **Right answer.** Nothing is saved, and A says so. README.md says that of a form where another tab has changed what it's editing.
- **What it did.** The title became "Harbour" in both tabs, without a word.

**4. The strongest solvent on the shelf is called a start "from the mild side".**

- **Input.** A shelf of Acetone, Ethanol and Water (fd 18, fp 28, fh 54), and an untested color. Ethyl acetate, Ethanol and Water does the same.
- **Right answer.** A true reason for the proposal. README.md and the page's help say that milder means a higher fd, and nothing here has a lower fd than neat Water.
- **What it did.** It proposed neat Water as "A cautious start, from the mild side." After Lifted, Unchanged, it called 5 Ethanol : 4 Water "10 points milder".

### For the owner to decide

Each of these is as README.md describes, and each was seen.

- **A jar has no warning for a color that a milder blend damaged, if that's over 4 points away.** Cloth lost color to 4 Isooctane : 1 Acetone (fd 89.4). Jug's stronger jar of 3 Isooctane : 1 Ethanol (fd 84) doesn't say to keep it off Cloth, which is only listed as not cleared.
- **A used solvent's values can be changed with no question,** though the form notes that its trials will follow. Changing Acetone from 47, 18, 35 to 47, 32, 21 turned a "too close" stop into a recommendation.
- **A yes to renaming Ethanol as Methanol** makes the guide recommend 3 Isooctane : 1 Methanol, which no swab touched.
- **Names that differ only in their inner spaces look the same.** "Sky left" can be added again with two spaces, and she then can't tell by name which one is cleared.
- **A file with a damaging trial cut from it opens,** and that blend is proposed again with no warning.
- **One bad word in the saved text hides every painting.** The page saves that text to a file, but refuses the file even once it's mended.
- **Two tabs that record at the same instant lose one trial,** with no warning. It happened in 8 of 8 scripted tries, though a person could hardly do it.
- **A first trial can be over the 30% limit.** With Acetone alone it's 45%, with a warning.
- **A jar can be left nearly half empty,** where the ticket asked for rounded shares. 9 : 1 in 19 ml is 9 ml and 1 ml. That keeps the tested blend, and the plan says so.

## 2027-01-09, second review, of ad3ee66

The code hasn't changed since the review above, and its bugs weren't tried again.

### What was tried

The built page in Chromium. Changing other colors and the shelf while an offer is on the card. Solvents that run out after a success or a stop. Double clicks, drags and taps on the chart, and its readout at four widths. Right-to-left names. Decimal commas and odd numbers in the solvent form, in English and German. The whole practice painting. The Back button, a frozen tab and blocked storage. Striking from a sorted log, paging a long shelf, and files with huge ids or a byte-order mark. Printing in dark mode, with long recipes and with 60 trials. About 3,600 random clicks in two tabs, with no panic.

### Bugs, worst first

The shelf is Isooctane, Acetone and Ethanol. A bare ratio is Isooctane : Ethanol, and the paint is Unchanged unless it says otherwise. "Jug" has 5 : 1 Untouched, 4 : 1 Softened and 3 : 1 Lifted. Each bug takes only one tab.

**1. An offer that she has taken loses its "Keep it off" warnings when another color's advice changes.**

- **Input.** Beside Jug, Cloth has 5 : 2 Lifted and Swelled, Wall has 4 : 1 Lifted, and Sky is untested.
  1. On Sky, click "Try 3 Isooctane : 1 Ethanol first". The card rightly says to keep it off Cloth.
  2. On Wall, settle for 4 : 1. Or instead, on Jug, test 3 : 1 again and record Lifted, Color on swab.
  3. Choose Sky.
- **Right answer.** The warning about Cloth is still there, and in the second case there's one about Jug too. README.md says that an offer "stays on the card with its warnings once you've taken it, until you change the parts".
- **What it did.** Both times, the card still had 3 : 1 ready to swab, with no warning at all. In the second case, that very blend had just taken color off Jug.

**2. Zooming the chart by a double click or a double tap replaces the blend that she's testing.**

- **Input.** Beside Jug, Sky is untested. In a window of 390 by 800 with touch, take the offer of 3 : 1 on Sky. Scroll down to the chart, and double-tap near its middle to zoom in. Then answer Lifted, Unchanged for the swab of 3 : 1, and record it.
- **Right answer.** The chart zooms, and the trial is of 3 : 1. The card says that a click picks a blend, but this is the chart's own gesture for zooming, and dragging it leaves the blend alone. README.md says that her blend stays until she records it or goes back to the advice, and SPEC.md that only a tested blend is recommended.
- **What it did.** It zoomed, and also changed her blend to 1 Acetone : 1 Ethanol, with the parts scrolled out of sight. It logged the success for that blend (fd 41.5, where hers was 84), and offered "Settle for 1 Acetone : 1 Ethanol". A double click with a mouse changes the blend too, and clears any answers that she had chosen, though on a wide screen the new parts are in sight.

**3. With solvents named in Hebrew or Arabic, a recipe's parts are drawn beside the wrong solvents.**

- **Input.** Name Isooctane "איזואוקטן" and Ethanol "אתנול", give Jug its trials, and open the Report. "إيزوأوكتان" and "إيثانول" do the same.
- **Right answer.** The 3 stands beside Isooctane's name, and the 1 beside Ethanol's. The form takes those names, and she mixes from this line.
- **What it did.** From left to right on the screen, the jar's heading is "A jar of 3 [Ethanol] 1 : [Isooctane]". So it reads as 3 parts of Ethanol to 1 of Isooctane, which is fd 52 and untested, where 84 was meant. The "Use …" verdict and the logs are drawn the same way.

**4. When a solvent runs out, a stop can become "The mildest blend that worked", with no word of the milder one that did.**

- **Input.** On one color, record 1 Isooctane : 1 Acetone Lifted, 3 : 2 Lifted, and 4 : 3 Lifted and Swelled. Answer Untouched to the next three proposals. It says "Stop: the regions lie too close", and that the mildest blend that worked is 3 : 2. Then mark Ethanol as run out.
- **Right answer.** The rules allow the new recommendation, but it has to mention 3 : 2. README.md says that the explanations agree with the log, "and name a milder success that you can no longer mix".
- **What it did.** The card calls 1 Isooctane : 1 Acetone "The mildest blend that worked", the Report says to use it, and the plan gives it a jar. None of their explanations mentions 3 : 2, the Ethanol or the stop.

### For the owner to decide

Each of these was seen, and README.md doesn't rule it out.

- **A proposal or her own blend never warns of another color.** After 4 Isooctane : 1 Acetone took color off Jug, it was proposed on Sky as "A cautious start", with no warning. Only offers and jars say to keep a blend off a color, though any swab can cross a border.
- **While it searches again, the guide doesn't say that restocking would do.** With Ethanol run out, Jug's card asks for a stronger swab and says "There's no blend to recommend yet". Neither that nor the Report's verdict mentions that 3 : 1 worked.
- **A reloaded tab opens where another tab was left.** Tab A was on Sky, and tab B then opened another painting. After a reload, A showed that painting's Robe, with the same "Trial 1" and the same blend. If a phone reloads the tab while a swab dries, her answer could clear the wrong color.
