# Reviews

## 2027-01-09, of b80b321

### What was tried

The built page in Chromium, with real clicks and keys: the jar size's edges and odd entries, double clicks, odd names, the zoomed chart, a phone's width and a printed PDF. Files that were cut short, doubled, nested or edited. Two tabs, full storage, unreadable records and a killed browser. 60 solvents with 30 colors, where a trial takes about 2 s to record. Every answer to the guide's first two to five proposals, on eleven shelves.

No fault was found in the amounts, the plan or the files.

### Bugs, worst first

**1. A tab that once couldn't save stops hearing the others, and proposes a blend that moved paint.**

- **Input.** Open a painting with Isooctane, Acetone and Ethanol, and the untested colors Jug and Sky, in tabs A and B.
  1. Fill the site's storage, and record Untouched, Unchanged on Jug in A. It rightly warns that it couldn't save.
  2. Free the storage.
  3. In B, record Lifted, Color on swab for Sky's first proposal, 4 Isooctane : 1 Acetone. That's saved.
  4. In A, choose Sky. Then record another trial on Jug.
- **Right answer.** A doesn't propose that blend on Sky. SPEC.md says that a blend that moved paint is never proposed again there, and README.md that two tabs share the records. If A can't catch up, it has to say that trials are missing.
- **What it did.** 45 s later, A has Sky as "Untested", and says "Trial 1: try this blend", 4 Isooctane : 1 Acetone, "Moves paint 5%". Its only warning is that its own changes weren't saved. Its next trial isn't saved either, though there's room, so the two tabs now hold different trials of one painting. The same happens in a page test, with `set_storage_full`.

**2. A late yes to deleting a painting erases a trial that was recorded after the question.**

- **Input.** In tab A, choose Delete… on a painting with one trial, and leave the question open. In tab B, record a second trial on it. In A, click Delete it.
- **Right answer.** Nothing is erased, and A says so. README.md says that of a yes where one tab "changes an area's trials while the other asks about erasing them", and Remove area does behave so.
- **What it did.** The painting and both trials were erased, and both tabs went to the practice painting without a word.

**3. A late save of Rename painting overwrites another tab's title.**

- **Input.** In tab A, choose Rename… on "Harbor", and type "Harbour". In tab B, rename it "Harbor, inv. 1887". In A, click Save painting.
- **Right answer.** Nothing is saved, and A says so. README.md says that of a form where another tab has changed what it's editing.
- **What it did.** The title became "Harbour" in both tabs, without a word.

**4. The strongest solvent on the shelf is called a start "from the mild side".**

- **Input.** A shelf of Acetone, Ethanol and Water (fd 18, fp 28, fh 54), and an untested color. Ethyl acetate, Ethanol and Water does the same.
- **Right answer.** A true reason for the proposal. README.md and the page's help say that milder means a higher fd, and nothing here has a lower fd than neat Water.
- **What it did.** It proposed neat Water as "A cautious start, from the mild side." After Lifted, Unchanged, it called 5 Ethanol : 4 Water "10 points milder".

### For the owner to decide

Each of these is as README.md describes, and each was seen.

- **A jar has no warning for a color that a milder blend damaged, if that's over 4 points away.** Cloth lost color to 4 Isooctane : 1 Acetone (fd 89.4). Jug's stronger jar of 3 Isooctane : 1 Ethanol (fd 84) doesn't say to keep it off Cloth, which is only listed as not cleared.
- **A used solvent's values can be changed with no question,** though the form notes that its trials will follow. Changing Acetone from 47, 18, 35 to 47, 32, 21 turned a "too close" stop into a recommendation.
- **A yes to renaming Ethanol as Methanol** makes the guide recommend 3 Isooctane : 1 Methanol, which no swab touched.
- **Names that differ only in their inner spaces look the same.** "Sky left" can be added again with two spaces, and she then can't tell by name which one is cleared.
- **A file with a damaging trial cut from it opens,** and that blend is proposed again with no warning.
- **One bad word in the saved text hides every painting.** The page saves that text to a file, but refuses the file even once it's mended.
- **Two tabs that record at the same instant lose one trial,** with no warning. It happened in 8 of 8 scripted tries, though a person could hardly do it.
- **A first trial can be over the 30% limit.** With Acetone alone it's 45%, with a warning.
- **A jar can be left nearly half empty,** where the ticket asked for rounded shares. 9 : 1 in 19 ml is 9 ml and 1 ml. That keeps the tested blend, and the plan says so.
