# Reviews

## 2027-01-08, at 8a17c26

**No bug found.** Six cases at the end are for the owner to decide.

### What was tried

All of it was on the built page, in Chromium.

- **Your own search.** 1,200 random stacked sheets were entered one after another, and compared with
  a separate model in exact fractions. They had up to 12 reviewers and 300 applicants, many ties,
  shuffled lines, mixed capitals, repeated first lines, byte order marks, and commas or tabs. Every
  correction, score, place, mark, group and list agreed, and the proposed readings always gave a chain.
- **Odd text.** Scores at the edges, names in other scripts, markup in names, the same copy twice,
  and a 301st applicant.
- **Speed.** Twelve copies took 0.2 to 0.4 s to paste, even with every cell filled and long names.
- **The desk.** 700 random drags, Escapes, Undos, Resets and slider moves were compared with a model.
  The piles, all six estimates and the refusals agreed. Rounding once put a file on the shortlist
  that was 0.03 behind, which README.md allows. Also tried: the menu by keyboard, the same drag twice
  by touch, and putting each plan on the desk twice and undoing them all.
- **The essay.** The numbers that it quotes match its figures. The box is empty after a reload, and
  nothing is stored.

### For the owner to decide

Each follows the tickets or README.md, but could hurt a real committee. A `/` separates lines, and
→ is a tab.

1. **One person can take two interviews, under names that look the same.** With 2 interviews, enter
   `Name,Ash,Birch / Ann,4,4 / Jo Lee,5 / Jo Lee,,5`, with two spaces or a no-break space inside the
   second "Jo Lee". The ranking shows "Jo Lee" twice, both marked "Interview", and Ann loses hers.
   Nothing points out the pair. `Yıldız` and `YILDIZ` do the same, though they differ only in
   capitals, and `O'Neil` and `O’Neil` are two people as well. Should such names be joined, or
   warned of?
2. **A copy with tabs, under one with commas, loses its scores without a refusal.** With 1 interview,
   enter `Name,Ash,Birch / Ann,3,3 / Ben,4 / Cy,5 / Name→Ash→Birch / Ben→→5 / Cy→→1`. Cy gets the
   interview, where with commas throughout Ben does. The only sign is "Not read yet: Ben 5, Cy 1 and
   Name Ash Birch". Should a line with tabs be refused there?
3. **If reviewers are numbered, a first line can pass for an applicant.** With 1 interview, enter
   `Name,1,2 / Ann,50,70 / Ben,60 / Applicant,1,2 / Cy,,75`. "Applicant" is ranked last and counts as
   a shared file. The corrections fall from ±10.00 to ±5.25, the thin-chain warning goes, and the
   interview passes from Ben to Cy. The reverse happens if the first line is left out:
   `Ann,5,4 / Ben,3,2 / Cy,1,1` has reviewers "5" and "4", and no Ann. Should a number be refused as
   a reviewer's name?
4. **A namesake who hasn't been read disappears.** In `Name,Ash,Birch / Ann,3,4 / Ben,2,2 / Ann`, a
   second Ann is under neither "Not read yet" nor "On more than one line". The ticket asks for this,
   and before it the line was refused. Should a name that's twice in one copy be listed?
5. **A corrected copy can't be stacked under the old one.** `Name,Ash,Birch / Ann,3,4 / Ben,2,2 /
   Ann,5` is refused at line 4, with both scores. This is README.md's open question. Refusing seems
   right, since nobody reviews a file twice and the order of lines mustn't matter.
6. **"Copy the desk's scores" can't be taken back.** The page says that it replaces the box, as the
   ticket asks. But Ctrl+Z doesn't bring a typed sheet back either, and there's no other copy.

## 2027-01-08, at d29e1fb

A second review, of what the first left out. **One bug, in how the page looks.** No figure was
miscalculated. Three more cases are for the owner, and the first matters more than the bug.

### The bug

**In high contrast, the sliders are invisible.**

- **Input.** Open the page with forced colors, which a Windows contrast theme turns on. In Chromium,
  start with `--force-high-contrast`, or emulate `forced-colors: active` in the developer tools.
  Go to "One hard marker".
- **Right answer.** There's a slider to see for each reviewer. SPEC.md has the reader make a reviewer
  harsher, and the essay says "Slide Stone to the left".
- **What it did.** It shows "Stone fair" over an empty space, with no track and no thumb. The desk's
  sliders and the plans' are missing too, and a light theme is no better than a dark one. The arrow
  keys still work, if a reader tabs to the place. The bars under "Chance of an interview" also
  vanish, though their numbers stay. Windows itself wasn't tried.

### What was tried

All of it was on the built page, in Chromium.

- **Which plans are fair?** A separate model ran the page's 300 committees, with both deals, every
  taste and a desk that kept changing. All 462 results agreed, and so did each candidate's chance.
  Sixty bursts of changes, made while the table was being worked out, left nothing stale. Fresh
  committees gave averages up to 0.26 away, so the tenths shown are partly the luck of these 300.
- **The first four figures.** All 310 settings of leveling, 381 of harshness and all 90 guesses
  agreed with a model, and no mark left its axis. Ines's file went to each reviewer and back.
- **Interrupted drags.** A second finger, a canceled touch, a right click, losing focus, resizing,
  letting go outside the window, and moving the held file by its menu. None made a wrong change.
- **The box.** Real pastes with CR and CRLF, control characters, Hebrew names, a name of 50,000
  letters, and thousands of blank columns. Also editing a score, undo and redo, and Japanese input.
  With 20,000 blank lines the answer was right, but the paste took 3.5 s.
- **Addresses.** Served from a folder, with a query or a fragment, "Back at the desk", Back and
  Forward all keep the sheet. So did leaving the page and coming back. Opened straight from disk,
  with no web server, the essay doesn't load.
- **Looks.** Dark mode, a phone held either way, and high contrast.

### For the owner to decide

Each follows the tickets, and comes from pasting an ordinary spreadsheet. All have 1 interview.

7. **A column of averages counts as a reviewer, and fakes a chain.** SPEC.md's committee averages its
   scores, so its spreadsheet may well have one. `Name,Ash,Birch / Ann,80 / Ben,70 / Cy,,60 / Di,,40`
   rightly gets "No chain". Add the column, as `Name,Ash,Birch,Average / Ann,80,,80 / Ben,70,,70 /
   Cy,,60,60 / Di,,40,40`, and every file is "shared", every correction is +0.00 and Ann gets the
   interview, with no warning. That tells a chair that the reviewers are equally harsh, when the
   scores can't say. A real chain is spoiled too: `Name,Ash,Birch / Ann,80,60 / Ben,85 / Cy,,70`
   invites Cy, but with its averages it invites Ben, and the thin-chain warning goes. The only sign
   is "Average" among the reviewers. A column of ID numbers also makes a chain, and so do zeros for
   unread files. Should the words under the box say to leave these out, or should a column that
   equals each line's average be warned of?
8. **A line of averages counts as a shared file.** Add `Average,75,50` to the first sheet in case 7.
   "No chain" gives way to corrections of −12.50 and +12.50, and Cy gets the interview. That's
   leveling, which the essay warns against. Here the thin-chain warning does name "Average".
9. **A line break inside a name's cell can merge two people.** A spreadsheet copies such a cell in
   quotes, and the ticket says that there's no quoting. `Name→Ash→Birch / "Ann / Lee"→3 / "Jo /
   Lee"→→5 / Ben→4→4` makes one applicant, `Lee"`, of Ann's 3 and Jo's 5, who ties with Ben at the
   line. `"Ann` and `"Jo` are "Not read yet", and `Lee"` is "On more than one line". Should a name
   with an unmatched quote be refused?
