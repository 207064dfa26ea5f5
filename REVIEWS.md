# Reviews

## 2027-01-08, at 8a17c26

**No bug found.** Six cases at the end are for the owner to decide.

### What was tried

All of it was on the built page, in Chromium.

- **Your own search.** 1,200 random stacked sheets were entered one after another, and compared with
  a separate model in exact fractions. They had up to 12 reviewers and 300 applicants, many ties,
  shuffled lines, mixed capitals, repeated first lines, byte order marks, and commas or tabs. Every
  correction, score, place, mark, group and list agreed, and the proposed readings always gave a chain.
- **Odd text.** Scores at the edges, names in other scripts, markup in names, the same copy twice,
  and a 301st applicant.
- **Speed.** Twelve copies took 0.2 to 0.4 s to paste, even with every cell filled and long names.
- **The desk.** 700 random drags, Escapes, Undos, Resets and slider moves were compared with a model.
  The piles, all six estimates and the refusals agreed. Rounding once put a file on the shortlist
  that was 0.03 behind, which README.md allows. Also tried: the menu by keyboard, the same drag twice
  by touch, and putting each plan on the desk twice and undoing them all.
- **The essay.** The numbers that it quotes match its figures. The box is empty after a reload, and
  nothing is stored.

### For the owner to decide

Each follows the tickets or README.md, but could hurt a real committee. A `/` separates lines, and
→ is a tab.

1. **One person can take two interviews, under names that look the same.** With 2 interviews, enter
   `Name,Ash,Birch / Ann,4,4 / Jo Lee,5 / Jo Lee,,5`, with two spaces or a no-break space inside the
   second "Jo Lee". The ranking shows "Jo Lee" twice, both marked "Interview", and Ann loses hers.
   Nothing points out the pair. `Yıldız` and `YILDIZ` do the same, though they differ only in
   capitals, and `O'Neil` and `O’Neil` are two people as well. Should such names be joined, or
   warned of?
2. **A copy with tabs, under one with commas, loses its scores without a refusal.** With 1 interview,
   enter `Name,Ash,Birch / Ann,3,3 / Ben,4 / Cy,5 / Name→Ash→Birch / Ben→→5 / Cy→→1`. Cy gets the
   interview, where with commas throughout Ben does. The only sign is "Not read yet: Ben 5, Cy 1 and
   Name Ash Birch". Should a line with tabs be refused there?
3. **If reviewers are numbered, a first line can pass for an applicant.** With 1 interview, enter
   `Name,1,2 / Ann,50,70 / Ben,60 / Applicant,1,2 / Cy,,75`. "Applicant" is ranked last and counts as
   a shared file. The corrections fall from ±10.00 to ±5.25, the thin-chain warning goes, and the
   interview passes from Ben to Cy. The reverse happens if the first line is left out:
   `Ann,5,4 / Ben,3,2 / Cy,1,1` has reviewers "5" and "4", and no Ann. Should a number be refused as
   a reviewer's name?
4. **A namesake who hasn't been read disappears.** In `Name,Ash,Birch / Ann,3,4 / Ben,2,2 / Ann`, a
   second Ann is under neither "Not read yet" nor "On more than one line". The ticket asks for this,
   and before it the line was refused. Should a name that's twice in one copy be listed?
5. **A corrected copy can't be stacked under the old one.** `Name,Ash,Birch / Ann,3,4 / Ben,2,2 /
   Ann,5` is refused at line 4, with both scores. This is README.md's open question. Refusing seems
   right, since nobody reviews a file twice and the order of lines mustn't matter.
6. **"Copy the desk's scores" can't be taken back.** The page says that it replaces the box, as the
   ticket asks. But Ctrl+Z doesn't bring a typed sheet back either, and there's no other copy.
