# Reviews

## 8 January 2027, at 79b7024

**Tried,** on the built page in Chromium: dragging the needle and the conditions, odd numbers, dates and
wording, Undo, reloads, two tabs, full storage, cut or foreign files, the print styles, 300 conditions, and
borrowing twice, from a license's own file and from a long list. I also compared 334 generated licenses
with a separate model that walks real dates. The stamp, the flagged clauses and 3,006 readings all agreed.
Pressing 1,298 remedies on those licenses showed no fault but the first below.

Each case starts from the sample. Press "Trim the hours", and set condition 9's place to the Terrace.

### Bugs, worst first

**1. "Merge the lines" changes the hours on and after an occasion, and "Trim the hours" can add some.**

Add "Regatta", 10 July alone, and give the Outdoor curfew no hours for it. Give the curfew a second usual
line, Sunday from 06:00 to 22:00. It's flagged for overlapping. Press "Merge the lines".

| The Terrace at 13:00 on | Before, and right | After |
|-|-|-|
| Sunday 11 July 2027, the day after the Regatta | shut | open |
| Sunday 10 July 2033, the Regatta | open | shut |

- **Right:** the same hours on every date. A merge only takes out an overlap, and she never asked for the
  Regatta to change the Sunday after it.
- **It did:** rewrote the curfew as "22:00 to 09:00 on Sunday to Friday, and from 22:00 to 22:00 on Saturday",
  said "No conflicts", and gave no warning that two dates had changed.
- **Trimming:** add "Christmas Day", 25 December alone, with no opening hours, and end Sunday's usual opening
  at 08:00. At 07:00 on Monday 26 December 2033 the premises are closed. Press "Trim the hours" on the flag
  for Bylaw 1, and they're open then. A trim should only take hours away.

**2. The date of issue goes, though the certificate reads as issued and the review says "No changes".**

Add Cameras from the stock, and issue the license. Delete Cameras, reload, and add it from the stock again.
Or issue it, press "Add a line of hours" under the opening hours, and leave the new line with no days.

- **Right:** it's dated. README.md says that the date shows while the terms are those that were issued, and
  that a spare line with no days is harmless.
- **It did:** printed every clause as before, with no date. The review said "No changes", and offered "Issue".
  Undo is gone after the reload, and issuing it again replaces the real date with today's.

**3. A reference in a list stops following if it comes to read "12 midnight".** This needs rare wording.

Write three more conditions, making twelve. Word condition 9 as "Despite conditions 2 and 4 midnight is the
last entry." Both numbers are linked. Move Last entry from 4 to 12, reload, and move it back to 4.

- **Right:** "conditions 2 and 4", by rules 2 and 4. She typed no time.
- **It did:** kept "conditions 2 and 12", which cites another condition, and said "No conflicts".

### For the owner to decide

I saw each of these, and none brings a flag or the stamp.

1. **Should an early line on all seven days be a conflict once its condition has hours for an occasion?**
   Close the Terrace from 00:00 to 15:00 every day, with no hours for the Regatta. The certificate says "it
   doesn't apply" on 10 July, but the Terrace is shut for that day's lunch, and open for the next day's.
2. **Should borrowing warn of a number that isn't linked?** Borrow "Subject to condition 2 as well as 4" with
   both of those conditions. It reads "condition 10 as well as 4", and the 4 is now one of this license's own.
3. **Should "condition 5" be flagged in an area's name, as it is in a title?** "Terrace (see condition 5)" is
   printed unchanged after the curfew has moved to 4.
4. **Should a hearing date be checked?** Typing 11/31/2026 over the sample's brings a notice, but leaves the
   half-typed 3 November 2027 on the certificate. It can then be issued, ten months before its hearing.
5. **Should an empty condition be issued?** Press "Write a condition" and type nothing. It's printed as a
   numbered blank.

These limits are known, and can still hurt:

- A move turns "In icy conditions 3 staff" into "4 staff", and leaves the 4 of "condition 2 as well as 4" behind.
- Proof of age still satisfies Bylaw 4 when it's reworded as "No proof of age is needed."
- A closure for Sunday from 00:00 to 11:45 shuts the Terrace on Monday morning.
- An area may sell alcohol until it shuts, if another stays open, as the sample's Terrace does.
- After a reload, a deleted condition that nothing cites and hours that were switched off can't be got back.
  The page can't fetch a save that it couldn't read, either.
- A duty that ends in "%" or a quotation mark runs on: "above 6% This applies to the Terrace."

## 8 January 2027, a second look, at ea4854d

The code hasn't changed since the review above, so its findings stand and aren't repeated.

**Tried,** on the built page in Chromium: printing to a PDF of up to seven pages, dark mode, typing and
reordering by keyboard, `@` beside accents and emoji, Japanese input, both kinds of Undo in a field, the
review of a move, far time zones, odd file names, blocked storage, 100 occasions and a wording of 33,000
characters. The slowest edit took under half a second. These found nothing:

- 13,500 random presses and edits in 75 runs. After each run, Undo went all the way back, and Redo and a
  reload gave the same certificate.
- On 40 generated licenses with occasions, 334 presses of "Show on the strip" under Activities, and 588 of
  "Next change" and "Previous change", which I compared with stepping by quarter hours.

Each case starts from the sample. Press "Trim the hours", and set condition 9's place to the Terrace.

### Bugs, worst first

**1. Undo can't bring back a wording that was finished, left, and later typed over.**

Press "Write a condition", and word it "The yard gate shall be kept locked." Go to the Areas tab and come
back, changing nothing. Select the whole wording and type "x" by mistake. Press the Undo button.

- **Right:** the sentence comes back. The slip was a separate visit to the field, and README.md doesn't list
  this among what can't be recovered.
- **It did:** emptied the wording, taking the writing and the slip as one step. Redo gave "x". Ctrl+Z in the
  field does bring the sentence back if it's tried first, but not after the button. Then it's lost for good.

**2. A title or an area's name that ends in a full stop is printed with two.** This only spoils the look.

Give condition 9 the title "Glasses, bottles etc.", and rename the Terrace "Terrace on Quay St."

- **Right:** one full stop after each, as a duty's wording gets when it ends that way.
- **It did:** printed "Glasses, bottles etc.. No drinks shall be left on the parapet. This applies to the
  Terrace on Quay St..", and issued it.

### For the owner to decide

I saw each of these, and none brings a flag or the stamp.

1. **Should a reference reach across a line break?** Word a condition on three lines: "Each extinguisher shall
   be:", "1. kept in good condition" and "2. checked monthly". The 2 is linked to Door staff. Move that to 5, and
   the certificate reads "5. checked monthly". It's the known limit of "icy conditions", in likelier wording.
2. **Should the certificate's other labels follow, or be flagged?** Write "Activity P2 shall pass through a
   limiter", meaning the live music, and delete P1. The wording is unchanged, and P2 is now the recorded music.
3. **Should a trim keep the dates that its flag spares?** Add "Summer", 1 June to 31 August, opening from 11:00
   to 01:00, or to 02:00 on Friday and Saturday. End the recorded music at 00:30. It's flagged for Monday to
   Thursday, "except from 1 June to 31 August", but "Trim the hours" ends it at 23:30 on those dates too.
4. **Should Undo take back an issue without asking?** Issue the license, press Undo once, and change anything.
   Today's issue can't be got back, though it may have been signed, and the review compares with March 2025's.
5. **Should every printed page name its license?** Only the first page of each sheet does. With enough
   conditions, the page that's signed and dated has no venue or license number.
