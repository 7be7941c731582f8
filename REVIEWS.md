# Reviews

## 8 January 2027, at 79b7024

**Tried,** on the built page in Chromium: dragging the needle and the conditions, odd numbers, dates and
wording, Undo, reloads, two tabs, full storage, cut or foreign files, the print styles, 300 conditions, and
borrowing twice, from a license's own file and from a long list. I also compared 334 generated licenses
with a separate model that walks real dates. The stamp, the flagged clauses and 3,006 readings all agreed.
Pressing 1,298 remedies on those licenses showed no fault but the first below.

Each case starts from the sample. Press "Trim the hours", and set condition 9's place to the Terrace.

### Bugs, worst first

**1. "Merge the lines" changes the hours on and after an occasion, and "Trim the hours" can add some.**

Add "Regatta", 10 July alone, and give the Outdoor curfew no hours for it. Give the curfew a second usual
line, Sunday from 06:00 to 22:00. It's flagged for overlapping. Press "Merge the lines".

| The Terrace at 13:00 on | Before, and right | After |
|-|-|-|
| Sunday 11 July 2027, the day after the Regatta | shut | open |
| Sunday 10 July 2033, the Regatta | open | shut |

- **Right:** the same hours on every date. A merge only takes out an overlap, and she never asked for the
  Regatta to change the Sunday after it.
- **It did:** rewrote the curfew as "22:00 to 09:00 on Sunday to Friday, and from 22:00 to 22:00 on Saturday",
  said "No conflicts", and gave no warning that two dates had changed.
- **Trimming:** add "Christmas Day", 25 December alone, with no opening hours, and end Sunday's usual opening
  at 08:00. At 07:00 on Monday 26 December 2033 the premises are closed. Press "Trim the hours" on the flag
  for Bylaw 1, and they're open then. A trim should only take hours away.

**2. The date of issue goes, though the certificate reads as issued and the review says "No changes".**

Add Cameras from the stock, and issue the license. Delete Cameras, reload, and add it from the stock again.
Or issue it, press "Add a line of hours" under the opening hours, and leave the new line with no days.

- **Right:** it's dated. README.md says that the date shows while the terms are those that were issued, and
  that a spare line with no days is harmless.
- **It did:** printed every clause as before, with no date. The review said "No changes", and offered "Issue".
  Undo is gone after the reload, and issuing it again replaces the real date with today's.

**3. A reference in a list stops following if it comes to read "12 midnight".** This needs rare wording.

Write three more conditions, making twelve. Word condition 9 as "Despite conditions 2 and 4 midnight is the
last entry." Both numbers are linked. Move Last entry from 4 to 12, reload, and move it back to 4.

- **Right:** "conditions 2 and 4", by rules 2 and 4. She typed no time.
- **It did:** kept "conditions 2 and 12", which cites another condition, and said "No conflicts".

### For the owner to decide

I saw each of these, and none brings a flag or the stamp.

1. **Should an early line on all seven days be a conflict once its condition has hours for an occasion?**
   Close the Terrace from 00:00 to 15:00 every day, with no hours for the Regatta. The certificate says "it
   doesn't apply" on 10 July, but the Terrace is shut for that day's lunch, and open for the next day's.
2. **Should borrowing warn of a number that isn't linked?** Borrow "Subject to condition 2 as well as 4" with
   both of those conditions. It reads "condition 10 as well as 4", and the 4 is now one of this license's own.
3. **Should "condition 5" be flagged in an area's name, as it is in a title?** "Terrace (see condition 5)" is
   printed unchanged after the curfew has moved to 4.
4. **Should a hearing date be checked?** Typing 11/31/2026 over the sample's brings a notice, but leaves the
   half-typed 3 November 2027 on the certificate. It can then be issued, ten months before its hearing.
5. **Should an empty condition be issued?** Press "Write a condition" and type nothing. It's printed as a
   numbered blank.

These limits are known, and can still hurt:

- A move turns "In icy conditions 3 staff" into "4 staff", and leaves the 4 of "condition 2 as well as 4" behind.
- Proof of age still satisfies Bylaw 4 when it's reworded as "No proof of age is needed."
- A closure for Sunday from 00:00 to 11:45 shuts the Terrace on Monday morning.
- An area may sell alcohol until it shuts, if another stays open, as the sample's Terrace does.
- After a reload, a deleted condition that nothing cites and hours that were switched off can't be got back.
  The page can't fetch a save that it couldn't read, either.
- A duty that ends in "%" or a quotation mark runs on: "above 6% This applies to the Terrace."
