# Reviews
Bugs 1, 2, 4 and 5 have since been fixed. The owner has accepted 3, 6 and 7 as limits, and has settled the questions. README.md and NOTES.md say what holds today.

## 2027-01-09, at d64c886
I read the code, and ran the built server with its page in Chromium.

These worked: folding across the two tabs, between two lists, through a crash and with 5,000 cards; a double click or a held key on "Mark as read"; a visitor, another buyer and an admin at someone's list; Back after signing out; 30 races of a sheet and two notices to make a loop; a call repeated after a crash; an order of 5,000 rows; and printing. Another buyer's saves didn't make an open page refresh. I also tried some 50 odd pasted texts and 25 odd part numbers.

### Bugs
**1. A pasted `1,500pcs` is saved as 1, with no warning.** Load the sample, and save this as a new list:

    Part,Qty,Note
    WSH-M8,1,500pcs

- Right: the row is a problem, as `1,500` and `1,500 pcs` are. README.md says that a row that could mean two things is refused, and this isn't one of the two exceptions in NOTES.md.
- Seen: the order needs 1 piece, in 1 pack, where 1,500 take 8. "My lists" has nothing left out. `FLT-10,2,000ea` gives 2. In an import of parts, `RIV-4,Rivet,1,000pcs` under Part,Description,Pack size,Note enters a pack size of 1, which is then wrong for every buyer.

**2. "Mark as read" can clear a change that the buyer was never shown.** OLD, NEW and OTHER are in packs of 10, and OLD is replaced by 1 of NEW.
1. A buyer saves a list with 12 of OLD.
2. An editor changes NEW's pack size to 500, and then by mistake replaces OLD by OTHER.
3. The buyer opens the list, sees just that notice, and presses "Mark as read".
4. The editor corrects it, so that OLD is replaced by NEW again.

- Right: the list has the last notice, and "NEW has a new pack size". It does if step 3 is left out. NOTES.md says that it always holds that "Mark as read" clears only what was shown, and that a list tells of a change until its owner has marked that change as read.
- Seen: it has only the notice. The order has a surplus of 488, and the buyer is never told of the new pack size.
- Folded news goes the same way. Save a list of A to E, and change their five pack sizes in that order. Remove A's line, press "Mark as read" on the cards for E, D and C, and add A again. B's change is still news, and A's has gone unseen.
- A lesser rule in NOTES.md ("made or last marked as read before it") and src/model.tests both allow this, against the rules above. That line, and the one before it on notices, also don't allow for the older news that stays unread after a folded "Mark as read".

**3. A list with very much news can't be opened, though it's well under the limit on steps.** Save a list of 1,000 parts. Then publish 18 sheets of 5,000 rows, each with a typed reason of 500 letters, so that each line has a chain of 90 steps. That names 180,000 parts, of the 600,000 allowed.
- Right: the list opens, with three cards. README.md says that a list at the limit fits in memory, and NOTES.md that a buyer can read all of its news. A list with the same lines that's saved afterward does open.
- Seen: "My lists" says "Ready to order" and "90,000 new notices". The list's page says only "Something went wrong", and its call gets a 507 for memory. So its lines and "Mark as read" are out of reach too.
- It took 40,000 notices with reasons of 500 Japanese characters, and 225,000 with reasons of 60 letters. Few buyers would get that far.

**4. A part whose number has `.` or `..` alone after a slash has no link, and can't be given a notice by the form.** Enter the part `A/.`, which NOTES.md allows.
- Right: it works as any other part does, or is refused when it's entered.
- Seen: its link in an order leads nowhere, as do those of `A/..` and `A/./B`. "New notice" and then "Continue" says "Something went wrong". Its page opens if `/parts/A%2F.` is typed, but "Write a notice" there does nothing. `A/.5`, `A//B` and `3/4-NPT #2` have working links.

### For the owner to decide
- **Should the rows that are knowingly misread be refused?** `WSH-M8,1,500.00` under Part,Qty,Note orders 1 piece, and `WSH-M8,Washer, 8,5` under Part,Description,Qty,Note orders 8. A list of bare numbers such as `BRG 204` is read as 204 of BRG. README.md or NOTES.md names all three, and the first two end in a wrong order with no warning.
- **Should a SKU column win over a Part column?** With both, the SKU is read, and nothing says so, though the page asks for the heading Part. A buyer's own stock codes are then left out as not in the catalog. An import of parts has no preview, so `PMP-1` with the SKU `99812` is entered as 99812, and such parts can only be deleted one at a time.
- **Is the downloaded order for a spreadsheet, or for a purchasing system?** The numbers `00123`, `3-4` and `6204.10` are written with a `'` in front, which protects them in a spreadsheet but is another number to a program. `MAR12` has none, and Stet's guide says that a spreadsheet reads it as a date. I had no spreadsheet to try.
- **Should "Your list, step by step" have a lower limit, or pages?** With 1,000 lines it froze the page for 2.5 s at 10 steps each, 11 s at 50, and 71 s at the limit of 300.
- **Should bringing a part back ask for its pack size?** A sheet enters an old part in packs of 1. If a notice later makes it current, buyers are told to order 12 packs of 1 for 12 pieces, though nobody gave that size.

## 2027-01-09, a second review, at 4a06939
The code hasn't changed, so the bugs above are still open, and the numbers here go on from theirs. I read the code, and ran the built server with its page in Chromium, looking where the first review didn't.

These worked:
- **Accounts:** joining, inviting, and using a reset link twice; two accounts in one browser; a demotion or a disabling while a page is open; and 60 races of two admins to demote each other.
- **Two people at once:** changing or removing a line, deleting a list, editing a part and writing a notice, each while another tab changed the same thing; 21 open tabs following one notice; and 16 of one buyer's costliest calls at once, which didn't hold up anyone else.
- **Saved data:** killing the server during a sheet of 5,000 rows, which left all of it or none; a second server on the same folder, and a log cut short, which were both refused; and an open order, which said that it was out of date while the server was down, and then caught up.
- **Input and output:** a dozen odd files, quantities typed in an English and a German browser, odd searches and addresses, formulas in the download, an order of 20,000 rows, and numbers of 40 characters on a phone and in a printed PDF.

### Bugs
**5. A pasted price of `$1,200` becomes a quantity of 200, with no warning.** Load the sample, and save this as a new list:

    Part,Price,Qty,Note
    SEAL-20-M,$1,200,5

- Right: the row is a problem, as it is without the `$`. README.md says that a row that could mean two things is refused, and this isn't one of the two exceptions in NOTES.md.
- Seen: the order needs 200 pieces, in 100 packs, where the buyer's 5 take 3. "My lists" says "Ready to order". `£1,200` and `EUR 1,200` do the same, and the price `12,50` orders 50.
- In an import of parts, `RIV-4,Rivet,$1,200,50` under Part,Description,Price,Pack size,Note enters a pack size of 200. In a maker's sheet, `FLT-10,WSH-M8,$1,200,5` under Old part,New part,Price,Qty,Reason previews 200 of WSH-M8, with the reason "5" and no problem.
- This is close to bug 1, but here the quantity is written plainly, and the comma is in another column.

**6. A list with no news at all can be too large to open, though it's well under the limit on steps.** Enter 1,000 parts. Publish 36 sheets of 5,000 rows, each with a typed reason of 500 letters, so that a separate chain of 180 steps ends in each part. Only then save a list of the chains' first parts. Its steps name 360,000 parts, of the 600,000 allowed.
- Right: it opens, or else shows its lines and says to split it. README.md says that "a list at the limit fits in memory if it has little news", and puts the failure to open down to news alone.
- Seen: "My lists" says "Ready to order". The list's page says only "Something went wrong", and its call gets a 507. Chains of 160 steps open.
- With reasons of 500 Japanese characters, chains of 80 steps fail and those of 60 open. With reasons of 60 letters, the list opens even at the limit. Few buyers would get that far, but a cure for bug 3 that only shortens the news would leave this.

**7. A part that very many notices name has no page, and can't be given a notice by the form.** Enter the part W. Publish 15 sheets that each replace 5,000 other parts by W, with a typed reason of 500 Japanese characters.
- Right: W's page opens. No limit on a part's notices is given, and the page only shows those old parts' numbers and descriptions.
- Seen: its page, and "New notice" followed by "Continue", say "Something went wrong", and the call gets a 507. So "Edit" is out of reach too. A sheet can still replace W.
- It took 170,000 notices with reasons of 500 letters, and 300,000 with reasons of 60 didn't do it. Few catalogs would get that far.

### For the owner to decide
- **Should a heading that may mean something else be refused, or shown with what was read?** This widens the question above about SKU. Each of these was pasted from a spreadsheet, and had no warning:
  - Under Part, Description, Pack $, Pack qty, a price of 12 for 500 pieces is entered as a pack size of 12, since the `$` is ignored.
  - Under Part, Pcs, Order qty, the Pcs column is ordered. Under Part, Pcs, Qty, NOTES.md has the rows refused.
  - Under Number, Item, Qty, the row numbers 1, 2 and so on are taken for the parts.
- **Should the catalog have a limit on its size?** It has none. Searching still took under 0.3 s with 1,000,000 parts, but from 800,000 the call that sorts them by description got a 507.
