# Notes

## Rules that always hold

### Who may see and do what
- A **visitor** can only join, sign in or reset a password.
- A **buyer** reads the catalog and its notices, and keeps lists of their own. Anyone who confirms an email address may join as one, and the limits are for each account.
- An **editor** is a buyer who also enters parts and publishes notices, singly or from a sheet. Nobody else changes the catalog or previews a sheet.
- An **admin** is an editor who also invites people, gives out roles and disables accounts. Nobody else sees email addresses.
- Nobody sees or changes another person's lists, not even an editor or an admin.
- Nothing that an editor is shown or refused depends on anyone else's lists.
- A buyer can delete any list of theirs.

### The catalog
- Replacements run one way and never loop, even when sheets and single notices are published at once.
- A notice's replacements stand in for the old part all together, and aren't a choice. Each is a whole quantity for one old part.
- A part is only replaced, discontinued or brought back by a notice, and its latest notice is the one that counts.
- A notice is never changed or removed, and is in the name of the editor who published it. It's only corrected by a newer one, which may say that the part is current again.
- Every part that a notice names is in the catalog.
- No editor's notice or edit overwrites another's that they haven't seen.

### A maker's sheet
- A sheet does exactly what its preview showed, or nothing at all. A preview saves nothing.
- A sheet with a problem can't be published. Otherwise its parts and notices take effect at one moment, as ordinary ones, and its notices are numbered in the order of their first rows.
- Nothing is saved if, since the preview, a part that the sheet names has been entered, changed or given a notice, or the sheet has gained a problem. Nothing else in the catalog stops it.
- Loops are judged on the catalog as the whole sheet would leave it, whatever the order of its rows.
- A sheet never changes the details of a part that's there, and never brings a part back.

### News
- A *change* is a part's new description or pack size, its deletion, or the entry of a part under a number that was once deleted. A number's first entry isn't one, nor is saving the same details.
- A notice or a change that came after a list was made is unread until its own card is on show when the owner presses "Mark as read". It only shows while the list leads to its part, and a notice only while it's that part's latest.
- "Mark as read" makes no difference, now or later, to any news but the cards on show. While the news is folded, those are just the newest three.
- A buyer can read all of a list's news on its page, unless it's too large to open, as README.md describes.
- Folding or unfolding the news saves nothing, and never changes the order.

### Pasting
- Pasted text saves nothing if any of it can't be read, or is doubtful by the rules in README.md.

### The order
- A buyer is only told to order current parts.
- Nothing on a list is lost on the way. Whatever can't be ordered is shown, with the reason.
- Quantities of the same part are combined before they're rounded up to whole packs.
- The packs always cover what's needed, and the surplus is always less than one pack.

## Other rules that a user would notice
- Case and spare spaces in a part number are ignored, but punctuation isn't. A list's number that differs from the catalog's only in punctuation is left out until the buyer accepts the correction.
- A part number has up to 40 ASCII letters, digits, spaces or `- . / _ + #`, and can't be changed once it's entered.
- If a number has `.` or `..` alone after a slash, its page's address has `~` for each slash, as in /parts/A~./notice.
- A list's quantities are pieces and not packs, from 1 to 1,000,000. A pack has up to 100,000 pieces.
- A notice needs a reason, and takes effect at once. It names up to 20 replacements, with up to 1,000 of each, and they may have been replaced themselves.
- If only some of a part's replacements can be ordered, those are, and the rest are shown as left out.
- A line is left out, and the buyer is told, if one of its steps would give over a billion pieces of a part, and no other line is. A step takes all of a part's pieces, by whichever chain they came.
- A list may have numbers that aren't in the catalog, and the same number on several lines.
- A buyer can keep 100 lists of 1,000 lines each.
- The limit on a list's steps also counts those of a line that's left out as too large, and counts a step again for each length of chain that leads to it. A part's own lookup has the same limit.
- "My lists" works out orders, oldest list first, until it has followed as many steps as 10 lists at the limit have, and counts news until the lists have led to 2,000,000 parts in all. Later lists say to open them for what's missing.
- A pasted quantity has to be digits alone, so "1,500" is never guessed at. So under the headings Part,Qty,Note, the row `A,1,500` is a problem, and `A,1, 500` is 1 of A with a note.
- A pasted row is a problem if it may hide another row or its cells may have moved: it has more cells than the headings, or a quoted cell with a separator in it either runs over several lines or leaves the row short. So are headings that run over several lines and are wider than every row of one line.
- Files are read one at a time, and the person is asked before one replaces what's in the box.
- A needed column's heading has no digits, and can't be there twice. Nor can two headings for a quantity, such as Qty and Pieces. Of the plain headings for a part, Part number comes first, then Part No., PN and Part.
- A first row that has a known heading and no number is taken for headings, and any that it lacks are asked for.
- A list leads to each number that a line names, and to all that replace it, even if the line is left out. Removing a line and adding it again changes nothing that's read or unread.
- What an earlier release cleared from a list stays cleared, even if its card was never on show.
- Each change is shown among the new notices, newest first, with the number, what it was and became, the editor and the date. The number links to its part, if that's in the catalog. "My lists" counts them with the notices.
- A list with more than three pieces of news shows the newest three, over a button such as "Show all 60", which then reads "Show fewer". That goes for a list with too many steps too. Among one sheet's notices, the highest number is the newest. The heading and "My lists" give the full count.
- A list always opens folded. Once it's unfolded, it stays so until the buyer folds it, reloads or leaves that list, even on its other tab, or when more news comes after "Mark as read".
- A number that was deleted before changes were first recorded counts as never entered.
- An import adds all of its new ones or none, and never changes a part that's there.
- All of an old part's rows in a sheet make one notice. Its reasons have to agree, apart from blank ones, and so do its descriptions, even if the part is in the catalog. With no reason it takes the one that's typed for the sheet.
- A sheet enters each old part that isn't in the catalog, in packs of 1, and needs its description. Each new part has to be in the catalog, or be one of the sheet's old parts.
- An old part is passed over if the notice in force has the same replacements and quantities, in any order, or both discontinue it. It then needs no reason, though two that disagree are still a problem.
- A sheet's rows that can't be read are reported first, alone. An old part that has a problem in its own rows is only listed among the problems. Of several loops that share a part, one is shown at a time.
- A part to enter is warned of up to three of the catalog's numbers that differ only in punctuation, and those with a warning are listed first. A preview goes once its sheet or reason is edited.
- A part that was changed and changed back, or entered and deleted, since a sheet's preview still stops that sheet. So does one that only its passed-over rows name.
- A sheet's Description or Reason heading can't be there twice, and its Qty may go by any heading that a list's quantity may.
- One person can have 16 calls under way at once. Their page waits and tries any others again.
- A search or a part field also finds a part whose whole number differs from what's typed only in case, spaces and punctuation, and the field suggests it first.
- A search of over 4,096 bytes is refused.
- The downloaded order is for a spreadsheet, so a number such as `00123` has a `'` in front.
- A part that's brought back keeps its pack size until an editor changes it, even the 1 that a sheet gave it.
- A part can only be deleted while no notice names it.
