# Notes

## Rules that always hold

### Who may see and do what
- A **visitor** can only join, sign in or reset a password.
- A **buyer** reads the catalog and its notices, and keeps lists of their own, any of which they can delete. Anyone who confirms an email address may join as one.
- An **editor** is a buyer who also enters parts and publishes notices, singly or from a sheet. Nobody else changes the catalog or previews a sheet.
- An **admin** is an editor who also invites people, gives out roles and disables accounts. Nobody else sees email addresses.
- Nobody sees or changes another person's lists, not even an editor or an admin, and nothing that they're shown or refused depends on those.

### The catalog
- Replacements run one way and never loop, even when sheets and single notices are published at once.
- A notice's replacements stand in for the old part all together, and aren't a choice. Each is a whole quantity for one old part.
- A part is only replaced, discontinued or brought back by a notice, and its latest notice is the one that counts.
- A notice is never changed or removed, and is in the name of the editor who published it. It's only corrected by a newer one, which may say that the part is current again.
- Every part that a notice names is in the catalog, so only the others can be deleted.
- No editor's notice or edit overwrites another's that they haven't seen.

### A maker's sheet
- A sheet does exactly what its preview showed, or nothing at all. A preview saves nothing.
- A sheet with a problem can't be published. Otherwise its parts and notices take effect at one moment, as ordinary ones, and its notices are numbered in the order of their first rows.
- Nothing is saved if, since the preview, the sheet has gained a problem, or a part that it names has been entered, changed or given a notice. That goes for a change that was undone, and for a part that only its passed-over rows name. Nothing else in the catalog stops it.
- Loops are judged on the catalog as the whole sheet would leave it, whatever the order of its rows.
- A sheet never changes the details of a part that's there, and never brings a part back.

### Pasting
- Pasted text saves nothing if any of it can't be read, or is doubtful by the rules below or in README.md.

### The order
- A buyer is only told to order current parts.
- Nothing on a list is lost on the way. Whatever can't be ordered is shown with the reason, and the rest is still ordered, even among one part's replacements.
- Quantities of the same part are combined before they're rounded up to whole packs.
- The packs always cover what's needed, and the surplus is always less than one pack.

### News
- A *change* is a part's new description or pack size, its deletion, or the entry of a part under a number whose deletion was recorded. A number's first entry isn't one, nor is saving the same details.
- A notice or a change that came after a list was made is unread until its own card is on show when the owner presses "Mark as read". That makes no difference, now or later, to any other news, including what's folded away.
- Unread news only shows while the list leads to its part, and a notice only while it's that part's latest.
- A buyer can read all of a list's news on its page, unless it's too large to open, as README.md describes.
- Folding or unfolding the news saves nothing, and never changes the order.

## Other rules that a user would notice

### Parts and notices
- A part number has up to 40 ASCII letters, digits, spaces or `- . / _ + #`, and can't be changed once it's entered. Its case and spare spaces are ignored, but its punctuation isn't.
- If a number has `.` or `..` alone after a slash, its page's address has `~` for each slash, as in /parts/A~./notice.
- A pack has up to 100,000 pieces. A part that's brought back keeps its pack size, even the 1 that a sheet gave it.
- A notice needs a reason, and takes effect at once. Its replacements may have been replaced themselves.
- An import adds all of its new parts or none, and never changes a part that's there.
- A search or a part field also finds a part whose whole number differs from what's typed only in case, spaces and punctuation, and the field suggests it first. A search of over 4,096 bytes is refused.

### A maker's sheet
- All of an old part's rows make one notice. Its reasons have to agree, apart from blank ones, and so do its descriptions, even if the part is in the catalog or is passed over. With no reason it takes the one that's typed for the sheet.
- An old part that isn't in the catalog needs its description. Each new part has to be in the catalog, or be one of the sheet's old parts.
- An old part is passed over if the notice in force has the same replacements and quantities, in any order, or both discontinue it. It then needs no reason.
- Rows that can't be read are reported first, alone. An old part that has a problem in its own rows is only listed among the problems. Of several loops that share a part, one is shown at a time.
- A part to enter is warned of up to three of the catalog's numbers that differ only in punctuation, and those with a warning are listed first.
- A preview goes once its sheet or reason is edited.

### Pasting
- A quantity has to be digits alone, so "1,500" is never guessed at.
- A row is a problem if it may hide another row or its cells may have moved: it has more cells than the headings, or a quoted cell with a separator in it either runs over several lines or leaves the row short. So are headings that run over several lines and are wider than every row of one line.
- A first row that has a known heading and no number is taken for headings, and any that it lacks are asked for.
- The heading of a column that's read has no digits, and can't be there twice. Nor can two headings for a quantity, which are the same for a list and a sheet. Of the plain headings for a part, Part number comes first, then Part No., PN and Part.
- Files are read one at a time, and the person is asked before one replaces what's in the box.

### Lists and their orders
- Each account can keep 100 lists of 1,000 lines each. A line's quantity is in pieces and not packs, from 1 to 1,000,000.
- A list may have the same number on several lines, and numbers that aren't in the catalog. One that differs from the catalog's only in punctuation is left out until the buyer accepts the correction.
- The limit on a list's steps also counts those of a line that's set aside as too large, and counts a step again for each length of chain that leads to it. A part's own lookup has the same limit.
- "My lists" works out its counts oldest list first, as far as the bounds in README.md. Later lists say to open them for what's missing.
- The downloaded order is for a spreadsheet, so a number such as `00123` has a `'` in front.

### News
- A list leads to each number that a line names, and to all that replace it, even if the line is left out. Removing a line and adding it again changes nothing that's read or unread.
- Changes are shown and counted together with the notices, newest first, and among one sheet's notices the highest number is the newest. A change's card has the number, what it was and became, the editor and the date. The number links to its part, if that's in the catalog.
- Every list opens folded to its newest three cards, and if it has more, a button such as "Show all 60" unfolds it and then reads "Show fewer". It stays unfolded until the buyer folds it, reloads or leaves that list, even on its other tab or when more news comes. The heading and "My lists" give the full count.
- "Mark as read" isn't an edit of the list. It doesn't alter when that was last changed, or stop an older screen from deleting it.

### Calls
- One person can have 16 calls under way at once. Their page waits and tries any others again.
