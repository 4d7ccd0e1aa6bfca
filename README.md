# Replacement Parts Catalog

A web app, written in Stet, that turns a buyer's old parts list into current parts and whole packs, and explains each substitution.

- **Buyers** paste in a list or read it from a CSV file. They get the packs to order, the surplus, what can't be ordered and each step that led there, to read, print or download. A list follows the catalog, and says which new notices have affected it, and which of its parts have been edited, deleted or entered again. It shows the newest three pieces of that news until the buyer asks for all of it, and "Mark as read" clears just those on show.
- **Editors** enter or import parts, and publish notices that replace a part, discontinue it or bring it back. They can also import a maker's whole sheet of replacements.
- **Admins** also invite people and give out roles. Any admin can demote or disable any other.

NOTES.md has the rules.

## A maker's sheet
"Import notices", on the Notices screen, takes a sheet that's pasted or read from a file:

    Old part,Description,New part,Qty,Reason
    KIT-1,Pump kit,BRG-204,2,No longer packed
    BRG-204,Open bearing,BRG-6204,1,
    SW-3,Mercury switch,,0,Banned
    kit-1,,ORG-20,3,

If BRG-6204 and ORG-20 are in the catalog, this enters the three old parts and makes three notices. KIT-1 is replaced by 2 of BRG-204 and 3 of ORG-20, BRG-204 by 1 of BRG-6204, and SW-3 by nothing. BRG-204 takes the reason that the editor types for the whole sheet.

Old part, New part and Qty are needed, in any order. Description and Reason may be left out, and other columns are ignored. The editor reads a preview first, and the sheet then does just that or nothing. A part that's already as the sheet says is passed over, so a growing sheet can be imported again.

## Pasting
These rules are the same for a list, an import of parts and a maker's sheet. If the text has a problem, none of it is saved.

**Headings.** SKU, Number, Pcs, Pieces and Pack are vague, and are only read if no column but a description would be ignored. Otherwise that column needs a plain heading, such as Part, Qty or Pack size. If it has none, the message says which heading to write.
- So Part is read beside SKU, and Pack size beside Pack. But Qty beside Pcs or Pieces is refused.
- A heading with a currency sign, such as `Pack $`, is never read.
- A description is a column that's headed Description or Name. A column with no heading counts as ignored, unless it's empty.

**Commas.** Where commas separate the cells, an unquoted comma between two digits may be inside one number, unless it ends a part number or a description. If the row could then be read with another whole quantity or pack size, alone or before a unit, it's a problem. So `A,$1,200,5` and `A,12,50,5` are problems under Part,Price,Qty,Note, and so is `A,1,500pcs` under Part,Qty,Note.
- Only the columns that are read count as part numbers, so a SKU beside Part doesn't. The other reading has to leave a cell for each column that's needed. Its quantity is digits, perhaps with commas before groups of three, and may be over the limit. Whatever follows is taken for a unit, unless it's a currency sign or more of a number, as in `12.50` or `3/4`.
- This refuses some good rows, such as `A,10,250` under Part,Qty,Price. What looks just like thousands is also refused between quoted cells or after a description, and where it would move another cell that's read. Put a space after the comma, or paste the cells from a spreadsheet, which avoids all these doubts.
- These are read as written: `A,1,500.00` under Part,Qty,Note is 1 of A, and `A,Washer, 8,5` under Part,Description,Qty,Note is 8 of A. The rule only looks at the quantity, so `5,$1,200,A` under Qty,Price,Part,Note is 5 of the part 200.

**Spaces.** A space only sets off a quantity, as in `BRG-204 4`, if no row of the text has a comma, tab, semicolon or bar. Otherwise such a row is a problem, so a list can't mix the two ways. A list of just `BRG 204` is read as 204 of BRG.

## Limits
- A list's steps may name 600,000 parts in all. A step names the old part and each replacement, so that's 300,000 steps of one part for another. Over that, the list's page has its lines and its news but no order, and says to split it. Any list can be deleted from "My lists".
- An import of parts takes up to 5,000 parts and 2 MB, counting about 45 bytes for each part besides its text. With long descriptions in a script such as Japanese, 2 MB comes first. Then nothing is added, and the editor is told to split the sheet. 2,000 parts always fit.
- A maker's sheet has up to 5,000 rows besides its headings, and 2 MB, counting about 100 bytes for each row besides its text. A file can have 2 MB too. Over any of those, the editor is told to split it. An old part has up to 20 replacements, with up to 1,000 of each. A description has up to 120 characters, and a reason 500.

There's no other limit on steps, and none on the catalog, but very large ones are slow or fail. These sizes are known to, and smaller ones may too.
- "Your list, step by step" is slow to draw. With 1,000 lines it froze the page for 2.5 s at 10 steps each, 11 s at 50, and 71 s at 300.
- A list runs out of memory, and doesn't open, with 90,000 new notices whose reasons have 500 letters. It takes 40,000 with 500 Japanese characters, or 225,000 with 60 letters.
- So does a list with no news and 180,000 different steps whose reasons have 500 letters, or 80,000 with 500 Japanese characters.
- A part's page and its notice form run out of memory once it's named by 170,000 notices whose reasons have 500 letters, or 75,000 with 500 Japanese characters.
- Sorting the catalog by description runs out of memory from 800,000 parts.

## Starting it
It needs Node 22.15 or later.

    ADMIN_EMAIL=you@example.com ADMIN_PASSWORD=choose-one stet run --watch

Open http://127.0.0.1:8081 and sign in. While the catalog is empty, its screen offers the admin a sample. Then try a list such as `KIT-P200, 3` and `BRG-204, 4`. Anyone else can join as a buyer, with a code that's mailed to them, and `stet run` prints that mail. The server also starts with no settings, but then it has no admin, and so no editors.

    stet prove            # proves the claims
    stet test --scripts   # runs the tests, and the built server with a large catalog, long chains, long sheets and large requests
    stet accept           # records the saved types, after they change
    stet release          # writes the server, with the page in it, to out/

The server is in src/. Start with state.stet, which has the data and its rules, then access.stet, loops.stet, tracing.stet, ordering.stet, explaining.stet and news.stet. A maker's sheet is in planning.stet and importing.stet. The page is in site/src/, and share/ has the limits that both use.

## What's proved
The proofs take the word of Stet's libraries for what the store does, and of sign-in for who is calling. They're about the server, and cover the calls that end with a reply or a refusal. Only tests look for a call that crashes, hangs or runs out of time or memory.

**For everything that's saved,** even by code that's added later:
- A new catalog has no loop of replacements, and no change makes one. That changes take effect one at a time is the store's job, and is tested with editors who publish notices and sheets at once.
- Only an editor or an admin changes a part or publishes a notice. A notice is in its own editor's name, and is never changed or removed.
- Editing a part, deleting it or entering it again is recorded, with what it was and became, the editor and the time. A record is never altered or removed.
- Only its owner makes, changes or deletes a list.

**For publishing a notice:**
- It never overrules a notice that the editor hasn't seen.
- An editor's good notice isn't refused, and a loop is only reported if a replacement really leads back to the part. That it also passes the checks on every change, below, is only tested.

**For a maker's sheet,** once its rows have been read:
- Only an editor or an admin gets a preview. In it, an old part has at most one notice, which has just the replacements and quantities of that part's rows, and names the notice that it overrules. Unless there's a problem, every old part has a notice or is passed over. Which are passed over is only tested.
- A sheet is only published if a fresh preview would have no problem, and would match the one that the editor saw. It then enters just that preview's parts, in packs of 1, and publishes just its notices, in its order and at one moment. No other part changes.
- It never changes the details of a part that's there, or brings one back.
- Previews are matched by a hash of what they would do and of the parts that the sheet names. That the hash differs just when it should is only tested, and so is that a good sheet isn't refused.

**For the order that the server sends,** for a list or for one part, unless it has too many steps to show. src/right_order.stet has the exact words.
- Each retired part that a line reaches has one step. It takes all of that part's pieces, gives what the catalog says, names the part's latest notice, and comes after every step that leads to it.
- Only current parts are ordered, each once, for what all the lines need together. The packs cover that need, and the surplus is the difference, which is less than one pack.
- Every other part that a chain ends in is listed as left out, with its quantity.
- Where each quantity is said to come from is right, and adds up to it.
- A line is set aside just when one of its steps would give over a billion pieces of a part. It then has no steps, and adds nothing to the order.

**For a buyer's lists:**
- An owner is never denied access to their list, and any order that they get is for the lines that are saved. But a very large list can run out of memory, and then doesn't open, as "Limits" above says.
- A list's news is just what's unread about the parts that its lines name or lead to: each part's latest notice, and all its changes. A change has the details that were recorded. What a notice's card says is only tested, and so is that news starts out unread on just the older lists.
- "Mark as read" saves as read just the notices and changes that it's told were on show. It makes no difference to any other news, whatever the catalog and the list's lines later become. That the page reports just what it showed, and that editing a list leaves what's read alone, is only tested.
- "My lists" has each of their lists, and any count that it gives is the one that they'd find on opening it.
- "My lists" only skips a list's counts when the older lists are very large. It may skip them all once those lead to 2,000,000 parts. It may skip the order's counts once there are ten or more older lists, and their steps name 6,000,000 parts in all. Counting the parts that one list's steps name is only tested.

**For privacy,** in src/privacy.stet:
- No reply or refusal about lists, parts, notices or a person's own profile depends on anyone else's lists, or on whether they have any. That holds for editors and admins too, and after any of the caller's own changes.
- Changing a list copies nothing into the catalog or people's names.
- Those two cover the calls that the file lists, and a test fails if a new one isn't there. They leave out the other calls for accounts and people, loading the sample, how long a reply takes, and when an open page is told to refresh. A new list's id is taken as given, and comes from the clock and random digits.
- In the whole server, only one function can look inside a saved list, and it has to be given the owner's id. This alone doesn't prove that the owner is the one who's asking.

## What's checked on every change
A part's status is what its latest notice says, every part that a notice names is in the catalog, and only an admin sets someone else's name. A change that breaks one of these isn't saved.

## What's only tested
- That the calls which the privacy proof leaves out give away nothing when a list is made, changed or deleted, and that no reply gives away an email address. These tests find each call by themselves.
- That an order is only withheld over the limit on steps, that three shapes of list at the limit open, each with under 500 different steps, and that "My lists" comes in time and fits in memory, so that any list can be deleted.
- That a buyer's edits save what they asked for, that a notice saves what its editor wrote, and that nothing else is recorded as a change. src/model.tests compares those, the order and the news with a plain model on drawn changes.
- Which of a sheet's rows are problems, which reason and description each old part takes, that its notices are in the order of their first rows, and which changes since its preview stop it. src/sheet_model.tests compares drawn sheets with a plain model, and test/long_sheets.py times the longest.
- How a part number's case and spaces are tidied, which the claims take as given, and the suggestions for a mistyped one.
- The descriptions, reasons, names and dates beside the figures.
- That each pasted row becomes its own line or a problem, and that none is lost. That's tried on drawn sheets with extra columns, quotes, separators, prices and units, and against plain models of the rules for headings and commas. "Pasting" above has the rows that are known to be misread.
- That the largest request for lists, parts or notices is answered or refused promptly, and that one person can only keep a few calls open.
- Importing parts, searching, other stale screens, lost replies and restarts.
- Everything on the page, including its totals, folding the news, the map and the CSV file.

## Stet's parts
The page uses the starter's look, data_table, combobox, dialog, menus, tabs, toasts, uploads and icons. It leaves out these, which might fit:
- tree_view, since chains of replacements can meet again, and a tree would repeat all that follows.
- zoomable, since the map is only drawn for up to 30 steps, and reads best at its own size.
- data_table's grid for a list's lines, since each line has its steps under it.
- tabs for a sheet's preview, since a warning mustn't be out of sight when the editor publishes.
- diff_view for a notice that overrules another, since it compares lines of text, and a notice is a few parts and quantities.

## Putting it online
Stet's pages are experimental, and `stet doc KNOWN.pages` lists their known bugs.

For a hosting service, run `stet release --verify --target x86_64-linux-gnu` and then `stet deploy docker`, which adds a Dockerfile and out/backup. Ship everything in out/, and give it these settings. `stet doc DEPLOY BACKUPS` has the rest.
- HOST=0.0.0.0 serves other machines, and PORT is 8080 by default. HOSTS lists the names that people call it by, separated by commas, such as notes.example.com or a router's nas.lan or nas.fritz.box. The server refuses any other, apart from an address or a local name such as localhost.
- STET_BEHIND_PROXY=https says that a proxy in front of it handles TLS. With no proxy, as on a local network, set it to `none`. Passwords and cookies then travel unencrypted.
- DATA is the folder that it saves in, which has to be on a disk that lasts. After the first start, set DATA_THERE=1, so that it won't start empty if that disk is missing. Back it up with `out/backup --from FOLDER --to NEW_FOLDER`, and never with cp.
- ADMIN_EMAIL and ADMIN_PASSWORD add an admin. Use an address that's yours, since its mail can reset the password. If no admin can sign in, a new address adds another.
- SMTP is the mail relay's HOST:PORT, and SMTP_LOGIN is user:password@HOST if it needs a login. MAIL_FROM is the sender's address, and SITE_URL is where a mail's links lead.
