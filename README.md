# Replacement Parts Catalog

This web app turns a buyer's old parts list into an order for current parts, in whole packs, and explains each substitution. Editors keep the catalog, and publish notices that say what replaces an old part. Buyers save their lists with the old numbers, and each order follows the catalog as that changes. It's written in Stet.

## Try it
You need Stet, and Node 22.15 or later. Start the app with this command:

    ADMIN_EMAIL=you@example.com ADMIN_PASSWORD=choose-one stet run --watch

1. Open http://127.0.0.1:8081, and sign in with that address and password.
2. Go to "Catalog", press "Load a sample catalog", and then "Load it".
3. Go to "My lists", press "New list", and give the list a name.
4. Paste these two lines, and press "Save and find current parts".

       KIT-P200, 3
       BRG-204, 4

Both of those parts have been replaced. The order is 6 packs of 5 current parts, with 216 surplus pieces:

| Part | Needed | Pack size | Packs | Surplus |
|-|-|-|-|-|
| BLT-M8-30-ZN | 24 | 50 | 1 | 26 |
| BRG-6204-2RS | 10 | 10 | 1 | 0 |
| ORG-20-FKM | 12 | 25 | 1 | 13 |
| SEAL-20-M | 3 | 2 | 2 | 1 |
| WSH-M8 | 24 | 200 | 1 | 176 |

The kits need six bearings and the second line needs four, so one pack of ten covers both. "Your list, step by step" shows each *step*, in which a notice swaps one old part for its replacements.

## Who does what
- **Buyers** paste in a list or read it from a CSV file, and can read, print or download its order. Anyone can join as a buyer, with a code that's mailed to them, and `stet run` prints that mail. A list also has *news*, which tells of later notices that affect it, and of its parts that have been edited, deleted or entered again.
- **Editors** enter or import parts, and publish notices that replace a part, discontinue it or bring it back.
- **Admins** also invite people and give out roles. Any admin can demote or disable any other. A server that has never been given ADMIN_EMAIL has no admin, and so no editors.

An editor can also publish a *maker's sheet*, which has many replacements at once. To try that on the sample, go to "Notices", press "Import notices", paste this and press "Preview":

    Old part,Description,New part,Qty,Reason
    KIT-P100,Overhaul kit for the P100 pump,BRG-204,2,No longer packed
    FLT-9,Oil filter element,FLT-10,1,Renumbered
    SW-HG-2,Mercury float switch,,0,Banned
    KIT-P100,,SEAL-20-M,1,

"Publish 3 notices" then enters the three old parts. KIT-P100 is replaced by 2 of BRG-204 and 1 of SEAL-20-M, FLT-9 by 1 of FLT-10, and SW-HG-2 by nothing.

A sheet needs the headings Old part, New part and Qty, in any order. Description and Reason may be left out, and other columns are ignored. A part that's already as the sheet says is *passed over*, so a growing sheet can be imported again.

## What's proved
A proof covers every input, where a test tries some. These proofs are about the server, and cover the calls that end with a reply or a refusal. Only tests look for a call that crashes, hangs or runs out of time or memory. The proofs trust Stet's libraries to store the data and to say who is calling.

**Whatever is saved keeps these rules,** even if code that's added later saves it.
- Replacements never loop. A new catalog has no loop, and no change makes one.
- Only an editor or an admin changes a part or publishes a notice. A notice is in its own editor's name, and is never changed or removed.
- Editing a part, deleting it or entering it again is recorded, with what it was and became, the editor and the time. A record is never altered or removed.
- Only its owner makes, changes or deletes a list.

**An order is right,** for a list or for one part, whenever the server sends one. src/right_order.stet has the exact words.
- Only current parts are ordered, each once, for what all the lines need together. The packs cover that need, and the surplus is the difference, which is less than one pack.
- Any other part that a chain of replacements ends in is listed as left out, with its quantity.
- A line has one step for each replaced or discontinued part that it reaches. That step takes all of the part's pieces, gives what the catalog says, names the part's latest notice, and comes after every step that leads to it.
- Each quantity is rightly traced to the parts that were asked for, and those shares add up to it.
- A line is set aside just when one of its steps would give over a billion pieces of a part. It then has no steps, and adds nothing to the order.

**A buyer gets their own lists, and the right news.**
- An owner is never denied access to their list, and any order that they get is for the lines that are saved.
- A list's news is just what's unread about the parts that its lines name or lead to. That's each part's latest notice, and all of its changes, with the details that were recorded.
- "Mark as read" saves as read just the news that the page says was on show. It makes no difference to any other, whatever the catalog and the list later become.
- Converting a list that an earlier release saved keeps its name and lines, and leaves just the same news unread.
- "My lists" has each of their lists, and any count that it gives is the one that they'd find on opening that list.
- "My lists" only skips a list's counts if the older lists are very large. It may skip them all once those lead to 2,000,000 parts. It may skip the order's counts once there are ten or more older lists, and their steps name 6,000,000 parts in all.

**One person can't learn about another's lists.** src/privacy.stet has the exact words.
- No reply or refusal about lists, parts, notices or a person's own profile depends on anyone else's lists, or on whether they have any. That holds for editors and admins too, and after any of the caller's own changes.
- Changing a list copies nothing into the catalog or people's names.
- Those two cover the calls that the file lists, and a test fails if a new one isn't there. They leave out the other calls for accounts and people, loading the sample, how long a reply takes, and when an open page is told to refresh. A new list's id is taken as given, and comes from the clock and random digits.
- Only one function in the server can look inside a saved list, and it has to be given the owner's id. This alone doesn't prove that the owner is the one who's asking.

**A single notice is judged fairly.**
- It never overrules a notice that the editor hasn't seen.
- An editor's good notice isn't refused by the call that publishes it, and a loop is only reported if a replacement really leads back to the part.

**A maker's sheet does what its preview showed,** once its rows have been read.
- Only an editor or an admin gets a preview. In it, an old part has at most one notice, which has just the replacements and quantities of that part's rows, and names the notice that it overrules. Unless there's a problem, every old part has a notice or is passed over.
- A sheet is only published if a fresh preview would have no problem, and would have the same hash as the one that the editor saw. It then enters just that preview's parts, in packs of 1, and publishes just its notices, in its order and at one moment. No other part changes.
- It never changes the details of a part that's there, or brings one back.

## What's checked on every change
The server saves nothing that would break one of these three rules. A part's status is what its latest notice says, every part that a notice names is in the catalog, and only an admin sets someone else's name.

## What's only tested
- **The page.** All of it is only tested, including its totals, the map, the CSV file, folding the news, and telling "Mark as read" just what was on show. So are the descriptions, reasons, names and dates beside the figures, and what a notice's card says.
- **Pasting.** Each row becomes its own line or a problem, and none is lost. Generated texts are compared with plain models of the rules for headings and commas.
- **Edits and news.** A buyer's edits save what they asked for, and leave what's read alone. A notice saves what its editor wrote, a good one passes the checks on every change, and nothing else is recorded as a change. News starts out unread on just the older lists. src/model.tests compares generated changes with a plain model.
- **A maker's sheet.** Tests cover which rows are problems, which parts are passed over, which reason and description each takes, and the order of the notices. They also check that the hash differs just when it should, and that a good sheet isn't refused. src/sheet_model.tests compares generated sheets with a plain model.
- **Several people at once.** Changes take effect one at a time, which is the store's job. Tests have editors publish notices and sheets at the same moment.
- **The rest of privacy.** The calls that the proof leaves out give away nothing when a list is made, changed or deleted, and no reply gives away an email address. These tests find each call by themselves.
- **Large inputs.** A list's steps are counted rightly, and an order is only withheld over the limit on them. Three shapes of list open at that limit, each with under 500 different steps. "My lists" comes in time and fits in memory, and the longest sheets and the largest requests are answered or refused promptly. One person can only keep a few calls open.
- **Part numbers.** Tests cover how their case and spaces are tidied, which the proofs take as given, and the suggestions for a mistyped one.
- **Everything else.** That includes importing parts, searching, other stale screens, lost replies, restarts, and reading an earlier release's data from the disk.

## The rules for pasting
These are the same for a list, an import of parts and a maker's sheet. A row that could mean two things is a *problem*, and if the text has one, none of it is saved.

**Headings.** SKU, Number, Pcs, Pieces and Pack are vague, and are only read if no column but a description would be ignored. Otherwise that column needs a plain heading, such as Part, Qty or Pack size. If it has none, the message says which heading to write.
- So Part is read beside SKU, and Pack size beside Pack. But Qty beside Pcs or Pieces is refused.
- A heading with a currency sign, such as `Pack $`, is never read.
- A description is a column that's headed Description or Name. A column with no heading counts as ignored, unless it's empty.

**Commas.** Where commas separate the cells, one of them may really be inside a number. Three rules make such a row a problem. They refuse some good rows too, such as `A,10,250` under Part,Qty,Price. To avoid them all, put a space after each comma, or paste the cells from a spreadsheet.
1. **Another count.** An unquoted comma between two digits may be inside one number, unless it ends a part number or a description. If the row could then be read with another whole quantity or pack size, alone or before a unit, it's a problem. So are `A,$1,200,5` and `A,12,50,5` under Part,Price,Qty,Note, and `A,1,500pcs` under Part,Qty,Note.
   - Only the columns that are read count as part numbers, so a SKU beside Part doesn't. The other reading has to leave a cell for each column that's needed.
   - Its quantity is digits, perhaps with commas before groups of three, and may be over the limit. Whatever follows is taken for a unit, unless it's a currency sign or more of a number, as in `12.50` or `3/4`.
2. **Just like thousands.** What looks just like thousands is also refused between quoted cells or after a description, and where it would move another cell that's read. Examples are `A,"1","500"` under Part,Qty,Note, and `A,12,500,7` under Part,Description,Qty,Note.
3. **With no headings.** `A 1,500` is a problem, since it could be 1,500 of A or 500 of "A 1".

**Spaces.** A space only sets off a quantity, as in `BRG-204 4`, if no row of the text has a comma, tab, semicolon or bar. Otherwise such a row is a problem, so a list can't mix the two ways.

**Rows that are known to be misread.** Each of these is read as written, with no warning.

| Headings | Row | It's read as |
|-|-|-|
| Part,Qty,Note | `A,1,500.00` | 1 of A |
| Part,Description,Qty,Note | `A,Washer, 8,5` | 8 of A |
| Qty,Price,Part,Note | `5,$1,200,A` | 5 of the part 200, since only the quantity is checked |
| None | `BRG 204`, alone | 204 of BRG |

## Limits
- A list's steps may name 600,000 parts in all. A step names the old part and each replacement, so that's 300,000 steps of one part for another. Over that, the list's page has its lines and its news but no order, and says to split it.
- An import of parts takes up to 5,000 parts and 2 MB, counting about 45 bytes for each part besides its text. With long descriptions in a script such as Japanese, 2 MB comes first. Then nothing is added, and the editor is told to split it. 2,000 parts always fit.
- A maker's sheet has up to 5,000 rows besides its headings, and 2 MB, counting about 100 bytes for each row besides its text. A file can have 2 MB too. Over any of those, the editor is told to split it.
- An old part has up to 20 replacements, with up to 1,000 of each. A description has up to 120 characters, and a reason 500.

There's no other limit on steps, and none on the catalog, but very large ones are slow or fail. These sizes are known to, and smaller ones may too. A list that doesn't open can still be deleted from "My lists".
- "Your list, step by step" is slow to draw. With 1,000 lines it froze the page for 2.5 s at 10 steps each, 11 s at 50, and 71 s at 300.
- A list runs out of memory, and doesn't open, with 90,000 new notices whose reasons have 500 letters. It takes 40,000 with 500 Japanese characters, or 225,000 with 60 letters.
- So does a list with no news and 180,000 different steps whose reasons have 500 letters, or 80,000 with 500 Japanese characters.
- A part's page and its notice form run out of memory once it's named by 170,000 notices whose reasons have 500 letters, or 75,000 with 500 Japanese characters.
- Sorting the catalog by description runs out of memory from 800,000 parts.

## Working on it
NOTES.md has the rest of the program's rules, and AGENTS.md says where the code is and what a change has to keep to.

    stet prove            # proves the claims
    stet test --scripts   # runs the tests, and the built server with very large inputs
    stet accept           # records the saved types, after they change
    stet release          # writes the server, with the page in it, to out/

## Stet's parts
The page uses the starter's look, data_table, combobox, dialog, menus, tabs, toasts, uploads and icons. It leaves out these, which might fit:
- tree_view, since chains of replacements can meet again, and a tree would repeat all that follows.
- zoomable, since the map is only drawn for up to 30 steps, and reads best at its own size.
- data_table's grid for a list's lines, since each line has its steps under it.
- tabs for a sheet's preview, since a warning mustn't be out of sight when the editor publishes.
- diff_view for a notice that overrules another, since it compares lines of text, and a notice is a few parts and quantities.

## Putting it online
Stet's pages are experimental, and `stet doc KNOWN.pages` lists their known bugs.

For a hosting service, run `stet release --verify --target x86_64-linux-gnu` and then `stet deploy docker`, which adds a Dockerfile and out/backup. Ship everything in out/, and give it these settings. `stet doc DEPLOY BACKUPS` has the rest.
- HOST=0.0.0.0 serves other machines, and PORT is 8080 by default. HOSTS lists the names that people call it by, separated by commas, such as notes.example.com or a router's nas.lan or nas.fritz.box. The server refuses any other, apart from an address or a local name such as localhost.
- STET_BEHIND_PROXY=https says that a proxy in front of it handles TLS. With no proxy, as on a local network, set it to `none`. Passwords and cookies then travel unencrypted.
- DATA is the folder that it saves in, which has to be on a disk that lasts. After the first start, set DATA_THERE=1, so that it won't start empty if that disk is missing. Back it up with `out/backup --from FOLDER --to NEW_FOLDER`, and never with cp. Take a backup before each upgrade too, since an earlier release may refuse data that a later one has opened.
- ADMIN_EMAIL and ADMIN_PASSWORD add an admin. Use an address that's yours, since its mail can reset the password. If no admin can sign in, a new address adds another.
- SMTP is the mail relay's HOST:PORT, and SMTP_LOGIN is user:password@HOST if it needs a login. MAIL_FROM is the sender's address, and SITE_URL is where a mail's links lead.
