# Replacement Parts Catalog

A web app, written in Stet, that turns a buyer's old parts list into current parts and whole packs, and explains each substitution.

- **Buyers** paste in a list or read it from a CSV file. They get the packs to order, the surplus, what can't be ordered and each step that led there, to read, print or download. A list follows the catalog, and says which new notices have affected it.
- **Editors** enter or import parts, and publish notices that replace a part, discontinue it or bring it back.
- **Admins** also invite people and give out roles. Any admin can demote or disable any other.

NOTES.md has the rules, and the questions that the brief left open.

## Starting it
It needs Node 22.15 or later.

    ADMIN_EMAIL=you@example.com ADMIN_PASSWORD=choose-one stet run --watch

Open http://127.0.0.1:8081 and sign in. While the catalog is empty, its screen offers the admin a sample. Then try a list such as `KIT-P200, 3` and `BRG-204, 4`. Anyone else can join as a buyer, with a code that's mailed to them, and `stet run` prints that mail. The server also starts with no settings, but then it has no admin, and so no editors.

    stet prove            # proves the claims
    stet test --scripts   # runs the tests, and the built server with a large catalog
    stet accept           # records the saved types, after they change
    stet release          # writes the server, with the page in it, to out/

The server is in src/. Start with state.stet, which has the data and its rules, then access.stet, loops.stet, tracing.stet and ordering.stet. The page is in site/src/, and share/ has the limits that both use.

## What's proved
For every mutation, including any that's added later:
- A new catalog has no loop of replacements, and no change makes one. That changes take effect one at a time is the store's job, and is tested with editors who publish at once. That only real loops are refused is tested.
- Only an editor or an admin changes a part or publishes a notice. A notice is in its own editor's name, and is never changed or removed.
- Only its owner makes, changes or deletes a list.

For the function that works out an order, whenever it returns:
- Each step is what the catalog says, each chain is followed to its end, and no piece is lost or made up.
- Only current parts are ordered, each once, for what all the lines need together.
- The packs cover that need, one pack fewer wouldn't, and the surplus is the difference.
- Every other part that's needed is listed as left out, with its quantity.
- These don't cover a line that's set aside for coming to over a billion pieces. That only such lines are set aside is tested.

Only one function can look inside a saved list, and it only opens one for the user id that owns it. That each query passes it the caller's own id is tested.

## What's checked on every change
A part's status is what its latest notice says, and every part that a notice names is in the catalog. A change that breaks either isn't saved.

## What's only tested
- That no reply gives away another person's list, or an email address.
- Turning a worked-out order into what's shown: the merged steps, where each quantity comes from, the totals, the map, the CSV file and the new notices.
- Reading pasted text, searching, stale screens, lost replies and restarts.
- Everything else on the page.

## Stet's parts
The page uses the starter's look, data_table, combobox, dialog, menus, tabs, toasts, uploads and icons. It leaves out three that might fit:
- tree_view, since chains of replacements can meet again, and a tree would repeat all that follows.
- zoomable, since the map is only drawn for up to 30 steps, and reads best at its own size.
- data_table's grid for a list's lines, since each line has its steps under it.

## Putting it online
Stet's pages are experimental, and `stet doc KNOWN.pages` lists their known bugs.

For a hosting service, run `stet release --verify --target x86_64-linux-gnu` and then `stet deploy docker`, which adds a Dockerfile and out/backup. Ship everything in out/, and give it these settings. `stet doc DEPLOY BACKUPS` has the rest.
- HOST=0.0.0.0 serves other machines, and PORT is 8080 by default. HOSTS lists the names that people call it by, separated by commas, such as notes.example.com or a router's nas.lan or nas.fritz.box. The server refuses any other, apart from an address or a local name such as localhost.
- STET_BEHIND_PROXY=https says that a proxy in front of it handles TLS. With no proxy, as on a local network, set it to `none`. Passwords and cookies then travel unencrypted.
- DATA is the folder that it saves in, which has to be on a disk that lasts. After the first start, set DATA_THERE=1, so that it won't start empty if that disk is missing. Back it up with `out/backup --from FOLDER --to NEW_FOLDER`, and never with cp.
- ADMIN_EMAIL and ADMIN_PASSWORD add an admin. Use an address that's yours, since its mail can reset the password. If no admin can sign in, a new address adds another.
- SMTP is the mail relay's HOST:PORT, and SMTP_LOGIN is user:password@HOST if it needs a login. MAIL_FROM is the sender's address, and SITE_URL is where a mail's links lead.
