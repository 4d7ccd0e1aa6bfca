# Notes

## Open questions
- **Does "one or more others" mean all of them, or a choice?** Here it means all of them together, each in a whole quantity for one old part, as in "1 old valve becomes 1 valve and 2 adapters". There are no alternatives, and no "2 old for 1 new".
- **May a notice be taken back?** The brief is silent. Here a notice is never edited or deleted. A newer notice for the same part takes its place, and may say that the part is current again.
- **Who may be a buyer?** Here anyone who confirms an email address, and every buyer can read the whole catalog. To have the admin invite them instead, change share/joining.stet.

## Rules that always hold

### Who may see and do what
- A **visitor** can only join, sign in or reset a password.
- A **buyer** reads the catalog and its notices, and keeps lists of their own.
- An **editor** is a buyer who also enters parts and publishes notices. Nobody else changes the catalog.
- An **admin** is an editor who also invites people, gives out roles and disables accounts. Nobody else sees email addresses.
- Nobody sees or changes another person's lists, not even an editor or an admin.

### The catalog
- Replacements run one way and never loop, even when two editors publish at once.
- A part is only replaced, discontinued or brought back by a notice, and its latest notice is the one that counts.
- A notice is never changed or removed, and is in the name of the editor who published it.
- Every part that a notice names is in the catalog.
- No editor's notice or edit overwrites another's that they haven't seen.

### The order
- A buyer is only told to order current parts.
- Nothing on a list is lost on the way. Whatever can't be ordered is shown, with the reason.
- Quantities of the same part are combined before they're rounded up to whole packs.
- The packs always cover what's needed, and the surplus is always less than one pack.
