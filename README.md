# Where the Mail Lands

This is a web page for the evening before a customer's email moves to another host. The migration engineer ("she" below) pastes the address lists of the old and the new mail host. The page follows every alias, group, forward and catch-all to the inboxes at the end, which it calls *readers*, and compares who would really get each message. That catches what matching rows misses, such as an address that has the same row on both hosts, yet now ends at a deleted account.

There's no server, and nothing that's pasted leaves the browser. The page is written in Stet, whose pages are experimental, and it has only been tried in Chromium.

## Try it

Run `stet run --watch`, which needs Node 22.15 or later, and open the address that it prints. Paste this into **Old host**:

```
ann@example.com       mailbox
bo@example.com        mailbox
invoices@example.com  alias    ann@example.com
sales@example.com     group    bo@example.com
```

Paste this into **New host**:

```
ann@example.com       deleted
bo@example.com        mailbox
invoices@example.com  alias    ann@example.com
sales@example.com     group    bo@example.com, cy@partner.example
```

Press **Follow the mail**. The headline is:

> 2 addresses would bounce and 1 would reach different people

Mail for ann@ bounces, and so does mail for invoices@, though its own row hasn't changed. The box of new readers names one, and marks it as outside:

> **cy@partner.example** Gets mail for sales@.

For a larger example, press **Open the made-up pair**. The work goes through three screens.

1. On **Exports**, she pastes both lists or opens them as files. She unticks any domain that isn't moving, and lists any mailboxes that are renamed.
2. On **Findings**, each address that differs has lines running left to its old readers and right to its new ones. **Fix…** suggests fixes and says what each would mend or break, or lets her write a row. **Accept** marks a difference as intended. She can press a count to see just those addresses, or search for any address or reader.
3. On **Changes**, she copies out what remains to be done, or downloads the fixed list. When she pastes a fresh export, the changes that it already has drop off the list.

## The paste format

Each line has an address, its kind, and the addresses that its mail goes on to.

```
ann@example.com    mailbox
bo@example.com     mailbox    bo@home.example    # keeps a copy, and forwards
sales@example.com  group      ann@example.com, bo@example.com
info@example.com   alias      sales@example.com
cy@example.com     forward    ann@example.com
di@example.com     deleted
*@example.com      catch-all  info@example.com
```

Spaces, tabs, commas, semicolons and double quotes all separate words, so CSV and spreadsheet cells work. A header line that begins with "address" or "email" is skipped. Case is ignored. Several lines for one address add up, if they're of one kind. `user` and `shared` also mean mailbox, `list` means group, and `disabled` and `suspended` mean deleted. A catch-all's address has to begin with `*@`.

A line that can't be read could hide a reader, so nothing is compared until it's mended or commented out with `# `. A comment needs that space: `#ops@example.com` is an address, and a spreadsheet's `#N/A` is reported.

## What's proved, and what's only tested

A *proved* statement has been checked by Stet's prover for every possible pair of exports. A *tested* one has only been tried on written and generated examples. Four gaps apply to all of the proofs, and are only tested.

- The proofs begin once the exports and the renames have been read, so what each pasted line means isn't proved.
- The proofs are about the rules. They don't show that the page gives those rules the right exports, ticks, renames, fixes and search, or that it draws their answers rightly. Nor do they cover saving, Undo, what Ctrl+Z puts in a box, or asking before a file replaces an export.
- If mail loops, one real loop is proved to be found. It isn't proved that the addresses in its other loops are found, and no others. So "already broken", acceptances and the copied text are only proved for the loops that were found.
- Reading is proved always to finish without a crash. The rest is proved to be right whenever it finishes.

### Following the mail

**Proved.** Every reader and dead end that the mail can reach is found, however many hops away, and no others are. A loop is found exactly when there is one.

**Only tested.** The way that's drawn to a reader is the shortest.

### Verdicts and counts

**Proved.** Each listed address gets the verdict in [the table below](#verdicts), and exactly its readers gained and lost. Mail that loops is always "looping". Mail that had a reader and now bounces is always "bouncing" or "looping". "Unchanged" never hides a reader who's gained or lost, and "new" never hides one who's lost.

Every listed address is counted once, so the five counts add up. The headline's numbers are those counts, and it repeats none. It names all the trouble, and gives good news only if there's none.

**Only tested.** The headline, the line under it and the sentence that explains each cause have the right words. The counts of open and accepted differences are right.

### Who would start receiving mail

**Proved.** Anyone who would start receiving mail is called out, even for an address that neither host lists. The exception is mail to an expected address, and those addresses have a list of their own. A callout names exactly the listed addresses whose mail its reader would gain, apart from expected ones, and says rightly whether the reader is outside. Mail that's said to come through a catch-all can get there that way, and the rest can get there without one.

**Only tested.** The callouts have the right order and words.

### Which addresses are listed

**Proved.** The list for a new reader has exactly the listed addresses whose mail they'd gain, expected or not. The lists of differences that need a decision, of one verdict, of expected addresses and of already broken ones each have all such addresses, and no others. A search lists exactly those whose mail was found to visit an address that has its text.

**Only tested.** Each list has the right order, title and pages, and "Only undecided" leaves the right addresses. A search finds the hops on the way, and follows an address that neither host lists.

### Domains and renames

**Proved.** Every domain that has a row gets a tick. Unticking one drops its rows and no others, and makes its addresses outside inboxes on both hosts, whatever the fixes. A domain is the customer's exactly if it's ticked and either export has a row in it. The new export can't change which mail the old host sent outside.

No rename is guessed: each comes from the mailbox's own line, or else from its domain's. It applies, and is listed as applying, exactly if both ends are mailboxes. Renames never merge two readers, change where mail goes, or hide a bounce or a loop. If a stranger takes over a renamed mailbox's old address, all that they get counts as new mail. With no renames, a reader is just an address, and nothing is expected.

**Only tested.** Each domain's number of addresses is right, and so is the sentence that names the domains. The page compares nothing when the ticks leave nothing to compare, and leaves the right domain out of short addresses. It says rightly which lines rename nobody, and why.

The rule that no two mailboxes are given one new address is checked on every call.

### Her decisions

**Proved.** An address is expected, or already broken, exactly as [the rules below](#what-needs-a-decision) say, and it's then neither open nor accepted. An already broken address's mail really did bounce or loop on the old host.

An address that gains or loses a reader is open until it's accepted, unless it's expected. So is a bouncing or looping address that has a new dead end, has started to loop, or has a new address in its loops. An acceptance holds exactly while the difference stays the same, and its address is neither expected nor already broken. Accepting or reopening an address changes no other acceptance, and no fix.

**Only tested.** The other differences are open when they should be, and "Accept all" accepts the right ones. The count of already broken addresses is right, and their fixes are suggested and described like any others.

### Fixes and the copied text

**Proved.** A fix changes only its own row, in a copy of the new host. At the customer's domains, it applies exactly while the export has the row that it was tried on. If it neither applies nor is done, it's listed as set aside, with what it asked for and what's there. Trying a fix or taking it back leaves other addresses' fixes, and what she accepted, alone. No suggestion removes or closes a renamed mailbox, or makes its old address a mailbox again.

The list of changes has exactly the rows that differ, once each, with removals last. In the copied text, a difference's line names every reader gained or lost, every dead end and the addresses in its loops. A new reader's line names every address in their callout.

**Only tested.** The right fixes are suggested, hand-written ones work, and what a fix is said to mend or break is true. The changes before the removals are in a working order, and every change has the right instruction. The copied text has each of its lines, in the right section, with the right words and nothing extra. The downloaded list is right.

### Her saved work

**Proved.** Start over and the made-up pair erase her work only if she has none of her own, or has just agreed. Only those two, the Exports screen and its undo keys use the functions that save the exports, and those keys do nothing on another screen. The page's code doesn't use the network. These proofs rely on Stet's experimental model of a page.

**Only tested.** The page tells rightly what counts as her own work. Start over is enabled whenever any is saved, and erases all of it.

### How it's tested

The tests compare the page's rules with a plain model that tries every path. They compare the findings, what's already broken, the callouts and the copied text, on generated hosts with up to three catch-alls. On hosts with right, wrong and idle renames, they compare the findings, the new readers and the renames that apply. Page tests press the controls and read back what the page shows. One of them pastes the example above, but it has its own copy, so change both together.

Three things have no page test: the message for a browser that refuses to copy, a paste that has files in it, and a file that arrives while another is being read. Telling pasted files from the picture that comes with spreadsheet cells is tested by itself.

## The rules

### What the page assumes about mail hosts

The brief leaves these open, and real hosts differ.

- A `deleted` row refuses mail even if there's a catch-all. If a host lets that mail fall to the catch-all, leave the row out.
- There are no aliases for whole domains, and `ann+tag@` isn't `ann@`. **So an address is taken to be already broken even if only the old host accepts its plus address.** With `pay@ alias ann+pay@` on both hosts, the page sees a bounce on both, though it may be the move that breaks it.
- A reader is known by their address, so a renamed mailbox is one reader lost and one gained, unless Renames lists it.

### Domains

- Each domain with a row in either export begins ticked as moving, and is the customer's while it's ticked. Any other address is an outside inbox, which is taken to work.
- If only the new export has a domain, the addresses in it that the old host sent mail to were outside inboxes until the move.
- An unticked domain's rows and fixes are left out on both hosts, so none of its addresses is counted. The findings are those that deleting its rows from both exports would give. The download keeps those rows as they were pasted.
- **A guest's domain misleads until she unticks it.** A new forward there shows as a bounce and not as a new reader, and a dropped one can count as unchanged. The same goes for a domain that's staying behind.
- Where there are several domains, Findings and the copied text name those taken to be moving and those left out, with how many addresses the exports have at each.
- With none ticked, or if the ticks leave either export with no rows, nothing is compared, and the page says why.

### Renames

The optional **Renames** box says which mailboxes have a new address. The page never guesses a rename. **A wrong one can hide a new reader,** since whoever has the new mailbox is taken to have had the old one's mail all along.

```
ann@example.com  ann.lee@example.com    # married
*@old.example    *@new.example
```

- Each line has an old address, then its new one. Separators, case and comments are as in the exports, but no header is skipped.
- A line with `*@` on both sides renames each mailbox to the same name at the other domain, unless another line has that old address on its left, or that new one on its right. That other line needn't apply. A line with one address twice renames nobody, so it can make an exception.
- A malformed line stops the comparison. So do two different lines with the same left side, or the same right side. A line that's repeated counts once.
- A rename *applies* only if its old address is a mailbox on the old host, and its new one is a mailbox on the new, after ticks and fixes. Findings says how many apply, and how many lines rename nobody, if any do. Changes and the copied text list both, with why each such line does nothing.
- The two mailboxes are then one reader, in verdicts, callouts, acceptances and what a fix is said to do. Gained readers go by their new addresses, and lost ones by their old.
- Renames don't chain, create no alias, and never change where mail goes. Unless another rename pairs it, a new mailbox with the old address is somebody else, and so is an old mailbox with the new address.
- If the old host sent mail outside to an address that's now a rename's new one, that outside inbox is taken to be somebody else's too. So a forward from `ann@old.example` to `ann@new.example`, made ahead of the move, shows as a lost reader for her to accept.

### Verdicts

Every address that either host lists at a ticked domain, once the fixes are made, gets the first of these that fits. A catch-all counts as one address, which stands for all the unlisted ones.

| Verdict | When |
|-|-|
| unchanged | Nobody got its mail before, and the new host refuses the address outright. |
| looping | On the new host, some copy of a message goes round in a circle. |
| bouncing | On the new host, some copy reaches a *dead end*, which is a deleted account, an unknown address or an empty group. |
| unchanged | The same readers get it, by whatever way. |
| new | The old host had no row for it, and nobody got its mail. |
| rerouted | Different readers get it. |

The headline is made from the counts of those verdicts. An address keeps its verdict and its count, in the headline too, even if it's accepted, expected or already broken.

### What needs a decision

An address that isn't unchanged is a *difference*. It's *open* until she fixes or accepts it, unless it's expected or already broken.

A rename's new address is *expected* if the old export has no row for it, it neither bounces nor loops, and it reaches only people who got the old address's mail.

A bouncing or looping address is *already broken* if, after ticks and fixes, all of these hold:

- The old export has a row for it.
- Each of its dead ends on the new host was one of its dead ends on the old. They go by address, whether deleted, unknown or empty.
- Each address in its loops on the new host was in its loops on the old.
- It neither gains nor loses a reader. A renamed mailbox is the same reader.

So a bouncing or looping address with a new dead end, a new address in its loops, or other readers always needs a decision until she accepts it.

An expected or already broken address needs no decision. It's neither open nor accepted, and "Accept all" skips it.

### What an acceptance covers

- An acceptance is for one exact difference: its verdict, the addresses of the readers gained and lost, the dead ends, and the addresses in all of its loops.
- If a fix, a rename or a fresh export makes it another difference, it's open again. It's also open again if a gained reader's address turns out to be somebody else's.
- An acceptance doesn't count while its address is expected or already broken, and counts again once it no longer is.

### New readers

- Anyone who would start receiving mail is called out, whatever the verdict, and even once it's accepted.
- Mail to expected addresses is called out together, in one line that doesn't scroll away, and the box's other entries leave it out.
- With more than four new readers, their box scrolls, and a bar under it says so.

### What Findings draws

- At first it draws the differences, apart from those that are expected or already broken. Pressing a count, or searching, draws those too, and an already broken one is marked "Already broken".
- A typed search finds its text in any address, hop or reader.
- Pressing a new reader shows exactly the addresses whose mail they'd start getting. Pressing the line on renamed mailboxes shows the expected addresses. If any addresses are already broken, a line under the headline counts them, and pressing it shows just those. Each of these three presses turns off "Only undecided".
- A count has at most three rows of envelopes.
- If mail has several ways to a reader, the shortest is drawn, and decides whether it's said to come through a catch-all. If it meets several loops, one is drawn, and the addresses in the others are counted.
- A chain with more than two hops on the way is drawn as its first hop and a count. More than five ends of one sort are drawn as four and a count. Pointing at a count, or tabbing to it, shows its hops or its first 30 addresses.
- A figure marks a renamed reader "was ann@" on the right, and "now ann.lee@" on the left. Its sentence doesn't blame a rename, or the alias that keeps the old address. It compares a renamed mailbox's forwards with those that it had, and says when an address now belongs to somebody else.

### Trying a fix

- Fixes are kept apart from the exports, and laid over a copy of the new one.
- Suggestions that send mail straight to its old readers use their new addresses, and leave out a reader whose only address is now somebody else's. No suggestion puts back a renamed mailbox, or removes or closes its new one.
- Being already broken makes no difference to which fixes are suggested, or to what they're said to do.
- If a fix would leave an address that neither host lists, and a catch-all would take its mail, it says "Leaves careers@ to the catch-all" in place of any verdict, including that it mends it.
- A hand-written row can be for any of the customer's addresses that the mail visits on either host, however many there are.
- In a hand-written row, once she has typed an @, what she typed is the first option, so Enter adds just what Tab does. An address that's already there isn't added again, however it's spelled. With no @, Enter takes the first listed address that has her text in it.

### Fixes and fresh exports

A fix belongs to the row that the new export had for its address when she tried it, or to its having none. Rows match if their kind and targets do, in any order.

- While the export still matches, the fix applies. If the export has what the fix asks for, it's done.
- Otherwise it's *set aside*. It changes no finding, and isn't among the changes to make. A fix that an earlier version of the page saved without its row is set aside too, unless it's done.
- Findings counts the fixes that are set aside. Changes and the copied text list them, with what each asked for and what the export now has. **Try again** tries one on the present row, and **Take back** drops it. Both can be undone.
- A fix for a domain that neither export has is taken to be another customer's. It's kept, but does nothing and isn't listed.
- Pasting never erases a fix, so pasting the earlier export makes it apply again.

### The changes and the copied text

- The changes can be made from the top down. One that creates an address, or brings back a deleted one, comes before any that starts sending straight to it. Those that need each other in a circle are in any order. Removals of rows come last. The copied text has the same order, and so do the changed rows in the download.
- **Swapping a mailbox with its alias can loop between the two changes.** If the mailbox is made an alias first, each sends mail to the other until the second change is made.
- The copied text has any already broken addresses in their own section, with each dead end and loop, and in no other list of differences. Any expected addresses have their own section too, with every reader gained or lost.

### Files and Ctrl+Z in the boxes

- Opening, dropping or pasting a file onto an export, or onto Renames, asks first unless that box is blank. Cancel leaves it as it was.
- A box takes one file at a time, since several could be parts of one export, or one from each host. If several arrive at once, none is read, and the page says so. If an export is in several files, she can paste their text one after another.
- Ctrl+Z and Ctrl+Shift+Z only ever give a box a whole text that it has held. A paste, a file or a run of typing is one step, and the three boxes share their steps until she leaves Exports. The keys never take back what another tab has put in a box, and bring back nothing after Start over, in any tab.
- The page keeps those steps itself, so the browser's menus can undo typing but can't redo it.

### What's saved

- The exports, renames, ticks, fixes and acceptances are kept in the browser until she presses **Start over**. That erases all of them, even if she has emptied both exports by hand, or another version of the page saved them.
- Ticks and renames outlast fresh exports, and the **Undo** button doesn't change them. Neither alters the exports that she pasted.

## The code

```
stet test       # runs the tests, some of them in Chromium
stet prove      # proves the claims
stet release    # writes the site to site/dist
```

The page is `site/src/app.stet`, which also has the claims about what may save or erase her work. The paths below are under `site/src/`.

- `rules/` has the rules and their claims, with no vars or views. Start at `host.stet`, and then read `hosts`, `route`, `finding` and `report`. The claims are stated in the words that the spec functions in `host.stet` and `hosts.stet` define.
- The plain model is `rules/model.tests`, and `small_hosts.tests`, `busy_hosts.tests` and `renamed_hosts.tests` generate its hosts. The model and the spec functions are there to check the code, so keep them apart from it.
- `state/` has what the page remembers. Each saved part of her work has a file there. To add a part, give its slot a `work.keeper`, and add a case to `Part` in `desk.stet`.
- `views/` draws the page. A box on Exports is `paste_box.stet`. Its `file_zone.stet` reads files and its `box_editor.stet` hears keys, and every change is saved through `state/boxes.stet`.
- The page tests are beside `app.stet`, in a file for each subject. The steps that they share are in `page_steps.tests`.

The page uses Stet's look, tabs, dialogs, toasts, tooltips, shortcuts, MultiSelect, uploads, icons, code_view, data_table and undo. Some parts that might have fit are left out. The boxes don't use `undo`, whose steps can't be extended by more typing, or changed when another tab edits a box. `diff_view` compares lines, which is the comparison that this page replaces, and the changes are instructions for a person and not a patch. `tree_view` draws an outline that folds, and can't draw two trees of lines that grow from one address.
