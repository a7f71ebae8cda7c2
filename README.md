# Where the Mail Lands

A web page for the evening before a customer's email moves. It takes the address lists of the old and the new mail host, follows every alias, group, forward and catch-all to the inboxes at the end, and compares who would really get each message. That catches what matching rows misses: `invoices@` has the same row on both hosts, yet now ends at a deleted account.

1. **Exports.** Paste both lists or open them as files, or open the made-up pair. Untick any domain that isn't moving, and list any mailboxes that are renamed.
2. **Findings.** Read the headline, and see who would start receiving mail. Each address that differs has lines running left to its old readers and right to its new ones. **Fix…** suggests fixes and says what each would mend or break, or lets you write a row. **Accept** marks a difference as intended. Addresses that were already broken before the move need neither. Press a count to see just those addresses, or search for any address or reader.
3. **Changes.** Copy out what remains to be done. When you paste a fresh export, the changes that it already has drop off the list, and a fix whose row has changed in another way is set aside.

There's no server. Your work is kept in the browser until you press **Start over**, which erases all of it, even if you've emptied the exports by hand or another version of the page saved it.

The page is written in Stet, whose pages are experimental. It has only been tried in Chromium.

    stet run --watch    # serves the page, and needs Node 22.15 or later
    stet test           # runs the tests, some of them in Chromium
    stet prove          # proves the claims
    stet release        # writes the site to site/dist

## The paste format

    ann@example.com    mailbox
    bo@example.com     mailbox    bo@home.example    # keeps a copy, and forwards
    sales@example.com  group      ann@example.com, bo@example.com
    info@example.com   alias      sales@example.com
    cy@example.com     forward    ann@example.com
    di@example.com     deleted
    *@example.com      catch-all  info@example.com

Spaces, tabs, commas, semicolons and double quotes all separate words, so CSV and spreadsheet cells work. A header line that begins with "address" or "email" is skipped. Case is ignored. Several lines for one address add up, if they're of one kind. `user` and `shared` also mean mailbox, `list` means group, and `disabled` and `suspended` mean deleted. A catch-all's address has to begin with `*@`.

A line that can't be read could hide a reader, so nothing is compared until it's mended or commented out with `# `. A comment needs that space: `#ops@example.com` is an address, and a spreadsheet's `#N/A` is reported.

## The rules

Every address that either host lists at a ticked domain, once the fixes are made, gets the first of these that fits.

| Verdict | When |
|-|-|
| unchanged | Nobody got its mail before, and the new host refuses the address outright. |
| looping | On the new host, some copy of a message goes round in a circle. |
| bouncing | On the new host, some copy ends at a deleted account, an unknown address or an empty group. |
| unchanged | The same readers get it, by whatever way. |
| new | The old host had no row for it, and nobody got its mail. |
| rerouted | Different readers get it. |

- The headline is made from those counts. Accepting a difference changes neither.
- Anyone who would start receiving mail is called out, whatever the verdict, and even once it's accepted. A catch-all counts as one address, which stands for all the unlisted ones.
- A count has at most three rows of envelopes. With more than four new readers, their box scrolls, and a bar under it says so.
- Pressing a new reader shows exactly the addresses whose mail they'd start getting, so it turns off "Only undecided". A typed search finds its text in any address, hop or reader.
- If mail has several ways to a reader, the shortest is drawn, and decides whether it's said to come through a catch-all. If it meets several loops, one is drawn, and the addresses in the others are counted.
- Fixes are kept apart from the exports, and laid over a copy of the new one. A fix belongs to the row that the new export had for its address when she tried it, or to its having none. Rows match if their kind and targets do, in any order.
  - While the export still matches, the fix applies.
  - If the export has what the fix asks for, it's done.
  - Otherwise it's *set aside*. It changes no finding, and isn't among the changes to make. So is a fix that was saved without its row, by an earlier version of the page, unless it's done.
  - Findings counts the fixes that are set aside. Changes and the copied text list them, with what each asked for and what the export now has. **Try again** tries one on the present row, and **Take back** drops it. Both can be undone.
  - A fix for a domain that neither export has is taken to be another customer's. It's kept, but does nothing and isn't listed.
  - Pasting never erases a fix, so pasting the earlier export makes it apply again.
- A hand-written row can be for any of the customer's addresses that the mail visits on either host, however many there are.
- In a hand-written row, once she has typed an @, what she typed is the first option, so Enter adds just what Tab does. An address that's already there isn't added again, however it's spelled. With no @, Enter takes the first listed address that has her text in it.
- If a fix would leave an address that neither host lists, and a catch-all would take its mail, it says "Leaves careers@ to the catch-all" in place of any verdict, including that it mends it.
- The changes can be made from the top down. One that creates an address, or brings back a deleted one, comes before any that starts sending straight to it. Those that need each other in a circle are in any order. Removals of rows come last. The copied text has the same order, and so do the changed rows in the download.
  - **Swapping a mailbox with its alias can loop between the two changes.** If the mailbox is made an alias first, each sends mail to the other until the second change is made.
- Each domain with a row in either export begins ticked as moving. An unticked domain's rows and fixes are left out on both hosts, so its addresses are outside inboxes, and none is counted. The findings are those that deleting its rows from both exports would give.
  - **A guest's domain misleads until she unticks it.** A new forward there shows as a bounce and not as a new reader, and a dropped one can count as unchanged. The same goes for a domain that's staying behind.
  - Where there are several domains, Findings and the copied text name those taken to be moving and those left out, with how many addresses the exports have at each.
  - With none ticked, or if the ticks leave either export with no rows, nothing is compared, and the page says why.
  - Ticks outlast fresh exports, and are saved and erased with her other work. They don't alter what she pasted, and Undo doesn't change them. The download keeps an unticked domain's rows as they were pasted.
- Opening, dropping or pasting a file onto an export, or onto Renames, asks first unless that box is blank. Cancel leaves it as it was.
- A box takes one file at a time, since several could be parts of one export, or one from each host. If several arrive at once, none is read, and the page says so. For an export that's in several files, paste their text one after another.
- Ctrl+Z and Ctrl+Shift+Z only ever give a box a whole text that it has held. A paste, a file or a run of typing is one step, and the three boxes share their steps until she leaves Exports. They never take back what another tab has put in a box, and bring back nothing after Start over, in any tab. The page keeps these steps itself, so the browser's menus can undo typing but can't redo it.
- An acceptance is for one exact difference: its verdict, the readers gained and lost, the dead ends, and the addresses in all of its loops. If a fix or a fresh export makes it another, it's open again.
- A chain with more than two hops on the way is drawn as its first hop and a count. More than five ends of one sort are drawn as four and a count. Point at a count, or tab to it, to see its hops or its first 30 addresses.

### Already broken

A bouncing or looping address is *already broken* if, after ticks and fixes, all of these hold:

- The old export has a row for it.
- Each of its dead ends on the new host was one of its dead ends on the old. They go by address, whether deleted, unknown or empty.
- Each address in its loops on the new host was in its loops on the old.
- It neither gains nor loses a reader. A renamed mailbox is the same reader.

So a bouncing or looping address with a new dead end, a new address in its loops, or other readers always needs a decision until she accepts it.

- An already broken address keeps its verdict and its count, in the headline too. It needs no decision, and isn't among the differences drawn at first. Pressing its count, or searching, still draws it, marked "Already broken".
- It's neither open nor accepted, and "Accept all" skips it. An earlier acceptance counts again once it's no longer already broken.
- **An address is taken to be already broken even if only the old host accepts its plus address.** With `pay@ alias ann+pay@` on both hosts, the page sees a bounce on both, though it may be the move that breaks it.
- Being already broken makes no difference to which fixes are suggested, or to what they're said to do.
- If there are any, a line under the headline counts them. Pressing it shows just those, and turns off "Only undecided". The copied text then has them in their own section, with each dead end and loop, and in no other list of differences.

### Renames

The optional **Renames** box says which mailboxes have a new address. The page never guesses a rename. **A wrong one can hide a new reader,** since whoever has the new mailbox is taken to have had the old one's mail all along.

    ann@example.com  ann.lee@example.com    # married
    *@old.example    *@new.example

- Each line has an old address, then its new one. Separators, case and comments are as in the exports, but no header is skipped. The list outlasts fresh exports, and is saved and erased with her other work, even while both exports are blank. Undo doesn't change it.
- A line with `*@` on both sides renames each mailbox to the same name at the other domain, unless another line has that old address on its left, or that new one on its right. That other line needn't apply. A line with one address twice renames nobody, so it can make an exception.
- A malformed line stops the comparison. So do two different lines with the same left side, or the same right side. A line that's repeated counts once.
- A rename *applies* only if its old address is a mailbox on the old host, and its new one is a mailbox on the new, after ticks and fixes. Findings says how many apply, and how many lines rename nobody, if any do. Changes and the copied text list both, with why each such line does nothing.
- The two mailboxes are then one reader, in verdicts, callouts, acceptances and what a fix is said to do. Renames don't chain, create no alias, and never change where mail goes. Unless another rename pairs it, a new mailbox with her old address is somebody else, and so is an old one with her new address.
- Gained readers go by their new addresses, and lost ones by their old. Figures mark a renamed reader "was ann@" on the right, and "now ann.lee@" on the left.
- An acceptance goes by those addresses too. It's also open again if a gained reader's address turns out to be somebody else's.
- A figure's sentence doesn't blame a rename, or the alias that keeps its old address. It compares a renamed mailbox's forwards with those that it had, and says when an address now belongs to somebody else.
- A rename's new address is *expected* if the old export has no row for it, it neither bounces nor loops, and it reaches only people who got her old address's mail.
  - It keeps its verdict and count, but needs no decision, and isn't among the differences drawn at first. It's neither open nor accepted, and an earlier acceptance counts again once it's no longer expected.
  - The box of new readers calls out that mail together, in one line that doesn't scroll away, and its other entries leave it out. Pressing the line shows those addresses. The copied text has them in their own section, with every reader gained or lost.
- Suggestions that send mail straight to its old readers use their new addresses, and leave out a reader whose only address is now somebody else's. None puts back a renamed mailbox, or removes or closes its new one.

### What the page assumes about mail hosts

The brief leaves these open, and real hosts differ.

- A `deleted` row refuses mail even if there's a catch-all. If your host lets that mail fall to the catch-all, leave the row out.
- A ticked domain that has a row in either export is the customer's. Any other address is an outside inbox, which is taken to work. If only the new export has a domain, the addresses in it that the old host sent mail to were outside inboxes until the move.
- A reader is known by their address, so a renamed mailbox is one reader lost and one gained, unless Renames lists it.
- If the old host sent mail outside to an address that's now a rename's new one, that outside inbox is taken to be somebody else's. So a forward from `ann@old.example` to `ann@new.example`, made ahead of the move, shows as a lost reader for her to accept.
- `ann+tag@` isn't `ann@`, and there are no aliases for whole domains.

## What's proved, and what's only tested

The proofs hold for any exports. Four gaps apply to all of them, and are only tested:

- **Reading.** The proofs begin once the exports and the renames have been read. What each pasted line means isn't proved.
- **The page.** The proofs are about the rules. They don't show that the page gives those rules the right exports, ticks, renames and fixes, or that it draws their answers rightly. Nor do they cover searching, saving, Undo, Ctrl+Z in the boxes, or asking before a file replaces an export.
- **Several loops.** If mail loops, one real loop is proved to be found. That the addresses in its other loops are found, and no others, isn't proved. So "already broken", acceptances and the copied text are only proved for the loops that were found.
- **Finishing.** Reading is proved always to finish without a crash. The rest is proved to be right whenever it finishes.

| About | Proved | Only tested |
|-|-|-|
| Domains | Every domain that has a row gets a tick. Unticking one drops its rows and no others, and makes its addresses outside inboxes on both hosts, whatever the fixes. A domain is the customer's exactly if it's ticked and either export has a row in it. The new export can't change which mail the old host sent outside. | Each domain's number of addresses, the sentence that names the domains, when nothing is compared, and which domain is left out of short addresses. |
| Following mail | Every reader and dead end that the mail can reach is found, however many hops away, and no others. A loop is found exactly when there is one. | That the way drawn to a reader is the shortest. |
| Renames | No rename is guessed: each comes from the mailbox's own line, or else from its domain's. It applies, and is listed as applying, exactly if both ends are mailboxes. Renames never merge two readers, change where mail goes, or hide a bounce or a loop. If a stranger takes over a renamed mailbox's old address, all that they get counts as new mail. An address is expected exactly as the rule above says. With no renames, a reader is just an address, and nothing is expected. | Which lines rename nobody, and why. That no two mailboxes are given one new address is checked on every call. |
| Verdicts | Each listed address gets the verdict in the table above, and exactly its readers gained and lost. Mail that loops is always "looping". Mail that had a reader and now bounces is always "bouncing" or "looping". "Unchanged" never hides a reader who's gained or lost, and "new" never hides one who's lost. | The sentence that explains the cause. |
| Already broken | An address is already broken exactly as the rule above says. Its mail then really did bounce or loop on the old host, and it's neither open nor accepted. A bouncing or looping address is open until it's accepted if it has a new dead end, has started to loop, or has a new address in its loops. The list of already broken addresses has all of them, and no others. | Their count under the headline, which addresses are drawn at first, and that their fixes are suggested and described like any others. |
| Counts | Every listed address is counted once, so the five counts add up. The headline's numbers are those counts, and it repeats none. It names all the trouble, and gives good news only if there's none. | The headline's words, the line under it, and the counts of open and accepted differences. |
| New readers | Anyone who would start receiving mail is called out, even for an address that neither host lists. The exception is mail to an expected address, and those addresses have a list of their own. A callout names exactly the listed addresses whose mail its reader would gain, apart from expected ones, and says rightly whether the reader is outside. The list for one new reader has exactly the listed addresses whose mail they'd gain, expected or not. Mail that's said to come through a catch-all can get there that way, and the rest can get there without one. | The callouts' order and words. |
| Fixes | A fix changes only its own row, in a copy of the new host. At the customer's domains, it applies exactly while the export has the row that it was tried on. If it neither applies nor is done, it's listed as set aside, with what it asked for and what's there. Trying a fix or taking it back leaves other addresses' fixes, and what she accepted, alone. The list of changes has exactly the rows that differ, once each, with removals last. No suggestion removes or closes a renamed mailbox, or makes its old address a mailbox again. | The rest of the changes' order, and each one's instruction. Which fixes are suggested, hand-written ones, and what a fix is said to mend or break. The downloaded list. |
| Accepting | An acceptance holds exactly while the difference stays the same, and its address is neither expected nor already broken. Accepting or reopening an address changes no other acceptance, and no fix. An address that gains or loses a reader is open until it's accepted, unless it's expected. | Which other differences are open, and "Accept all". |
| The copied text | A difference's line names every reader gained or lost, every dead end and the addresses in its loops. A new reader's line names every address in their callout. | That each of those lines is in the text, in the right section, with the right words and nothing extra. The changes to make, and the other sections. |
| Her work | Start over and the made-up pair erase her work only if she has none of her own, or has just agreed. This relies on Stet's experimental model of a page. Only those two and the Exports screen use the functions that save the exports. The page's code doesn't use the network. | What counts as her own work, that Start over is enabled whenever any is saved, and that it erases all of it. |

The tests also compare the page's rules with a plain model that tries every path. They compare the findings, what's already broken, the callouts and the copied text, on generated hosts with up to three catch-alls. On hosts with right, wrong and idle renames, they compare the findings, the new readers and the renames that apply.

Three things have no page test: the message for a browser that refuses to copy, a paste that has files in it, and a file that arrives while another is being read. Telling pasted files from the picture that comes with spreadsheet cells is tested by itself.

## The code

- `site/src/rules/` has the rules and their claims, with no vars or views. Start at `host.stet`, and then read `hosts`, `route`, `finding` and `report`. The claims are stated in the words that the spec functions in `host.stet` and `hosts.stet` define.
- The plain model is `site/src/rules/model.tests`, and `small_hosts.tests`, `busy_hosts.tests` and `renamed_hosts.tests` generate its hosts.
- `site/src/state/` has what the page remembers, and `site/src/views/` draws it.
- The page tests are beside `site/src/app.stet`.

It uses Stet's look, tabs, dialogs, toasts, tooltips, shortcuts, MultiSelect, uploads, icons, code_view, data_table and undo. Some parts that might have fit are left out. The boxes don't use `undo`, whose steps can't be extended by more typing, or changed when another tab edits a box. `diff_view` compares lines, which is the comparison that this page replaces, and the changes are instructions for a person and not a patch. `tree_view` draws an outline that folds, and can't draw two trees of lines that grow from one address.
