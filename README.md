# Where the Mail Lands

A web page for the evening before a customer's email moves. It takes the address lists of the old and the new mail host, follows every alias, group, forward and catch-all to the inboxes at the end, and compares who would really get each message. That catches what matching rows misses: `invoices@` has the same row on both hosts, yet now ends at a deleted account.

1. **Exports.** Paste both lists or open them as files, or open the made-up pair.
2. **Findings.** Read the headline, and see who would start receiving mail. Each address that differs has lines running left to its old readers and right to its new ones. **Fix…** suggests fixes and says what each would mend or break, or lets you write a row. **Accept** marks a difference as intended. Press a count to see just those addresses, or search for any address or reader.
3. **Changes.** Copy out what remains to be done. When you paste a fresh export, the changes that it already has drop off the list.

There's no server. Your work is kept in the browser until you press **Start over**.

The page is written in Stet, whose pages are experimental. It has only been tried in Chromium.

    stet run --watch    # serves the page, and needs Node 22.15 or later
    stet test           # runs the tests, some of them in Chromium
    stet prove          # proves the claims
    stet release        # writes the site to site/dist

## The paste format

    ann@example.com    mailbox
    bo@example.com     mailbox    bo@home.example    # keeps a copy, and forwards
    sales@example.com  group      ann@example.com, bo@example.com
    info@example.com   alias      sales@example.com
    cy@example.com     forward    ann@example.com
    di@example.com     deleted
    *@example.com      catch-all  info@example.com

Spaces, tabs, commas, semicolons and double quotes all separate words, so CSV and spreadsheet cells work. A header line that begins with "address" or "email" is skipped. Case is ignored. Several lines for one address add up, if they're of one kind. `user` and `shared` also mean mailbox, `list` means group, and `disabled` and `suspended` mean deleted.

A line that can't be read could hide a reader, so nothing is compared until it's mended or commented out with `# `.

## The rules

Every address that either host lists, once the fixes are made, gets the first of these that fits.

| Verdict | When |
|-|-|
| unchanged | Nobody got its mail before, and the new host refuses the address outright. |
| looping | On the new host, some copy of a message goes round in a circle. |
| bouncing | On the new host, some copy ends at a deleted account, an unknown address or an empty group. |
| unchanged | The same inboxes get it, by whatever way. |
| new | The old host had no row for it, and nobody got its mail. |
| rerouted | Different inboxes get it. |

- The headline is made from those counts. Accepting a difference changes neither.
- Anyone who would start receiving mail is called out, whatever the verdict, and even once it's accepted. A catch-all counts as one address, which stands for all the unlisted ones.
- Fixes are kept apart from the exports, and laid over a copy of the new one.
- An acceptance is for one exact difference. If a fix or a fresh export makes it another, it's open again.
- A chain with more than two hops on the way is drawn as its first hop and a count. More than five ends of one sort are drawn as four and a count. Point at a count to see what's in it.

### What the page assumes about mail hosts

The brief leaves these open, and real hosts differ.

- A `deleted` row refuses mail even if there's a catch-all. If your host lets that mail fall to the catch-all, leave the row out.
- A domain that has a row in either export is the customer's on both hosts. Any other address is an outside inbox, which is taken to work.
- A reader is known by their address, so a renamed mailbox is one reader lost and one gained.
- `ann+tag@` isn't `ann@`, and there are no aliases for whole domains.

## What's proved, and what's only tested

These are proved for any rows, whenever the code runs to its end:

- The readers found for an address are exactly the inboxes that its mail can reach, in any number of hops.
- Every listed address has one finding, and the five counts add up to the number of addresses.
- "Unchanged" never hides a reader who's gained or lost, and "new" never hides one who used to get the mail.
- The numbers chosen for the headline are those counts. They cover every kind of trouble that there is, and are only good news if there's none.
- Anyone who would start receiving mail for any address, even one that neither host lists, is on the list of people to call out. For the listed addresses, nobody is called out wrongly.
- Fixes change only their own rows of the new host's copy, and the list of changes has exactly the rows that differ.
- Accepting a difference accepts no other address's, and none with another verdict or other readers gained or lost.

The compiler also checks that the two functions that save the exports are only used by the Exports screen, Start over and the made-up pair, and that the page's code doesn't use the network.

These are only tested: reading the paste format, splitting an address at its @, and deciding which domains are the customer's; finding loops and dead ends, and so choosing between looping, bouncing and rerouted, which is compared with a plain model on generated hosts; the suggested fixes and their effects; all wording, including the headline's and the copied text's; saving and Undo; and everything that's drawn.

## The code

- `site/src/rules/` has the rules and their claims, with no vars or views. Start at `host.stet`, and then read `route`, `finding` and `report`.
- `site/src/state/` has what the page remembers, and `site/src/views/` draws it.
- The page tests are beside `site/src/app.stet`.

It uses Stet's look, tabs, dialogs, toasts, tooltips, MultiSelect, uploads, icons, code_view and data_table. Two parts that might have fit are left out. `diff_view` compares lines, which is the comparison that this page replaces, and the changes are instructions for a person and not a patch. `tree_view` draws an outline that folds, and can't draw two trees of lines that grow from one address.
