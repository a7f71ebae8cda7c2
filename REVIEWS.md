# Reviews

## 2027-01-08, at 7cb2e6c

Short addresses are at x.test, and ` / ` separates an export's lines.

### What I tried

All of it was on the built page, in Chromium.

- 672 generated pairs of hosts, with catch-alls, ticks, renames, "Accept all", suggested fixes and reloads. The counts, the callouts and the copied lists of differences always matched a separate model, which took the fixes from the copied instructions.
- Odd addresses, files in UTF-16 or with a byte order mark, a paste that comes with a picture, a refused copy, full storage, two tabs, and replacing an export and then pasting it back.
- Size: 5,000 staff in 500 groups, a move of all of them to another domain, 100 lists that each hold a group of 2,000, and 3,000 aliases left to a catch-all. No step took over 2.5 s. A loop of 1,000 addresses took 4.6 s.

I found no wrong verdict, count or callout for the text that's in the boxes. The bugs are in getting input in.

### Bugs

**1. When two files are dropped together, the second is ignored without a word, which can hide a new reader.**

- Input: each host's list is in two files. Both users.csv have `ann@ mailbox / bo@ mailbox`. The old groups file has `pay@ group ann@`, and the new one has `pay@ group ann@ spy@else.test`. Drop each host's two files together on its blank box, users.csv first, and press **Follow the mail**.
- Right answer: read both, or say that a file wasn't read. With both, pay@ is rerouted and spy@else.test is called out, as SPEC.md requires. The page stops for even one unread line, because it "could hide a reader".
- What it did: each box took users.csv alone, with no message. Findings said "2 addresses are unchanged" and "Nobody would start receiving mail".

**2. In a hand-written row, typing a whole address and pressing Enter can add somebody else.**

- Input: both hosts begin `joann@ mailbox / ann@ mailbox / bo@ mailbox`. The old has `pay@ group ann@ bo@`, and the new has `pay@ group bo@`. Press **Fix…** on pay@, type `ann@x.test` into "Sends mail on to", and press Enter.
- Right answer: ann@x.test is added, since that's exactly what she typed, and it's a listed address. Tab does add it.
- What it did: it highlighted and added joann@x.test. After **Try this row**, the copied change was "pay@x.test: Send to joann@x.test." The dialog did warn "Gives new mail to joann@", so a careful reader would catch it.

**3. "Or change any row on its way" stops at 100 rows, and doesn't say so.**

- Input: both hosts have the mailboxes p000@ to p119@, and the group all@ with all 120, which is the size in the owner's ticket. The new all@ also has zoe@, which neither host lists. Press **Fix…** on all@, to create zoe@'s mailbox.
- Right answer: Row offers zoe@, where the mail bounces, as the heading promises. README.md gives no such limit.
- What it did: the list ended at p098@. Searching for zoe@ draws it without **Fix…**, so the page has no way to give it a row.

### For the owner to decide

I saw each of these. The first five follow from README.md's rules, but could hurt or mislead.

1. **A guest's domain hides readers until it's unticked.** With `g@p.test mailbox` on both hosts, a new forward from ann@ to spy@p.test shows as a bounce, beside "Nobody would start receiving mail". Dropping a forward to acc@p.test gives "2 addresses are unchanged". The only hint on Findings is the sentence that names the moving domains.
2. **A wrong rename hides a reader.** Old: `ann@ mailbox / pay@ group ann@`. New: `eve@ mailbox / ann@ alias eve@ / pay@ group eve@`. With the rename `ann@ eve@`, nothing needs a decision, and Findings draws nothing of eve@ at first.
3. **The page's assumptions about hosts can now clear a real change.** With `pay@ alias ann+pay@` on both hosts, pay@ is "already broken" and needs no decision. If the old host takes plus addresses and the new doesn't, the move is what breaks it. Likewise, `left@ deleted` beside a catch-all is "unchanged", even if only the new host lets that mail fall through.
4. **The open question in README.md still stands.** If all@ lists a leaver on both hosts and also drops bo@, it needs a decision, though it meets the ticket's three conditions. I'd keep that, since otherwise a lost reader wouldn't be drawn at first.
5. **A rename makes old trouble need a decision, while its figure says that it's old.** Old: `ann@ mailbox left@ / left@ deleted`. New: `ann.lee@ mailbox left@ / ann@ alias ann.lee@ / left@ deleted`. With the rename `ann@ ann.lee@`, ann.lee@ is open, under "It was already bouncing on the old host." If ann@ and bo@ forward to each other instead, all three addresses are open, under "It was already looping on the old host."
6. **Emptying both exports by hand disables Start over, but erases no decision.** What she accepted, with the customer's addresses, stays in the browser, and Start over can't erase it until she types something.

## 2027-01-08, second review, at d888dc3

The code is as it was for the review above, and its three bugs still stand. The notation is the same.

### What I tried

All of it was on the built page, in Chromium, in places that the review above left.

- 1,400 generated pairs of hosts, some with renames or a move to another domain, and about 3,200 suggested fixes. A separate model checked each figure's lines, what each fix was said to mend or break, the order of the changes, and the download. On 600 pairs it checked the facts in each figure's sentence too. Only the first point for the owner, below, came of that.
- Editing the boxes: Ctrl+Z, Tab, emoji in an unread line, and pasting a list into "Sends mail on to".
- Double clicks, Back after another tab's changes, and a fresh export from another tab while **Fix…** is open.
- Long addresses at a phone's width, 150 changes, 200 domains, 10,000 unread lines, and exports of 40,000 lines with one line for each member. No step took over 2.5 s.

### Bug

**Ctrl+Z after opening a file merges an earlier export into the file, which can hide a lost or a new reader.**

- Input: every export begins `ann@ mailbox / bo@ mailbox`, and ends with a line break. Stay on Exports throughout.
  1. Paste `pay@ group ann@ bo@` as the old host, and `pay@ group ann@` as the new.
  2. Select all of the new export and paste it again, as she would with a fresh one.
  3. On the new host, use **Open a file** with `pay@ group bo@`, and press **Replace**.
  4. Press Ctrl+Z once, as she would if it was the wrong file.
- Right answer: the box has either her earlier export or the file. With either, pay@ loses a reader, and the headline is "1 address would reach different people".
- What it did: the box had the whole file, followed by the whole earlier export, and that was saved. No line was marked, and it still said "3 addresses". Findings said "3 addresses are unchanged". Dropping the file merges them too.
- It can hide a new reader. Paste `pay@ group ann@` as the old host, and then paste it over itself. By mistake, open the new host's file there, with `pay@ group ann@ spy@else.test`. Press **Replace** and Ctrl+Z, and open that file as the new host. Her old export was back, but under the file's lines, and Findings said "Nobody would start receiving mail".
- After **Start over** and **Erase**, Ctrl+Z likewise brought back an export that she had pasted over, and saved it again.

### For the owner to decide

I saw each of these. They follow from README.md's rules, but could hurt or mislead.

1. **A suggested fix can silence a callout that's still true afterwards.** Old: `ann@ mailbox / pay@ group ann@`. New: `ann@ mailbox / g@p.test mailbox / pay@ group ann@ g@p.test`. At first g@p.test is called out. Try the suggestion "Remove g@p.test": pay@ is now bouncing, "Nobody would start receiving mail", and the copied text agrees. Paste the downloaded list as the new export: pay@ doesn't bounce, and g@p.test is called out as an outsider. This is the guest's domain again, but here the page foretells one thing for its own fixed list, and then finds another.
2. **Making the changes from the top down can pass through a loop.** Old: `ann@ alias ann.lee@ / ann.lee@ mailbox`. New: `ann@ mailbox / ann.lee@ alias ann@`. Put both back as they were. The first change is "ann@x.test: Change from mailbox to alias. Send to ann.lee@x.test.", while ann.lee@ is still an alias for ann@. Until the second is made, they loop and she has no mailbox, so a host may refuse the first. README.md only promises to put created and brought-back addresses first.
