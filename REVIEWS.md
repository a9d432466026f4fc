# Reviews

Fixed since: the first review's bugs 1 and 2, and the second's bugs 2 and 4. So are two of the second's gaps: a value that cuts an unknown tag in two, and a `<code>` that's left open and then closed. The other bugs and gaps are open.

## 2027-01-09, of 1a417ea
I ran the built program against a stand-in wiki, and not a real MediaWiki. I tried about 60 odd pages, odd and huge input lines, long lists, 60 rounds of updates to one page, failed, late and merged saves, a lagging wiki, restarts and three withdrawals at once while busy, and journals that were cut, replaced or linked. On 7,500 random pages, with withdrawn requests among the others, each edit matched a separate model. I then rolled back each edit and sent its requests again.

Below, values are set by `set_value` on the template Item. Requests in one list wait together, and so share an edit.

### Bugs, worst first
**1. A reverted value is saved again, however often it's reverted.**
- Input: the page is `{{Item|id=1|status=live|damage=5}}`. The requests are status `review` where id is 1, damage `9` where status is `review`, and status `live` where id is 1. The queue saves damage 9. A person rolls that back, and the same three requests are sent again.
- Right: damage 9 is refused as reverted, by SPEC.md and rules 3 and 11. It's the same request on the same text, and the person renamed no row.
- Seen: it's `applied`, and the page has damage 9 again. So it was after a second rollback. It also happens with tier 1 to 2 to 3, and a value set where tier is 2.

**2. A typo in a link lets the queue rewrite indented code further down.**
- Input: rename Old mine to Deep mine on this page, whose first link lacks a bracket.

      See [[Axe] for more.

       local s = "[[Old mine]]"
       print(t[ids[1]])

- Right: no save, and a refusal as doubtful, as happens without the typo. The lines are indented, and in no template or table (rule 8).
- Seen: `applied`, and the code now has `"[[Deep mine]]"`. It's the same with `{{Stub}` above code that has `{a={1}}`.

**3. A tag that lacks its `>` hides all the text up to the page's next `>`, with no warning.**
- Input: rename Old mine to Deep mine, move the category Tools, and set damage to 6 on this page.

      Found here.<ref>Manual</ref It is in the [[Old mine]].

      {{Item|damage=5}}
      [[Category:Tools]]
      <references/>

- Right: each is applied or refused as doubtful. NOTES.md makes what follows "a known tag with no `>`" doubtful, and rule 7 forbids calling that unnecessary.
- Seen: the rename and the move are `unnecessary`, with `nothing outside quoted code needs this change`. The value is refused as if no call had the parameter. Likewise `[[Old mine]] <ref>Manual</ref See [[Old mine]].` is applied with `"left":1`, but with `<br>` added at its end, the second link is left without a word. `</code` does it too.

**4. A parameter that a person took out is added again by the request that added it.**
- Input: the page is `{{Item|name=Axe}}`. The requests are speed `1` with `add`, and speed `2`. The queue saves speed 2. A person rolls that back, and both requests are sent again.
- Right: the page stays as the person left it, since adding speed is what they reverted (rule 3). It does if the two first went into separate edits, when I tried that with a `where`.
- Seen: speed 2 is refused as reverted, but speed 1 is `applied`, and the page is `{{Item|name=Axe|speed=1}}`. A `where` makes no difference.

**5. A withdrawn request that never reached the wiki is later refused for good as reverted.**
- Input: the page is `{{Item|damage=5}}`, and a request asks for 99. Its save gets status 502 and isn't made. Five minutes later the worker gives that save up, and the rule is withdrawn before the next try. After the worker has exited, a person changes 5 to 7. A new request asks for 99.
- Right: `applied`. Nobody reverted 99 (rule 9), and the ticket says that later requests are taken as usual, even identical ones. NOTES.md only excuses an edit during the five minutes.
- Seen: `refused`, with `Pat reverted this change in revision 2`.

**6. Updating a long list takes minutes, and stops the whole worker meanwhile.**
- Input: a 320 KB page of 5,000 rows like `{{Item|id=7|name=Blade 7|tier=1|damage=5|speed=1|price=10}}`, and a request for each row's damage, speed and price, picked by id. Ten seconds later, a request that needs no edit comes for another page.
- Right: seconds, as it's 15,000 small replacements in one edit.
- Seen: the save was sent after 131 s, and the other page wasn't answered until then. One edit by a person during that time made it 240 s, since it all starts over. 1,000 rows took 7 s, and 3,000 took 63 s. Other trials were running beside these.

**7. A wiki that's a few seconds behind makes the queue record a revert that nobody made.**
- Input: run with `--gather 0s --saves-per-minute 30`. For 4 s after a save, the wiki's reads still give the revision before it, which is within the `maxlag=5` that the queue sends. The page is `{{Item|damage=5}}`. A request for 6 is applied, and is sent again at once.
- Right: `unnecessary`, or a wait. No person has edited the page (rule 9).
- Seen: `refused`, with `someone reverted this change in revision 1`, which is older than the change. Once the wiki had caught up and 7 had been set, 6 was still barred. At the default pace, the lag would have to be over 15 s.

### For the owner to decide
I saw each of these. Most are gaps that README.md or NOTES.md names, but they could hurt.

A wrong or reverted change reaches the page:
- If a save gets status 502, `withdraw` says it's too late, and the worker saves the wrong figure by itself about five and a half minutes later. A second `withdraw` only works from when the save is given up until the next try, which is some 10 s, and the worker doesn't say when that is. This is the open question in NOTES.md.
- If the wiki acts on a save after those five minutes, a request that's reported as withdrawn is on the page.
- After 5 is set to 6 and then 7 in one edit, and a person rolls that back, sending both again writes 6.
- A corrected value is overwritten once its row no longer matches the old `where`, even if the queue itself changed the row's name or tier.
- A page that's deleted and made anew gets its reverted changes again.
- Code is rewritten if it's indented inside a template's value, as in `{{Note|…}}`, or after a comment that starts the line. So it is if the wiki merges a save into a person's new `<pre>`.

A good request is refused:
- If a vandal changes a value and is undone, the queue's value is barred there for good. Blanking and restoring a page bars its earlier values, and the report blames whoever restored it. A new row, or a fresh link to an old title, also bars the change that it needs.
- Repairing one bad run on three pages suspends the good rule too.
- One bot's spam link gets the other bots' requests in that edit refused.
- Any error code that the queue doesn't know refuses a page's requests, even on a read, and even if it's a passing one.

The report misleads:
- A journal that loses its last byte silently loses its whole last record. If that's a withdrawal, its requests are waiting again.
- Renaming a file that's listed in a `<gallery>`, or a title in a picture's `link=`, is `unnecessary`, though the old name stays. So is renaming a moved page's own link on its redirect.

Titles, which need a look on a real wiki:
- A title with a colon may have 255 bytes on each side of it, even if no such namespace exists.
- A Georgian title gets a capital, so the category `ყვავილი` is written as `Ყვავილი`, and pages are asked for in that way too.

## 2027-01-09, second review, of 92dd2a6
The code is the same as in the review above, so its bugs are still open, and I don't repeat them. I too ran the built program against a stand-in wiki. I tried fights between rules that send several requests, harmless edits by people, two spellings of one title, months of updates to a list, a long history, extension tags, odd titles and settings, HTTP redirects, odd `Retry-After` times and a stalled output.

Sixteen bots sent 37,591 requests to a running worker, and each got one outcome. On 24,000 random pages with nested calls and broken markup, I compared seven requests in one edit with the same seven in separate edits. Nothing panicked, and the texts differed at most in white space or a link's first letter.

### Bugs, worst first
**1. An older value wins if a page's title is spelled in two ways.**
- Input: the wiki has a namespace Guide, so `Guide:axe` is the page `Guide:Axe`, which is `{{Item|damage=5}}`. The requests are damage `6` on `Guide:Axe`, `7` on `Guide:axe`, and `8` on `Guide:Axe`.
- Right: the page ends with 8. NOTES.md allows the spellings separate edits, but says that a page's requests take effect in the order that they came.
- Seen: it ends with 7, at the default pace too, and both 7 and 8 are `applied`. With just `6` on `Guide:Axe` and then `5` on `Guide:axe`, the later one is `unnecessary`, and the page ends with 6.

**2. Two rules that each set a default and an exception fight forever.**
- Input: the page is below. Rule A sends damage `5` where kind is axe, and `9` where id is 1. Once that's saved, rule B sends damage `6` where tier is 1, and `8` where id is 3. They go on taking turns.

      {{Item|id=1|kind=axe|tier=2|damage=1}}
      {{Item|id=2|kind=axe|tier=1|damage=1}}
      {{Item|id=3|kind=bow|tier=1|damage=1}}

- Right: both are suspended at the fifth save (rule 6), as they are without the exceptions. NOTES.md forgets a change that its own rule undid, but only the rival ever undoes it in row 2.
- Seen: row 2 goes 5, 6, 5, 6 for all the 12 saves that I tried. Every request is `applied`, and `suspended` prints nothing.

**3. So do two rules that rename a row back and forth.**
- Input: the page is `{{Item|id=axe|name=Axe}}`. Rule A sends id `iron_axe` where name is `Axe`, and name `Iron axe` where id is `iron_axe`. Once that's saved, rule B sends id `axe` where name is `Iron axe`, and name `Axe` where id is `axe`. They go on taking turns.
- Right: both are suspended. Each edit exactly reverses the one before (rule 6), and NOTES.md says that requests for the same call fight however they pick it.
- Seen: 12 saves, with every request `applied` and no suspension.

**4. A person who clears up a doubtful place is taken to have reverted the change, which bars it for good.**
- Input: rename Old mine to Deep mine on `[[Old mine]] Type <code>go. See [[Old mine]].` It's applied with `"left":1`. A person checks that place, as README.md asks, and adds the missing `</code>` after `go`. The request is sent again.
- Right: `applied`. The person touched no link and brought nothing back (rule 9).
- Seen: `refused`, with `Pat reverted this change in revision 3`. It's the same if they take out a stray space at the start of a line, and for a value. Renaming any other title to Deep mine is then refused there too.

**5. Once a title has been reused, adding a link to the new title counts as a revert.**
- Input: the page is `[[Mine]] [[New mine]] [[Pit]]`. The queue renames Mine to Old mine, and New mine to Mine. A person adds `[[Old mine]]` at the end. A request then renames Pit to Old mine.
- Right: `applied` (rule 9), as it is without the second rename. NOTES.md counts a fresh link to the old title, and removing or reordering links, and this is none of those.
- Seen: `refused`, with `Pat reverted this change in revision 3`.

**6. After one undo, every later update of a long-lived list takes minutes.**
- Input: a 40 KB page of 1,000 rows like `{{Item|id=7|name=Blade 7|price=1}}`. Each row gets a new price, picked by id, 150 times, as in five months of daily updates. A person undoes the last edit. Then each row gets another new price.
- Right: a few seconds, as the earlier updates took 1 to 3 s each.
- Seen: 103 s, and 104 s for the update after that. With 300 rows and 180 updates, it went from 1 s to 10 s. Unlike bug 6 above, this comes with the page's past, and not with the size of the edit.

### For the owner to decide
I saw each of these too.

The page is damaged, or work is left without a word:
- An extension's tag that the queue doesn't know is read as wikitext, and isn't even doubtful. With `add`, damage 6 turns `{{Item|map=<mapframe>{"a":{"b":1}}</mapframe>|damage=5}}` into `…{"b":1|damage=6}}</mapframe>|damage=5}}`. Setting `video=<youtube>abc|300</youtube>` leaves `|300</youtube>` behind. Both are `applied`. Check which tags your wiki has.
- After a table that a template closes, as with `{{End}}`, an indented line of code that starts with `||` is rewritten.
- Renaming `File:Old.png` leaves `[[Media:Old.png]]`, and is `applied` with no `left`.

Good requests are refused or stuck:
- If a person leaves a `<code>` open above a call and then closes it, the values that the queue had set there before the present one are barred for good.
- If the wiki is restored from a backup, a change that it lost is refused when it's sent again, with `someone reverted this change in revision 1`.
- The search of a page's history holds up every other page's save, and starts over after one failed call. With 3,000 new revisions, at 0.2 s a call, another page waited 43 s. With `maxlag` on every 200th call, the search was begun four times and never finished.
- If the journal is damaged before its last record, `submit` still answers `waiting`, though the worker exits with 3. README.md gives no way to repair it.
