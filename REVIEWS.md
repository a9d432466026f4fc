# Reviews

## 2027-01-09, of 1a417ea
I ran the built program against a stand-in wiki, and not a real MediaWiki. I tried about 60 odd pages, odd and huge input lines, long lists, 60 rounds of updates to one page, failed, late and merged saves, a lagging wiki, restarts and three withdrawals at once while busy, and journals that were cut, replaced or linked. On 7,500 random pages, with withdrawn requests among the others, each edit matched a separate model. I then rolled back each edit and sent its requests again.

Below, values are set by `set_value` on the template Item. Requests in one list wait together, and so share an edit.

### Bugs, worst first
**1. A reverted value is saved again, however often it's reverted.**
- Input: the page is `{{Item|id=1|status=live|damage=5}}`. The requests are status `review` where id is 1, damage `9` where status is `review`, and status `live` where id is 1. The queue saves damage 9. A person rolls that back, and the same three requests are sent again.
- Right: damage 9 is refused as reverted, by SPEC.md and rules 3 and 11. It's the same request on the same text, and the person renamed no row.
- Seen: it's `applied`, and the page has damage 9 again. So it was after a second rollback. It also happens with tier 1 to 2 to 3, and a value set where tier is 2.

**2. A typo in a link lets the queue rewrite indented code further down.**
- Input: rename Old mine to Deep mine on this page, whose first link lacks a bracket.

      See [[Axe] for more.

       local s = "[[Old mine]]"
       print(t[ids[1]])

- Right: no save, and a refusal as doubtful, as happens without the typo. The lines are indented, and in no template or table (rule 8).
- Seen: `applied`, and the code now has `"[[Deep mine]]"`. It's the same with `{{Stub}` above code that has `{a={1}}`.

**3. A tag that lacks its `>` hides all the text up to the page's next `>`, with no warning.**
- Input: rename Old mine to Deep mine, move the category Tools, and set damage to 6 on this page.

      Found here.<ref>Manual</ref It is in the [[Old mine]].

      {{Item|damage=5}}
      [[Category:Tools]]
      <references/>

- Right: each is applied or refused as doubtful. NOTES.md makes what follows "a known tag with no `>`" doubtful, and rule 7 forbids calling that unnecessary.
- Seen: the rename and the move are `unnecessary`, with `nothing outside quoted code needs this change`. The value is refused as if no call had the parameter. Likewise `[[Old mine]] <ref>Manual</ref See [[Old mine]].` is applied with `"left":1`, but with `<br>` added at its end, the second link is left without a word. `</code` does it too.

**4. A parameter that a person took out is added again by the request that added it.**
- Input: the page is `{{Item|name=Axe}}`. The requests are speed `1` with `add`, and speed `2`. The queue saves speed 2. A person rolls that back, and both requests are sent again.
- Right: the page stays as the person left it, since adding speed is what they reverted (rule 3). It does if the two first went into separate edits, when I tried that with a `where`.
- Seen: speed 2 is refused as reverted, but speed 1 is `applied`, and the page is `{{Item|name=Axe|speed=1}}`. A `where` makes no difference.

**5. A withdrawn request that never reached the wiki is later refused for good as reverted.**
- Input: the page is `{{Item|damage=5}}`, and a request asks for 99. Its save gets status 502 and isn't made. Five minutes later the worker gives that save up, and the rule is withdrawn before the next try. After the worker has exited, a person changes 5 to 7. A new request asks for 99.
- Right: `applied`. Nobody reverted 99 (rule 9), and the ticket says that later requests are taken as usual, even identical ones. NOTES.md only excuses an edit during the five minutes.
- Seen: `refused`, with `Pat reverted this change in revision 2`.

**6. Updating a long list takes minutes, and stops the whole worker meanwhile.**
- Input: a 320 KB page of 5,000 rows like `{{Item|id=7|name=Blade 7|tier=1|damage=5|speed=1|price=10}}`, and a request for each row's damage, speed and price, picked by id. Ten seconds later, a request that needs no edit comes for another page.
- Right: seconds, as it's 15,000 small replacements in one edit.
- Seen: the save was sent after 131 s, and the other page wasn't answered until then. One edit by a person during that time made it 240 s, since it all starts over. 1,000 rows took 7 s, and 3,000 took 63 s. Other trials were running beside these.

**7. A wiki that's a few seconds behind makes the queue record a revert that nobody made.**
- Input: run with `--gather 0s --saves-per-minute 30`. For 4 s after a save, the wiki's reads still give the revision before it, which is within the `maxlag=5` that the queue sends. The page is `{{Item|damage=5}}`. A request for 6 is applied, and is sent again at once.
- Right: `unnecessary`, or a wait. No person has edited the page (rule 9).
- Seen: `refused`, with `someone reverted this change in revision 1`, which is older than the change. Once the wiki had caught up and 7 had been set, 6 was still barred. At the default pace, the lag would have to be over 15 s.

### For the owner to decide
I saw each of these. Most are gaps that README.md or NOTES.md names, but they could hurt.

A wrong or reverted change reaches the page:
- If a save gets status 502, `withdraw` says it's too late, and the worker saves the wrong figure by itself about five and a half minutes later. A second `withdraw` only works from when the save is given up until the next try, which is some 10 s, and the worker doesn't say when that is. This is the open question in NOTES.md.
- If the wiki acts on a save after those five minutes, a request that's reported as withdrawn is on the page.
- After 5 is set to 6 and then 7 in one edit, and a person rolls that back, sending both again writes 6.
- A corrected value is overwritten once its row no longer matches the old `where`, even if the queue itself changed the row's name or tier.
- A page that's deleted and made anew gets its reverted changes again.
- Code is rewritten if it's indented inside a template's value, as in `{{Note|…}}`, or after a comment that starts the line. So it is if the wiki merges a save into a person's new `<pre>`.

A good request is refused:
- If a vandal changes a value and is undone, the queue's value is barred there for good. Blanking and restoring a page bars its earlier values, and the report blames whoever restored it. A new row, or a fresh link to an old title, also bars the change that it needs.
- Repairing one bad run on three pages suspends the good rule too.
- One bot's spam link gets the other bots' requests in that edit refused.
- Any error code that the queue doesn't know refuses a page's requests, even on a read, and even if it's a passing one.

The report misleads:
- A journal that loses its last byte silently loses its whole last record. If that's a withdrawal, its requests are waiting again.
- Renaming a file that's listed in a `<gallery>`, or a title in a picture's `link=`, is `unnecessary`, though the old name stays. So is renaming a moved page's own link on its redirect.

Titles, which need a look on a real wiki:
- A title with a colon may have 255 bytes on each side of it, even if no such namespace exists.
- A Georgian title gets a capital, so the category `ყვავილი` is written as `Ყვავილი`, and pages are asked for in that way too.
