# Notes

## Rules that must always hold
1. My edit is never overwritten by a save that's based on older text.
2. Everything outside the requested changes stays the same byte for byte, including a tag's content. So do quoted code and doubtful places, unless a value that holds them is replaced.
3. A change that I reverted is never applied to that page again. A value that I reverted in a call is never written there again, whatever the queue itself did to pick that call in that edit.
4. Every request gets exactly one outcome, applied, unnecessary or refused, and it's true, even after a crash or a lost reply. So a request is never called unnecessary for want of anything to change while a doubtful place still needs it.
5. The requests that are waiting for a page go into one edit, and the wiki never gets more saves a minute than it allows.
6. Rules that keep reversing each other are stopped until an operator resumes them.
7. A request is refused as reverted only if a person reverted that result, and it would write it on this page at its turn. An edit that only clears up doubt is never a revert, and a value's revert bars no call that the reverted request doesn't pick.
8. A request writes only in the calls that it picks, and with `expect`, only over that value.
9. A withdrawn request stays withdrawn, even after a restart, and never reaches the wiki. Withdrawing takes no other rule's request, and none that's submitted after the command has finished.
10. Old journals still open, and keep their recorded reverts.

README.md's known limits, and a few of the rules below, give the cases where these don't hold.

## Other rules
### The wiki
- It's MediaWiki 1.35 or later, through its Action API. Bot passwords aren't supported.
- A person is anyone but this queue. That includes a bot that edits the wiki directly, so the queue never fights it.

### Changes
- A rename replaces only a link's title, so a link with no label shows the new one. It keeps any section and label. It can't turn a link into a file or a category, or the reverse.
- A category move keeps the sort key, and leaves links to the category alone. It doesn't remove a duplicate, or see a category that a template adds.
- A value is set in every picked call that has the parameter, at any depth, and in each repeat of it. A parameter with no name goes by its number. Without `add`, the request is refused if no picked call has it.
- `where` and `expect` compare values exactly, less the spaces and comments around them, on the page and in the request. For `where`, the last of a repeated parameter counts, and a missing one never matches. `expect` has to hold of every repeat that would be replaced.
- A `where` has to name one or more parameters, other than the one that's set. A null for `where`, `expect` or `add` is malformed, and so is `add` with `~~~` in the parameter's name.
- `add` writes `|name=value` just before the closing braces, or on a new line above them if only spaces or tabs precede them on theirs. That place is doubtful if the braces or the start of the call's last parameter are.
- The spaces and comments around a value are kept. A value that would spill out of its place, such as one with a bare `|`, is refused, and so is one with `~~~` or `subst:`, or one that starts or ends with a comment.
- So is a value, or an added parameter's name, with an includeonly, noinclude or onlyinclude tag that has no partner in it, outside quoted code. So is a value that would be doubtful once it's written. Like one that would spill, it's only refused if some place needs it.
- Titles match regardless of underscores, extra spaces, invisible direction marks and the case of the first letter. Only the standard English namespaces are known. Redirects, relative links, and titles written with HTML entities or percent signs aren't resolved.
- A request with a title of over 255 bytes, not counting its namespace, is malformed.
- Pages are never created, and those that aren't wikitext, such as Lua modules, are never edited.
- A redirect is a page that starts with `#REDIRECT`, in any case, and a link. The word in other languages isn't known. The reason gives the link's title without any section. If a doubtful place on a redirect needs a request, that's the reason instead.

### Quoted code and doubtful places
- Quoted code is a comment, a closed tag such as nowiki, pre, syntaxhighlight, source, math, code, tt, kbd or samp (also by `#tag`), or a call of one of the four templates that README.md names. A template's name matches as any title does, so `{{code}}` quotes and `{{CODE}}` doesn't. An unclosed comment lasts to the end of the page.
- A place that isn't in quoted code is doubtful if it's on an indented line, outside a template or a table row. Braces that open in code count as a template only if a line in them starts with `|`, and a row only counts after a `{|`, so not in a table that a template opens.
- A link's lines count as a template's do. But if either seems to lack a bracket, as `[[Axe]` does when some code further down closes it, its indented lines and its values are doubtful. That shows by a name that has a stray closing bracket or runs over several lines, or by two of these signs:
  - It has a single closing bracket that closes nothing.
  - The brackets that end it are needed to close single ones, as in `t[ids[1]]`.
  - It ends in code, such as an indented line, and none of its lines starts with `|`.
- A place is also doubtful after a quoting tag that's never closed, or a known tag with no `>`, to the end of the page or of the `<ref>` or such that holds the tag. So are the values of a call, and the title of a link, with such a tag inside, unless that's code, tt, kbd or samp.
- A value, or the place for an added one, is doubtful if it starts or ends between a tag that opens in its call and that tag's closing tag, whatever their name. In `{{Item|video=<youtube>abc|300</youtube>|damage=5}}`, the video is doubtful and the damage isn't.
- Otherwise a tag's content is read as wikitext, unless the tag quotes code. A tag that opens outside a call, or is never closed, protects nothing in it. Pipes in a tag throw off the numbers of unnamed parameters. Unpaired double braces in one can hide the parameters that follow, or make the calls around it seem to end in the wrong place.
- A closing tag goes with the latest tag of its name, in any case, that's still open. A tag that ends with `/>` is its own closing tag, a tag's attributes count as inside it, and tags in quoted code don't count.

### Outcomes
- A page's requests take effect in the order that they came, so at its *turn* each sees the changes of those before it. One is unnecessary if later requests in the same edit overwrite all that it wrote, or rename it back. That includes a rename inside a value that's then set, and a circle of any length. But a swap that's made twice counts as applied if the page is saved, since none of its renames can be left out alone.
- `where`, `expect` and `add` are judged at a request's turn, after the earlier requests, even those that end up superseded. If a later request overwrites an added value, the one that added it is unnecessary, and the parameter stays. In an edit with `where` or `add`, a request that puts the old value back may count as applied, if a superseded request for that parameter added it, or changed a tag or a call of a template that the edit picks among.
- A superseded request is unnecessary even if a doubtful place still needs it.
- A request to rename a moved page's own link, on the redirect that the move left, finds its result there. It's unnecessary, though the article may still need it.
- A request that fails its `expect` is refused for that reason, even if its value was reverted too. Doubtful places are left and counted whatever `expect` says. The reasons for doubtful places and redirects come before those for finding no call or no parameter.
- Doubtful places are counted at a request's turn. One that has the requested value already doesn't count, and nor does one inside a value that the request replaces. If the wiki answers that a person has just made the same edit, a request that left some is refused as doubtful.
- A request is made on the latest text, so it replaces a value that a person set, unless `expect` or a revert bars it.
- Ids aren't checked for repeats. A request that's sent twice gets two reports.
- If the wiki refuses an edit, as it does for a protected page, a block from that page or a spam link, all the requests in that edit are refused. They aren't tried apart.
- While the wiki is down or busy, requests wait, however long that takes. An account whose e-mail address has to be confirmed is one that can't be used.
- Status 403 is taken for a wiki that's down, so an edit that a firewall always rejects waits until its requests are withdrawn.
- After `permissiondenied`, on a read or a save, the wiki is asked for the account's rights. With `edit`, only that page's requests are refused, and without it the account can't be used. Until the wiki says which, they wait.

### Withdrawing
- `withdraw` doesn't resume the rule, and is no revert and no move in a fight.
- A request counts as in a save from just before that's sent until its fate is known, since rule 4 outranks a withdrawal. After a lost answer or a crash, only a worker can find that out. Later requests for the same page are withdrawn as usual.
- The page's other requests keep their order, and are judged as if the withdrawn ones had never been sent. If the worker was partway through judging them, it starts over, and they may have to wait for another turn.
- A page that's left with no requests loses its place in line, so the next one gets the whole time for gathering.

### Saves
- Saves are evenly spaced, and failed ones count. The first waits for a full interval after the worker starts. A save counts when it's sent, even if the wiki gets to it much later.
- A save that the wiki can merge isn't a conflict. A person's edit is kept, but if it wraps a passage in `<pre>` just as the queue saves, the change lands in their quoted code. Likewise `where` and `add` go by the text that was read, even if the merged edit renames the row or adds the parameter on another line.
- An edit's summary lists its changes, each with any `where` and its rule, and ends with a mark that identifies it.
- If a save gets no answer, its page waits until the mark shows up in the history, or for five minutes. Rules 3, 4 and 9 assume that the wiki doesn't act on a save later than that. Its changes are watched even if it's never found, so an edit in that time can count as a revert.

### Reverts and suspensions
- A revert is any edit that brings back something that one of the queue's changes on that page would replace. Adding a fresh link to the old title counts. Once the queue has given one link the title that it took from another, as in a swap, removing or reordering links to those titles counts too.
- A place that an edit only takes out of doubt isn't brought back. It's told from a fresh one by comparing the words of the two revisions, so a doubtful place that's moved can count as fresh. Clearing one up does count if the edit also takes away that change's result.
- Undoing a change is a revert even if the place ends up doubtful, so long as more places need the change and fewer have its result, or swapped titles are reordered. But losing a doubtful parameter that has another value isn't taking one out, since it may just have been quoted.
- Giving a row with another value the tier that a `where` picks counts as a revert, as a new row does.
- Taking out a parameter is an ordinary revert of the values that were set there with `where` or `add`. A value that was set with neither is only barred from being added. That too becomes an ordinary revert once `add` is used there for another value of the parameter.
- One correction of a value bars every other value that the queue has ever set there.
- A revert holds for that page, even after it's moved, and for every bot. It also bars any other request that would add what the change wrote, anywhere on the page: a link to that title, that category or that value. So a value can't bring back a reverted link, nor a rename a reverted value. Nothing lifts it, but a person can make the change by hand.
- `expect` makes no difference to a value's revert. The revert also bars a request that would make a call with that value one of those that it holds for, as renaming a row can. Once the queue has set a parameter with `where` or `add`, putting another value in a picked call that had the queue's or none is a revert, even if the edit takes that value out of another call.
- If a request's `where` only picks a call partway through the edit, or at one end of it, the value is also watched there by a `where` that lasts. That's the one by which the queue changed the call, or else the first of its values that sets it apart from the calls that weren't picked, or else all that it kept. If those won't do, it's known both as it was and as it was saved. Saves that an earlier release made are only watched by their requests' `where`.
- A call that a revert holds for at the start of an edit stays barred to the end of it, whatever the queue renames.
- To tell whether an edit put another value in a call, or took a parameter out of one, the picked calls are matched by their other parameters, and else by their order or just counted. Taking one out reverts no other change, unless the queue had added the parameter. Edits that a release without `add` has already searched aren't searched again for this.
- An edit that reverts one change also reverts each other one whose result it takes away, as a rollback does. Undoing a swap reverts every rename among its titles.
- If hidden or deleted revisions make it unclear what happened, a change that's needed again counts as reverted, and a parameter that a picked call lacks counts as taken out.
- A page that's deleted and made anew forgets its reverts, and which rule undid what there.
- Rules keep reversing each other when they have redone changes that the other one undid three times between them, on any pages. So a rule that repairs another's one bad run on three pages is suspended with it. Redoing what a suspended rule undid doesn't count.
- Requests for the same call fight however they pick it, even if a rule picks it another way each time. Those for different calls don't, and giving another rule's `where` one more call to pick undoes nothing.
- A fight follows the wiki's page, however its title is spelled, and after it's moved.
- Both rules in a fight are suspended, on all pages. Their requests are refused, and have to be sent again after `resume`.
- A change that its own rule undid is forgotten, so making it again isn't a redo. But if some of its result is left, the rule has only made an exception. Another rule can still undo the rest, and making it again is then a redo if more places need it than the exceptions account for.
- Changes that cancel out within an edit count, and so do those in an edit that the wiki refuses.
- Redos don't expire, so two rules that switch a value back and forth on purpose get suspended too. Give both jobs one rule name to avoid that.
