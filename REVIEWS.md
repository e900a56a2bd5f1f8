# Reviews

## 2027-01-08, at 1f19572
Below, ` / ` separates lines, and a `>` that begins a line is an indent of two spaces.

### Tried
All with the built program, on a real disk:
- 2,000 drawn conflicts, in which two to four players each saved once from one version, with some changes in common. None lost a change.
- 4,000 drawn files of odd text, each merged, sent again and then settled from its list. Only bug 4 turned up.
- Copies before and after their originals, late copies, repeats, opposite settlements, and the gaps listed below.
- Odd names, symbolic and hard links, folders moved under a watcher, one watched folder inside another, constant saving, and 60 merges with a kill in their first 30 ms.
- `(keep)` on old sheets, on a Windows file, and with the list piped into `settle`.
- Three copies of 20,000 bars took 1.5 s, and a `(keep)` for them all 0.4 s. A merge after 1,000 versions of 500 bars took 0.3 s.

### Bugs, worst first
**1. A player's marking is lost without a word, when the original loses a conflict and is taken for a repeat.**

Start `pencil watch` with `h.txt` as `bar 1 / >tempo: 80`. From that version, Ben and Anna both add `violin 1 bowing: up` and `violin 2 bowing: up`. Ben also adds `viola bowing: up`, and Anna `cello bowing: up`.
1. Ben's file arrives first, as `h (Ben's conflicted copy).txt`. After two minutes it's merged, and `h.txt` has his three bowings.
2. Anna's arrives. Since `h.txt` has changed, the sync tool renames it `h (Dee's conflicted copy).txt`, and puts hers in its place.

- Right: all four bowings, by SPEC.md's "changes to different instruments or bars both survive". That's the result if Ben's and Anna's files arrive together. NOTES.md says that a later version of the original which has lost a conflict of its own isn't a repeat. This isn't one of its wrong guesses either: the starting point was seen, and each player saved once.
- Seen: `put away "h (Dee's conflicted copy).txt", which was merged before`. The viola's bowing is gone from `h.txt`, and the list says "None." `pencil merge --patience 0s` at each step does the same, and exits with 0.

A sheet's decision is lost in the same way. From `bar 1 / >tempo: 80 / >viola bowing: down`, merge an original that has `up` with Ben's copy that has `hooked`, and settle it with `=> hooked`. Then rename `h.txt` to a copy with a new name, and deliver `bar 1 / >tempo: 80 / >? viola bowing: up`, which Anna settled by hand. The bar should be listed again, by rule 2. But the copy "was merged before", `hooked` is gone, and the list says "None."

**2. No score in a top-level folder named `draft` can be merged into or settled.**

`draft/h.txt` is `bar 1 / >tempo: 96`, and `draft/h (conflicted copy).txt` is `bar 1 / >tempo: 104`. Run `pencil merge FOLDER --patience 0s`.
- Right: both tempos are in the file and on the list, since README.md allows a score "anywhere below the folder". The merge goes through once the folder is renamed `drafts`.
- Seen: `can't merge draft/h (conflicted copy).txt: "…/.pencil/holding/…/draft": it already exists`, and exit code 1, on every run. With no copy there, a good decision about `draft/h.txt` is refused with the same error. Nothing is lost.

**3. A remark that begins with the word "tempo" is rewritten as a rival tempo.**

From `bar 1 / >x: 1`, the original adds `tempo: 80`, and the copy adds `Tempo must not drag`.
- Right: the remark is kept as written, and nothing is listed. README.md says that a line with no colon is a remark, which never disagrees, and its only exception is `tempo 96`.
- Seen: the file has `? tempo: 80` and `? tempo: must not drag`, and the list has `bar 1, tempo: 80  OR  must not drag`. If that's meant, for the sake of `Tempo primo`, README.md doesn't say so.

**4. A copy with `tempo`, a space and a zero-width space (U+200B) as a line can't be merged.**

From `bar 1 / >x: 1`, the original has `x: 2`, and the copy adds that line.
- Right: a merge, since the copy is UTF-8 and has a bar.
- Seen: `the merged markings wouldn't read back, which is a bug in pencil`, and exit code 1. Both files are left alone.

**5. A score whose name begins with a space or `=>` is listed, but can't be settled from that list.**

Give ` h.txt` a disagreement, and put a decision below its line on the printed list.
- Right: it's settled, since the list covers that file.
- Seen: it's refused, because "it isn't under a file that the list covers".

### Gaps for the owner to decide
README.md or NOTES.md allows each of these, but each could hurt. All were seen. In all but the last two, the list ends up saying "None."
- **A slip in typing `(keep)` replaces the tempo that won.** Below a dropped tempo, `=> keep`, `=> (Keep)`, `=> (keep).` and `=> (keep) agreed` each count as settled. `tempo: 96` becomes `tempo: keep`, and so on, and the remark goes.
- **`(keep)` below a name accepts a winner that nobody discussed.** The sheet says `80  NOW  96`, the file now has 120, and the remark on 80 goes. It even goes if that line has `=> 80`, which is refused as out of date.
- **A late copy can end a disagreement that it never saw.** From `bowing: down`, Anna has `up` and adds `a: 1`, and Ben has `hooked` and adds `b: 1`. They're merged, and someone adds a line. Then comes Cy's copy of the first version, with `a: 1` and `b: 1` added. The bowing goes back to `down`, and both changes are gone. Such a copy can also delete a dropped tempo's remark.
- **Other wrong starting points overrule a bowing.** One that's put back as it was gets changed again. And if Anna saves `up`, `x: 1` and then saves again, Ben's `hooked`, `x: 1` wins outright.
- **A copy that's cut short inside the last bar wins.** `bowing: down` becomes `bowing: do`.
- **A marking can be lost or moved between headings.** One that's added under `bar 12 (2nd time)` goes under `(1st time)`, or vanishes if that has the same line. One below `m. 12` vanishes if the bar before has the same line.
- **Some pairs of tempos for one bar aren't listed.** These are `bars 12-15` against `bar 12`, `bar 40 (coda) tempo 60` against the same with 80, and `bar 40 (coda): tempo: 60` against a line `tempo: 80`.
- **A settlement that comes under a merged copy's name, with its markings, is ignored,** even if the original was settled on the other tempo.
- **A copy that added nothing loses its markings** if a newer original that lacks them then replaces the file.
- **A sheet in the shared folder can be taken for a score.** If it names `bars 1-40.txt`, two of its lines on one bar's dropped tempos are listed as a disagreement of its own.
- **A sheet with only a name and `=> (keep)` is refused,** though the ticket says that it decides all of that file's dropped tempos. That's the open question in NOTES.md.

## 2027-01-08, a second review, at f13d84d
The code is the same as above, and so is the notation. None of the findings above is repeated here.

### Tried
All with the built program, on a real disk:
- 6,000 drawn runs of up to four conflicts in a row, checked for lost markings other than tempos. The 2,000 with only new values lost none. Of the 4,000 with settlements, 24 lost one. I read five of those: two were bug 1 below, two were the first review's bug 1, and one was its gap about a copy that added nothing.
- Three settlements in every order, and changes to an original while its copy waits.
- Links, times, nested lines, empty bars, other line endings and encodings, and more spellings of headings and copies' names.
- Denied access to a score, a subfolder, the top folder and .pencil/put-away, and writes that fail as too large. Each was reported, and nothing was lost. A score keeps its mode and extended attributes.
- 789 flips of one bit in a memory. None caused a panic.
- 2,000 scores with a copy each took 11 s, 300 copies of one score 4 s, and a 60 MB text file in the folder 1 s.

### Bugs, worst first
**1. When three players settle one disagreement, the last copy silently overrules the other two.**

Start with `h.txt` as `bar 1 / >x: 1`, and let pencil see it. The original adds `a: 1`, `c: 1` and `bowing: up`, and a copy adds `b: 1`, `d: 1` and `bowing: down`. Merge them. Then, with `pencil watch` running, three players each save once from that merged file:
1. Anna keeps `? bowing: up` and adds `p: 1`, in the original. Ben keeps `? bowing: down` and adds `q: 1`, in a copy. They're merged, and the bar is rightly listed again.
2. Cy's copy arrives, with `bowing: slurred` in place of both lines.

- Right: `down  OR  slurred  OR  up`, by rule 2, since all three changed the marking differently and Cy saw neither choice. That's the result if Cy's copy is merged before Ben's. It isn't one of NOTES.md's wrong guesses, since the starting point was seen and each player saved once.
- Seen: the file has just `bowing: slurred`, and the list says "None." If Cy keeps `down` and adds a line, Anna's `up` goes in the same way. It also goes if `up` was the rehearsal's decision, carried out from a sheet.

**2. A `chmod` of the original ends a copy's wait, and its tempo and bowing are then lost silently.**

Start `pencil watch` with `h.txt` as `bar 1 / >x: 1`, and leave a second or two between steps.
1. Ben adds `tempo: 60` and `viola bowing: up` to `h.txt`.
2. His conflict copy appears, with the same text. It waits, because "the newer one hasn't arrived".
3. Run `chmod 664 h.txt`. A `touch` does the same, and so does setting an extended attribute, as a sync tool might.
4. Anna's `bar 1 / >x: 1 / >tempo: 72` replaces `h.txt`.

- Right: the bowing is kept, and `60  OR  72` is listed. README.md says that such a copy "waits for a newer one however long that takes", and step 3 brings no newer text. SPEC.md says that two tempos are never settled silently.
- Seen: the copy is put away as merged. The file ends up as Anna's, with no bowing and no remark on 60, and the list says "None."

**3. A score that's saved as UTF-16 drops off the list, with its two tempos.**

Merge `bar 1 / >tempo: 96` with a copy that has 104. Then save the merged file as UTF-16, with both lines still in it.
- Right: the list names the file, since NOTES.md says that it names "the files that can't be read". A Latin-1 file keeps its lines on the list.
- Seen: the list says "None.", and `pencil merge` prints nothing and exits with 0.

**4. A merge breaks a link or a time that the copy added.**

From `bar 1 / >x: 1`, the original has `x: 2`. The copy adds a line that's a link, `https://…/take2`, and the line `listen at 3:45`.
- Right: both lines are kept as written, since only one player touched them. README.md does count them as markings, but doesn't say that a merge puts spaces into them.
- Seen: `https: //…/take2`, which is no longer a link, and `listen at 3: 45`.

**5. A merge drops the copy's empty bars, and can then leave two tempos off the list.**

A new movement is just `tempo: 80`. The original becomes `tempo: 96`, and the copy is `tempo: 104 / bar 1 / bar 2`.
- Right: the two tempos are listed, by rule 2, and the copy's headings are kept.
- Seen: the copy is put away as merged, the file is `? tempo: 104 / ? tempo: 96`, and the list says "None." A score that has bars also loses a copy's new headings if nothing is under them yet.

**6. A damaged memory can go unnoticed, and then overrules a player.**

Let pencil see `bar 1 / >fingering: 1 / >x: 9`. In its memory file, change the `1` after `fingering` to `3`, which is one bit. Then merge an original that has `fingering: 2` with a copy that has `fingering: 3`.
- Right: a refusal, since NOTES.md says "If a file's memory is damaged, its copies aren't merged".
- Seen: it's merged, the file has just `fingering: 2`, and the list says "None." This is rare: 345 of the 789 flips went unnoticed, but only one changed the result.

### Gaps for the owner to decide
README.md and NOTES.md allow each of these or don't mention it, but each could hurt. All were seen.
- **Lines that are nested under an instrument move or vanish.** With `violin:` and `cello:` as lines of one bar, a `pizz` that the copy adds under the violin ends up under the cello. If each player adds `bowing: up` under a different instrument, one is lost. Nothing is listed.
- **Some headings are taken apart.** A copy's new `bars 12 to 20` or `bars 12—15` (an em dash) puts its markings under the original's `bar 12`, with a stray line `to 20` or `—15`. `bar 1,000` goes under bar 1, and `bar 12:3` under `bar 12:1`.
- **Two more pairs of tempos aren't listed.** These are `tempo (crotchet): 96` against `tempo: 80`, and a tempo after a line separator (U+2028), which is joined to the line before.
- **`bar 1.10` sorts before `bar 1.9`.** So a copy that's cut short between them erases bar 1.10's markings, with nothing listed.
- **Two slips on a sheet pass without a word.** `=> 100` at the end of its list line is ignored, and the exit code is 0 if the sheet has another decision. `=> tempo: 100` writes `tempo: tempo: 100`.
- **A player's own `?` is removed.** A copy's new `? cello bowing: up` is merged as `cello bowing: up`.
- **A copy with its tag after the extension isn't merged or listed,** as in `h.txt (SFConflict …)`.
- **A score in a private subfolder becomes readable.** If only the subfolder's mode 700 protects it, its old versions go into folders of mode 755 under .pencil/put-away.
- **If the whole memory folder is removed, a running watcher's merges fail.** It says so, but doesn't make the folder again.
