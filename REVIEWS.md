# Reviews

## 2027-01-08, at 1f19572
Below, ` / ` separates lines, and a `>` that begins a line is an indent of two spaces.

### Tried
All with the built program, on a real disk:
- 2,000 drawn conflicts, in which two to four players each saved once from one version, with some changes in common. None lost a change.
- 4,000 drawn files of odd text, each merged, sent again and then settled from its list. Only bug 4 turned up.
- Copies before and after their originals, late copies, repeats, opposite settlements, and the gaps listed below.
- Odd names, symbolic and hard links, folders moved under a watcher, one watched folder inside another, constant saving, and 60 merges with a kill in their first 30 ms.
- `(keep)` on old sheets, on a Windows file, and with the list piped into `settle`.
- Three copies of 20,000 bars took 1.5 s, and a `(keep)` for them all 0.4 s. A merge after 1,000 versions of 500 bars took 0.3 s.

### Bugs, worst first
**1. A player's marking is lost without a word, when the original loses a conflict and is taken for a repeat.**

Start `pencil watch` with `h.txt` as `bar 1 / >tempo: 80`. From that version, Ben and Anna both add `violin 1 bowing: up` and `violin 2 bowing: up`. Ben also adds `viola bowing: up`, and Anna `cello bowing: up`.
1. Ben's file arrives first, as `h (Ben's conflicted copy).txt`. After two minutes it's merged, and `h.txt` has his three bowings.
2. Anna's arrives. Since `h.txt` has changed, the sync tool renames it `h (Dee's conflicted copy).txt`, and puts hers in its place.

- Right: all four bowings, by SPEC.md's "changes to different instruments or bars both survive". That's the result if Ben's and Anna's files arrive together. NOTES.md says that a later version of the original which has lost a conflict of its own isn't a repeat. This isn't one of its wrong guesses either: the starting point was seen, and each player saved once.
- Seen: `put away "h (Dee's conflicted copy).txt", which was merged before`. The viola's bowing is gone from `h.txt`, and the list says "None." `pencil merge --patience 0s` at each step does the same, and exits with 0.

A sheet's decision is lost in the same way. From `bar 1 / >tempo: 80 / >viola bowing: down`, merge an original that has `up` with Ben's copy that has `hooked`, and settle it with `=> hooked`. Then rename `h.txt` to a copy with a new name, and deliver `bar 1 / >tempo: 80 / >? viola bowing: up`, which Anna settled by hand. The bar should be listed again, by rule 2. But the copy "was merged before", `hooked` is gone, and the list says "None."

**2. No score in a top-level folder named `draft` can be merged into or settled.**

`draft/h.txt` is `bar 1 / >tempo: 96`, and `draft/h (conflicted copy).txt` is `bar 1 / >tempo: 104`. Run `pencil merge FOLDER --patience 0s`.
- Right: both tempos are in the file and on the list, since README.md allows a score "anywhere below the folder". The merge goes through once the folder is renamed `drafts`.
- Seen: `can't merge draft/h (conflicted copy).txt: "…/.pencil/holding/…/draft": it already exists`, and exit code 1, on every run. With no copy there, a good decision about `draft/h.txt` is refused with the same error. Nothing is lost.

**3. A remark that begins with the word "tempo" is rewritten as a rival tempo.**

From `bar 1 / >x: 1`, the original adds `tempo: 80`, and the copy adds `Tempo must not drag`.
- Right: the remark is kept as written, and nothing is listed. README.md says that a line with no colon is a remark, which never disagrees, and its only exception is `tempo 96`.
- Seen: the file has `? tempo: 80` and `? tempo: must not drag`, and the list has `bar 1, tempo: 80  OR  must not drag`. If that's meant, for the sake of `Tempo primo`, README.md doesn't say so.

**4. A copy with `tempo`, a space and a zero-width space (U+200B) as a line can't be merged.**

From `bar 1 / >x: 1`, the original has `x: 2`, and the copy adds that line.
- Right: a merge, since the copy is UTF-8 and has a bar.
- Seen: `the merged markings wouldn't read back, which is a bug in pencil`, and exit code 1. Both files are left alone.

**5. A score whose name begins with a space or `=>` is listed, but can't be settled from that list.**

Give ` h.txt` a disagreement, and put a decision below its line on the printed list.
- Right: it's settled, since the list covers that file.
- Seen: it's refused, because "it isn't under a file that the list covers".

### Gaps for the owner to decide
README.md or NOTES.md allows each of these, but each could hurt. All were seen. In all but the last two, the list ends up saying "None."
- **A slip in typing `(keep)` replaces the tempo that won.** Below a dropped tempo, `=> keep`, `=> (Keep)`, `=> (keep).` and `=> (keep) agreed` each count as settled. `tempo: 96` becomes `tempo: keep`, and so on, and the remark goes.
- **`(keep)` below a name accepts a winner that nobody discussed.** The sheet says `80  NOW  96`, the file now has 120, and the remark on 80 goes. It even goes if that line has `=> 80`, which is refused as out of date.
- **A late copy can end a disagreement that it never saw.** From `bowing: down`, Anna has `up` and adds `a: 1`, and Ben has `hooked` and adds `b: 1`. They're merged, and someone adds a line. Then comes Cy's copy of the first version, with `a: 1` and `b: 1` added. The bowing goes back to `down`, and both changes are gone. Such a copy can also delete a dropped tempo's remark.
- **Other wrong starting points overrule a bowing.** One that's put back as it was gets changed again. And if Anna saves `up`, `x: 1` and then saves again, Ben's `hooked`, `x: 1` wins outright.
- **A copy that's cut short inside the last bar wins.** `bowing: down` becomes `bowing: do`.
- **A marking can be lost or moved between headings.** One that's added under `bar 12 (2nd time)` goes under `(1st time)`, or vanishes if that has the same line. One below `m. 12` vanishes if the bar before has the same line.
- **Some pairs of tempos for one bar aren't listed.** These are `bars 12-15` against `bar 12`, `bar 40 (coda) tempo 60` against the same with 80, and `bar 40 (coda): tempo: 60` against a line `tempo: 80`.
- **A settlement that comes under a merged copy's name, with its markings, is ignored,** even if the original was settled on the other tempo.
- **A copy that added nothing loses its markings** if a newer original that lacks them then replaces the file.
- **A sheet in the shared folder can be taken for a score.** If it names `bars 1-40.txt`, two of its lines on one bar's dropped tempos are listed as a disagreement of its own.
- **A sheet with only a name and `=> (keep)` is refused,** though the ticket says that it decides all of that file's dropped tempos. That's the open question in NOTES.md.
