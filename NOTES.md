# Notes

## Rules that must always hold
1. If we changed different instruments or different bars, both changes are in the merged file, each under the bar where it was written.
2. If we changed the same marking differently, both versions stay in the file, and the bar is on the list to discuss until one of us settles it.
3. Two different tempos for one bar are never settled silently, even if the starting point was guessed wrongly. They're listed under that bar, in any of README.md's spellings of its heading. So is a tempo that either file had and the merge lacks, for any copy but rule 5's.
4. A conflict copy is put away only after its markings are safely on the disk, whenever the power fails.
5. The same copy under the same name changes nothing, so it never undoes a settlement or brings back a remark that we deleted.
6. A copy that comes before its original waits for it.
7. What I save while a merge or a settlement is going on isn't overwritten.
8. Where one file stops before the starting point's last bar, the merge keeps the other file's markings from there on. Despite rule 1, the short file's change there is one side of a disagreement, and a remark that it deleted comes back.
9. Settling never removes a value or a remark that the decided lines didn't show, even one that's saved or merged while it runs.
10. Whenever settling is stopped, each score has all of its accepted decisions or none, and running the sheet again finishes the job.
11. `(keep)` never changes a marking, and is never written into a score.
12. A marking that one of us added isn't lost just because the score was moved aside or touched. The exception is a score that's saved again after a merge, and only then moved aside, which can lose a marking that the merge brought in.
13. A choice that one of us made isn't silently overruled by a copy that plainly never saw it.

## Other rules

### The starting point
- The starting point is a guess that leans to older versions, which can list a bar that needed no discussion, or reopen a settled one if the other file still has the disagreement. It can still overrule a player in these cases, where both files are in .pencil/put-away and a tempo is listed as dropped:
  - A player puts a marking back just as it was in an earlier version, or erases one that an earlier version lacked, most often one that was just added. That can look like never having seen the change, so the change comes back.
  - The real starting point was never seen, or both sides made some of the same changes, and one side then saved again. That side's earlier save can be taken for the starting point, and then either side's different values win over the ones in that save.
  - The original has had exactly the copy's markings since the copy was made. The copy is taken for that later version, so it can seem to have settled a disagreement that it never saw.
- A version that was one side of a conflict is never a starting point. So when a copy's patience runs out, it's merged from the version before the original.
- With no older version to start from, nothing is erased, and a marking that the two files give differently is a disagreement.
- A file that has erased more markings than it kept has no starting point either, since it may have been cut short. What it lacks of the first version is a disagreement with `(erased)`, unless it has no markings at all, or mostly new ones.
- A file with only remarks has no last bar. If it keeps enough of them to have a starting point, it stops before every bar, and each marking that it lacks is a disagreement.

### What's in doubt
- If one side lacks a change that the starting point itself brought in, that's a disagreement, since it may never have seen it. The first remembered version and pencil's own merges are exempt.
- If one side went back to a whole version that's older than the starting point, whatever it undid is a disagreement too, unless it settled one.
- If the starting point's value has since been one side of a disagreement, a file that has it may have settled on it. So it's a disagreement again if the other file differs, even if the copy is only late. Where a whole older version has come back, that goes for earlier disagreements too.
- The same goes for a bar's tempos under different names. If they've disagreed, and the two files are each down to one tempo but not the same one, both are kept. A name that one file lacks may then show as `(erased)`.
- A disagreement that comes back with the very same values counts as reopened, even if a player put it back by hand.
- A file may have versions that were remembered before pencil knew its headings. A conflict that starts from one of those, or from the next version, lists what it can't be sure of as a disagreement, and can bring back what was erased under such a heading.

### Waiting and repeats
- A file that's empty or open for writing hasn't arrived yet. Linux only says who's writing for the user's own files on a local disk.
- An original looks out of date if its text came before the copy, and the copy either seems to come from it or would add nothing to it. That goes by the file's times when pencil first saw that text. For a copy with the very same text, it's enough that the original's time of modification was before the copy came.
- A repeat's name is old if its markings have come under it, with or without their `?` lines. Under a new name, its tempos are compared with the original's name by name, and `(erased)` gets no remark.
- A `?` in a heading doesn't tell a settlement from a repeat. It has to begin its line, as a merge writes it.
- A copy that was merged before pencil knew its headings is only a repeat under the same name.

### Writing a score
- A merge or a settlement changes only the lines whose markings change or become a disagreement, and a decided line whose `?` is wrong. A file that needs no change isn't written.
- A rewritten line has a space after its colon unless the first line with that value had none, looking in the original and then in the copy. A value that no line has, such as a decision's or `(erased)`, follows its marking's first line. A dropped tempo's remark always has the space.
- A merge that drops `(erased)` from a tempo's line remarks on it, and that's listed.
- If the original erased a bar that the copy added to, the copy's heading comes back without the words that were erased.
- A heading's remark that's itself a heading, as in `bar 12, bar 13`, can't have a line of its own. A merge writes it in a second heading for its bar.
- A save that lands just as a file is replaced or put away comes back as a new conflict copy, and merging that can reopen what was just settled. While such a save is still being written, `settle` fails and changes no score. On a disk that can't swap two files, such as NFS, such a save of the original can be lost, and the replaced original isn't kept.

### The folder
- Hidden names and symbolic links are ignored. A copy is left alone if neither it nor its original has a bar.
- A file that isn't UTF-8 or has a zero byte can't be merged, merged into, settled or used as a sheet.
- A file with no bars may not be a score, so only its dropped tempos are listed and can be decided. If that leaves nothing, it gets one blank line, since an empty file hasn't arrived.
- bars-to-discuss.txt also names the copies that aren't merged yet and the files that can't be read. A player's own file of that name isn't overwritten, and conflict copies of the list are ignored.
- Memory belongs to a file's full path, and keeps every version. A file or a folder that's moved starts afresh. If a file's memory is found to be damaged, it's neither merged into nor settled until that's removed.
- The watcher also sweeps every minute, and exits if its folder is moved or removed. A second `watch` or `merge` in the same folder is refused.
- `settle` and a sweep take turns, by a lock on FOLDER/.pencil, which either one makes. Each waits for as long as the other takes.

### Settling from a sheet
- A sheet's lines and file names are compared as the list prints them, with control characters replaced.
- A decision's value is single-spaced. A decision just below another has no list line.
- A line shows its marking's values and its dropped tempo, even if it's out of date or squeezed. For a slip to be a value, it has to match one of those in case too.
- A decision whose line is out of date still clashes with one that gives its marking another value. Both are refused, even if the marking is already as one of them says.
- A marking that was settled by hand is already as decided even with a `?` or a lone `(erased)` line.
- A decided dropped tempo whose marking has no line gets one at the end of its bar.
- A `# a merge dropped` remark that doesn't go on to give a marking is listed with `NOW  (erased)`, and takes only `=> (erased)` or `=> (keep)`.
- `(keep)` is refused below a disagreement even if that has since been settled.
- For `(keep)` below a file's name, the sheet shows a dropped tempo if it has that line under any mention of the name. What follows `NOW` may be out of date, squeezed or missing. The remark goes even if the line's own decision is refused.
- A file's decisions are all refused if it hasn't arrived, is saved between being read and being replaced, or is the sheet itself. They are too for as long as the list says that it has a copy which isn't merged yet, even if that's a repeat.
- If something fails once a score has been replaced, or the list can't be saved, the decisions count as settled, but `settle` says what failed and exits with 1.
