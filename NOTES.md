# Notes

## Open questions
- **Is it a disagreement when only one player changed a tempo?** The spec says that changes survive, and also that two tempos are never settled silently. The starting point is a guess, so "only one changed it" is a guess too. We take the new tempo, and leave a remark under the bar with the one that it replaced. The bar isn't listed for discussion.
- **Which sync tool, and which file format?** The spec names neither. README.md gives the format and the names of conflict copies that we chose.

## Rules that must always hold
1. If we changed different instruments or different bars, both changes are in the merged file.
2. If we changed the same marking differently, both versions stay in the file, and the bar is on the list to discuss until one of us settles it.
3. Two different tempos for one bar are never settled silently, even if the starting point was guessed wrongly.
4. A conflict copy is put away only after its markings are safely on the disk, whenever the power fails.
5. Receiving the same copy again changes nothing, even after we've settled its disagreements.
6. A copy that comes before its original waits for it.
7. What I save while a merge is going on isn't overwritten.
