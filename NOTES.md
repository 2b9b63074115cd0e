# Notes

## Open questions about the spec
The first five can each leave an exposure off the list of places, with exit code 0.
- **Should a folder that holds only folders be an exposed place?** It isn't. If each applicant has a folder, as in 2026/smith/cv, and 2026/ is 0777 in an open store, anyone can see who applied and swap smith/ for another. Only POLICY shows it. The alternative is to judge every folder above a document, which needs a rule for which folders' names are private.
- **Is a folder's name that few stores have a season, or an applicant?** It's taken for a season if a tenth of the stores have it. So with up to 20 stores, two folders called smith/ are compared only with each other, and the same mistake in both is missed. The alternative is to ask for most stores, as with files, but then a folder such as offers/ that a few keep stricter would lose its peers.
- **Should a file's own access control list be looked for?** It isn't, so `setfacl -m g:staff:r cv` on a 0640 file goes unseen. That would take a raw system call for each file, outside what the proof of privacy allows.
- **Is shutting a group out a protection?** No. If the other stores use 0705 to keep temps out and one doesn't, it doesn't stand out. It could be a further protection to vote on.
- **Which groups really are a store's own?** Any that only its folder has. So where each store has a group, one whose whole branch was given to staff looks like the rest. And with just two stores that both use hr, if only one's folder has it, the other is called reachable. A list from the owner would settle both.
- **Should a store that's closed to all but its owner count toward every group?** It does. If the other three stores are closed, hr and staff, one that uses hr is told that most allow only staff. If just half of some thousands are closed and the rest each use a different group, memory also grows with the square of their number. Counting it only for a clear favorite would end both, but would miss a group that no other store uses.
- **What is one rule?** Here it is one place, with any of a group, a mode for folders and a mode for files. It covers that entry and everything below it. There's no rule for "this folder only", so a folder that differs from its subfolders costs a rule for each of them.
- **Which folders are stores, and which files are applications?** Each folder directly in the drive is taken for a store, unless the user gives another depth. Every file is taken for an application, since none may be opened to find out.
- **Do the folders above the drive count as closed?** No. A share or a mount can lead straight to the drive, so counting them could call a reachable file safe.
- **How far should a hard link or an access control list be doubted?** The survey doesn't look for a file's other names, or read what a list says. So a hard-linked file whose mode needs no group is always reported, even if the other name is only in a backup. Otherwise a way around a folder counts only if the file's mode is loose, or most other stores have no such way. And a list's mask is taken for the group's bits, so a list that lets one user write is reported as letting the folder's group remove documents.

## Rules that must always hold
1. Applying the policy gives every entry exactly the group and mode that it was seen with.
2. No shorter policy does that.
3. No applicant's document is ever opened, and nothing on the drive is changed.
4. A branch that couldn't be read is named as unknown, and gets no guessed rule.
5. A file is called reachable only if the modes of the folders above it let those people through, and is called safe behind a folder only if they're kept out.
6. A document that every account can read is never left out of the report, even if all its peers are just as open, or the way to it is a hard link.

## Other rules
- A symbolic link isn't followed, unless it's DRIVE itself, so a store that's behind one isn't surveyed. Its group is in the policy, and its mode isn't, since Linux ignores that. Pipes, sockets and devices count as files. Disks that are mounted in the drive are surveyed too.
- If several policies are as short, a folder keeps the file mode that it inherits if it can, and otherwise takes the tightest, so that the looser files are the exceptions.
- An unreadable folder's own group and mode can be seen, so it may get a rule for those. A name that vanishes before it's examined is left out.
- Branches match by their path below the store, whatever their case, spaces, hyphens and underscores.
- A folder is matched if at least two stores have documents in it, and at least a tenth of those that have documents in the branch above, which has to be matched too. Otherwise its documents are compared as part of the branch above.
- A file is a branch of its own if more than half of the other stores in the branch above have a file of that name.
- A store's vote in a branch is the protection that more than half of its documents there have. Deeper matched branches count only if it has no other documents there, and then each brings the documents that it votes by.
- A document is reachable if it lacks a protection that more than half of the other stores vote for: being for its owner only, for a certain group, or for some group. Being for the owner only counts as all of them.
- A group is a store's own if that store's folder has it and no other store's does. Stores that each use their own group count as alike. Such a store can also help to make a majority for its group by name. If that majority depends on it, a document passes by needing either that group or its own store's.
- A different group counts as an exposure, even if it has fewer members.
- A mode is loose if it lacks a protection that most other stores' modes have, or if it needs no group and most other stores' modes aren't as open. If the file has a hard link, a mode that needs no group is always loose.
- A loose file is said to be behind the nearest folder that, with those below it, makes up for all that its mode lacks. A folder whose access control list may let more people in doesn't count. If the file needs such a folder, it's perhaps reachable, and a folder with a list is named.
- A document is also perhaps reachable if it would be reachable were every hard link and list, at every store, to let people in.
- Removing a document and seeing its name are judged by the folder that it's directly in. A folder without documents is never an exposed place, though it can have a rule.
- Documents make one place if they're in the same section and the same matched folder, or outside the stores the same folder, and are exposed in the same ways. Closed folders that let the same people in count as the same.
- A path that has a space, a quote, a backslash or an unprintable byte is printed in quotes, with escapes.
