# Notes

## Open questions about the spec
- **What is one rule?** Here it is one place, with any of a group, a mode for folders and a mode for files. It covers that entry and everything below it. There's no rule for "this folder only", so a folder that differs from its subfolders costs a rule for each of them.
- **Which folders are stores, and which files are applications?** Each folder directly in the drive is taken for a store, unless the user gives another depth. Every file is taken for an application, since none may be opened to find out.
- **Do the folders above the drive count as closed?** No. A share or a mount can lead straight to the drive, so counting them could call a reachable file safe.
- **How far should a hard link or an access control list be doubted?** The survey doesn't look for a file's other names, or read what a list says. So a hard-linked file whose mode needs no group is always reported, even if the other name is only in a backup. Otherwise a way around a folder counts only if the file's mode is loose, or most other stores have no such way.

## Rules that must always hold
1. Applying the policy gives every entry exactly the group and mode that it was seen with.
2. No shorter policy does that.
3. No applicant's document is ever opened, and nothing on the drive is changed.
4. A branch that couldn't be read is named as unknown, and gets no guessed rule.
5. A file is called reachable only if the modes of the folders above it let those people through, and is called safe behind a folder only if they're kept out.
6. A document that every account can read is never left out of the report, even if all its peers are just as open, or the way to it is a hard link.

## Other rules
- A symbolic link isn't followed, unless it's DRIVE itself. Its group is in the policy, and its mode isn't, since Linux ignores that. Pipes, sockets and devices count as files. Disks that are mounted in the drive are surveyed too.
- If several policies are as short, a folder keeps the file mode that it inherits if it can, and otherwise takes the tightest, so that the looser files are the exceptions.
- An unreadable folder's own group and mode can be seen, so it may get a rule for those. A name that vanishes before it's examined is left out.
- Branches match by their path below the store, whatever their case, spaces, hyphens and underscores.
- A folder is matched if at least two stores have documents in it, and at least a tenth of those that have documents in the branch above, which has to be matched too. Otherwise its documents are compared as part of the branch above.
- A file is a branch of its own if more than half of the other stores in the branch above have a file of that name.
- A store's vote in a branch is the protection that more than half of its documents there have. Deeper matched branches count only if it has no other documents there, and then each brings the documents that it votes by.
- A document is reachable if it lacks a protection that more than half of the other stores vote for: being for its owner only, for a certain group, or for some group.
- A group is a store's own if that store's folder has it and no other store's does. Stores that each use their own group count as alike. Such a store can also help to make a majority for its group by name. If that majority depends on it, a document passes by needing either that group or its own store's.
- A different group counts as an exposure, even if it has fewer members.
- A mode is loose if it lacks a protection that most other stores' modes have, or if it needs no group and most other stores' modes aren't as open. If the file has a hard link, a mode that needs no group is always loose.
- A loose file is said to be behind the nearest folder that, with those below it, makes up for all that its mode lacks. A folder whose access control list may let more people in doesn't count. If the file needs such a folder, it's perhaps reachable, and a folder with a list is named.
- A document is also perhaps reachable if it would be reachable were every hard link and list, at every store, to let people in.
- Removing a document and seeing its name are judged by the folder that it's directly in. A folder without documents is never an exposed place, though it can have a rule.
- Documents make one place if they're in the same section and the same matched folder, or outside the stores the same folder, and are exposed in the same ways. Closed folders that let the same people in count as the same.
- A path that has a space, a quote, a backslash or an unprintable byte is printed in quotes, with escapes.
