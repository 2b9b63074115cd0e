# Notes

## Open questions about the spec
- **What is one rule?** Here it is one place, with any of a group, a mode for folders and a mode for files. It covers that entry and everything below it. There's no rule for "this folder only", so a folder that differs from its subfolders costs a rule for each of them.
- **Which folders are stores, and which files are applications?** Each folder directly in the drive is taken for a store, unless the user gives another depth. Every file is taken for an application, since none may be opened to find out.
- **Do the folders above the drive count as closed?** No. A share or a mount can lead straight to the drive, so counting them could call a reachable file safe.

## Rules that must always hold
1. Applying the policy gives every entry exactly the group and mode that it was seen with.
2. No shorter policy does that.
3. No applicant's document is ever opened, and nothing on the drive is changed.
4. A branch that couldn't be read is named as unknown, and gets no guessed rule.
5. A file is called reachable only if the folders above it let those people through, and is called safe behind a folder only if that folder keeps them out.
6. A document that every account can read is never left out of the report, even if all its peers are just as open.
