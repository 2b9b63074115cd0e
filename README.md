# permission-survey

Surveys a hiring drive on Linux. It finds the fewest inherited rules that describe every entry's group and mode, so that the accidents stand out. Then it compares matching branches across stores, and lists the places where applications are more exposed than their peers. It opens no document and changes nothing.

Build it with `stet release -o out/permission-survey`, and run it as an account that can list the whole drive:

    permission-survey [--store-depth N] [--groups FILE] [--all] DRIVE

- `--store-depth N`: the stores' folders are N levels below DRIVE. The default is 1.
- `--groups FILE`: take the groups' names from FILE in place of /etc/group. If they're in a directory service, save what `getent group` prints.
- `--all`: name every exposed document, and not just three for each place.

It exits with 0 if nothing needs attention, 1 if something is reachable, open to anyone or perhaps reachable, 2 if it couldn't survey or print, and 3 if part of the drive couldn't be read, whatever else it found. The report has file names in it, so keep it as private as the drive.

## An example
    umask 027
    mkdir -p drive/east/2026 drive/north/2026 drive/south/2026
    touch drive/east/2026/ann.pdf drive/north/2026/bo.pdf drive/south/2026/cy.pdf
    touch drive/east/2026/di.pdf drive/north/2026/ed.pdf drive/south/2026/flo.pdf
    chmod 644 drive/north/2026/bo.pdf drive/south/2026/cy.pdf
    chmod o+x drive drive/south drive/south/2026
    out/permission-survey drive

Two files have the same loose mode, but only one can be reached. If your group is hr, the report has:

    REACHABLE
    More people have access to these than at most other stores.

      south/2026/cy.pdf
        Anyone can read it. Most other stores allow only group hr.

    LOOSE, BEHIND A CLOSED FOLDER
    These have loose modes, but a folder above makes up for it.

      north/2026/bo.pdf
        The mode would let anyone read it, but north/2026/ lets in only group hr.

    POLICY
    Each rule holds for its folder and all that's below it, until a deeper rule overrides it.

      ./                                    group hr, folders 0751, files 0640
      each of these 2 folders:              folders 0750 (not 0751)
          east/  north/

    EXCEPTIONS
    Each of these rules is needed for just one file.

      each of these 2 files:                mode 0644 (not 0640)
          north/2026/bo.pdf  south/2026/cy.pdf

Four kinds of access are compared: reading a document, changing it, removing or replacing it, and seeing its name. The last two go by the folder that it's directly in, so an open folder that holds only folders shows up in POLICY alone. When there's cause, the report also has:
- UNKNOWN: branches that couldn't be read. No rule covers them.
- OPEN TO ANYONE: documents that need no group, though they don't stand out from their peers.
- PERHAPS REACHABLE: files that depend on a closed folder which may be bypassed, by a hard link or an access control list.
- ACCESS CONTROL LISTS: branches whose folders have POSIX lists, where modes don't tell the whole story.

The survey judges by groups and modes, for accounts other than root and the owners. It doesn't see a file's own access control list, NFSv4 or Samba rights, a share or a mount that leads straight into a closed folder, or who is in a group. NOTES.md has the rules for matching and comparing branches, and begins with the exposures that they can miss.

## What's proved
The proofs are about the drive as the scan recorded it, and about runs that finish. They take the kernel's rule for modes as src/access.stet states it.

**The policy.** These stop at the inferred rules, before they're put into words.
- Applying the rules gives every entry that was seen its exact group, and every file and folder its exact mode.
- No policy with fewer rules does that.
- What a rule is taken to override, as in "(not 0750)", is what the rules above it give, and differs from what it sets.

**Exposed documents.** These stop at the findings and the places that they're gathered into, before they're put into words. To get at a document is to have one of the four kinds of access above. Which documents are peers, and what the other stores ask for, is only tested.
- For a document that's found reachable or open to anyone, the accounts that are named are exactly those that its mode and its folders' modes let through.
- For one that's found loose, they're exactly those that its mode lets in, and the folders above it keep out at least one of them.
- A file is never called safe from reading or changing if it has a hard link. The folder that it's said to be behind is above it, has no access control list that could open it, and turns away someone whom the mode lets in. Nobody gets from there to the file without a group, whatever the lists in between allow.
- A file that's perhaps reachable does have a hard link, or the folder that's named is above it and has a list.
- Given the groups that most other stores ask for, a document is found reachable just when someone without them can get at it. Given their modes, one whose mode lets someone else in always has a finding, and is called safe only if all such accounts are stopped by the named folder or those below it, whatever any list allows.
- Given the groups that most other stores ask for whatever their lists and hard links allow, a document is never left out or called safe if a hard link, or a list on a folder on the way, could let in someone without them.
- A document that an account can get at without any group is always found reachable or open to anyone. If only its folders prevent that and it has a hard link, it's at least perhaps reachable. In neither case is the exit code 0.
- A document is gathered once into each section that its findings call for, and into no other.

**Unreadable branches and the exit code.**
- Whenever the scan fails to examine a name, or to open or list a folder, it records that name or folder as unknown. Each of those gets a line that starts with its path, under UNKNOWN, and the exit code is 3. How a path is spelled is only tested.
- Nothing is recorded inside a folder that couldn't be read, and a folder in which nothing was seen gets no rule for files.
- If all could be read, the exit code is 0 just when every finding is behind a closed folder, and otherwise 1.
- What's said here of lines and of codes 0, 1 and 3 holds if the report can be printed. If the drive's own folder can't be read, there's no report.

**Privacy.** The scan's only file operations are to open a folder, list it and read metadata. Nothing else is read but the group names, and no file is written.

## What's checked at run time
If a file isn't reachable, its folders have to make up for all that its mode lacks. The program checks that for each file that depends on its folders, and would stop without a report if it were false.

## What's only tested
- Reading the drive: that every entry is recorded, with its real group, mode, hard links and access control list. The unreadable cases run on a simulated disk.
- Matching branches and working out the peers' norms. On drawn drives, every verdict for all four kinds of access is compared with a slow model of NOTES.md (src/peers_model.tests), and with a separate model of the kernel's rule. src/harm.tests checks, without those rules, that a document is found if it lacks a group that most other stores ask for throughout. No test uses a second real account.
- Putting the places into words. On drawn drives, the report is read back: each finding has to be there once, in its section, under sentences that are true of that document.
- Putting the policy into words. A script reads it back, with each "(not …)", and applies it to 50,000 real entries. It also has the kernel confirm, in two of their folders, that no file was opened.

A million entries take about 5 seconds and 300 to 650 MB, once the system has their metadata cached.
