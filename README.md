# permission-survey

Surveys a hiring drive on Linux. It finds the fewest inherited rules that describe every entry's group and mode, so that the accidents stand out. Then it compares matching branches across stores, and lists the places where applications are more exposed than their peers. It opens no document and changes nothing.

Build it with `stet release -o out/permission-survey`, and run it as an account that can list the whole drive:

    permission-survey [--store-depth N] [--groups FILE] [--all] DRIVE

- `--store-depth N`: the stores' folders are N levels below DRIVE. The default is 1.
- `--groups FILE`: take the groups' names from FILE in place of /etc/group. If they're in a directory service, save what `getent group` prints.
- `--all`: name every exposed document, and not just three for each place.

It exits with 0 if nothing needs attention, 1 if something is reachable, open to anyone or perhaps reachable, 2 if it couldn't survey or print, and 3 if part of the drive couldn't be read, whatever else it found. The report has file names in it, so keep it as private as the drive.

## An example
    umask 027
    mkdir -p drive/east/2026 drive/north/2026 drive/south/2026
    touch drive/east/2026/ann.pdf drive/north/2026/bo.pdf drive/south/2026/cy.pdf
    touch drive/east/2026/di.pdf drive/north/2026/ed.pdf drive/south/2026/flo.pdf
    chmod 644 drive/north/2026/bo.pdf drive/south/2026/cy.pdf
    chmod o+x drive drive/south drive/south/2026
    out/permission-survey drive

Two files have the same loose mode, but only one can be reached. If your group is hr, the report has:

    REACHABLE
    More people have access to these than at most other stores.

      south/2026/cy.pdf
        Anyone can read it. Most other stores allow only group hr.

    LOOSE, BEHIND A CLOSED FOLDER
    These have loose modes, but a folder above makes up for it.

      north/2026/bo.pdf
        The mode would let anyone read it, but north/2026/ lets in only group hr.

    POLICY
    Each rule holds for its folder and all that's below it, until a deeper rule overrides it.

      ./                                    group hr, folders 0751, files 0640
      each of these 2 folders:              folders 0750 (not 0751)
          east/  north/

    EXCEPTIONS
    Each of these rules is needed for just one file.

      each of these 2 files:                mode 0644 (not 0640)
          north/2026/bo.pdf  south/2026/cy.pdf

Four kinds of access are compared: reading a document, changing it, removing or replacing it, and seeing its name. When there's cause, the report also has:
- UNKNOWN: branches that couldn't be read. No rule covers them.
- OPEN TO ANYONE: documents that need no group, though they don't stand out from their peers.
- PERHAPS REACHABLE: loose files whose closed folder may be bypassed, by a hard link or an access control list.
- ACCESS CONTROL LISTS: branches whose folders have POSIX lists, where modes don't tell the whole story.

The survey judges by groups and modes, for accounts other than root and the owners. It doesn't see a file's own access control list, NFSv4 or Samba rights, or who is in a group. NOTES.md has the rules for matching and comparing branches.

## What's proved
- Applying the inferred rules gives every entry that was seen its exact group, and every file and folder its exact mode.
- No policy with fewer rules does that.
- A folder in which nothing was seen gets no rule for files.
- For a document that's found reachable or open to anyone, the accounts that are named are exactly those that its mode and its folders' modes let through.
- For one that's found loose, its mode lets in an account that the folders above it keep out.
- Given what most other stores allow, a document is found reachable just when someone else can get at it. Working out what they allow is only tested.
- A document that an account can get at without any group is always found reachable or open to anyone.
- The scan's only file operations are to open a folder, list it and read metadata. Nothing else is read but the group names, and no file is written.

## What's only tested
- Reading the drive, and noticing the branches that can't be read. The unreadable cases run on a simulated disk.
- Matching branches, choosing which files count as loose and which folder to name, and the doubts about hard links and access control lists.
- Gathering the findings into places, and printing the report. A script reads the printed policy back and applies it to 50,000 real entries, and has the kernel confirm, in two of their folders, that no file was opened.

A million entries take about 4 seconds and 350 MB, once the system has their metadata cached.
