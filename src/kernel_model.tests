// Linux's rule, one account at a time. It shares no code with the program, or with its claims.
import ./access { Audience, Way }
import ./drive { Drive, Entry }

// The groups that an account is in. It owns nothing.
pub type Account = List<Int>

// One account for each set of the groups 0 to 3.
pub const accounts: List<Account> =
  List.filled_by(16, set => [0, 1, 2, 3].filter(group => ((set >> group) & 1) == 1))

pub fn members_of(audience: Audience) -> List<Account> {
  accounts.filter(account => {
    not audience.is_nobody
      and audience.inside.all(group => account.has(group))
      and not audience.outside.any(group => account.has(group))
  })
}

const r = 4
const w = 2
const x = 1

fn has_bits(account: Account, entry: Entry, bits: Int) -> Bool {
  ((if account.has(entry.group) { entry.mode >> 3 } else { entry.mode }) & bits) == bits
}

// Nearest first.
pub fn folders_above(drive: Drive, index: Size) -> List<Size> {
  parent = drive.entries[index].parent else return []
  [parent] + folders_above(drive, parent)
}

// Returns the accounts that would have this way to a document if they could get to it.
pub fn let_in_by_mode(drive: Drive, way: Way, document: Size) -> List<Account> {
  file = drive.entries[document]
  folder = drive.entries[folders_above(drive, document)[0]]
  accounts.filter(account => match way {
    :read => has_bits(account, file, r)
    :change => has_bits(account, file, w)
    :remove => has_bits(account, folder, w | x) and (folder.mode & 0o1000) == 0
    :list => has_bits(account, folder, r)
  })
}

// Returns the folders that have to be entered first, nearest first.
pub fn folders_in_the_way(drive: Drive, way: Way, document: Size) -> List<Size> {
  folders_above(drive, document)[if way is :read | :change { 0 } else { 1 }..]
}

pub fn let_through(drive: Drive, arriving: [Account], folders: [Size]) -> List<Account> {
  arriving.filter(account => folders.all(folder => has_bits(account, drive.entries[folder], x)))
}

pub fn really_let_in(drive: Drive, way: Way, document: Size) -> List<Account> {
  let_through(drive, let_in_by_mode(drive, way, document), folders_in_the_way(drive, way, document))
}

// A list can let any account into a folder, unless the mode's group bits, which cap it, don't.
pub fn may_be_open(drive: Drive, folder: Size) -> Bool {
  drive.acl_folders.has(folder) and ((drive.entries[folder].mode >> 3) & x) == x
}

// Returns the accounts that would have this way if every list and every hard link led them in.
pub fn possibly_let_in(drive: Drive, way: Way, document: Size) -> List<Account> {
  by_mode = let_in_by_mode(drive, way, document)
  if way is :read | :change and drive.entries[document].has_other_names { return by_mode }
  sure = folders_in_the_way(drive, way, document).filter(folder => not may_be_open(drive, folder))
  let_through(drive, by_mode, sure)
}
