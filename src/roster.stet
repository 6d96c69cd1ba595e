// Who may dial in. A caller's name and role come from its token, so a machine can't take a new name
// to get out of quarantine, or use another's to get it blamed.
import codec
import error
import io
import net
import sha256
import server/auth_throttle
import server/config

const max_reads = 5

pub type Name = Text where is_name(it)

fn is_name(text: Str) -> Bool {
  1 <= text.size <= 63
    and text.bytes.all(c => c is 'a'..='z' | 'A'..='Z' | '0'..='9' | '-' | '_' | '.')
}

// `number` is how the roster's file writes the role.
pub table Role | number: Int | word: Str {
  machine      | 1           | "machine"
  worker       | 2           | "worker"
  test_worker  | 3           | "test-worker"
  operator     | 4           | "operator"
}

pub type TokenHash = [u8; 32]

// Who a connection signed in as, and with which of that name's tokens.
pub data Caller { name: Name, role: Role, token_hash: TokenHash }

// The roster no longer gives a caller's token to its name.
pub data Withdrawn {}

pub type Roster {
  tokens: config.Tokens,  // These check a caller's token, but can't be asked about it later.
  owners: Map<TokenHash, Name>,
  roles: Map<Name, Role>,
  pub readonly test_worker: Name,
  pub readonly staff_count: Int,  // how many names aren't machines'
}
  claim @has_role(@test_worker, :test_worker)

pub spec fn Roster.has_role(self, name: Name, role: Role) -> Bool { @roles.get(name) == role }

pub fn Roster.gives(self, token_hash: TokenHash, name: Name) -> Bool {
  @owners.get(token_hash) == name
}

pub fn Roster.admits(self, caller: Caller) -> Bool { @gives(caller.token_hash, caller.name) }

pub fn Roster.check(self, caller: Caller) {
  if not @admits(caller) { fail Withdrawn {} }
}

pub fn load(file: Path, handful_size: Size) -> Roster {
  roster = read_roster(file)
  worker_count = roster.roles.count((_, role) => role is :worker)
  if worker_count < handful_size {
    fail invalid("there are {worker_count} workers, and a handful takes {handful_size}")
  }

  roster
}

fn read_roster(file: Path) -> Roster {
  stat = io.stat(file) catch e { fail unreadable(e) }
  if stat is some(found) and found.kind is not :file {
    fail config.exit_error(2, "the roster has to be an ordinary file, since it's read repeatedly")
  }

  // Both readings have to be of the same file, which may be replaced at any moment.
  for _ in 0..max_reads {
    contents = read_all(file)
    tokens = config.tokens_from_file(file)
    if read_all(file) == contents { return Roster(contents.utf8_lossy(), tokens) }
  }

  fail config.exit_error(2, "the roster keeps changing as it's read")
}

fn read_all(file: Path) -> List<u8> {
  io.read(file) catch e { fail unreadable(e) }
}

fn unreadable(cause: io.Error) -> error.Error {
  config.exit_error(2, "the roster can't be read: {cause}")
}

// `tokens` have been read from the same text, which has checked the form of its lines.
pub fn Roster.new(text: Str, take tokens: config.Tokens) -> Roster {
  var owners = Map<TokenHash, Name>(), roles = Map<Name, Role>()
  for line in text.lines() {
    [word, number, token] = line.words().list() else continue
    if word.starts_with("#") { continue }
    name = Name.of(word) else fail invalid("{word} isn't 1 to 63 letters, digits, - _ or .")
    role = Role.all.first_where(each => number.to_int() == each.number)
      else fail invalid("{name} needs a role from 1 to 4")
    if roles.get(name) is some(other) and other != role { fail invalid("{name} has two roles") }
    roles[name] = role
    owners[listed_hash(token) else fail invalid("{name} has a bad hash")] = name
  }

  [test_worker] = roles.keys().filter(name => roles[name] is :test_worker)
    else fail invalid("there has to be exactly one test worker")
  staff_count = roles.count((_, role) => role is not :machine)
  Roster { tokens, owners, roles, test_worker, staff_count }
}

// The file may list a token's hash in its place.
fn listed_hash(token: Str) -> TokenHash? {
  hex = token.strip_prefix("sha256:") else return sha256.sha256(token)
  bytes = try codec.from_hex(hex)
  var hash: TokenHash = [0; 32]
  if bytes.size != hash.size { return none }
  for i, byte in bytes { hash[i] = byte }
  hash
}

// Makes the program exit as it does for a bad option.
fn invalid(reason: LogLine) -> error.Error { config.exit_error(2, "in the roster, {reason}") }

// Returns the names in order, so that the order of the file's lines doesn't matter.
pub fn Roster.names(self, role: Role) -> List<Name> {
  claim result.all_distinct(each => each)
  claim every name: Name { result.has(name) == @has_role(name, role) }

  @roles.keys().filter(name => @roles[name] == role).sorted()
}

pub fn Roster.all_names(self) -> Set<Name> { Set.of(@roles.keys()) }

// Returns why this roster can't take over from `current` while the relay runs.
pub fn Roster.reason_to_restart(self, current: Roster) -> LogLine? {
  for name, role in @roles {
    if current.roles.get(name) is some(before) and before != role {
      return "{name} has changed its role"
    }
  }

  if @test_worker == current.test_worker { none } else { "the test worker has changed its name" }
}

pub fn Roster.sign_in(self, socket: net.Conn, token: Str) -> Caller? {
  :valid(owner) = auth_throttle.verify_token_text(socket, token, @tokens) else return none
  name = Name.of(owner) else panic("every token's owner has a role")
  Caller { name, role: @roles[name], token_hash: sha256.sha256(token) }
}
