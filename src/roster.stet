// Who may dial in. A caller's name and role come from its token, so a machine can't take a new name
// to get out of quarantine, or use another's to get it blamed.
import error
import io
import net
import server/auth_throttle
import server/config

pub type Name = Text where is_name(it)

fn is_name(text: Str) -> Bool {
  1 <= text.size <= 63
    and text.bytes.all(c => c is 'a'..='z' | 'A'..='Z' | '0'..='9' | '-' | '_' | '.')
}

// `number` is how the roster's file writes the role.
pub table Role | number: Int | word: Str {
  machine      | 1           | "machine"
  worker       | 2           | "worker"
  test_worker  | 3           | "test-worker"
  operator     | 4           | "operator"
}

pub data Caller { name: Name, role: Role }

pub type Roster {
  tokens: config.Tokens,
  callers: Map<Text, Caller>,
  pub readonly test_worker: Name,
}
  claim every name, caller in @callers { caller.name == name }
  claim @has_role(@test_worker, :test_worker)

pub spec fn Roster.has_role(self, name: Name, role: Role) -> Bool {
  @callers.get(name) is some(caller) and caller.role == role
}

pub fn load(file: Path) -> Roster {
  stat = io.stat(file) catch e { fail config.exit_error(2, "the roster can't be read: {e}") }
  if stat is some(found) and found.kind is not :file {
    fail config.exit_error(2, "the roster has to be an ordinary file, since it's read twice")
  }

  tokens = config.tokens_from_file(file)
  var callers = Map<Text, Caller>()
  for role in Role.all {
    for text in tokens.names_with(role.number) {
      name = Name.of(text) else fail invalid("{text} isn't 1 to 63 letters, digits, - _ or .")
      if callers.get(name) is some(other) and other.role != role {
        fail invalid("{name} has two roles")
      }

      callers[name] = Caller { name, role }
    }
  }

  roleless = tokens.names().first_where(name => not callers.has(name)) else find_stray_role(file)
  if roleless is some(name) { fail invalid("{name} needs a role from 1 to 4") }

  [tester] = callers.values().filter(caller => caller.role is :test_worker)
    else fail invalid("there has to be exactly one test worker")
  Roster { tokens, callers, test_worker: tester.name }
}

// Returns a name that's listed with an unknown role. Tokens can't tell us of one that also has a
// token with a known role, so this reads the file again.
fn find_stray_role(file: Path) -> Text? {
  for line in io.read(file).utf8_lossy().trim_prefix("\u{feff}").lines() {
    [name, number, _] = line.words().list() else continue
    if not name.starts_with("#") and not Role.all.any(role => number.to_int() == role.number) {
      return name
    }
  }

  none
}

// Makes the program exit as it does for a bad option.
pub fn invalid(reason: LogLine) -> error.Error { config.exit_error(2, "in the roster, {reason}") }

// Returns the names in order, so that the order of the file's lines doesn't matter.
pub fn Roster.names(self, role: Role) -> List<Name> {
  claim result.all_distinct(each => each)
  claim every name: Name { result.has(name) == @has_role(name, role) }

  @callers.values().filter(caller => caller.role == role).map(caller => caller.name).sorted()
}

// How many callers aren't machines.
pub fn Roster.staff_count(self) -> Int {
  @callers.count((_, caller) => caller.role is not :machine)
}

pub fn Roster.sign_in(self, socket: net.Conn, token: Str) -> Caller? {
  match auth_throttle.verify_token_text(socket, token, @tokens) {
    :valid(name) => @callers.get(name) else panic("every token's owner has a role")
    :invalid | :try_later => none
  }
}
