// Reads a plan of renames, and refuses one that isn't safe to carry out and to undo.
import ./escaping { unescape_bytes, unescape_text }
import ./items { Item, item_at }

const max_name_bytes = 255

// Whether these bytes can be the name of one file, and so can't lead to another folder.
pub fn is_fit(name: [u8]) -> Bool {
  claim result
    == (1 <= name.size <= 255
      and name != "."
      and name != ".."
      and every byte in name { byte != '/' and byte != 0 })

  if name.is_empty() or name.size > max_name_bytes or name == "." or name == ".." { return false }
  not name.has('/') and not name.has(0)
}

// One line of a plan. `item` is the file as it was surveyed.
pub type Rename {
  pub readonly line_number: Int,
  pub readonly item: Item,
  pub readonly new_name: List<u8>,
}
  claim is_fit(@item.name) and is_fit(@new_name)

// `users` has the position of the rename that uses each name in each folder, as old or as new.
pub type Plan { pub readonly renames: List<Rename>, users: Map<(List<u8>, List<u8>), Int> }
  claim every i, rename in @renames {
    @users.get((rename.item.folder, rename.item.name)) == i
      and @users.get((rename.item.folder, rename.new_name)) == i
  }

// No rename frees or takes a name that another needs, so they can be made or undone in any order.
pub proof fn renames_are_independent(plan: Plan) {
  claim every j, second in plan.renames, i, first in plan.renames {
    if i != j and first.item.folder == second.item.folder {
      first.item.name != second.item.name
        and first.item.name != second.new_name
        and first.new_name != second.new_name
    }
  }
}

// Returns the name that the plan gives a surveyed file, which is its own if no line renames it.
pub fn Plan.new_name_of(self, item: Item) -> [u8] {
  user = @users.get((item.folder, item.name)) else return item.name
  if @renames[user].item.name == item.name { @renames[user].new_name } else { item.name }
}

pub type Problem = unfinished | malformed | unfit_old | unfit_new | shares_name(line_number: Int)

pub fn Problem.message(self) -> Text {
  match self {
    :unfinished => "the line break is missing, so the plan may have been cut short"
    :malformed => "expected $'OLD' -> NEW, each escaped as the catalog would"
    :unfit_old => "a part of OLD {unfit_reasons}"
    :unfit_new => "NEW {unfit_reasons}"
    :shares_name(other) => "line {other} uses one of these names in the same folder"
  }
}

const unfit_reasons = "is empty, . or .., is over 255 bytes, or has a slash or a zero byte"

pub data BadPlan { line_number: Int, problem: Problem }

pub type Direction = apply | undo

pub fn parse(file: [u8], direction: Direction) -> Plan {
  var plan = Plan { renames: [], users: Map() }
  lines = (file.strip_prefix("\u{feff}") else file).lines()
  for index, line in lines {
    if line.trim().is_empty() or line.starts_with("#") { continue }

    // A plan that was cut short can still be undone, since it may have been applied.
    line_number = index + 1
    if direction is :apply and line_number == lines.size and not file.ends_with("\n") {
      fail BadPlan { line_number, problem: :unfinished }
    }

    plan.add(parse_line(line, line_number)) catch problem { fail BadPlan { line_number, problem } }
  }

  plan
}

fn parse_line(line: [u8], line_number: Int) -> Rename {
  (path, new_name) = split_line(line) else fail Problem.malformed
  if not path.split('/').all(name => is_fit(name)) { fail Problem.unfit_old }
  if not is_fit(new_name) { fail Problem.unfit_new }
  Rename { line_number, item: item_at(path), new_name: new_name.into_bytes() }
}

// OLD has no quote in it, so NEW may have anything that looks like an arrow.
fn split_line(line: [u8]) -> (List<u8>, Text)? {
  (path, new_name) = (try (try line.utf8()).strip_prefix("$'")).cut_text("' -> ")
  (try unescape_bytes(path), try unescape_text(try new_name))
}

fn Plan.add(edit self, take rename: Rename) {
  old_key = (rename.item.folder, rename.item.name)
  new_key = (rename.item.folder, rename.new_name)
  if (@users.get(old_key) else @users.get(new_key)) is some(other) {
    fail Problem.shares_name(@renames[other].line_number)
  }

  @users[old_key] = @renames.size
  @users[new_key] = @renames.size
  @renames.push(rename)
}
