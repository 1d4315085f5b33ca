// Judges whether the program that `--player` names can be the player.
import exec
import io
import unix { FileInfo }

// Why a program can't be the player, in words that follow its name.
pub data Unusable { problem: Text }

// Looks at the program without running it, since a bird may be resting.
pub fn check(program: Setting, state: Path) {
  claim never uses programs except [exec.check_exists]

  // `check_exists` refuses every way into the state folder, but as :denied and with a line of its
  // own in the log. So this comes first.
  if is_named_inside(program, state) { fail Unusable { problem: "is inside the state folder" } }

  exec.check_exists("{program}") catch cause {
    fail Unusable {
      problem: match cause {
        :missing | :not_folder => "can't be found"
        :denied => "isn't an executable file"
        else => "can't be run: {cause}"
      },
    }
  }
}

// Returns true if the program's path spells out an executable file in the folder. The limits hide
// all that's outside it, even the working folder's name, so there's only the text to go by.
fn is_named_inside(program: Str, folder: Path) -> Bool {
  if not program.has('/') { return false }
  names = names_in(program)
  resolved = io.real_path(folder) catch _ { return false }  // That's the journal's to deal with.
  [names_in(folder.display()), names_in(resolved)].any(
    prefix => names.first_items(prefix.size) == prefix
      and has_executable(folder, names[prefix.size..].join("/"))
  )
}

// An absolute path's first name is "/".
fn names_in(path: Str) -> List<Text> {
  var names: List<Text> = if path.starts_with("/") { ["/"] } else { [] }
  for name in path.split('/') {
    match name {
      "" | "." => {}
      ".." if names.last() is some(last) and last != "/" and last != ".." => _ = names.pop()
      else => names.push(name)
    }
  }

  names
}

// A link, or what can't be examined, is left for `check_exists` to judge.
fn has_executable(folder: Path, below: Str) -> Bool {
  file = folder.inside(below) else return false
  stat = (io.Folder.open_to_read(folder).stat(below)) catch _ { return false }
  stat?.kind is some(:file) and FileInfo.check_access(file, :execute) is :done
}
