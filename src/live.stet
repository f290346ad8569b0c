// The rules that are in force. A reload swaps in a whole new set, and a request that has the
// earlier set keeps it until its reply is ready.
import error
import settings
import tasks
import ./rules { Rules }

const check_interval = 1s

pub shared port Live = Holder { current, replace }

pub type Holder { book: Frozen<Rules> }

pub fn Holder.new(take book: Rules) -> Holder { Holder { book: Frozen.of(book) } }

pub fn Holder.current(self) -> Frozen<Rules> { @book }

pub fn Holder.replace(edit self, take book: Frozen<Rules>) { @book = book }

// Reloads at SIGHUP, and when the file changes. A bad file is logged, and the rules stay as they
// are.
pub fn follow(file: Path) {
  // Only a whole file that loaded without a mistake is put in force.
  claim before Live.replace(book) {
    any rules.load(from) returned loaded { from == file and identical(loaded, book.value) }
  }

  settings.on_reload([file], check_interval, _ => load_safely(file), book => Live.replace(book))
}

// A panic, or a file that's too large for the process's memory limit, fails only the reload.
fn load_safely(file: Path) -> Frozen<Rules> {
  tasks.isolated(() => Frozen.of(rules.load(file))) catch tasks.StopReport(stop) {
    fail error.other("{file}: {stop}")
  }
}
