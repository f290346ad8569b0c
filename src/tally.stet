// The daemon's running counts, and the file that keeps them across restarts.
import error
import io
import json
import tasks
import ./usage { Usage, Visit }

const save_interval = 5s

pub shared port Tally = Counts { add, add_bad_line, changes, snapshot }

pub type Counts { counted: Usage, change_count: Size = 0 }

pub fn Counts.add(edit self, visit: Visit, now: Moment) {
  claim @counted.adds(old @counted, visit)

  @counted.count(visit, now)
  @change_count += 1
}

pub fn Counts.add_bad_line(edit self) {
  claim @counted.unrecognized == old @counted.unrecognized + 1
  claim identical(@counted.versions, old @counted.versions)

  @counted.unrecognized += 1
  @change_count += 1
}

pub fn Counts.changes(self) -> Size { @change_count }

pub fn Counts.snapshot(self) -> Usage { @counted }

// Goes on from the saved counts, if there are any.
pub fn resume(folder: Path) -> Counts {
  counted = load(folder) catch io.Error { reason: :missing, .. } { Usage { since: Clock.now() } }
  Counts { counted }
}

pub fn load(folder: Path) -> Usage {
  file: Path = "{folder}/usage.json"
  json.decode_saved<Usage>(io.read(file)) catch json.Error(e) { fail error.other("{file}: {e}") }
}

pub fn save(folder: Path) {
  io.save("{folder}/usage.json", json.encode(Tally.snapshot()))
}

// A failed save is only logged and tried again, since a full disk mustn't stop the relaying.
pub fn keep_saving(folder: Path) {
  var saved_at: Size? = none
  loop {
    changes = Tally.changes()
    if saved_at != changes {
      {
        save(folder)
        saved_at = changes
      } catch e {
        Log.line("can't save the counts: {e}")
      }
    }

    if tasks.sleep(save_interval) is not :woke { return }
  }
}
