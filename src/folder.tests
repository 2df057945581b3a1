import system { FakeDisk }
import ./testing/fixtures { day_of, today }

with Fs, Disk, FileInfo, FileControl = FakeDisk.new()

fn here() -> Folder { Folder { path: ".", date: today().date() } }

test "decisions are kept for their own day" {
  here().save([:note("Lift 2 is out")], today().cutoff())
  expect here().read_progress()
    == Progress { decisions: [:note("Lift 2 is out")], is_closed: false }
  expect Folder { ..here(), date: time.date(today().end()) }.read_progress().decisions == []
}

test "damaged progress isn't taken for a fresh start" {
  io.save(here().progress_file(), each("", `{}`, `{"decisions":[`))
  expect here().read_progress() fails json.Error { .. }
}

test "a saved cutoff has to be before noon too" {
  here().save([], today().cutoff())
  io.save(here().progress_file(), io.read_text(here().progress_file()).replace("03:00", "12:00"))
  expect here().read_progress() fails json.Error { .. }
}

test "closing writes both documents" {
  here().close(Audit(day_of([])), 0)
  expect here().read_progress().is_closed
  expect io.exists("2027-01-07-corrections.csv") and io.exists("2027-01-07-handover.txt")
}
